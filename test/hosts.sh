#!/bin/sh
# Builds the library for C, and runs its callers under the address and undefined-behavior sanitizers.
set -eu

stet build --lib c loadplan.stet -o dist/c

# The source is hosts/c/NAME.c, unless a second argument gives another.
compile() {
  cc -std=gnu11 -O1 -g -Wall -Wextra -Werror -fsanitize=address,undefined -fno-sanitize-recover=all \
    -iquote dist/c "${2:-hosts/c/$1.c}" dist/c/loadplan_rt.c dist/c/libloadplan.a -pthread -o "dist/$1"
}

compile tests
dist/tests

compile dispatch
dist/dispatch > dist/dispatch.txt
diff hosts/c/dispatch.expected dist/dispatch.txt

# README.md's example has to print what the page says.
readme_block() { sed -n "/^\`\`\`$1\$/,/^\`\`\`\$/p" README.md | sed '1d;$d'; }
readme_block c > dist/example.c
compile example dist/example.c
dist/example > dist/example.txt
readme_block text | diff - dist/example.txt

compile scale
dist/scale

# The sanitizers' allocator makes arranging five times as slow, so it's timed without them.
cc -O2 -iquote dist/c hosts/c/scale.c dist/c/libloadplan.a -pthread -o dist/scale_plain
dist/scale_plain arrange

compile memory
dist/memory
