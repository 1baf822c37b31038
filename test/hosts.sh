#!/bin/sh
# Builds the library for C, and runs its callers under the address and undefined-behavior sanitizers.
set -eu

stet build --lib c loadplan.stet -o dist/c

compile() {
  cc -std=gnu11 -O1 -g -Wall -Wextra -Werror -fsanitize=address,undefined -fno-sanitize-recover=all \
    -iquote dist/c "hosts/c/$1.c" dist/c/loadplan_rt.c dist/c/libloadplan.a -pthread -o "dist/$1"
}

compile tests
dist/tests

compile dispatch
dist/dispatch > dist/dispatch.txt
diff hosts/c/dispatch.expected dist/dispatch.txt

compile scale
dist/scale

# The sanitizers' allocator makes arranging five times as slow, so it's timed without them.
cc -O2 -iquote dist/c hosts/c/scale.c dist/c/libloadplan.a -pthread -o dist/scale_plain
dist/scale_plain arrange

compile memory
dist/memory
