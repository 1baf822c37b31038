# loadplan

A library for C programs that plans pallets across a convoy's refrigerated trailers. SPEC.md says
what it's for, and NOTES.md has its rules.
