#!/bin/sh
# Measures how much stack the sort uses, in an optimized build that's called from C.
set -e
if ! command -v cc >/dev/null; then
  echo "there's no C compiler" >"$SKIP_FILE"
  exit 0
fi

stet build bench/stack.stet --lib c -o tmp/stack

# With `-z now`, the dynamic linker does its work before the sort, and not on the sort's stack.
cc -O2 -iquote tmp/stack bench/stack.c tmp/stack/stack_rt.c tmp/stack/libstack.a -pthread \
  -Wl,-z,now -o tmp/stack/measure
tmp/stack/measure
tmp/stack/measure layout
