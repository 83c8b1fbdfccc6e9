#!/bin/sh
# Times the released library on the demo's study, with its inputs in other forms. The gate uses 5
# of its 20 seeds, and slow/speed.sh all of them.
set -eu

stet release flakes.stet --lib c --no-tests -o dist/speed
cc -O2 -Wall -Wextra -Werror -iquote dist/speed -iquote hosts/c hosts/c/test_speed.c \
  dist/speed/libflakes.a -lm -o dist/test_speed
dist/test_speed "${1:-5}"
