#!/bin/sh
# Times the released library on the demo's study, with its inputs in other forms.
set -eu

stet release flakes.stet --lib c --no-tests -o dist/speed
cc -O2 -Wall -Wextra -Werror -iquote dist/speed -iquote hosts/c hosts/c/test_speed.c \
  dist/speed/libflakes.a -lm -o dist/test_speed
dist/test_speed
