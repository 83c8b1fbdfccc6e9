#!/bin/sh
# Releases the library for C, and runs its callers under the sanitizers.
set -eu

stet release flakes.stet --lib c --no-tests -o dist/c

# README.md calls every claim proved, and the header that a C programmer reads has to agree.
grep -q 'Claims proved' dist/c/flakes.h
if grep -A 3 'Claims.*not proved' dist/c/flakes.h; then exit 1; fi

compile() {
  cc -O1 -Wall -Wextra -Werror -fsanitize=address,undefined -fno-sanitize-recover=all \
    -iquote dist/c -iquote hosts/c "$1" dist/c/flakes_rt.c dist/c/libflakes.a -pthread -o "$2"
}

for name in test_api test_parking test_pits test_studies; do
  compile "hosts/c/$name.c" "dist/$name"
  "dist/$name"
done

compile hosts/c/compare_plugs.c dist/compare_plugs
dist/compare_plugs > dist/compare_plugs.txt
diff hosts/c/compare_plugs.txt dist/compare_plugs.txt
dist/compare_plugs 3 25 > dist/compare_plugs_cleaned.txt
diff hosts/c/compare_plugs_cleaned.txt dist/compare_plugs_cleaned.txt

# Takes the exit code, the message and then the demo's arguments.
refuses() {
  expected="$2 (exit $1)"
  shift 2
  status=0
  message=$(dist/compare_plugs "$@" 2>&1) || status=$?
  echo "$message (exit $status)" > dist/refusal.txt
  echo "$expected" | diff - dist/refusal.txt
}

usage='usage: compare_plugs [SEEDS [FLIGHTS_PER_CLEANING]]'
refuses 2 "$usage" 3x
refuses 2 "$usage" 3 ''
refuses 2 "$usage" 3 99999999999999999999
refuses 2 "$usage" 3 25 1
refuses 1 'a study needs at least one layout, one pit and one seed' 0
refuses 1 "the flights between services can't be negative" 3 -1

compile hosts/c/fly_one.c dist/fly_one
dist/fly_one > dist/fly_one.txt
echo 'warned after 14.8 hours' | diff - dist/fly_one.txt

# Prints README.md's fenced block in this language.
readme_block() {
  sed -n '/^```'"$1"'$/,/^```$/p' README.md | sed '/^```/d'
}

readme_block c > dist/study.c
compile dist/study.c dist/study
dist/study > dist/study.txt
readme_block text | diff - dist/study.txt
