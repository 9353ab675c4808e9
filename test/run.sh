#!/bin/sh
# Tests the output and exit codes of the built program, $PROGRAM. It runs in an empty folder.
set -eu

# Runs a command, saves what it prints in the files out and err, and checks its exit code.
expect_exit() {
  expected_code=$1
  shift
  code=0
  "$@" > out 2> err || code=$?
  if [ "$code" != "$expected_code" ]; then
    echo "$*: expected exit code $expected_code, but got $code: $(cat err)"
    exit 1
  fi
}

expect_text() {
  grep -qF -- "$2" "$1" || { echo "expected '$2' in $1, but got: $(cat "$1")"; exit 1; }
}

printf 'ingredient,fat (g)\nsugar,0\nnuts,50\n' > table
printf 'Ingredients:\nsugar\nnuts\nNutrition per 100 g:\nfat: 6 g\n' > label
expect_exit 0 "$PROGRAM" label table
expect_text out '11.00%'
expect_text out '13.00%'

printf 'fat: 7.0 g\n' >> label
expect_exit 1 "$PROGRAM" label table
expect_text out 'No recipe fits'

if [ -c /dev/full ]; then
  expect_exit 3 sh -c '"$PROGRAM" label table > /dev/full'
  expect_text err 'the output is incomplete'
fi

examples=$(dirname "$0")/../examples
expect_exit 0 "$PROGRAM" "$examples/spread.txt" "$examples/nutrients.csv" --claim 'hazelnuts at least 15%'
expect_text out 'IMPOSSIBLE: at least 15% hazelnuts'
expect_text out 'from just over 5.59% to just under 13.45%. See recipes 5 and 6.'

expect_exit 0 "$PROGRAM" "$examples/compounds.txt" "$examples/nutrients.csv" -c 'hazelnuts at least 18%'
expect_text out 'IMPOSSIBLE: at least 18% hazelnuts (total)'
expect_text out 'from just over 7.70% to just under 15.99%'

expect_exit 0 "$PROGRAM" "$examples/spread.txt" "$examples/nutrients.csv" --tolerance 5% -c 'hazelnuts at least 20%'
expect_text out 'IMPOSSIBLE: at least 20% hazelnuts'
expect_text out 'from just over 5.37% to just under 18.16%'

expect_exit 2 "$PROGRAM" missing table
expect_text err 'no such file or folder'

expect_exit 0 "$PROGRAM" --help
expect_text out usage
expect_text out '--tolerance N%'
