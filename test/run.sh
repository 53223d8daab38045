#!/bin/sh
# Runs the built program, $PROGRAM, with the Python that ships beside it, on the example books.
set -eu
examples=$(dirname "$0")/../examples

# Runs a command, and checks its exit code and that it prints a line that matches a pattern.
expect() {
  expected_code=$1 pattern=$2
  shift 2
  code=0
  "$PROGRAM" "$@" > out 2>&1 || code=$?
  if [ "$code" != "$expected_code" ] || ! grep -q -- "$pattern" out; then
    echo "$*: expected exit code $expected_code and '$pattern', but got $code: $(cat out)"
    exit 1
  fi
}

expect 0 usage --help
expect 2 'no such file or folder' old missing missing
expect 0 '^1  *Ativo  *108,650.75$' old "$examples/brazil/chart.csv" "$examples/brazil/entries.csv"
expect 1 '^899 .*NO PLACE' report "$examples/mexico/tree.csv" "$examples/mexico/entries.csv"
expect 0 '19 of 19' check "$examples/brazil/chart.csv" "$examples/brazil/entries.csv"
expect 1 '5 of 14' compare "$examples/mexico/tree.csv" "$examples/mexico/entries.csv"
