#!/bin/sh
# Tests the output and exit codes of the built program, $PROGRAM. It runs in an empty folder.
set -eu

# Runs a command, saves what it prints in the files out and err, and checks its exit code.
expect_exit() {
  expected_code=$1
  shift
  code=0
  "$@" > out 2> err || code=$?
  if [ "$code" != "$expected_code" ]; then
    echo "$*: expected exit code $expected_code, but got $code: $(cat err)"
    exit 1
  fi
}

expect_text() {
  grep -qF -- "$2" "$1" || { echo "expected '$2' in $1, but got: $(cat "$1")"; exit 1; }
}

printf '2026-03-02,10\n2026-03-03,12\n' > sales.csv
expect_exit 0 "$PROGRAM" sales.csv --cycle week -o walk.svg
expect_exit 0 "$PROGRAM" --cycle week < sales.csv
cmp out walk.svg
expect_text walk.svg '</svg>'

# However the input is given, and whatever --out calls it, it's never overwritten.
cp sales.csv kept.csv
ln -s sales.csv soft.csv
ln sales.csv hard.csv
for name in sales.csv ./sales.csv soft.csv hard.csv; do
  for operand in sales.csv soft.csv - ''; do
    expect_exit 2 "$PROGRAM" $operand -o "$name" < sales.csv
    expect_text err 'would overwrite the input'
    cmp "$name" kept.csv
  done
done

# Any other file may be, whether the input is a file or a pipe.
expect_exit 0 "$PROGRAM" --cycle week -o kept.csv < sales.csv
cat sales.csv | expect_exit 0 "$PROGRAM" --cycle week -o walk.svg
cmp kept.csv walk.svg

expect_exit 2 "$PROGRAM" missing
expect_text err 'no such file or folder'

expect_exit 0 "$PROGRAM" --help
expect_text out usage
