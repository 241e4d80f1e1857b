#!/bin/sh
# Tests the output and exit codes of the built program, $PROGRAM. It runs in an empty folder.
set -e
set -u

# Runs a command, saves what it prints in the files out and err, and checks its exit code.
expect_exit() {
  expected_code=$1
  shift
  code=0
  "$@" > out 2> err || code=$?
  if [ "$code" != "$expected_code" ]; then
    echo "$*: expected exit code $expected_code, but got $code: $(cat err)"
    exit 1
  fi
}

expect_text() {
  grep -qF -- "$2" "$1" || { echo "expected '$2' in $1, but got: $(cat "$1")"; exit 1; }
}

samples=$(dirname "$0")/../samples

expect_exit 0 "$PROGRAM" "$samples/whole.trace"
diff "$samples/whole.txt" out

for name in missing damaged long-gap restart swapped cut-off; do
  expect_exit 1 "$PROGRAM" "$samples/$name.trace"
  diff "$samples/$name.txt" out
done

# README.md's way to print the half that was left out gives the start of the whole ride.
tail -c +$((816 + 1)) "$samples/swapped.trace" > older
expect_exit 0 "$PROGRAM" < older
{ head -n 13 "$samples/whole.txt"; echo '0:00:48.000    1032  . # # . . .  last intact record'; } | diff - out

# Takes an exit code, a sample and any options. README.md has to show that command, and below it
# just what it prints.
expect_example() {
  example_code=$1
  sample=$2
  shift 2
  expect_exit "$example_code" "$PROGRAM" "$@" "$samples/$sample"
  awk -v command="    \$ out/ridetrace ${*:+$* }samples/$sample" '
    is_below && /^[^ ]/ { exit }
    is_below { print substr($0, 5) }
    $0 == command { is_below = 1 }
  ' "$samples/../README.md" | sed '$d' | diff - out
}

expect_example 0 whole.trace --ends-at 14:22:40 --from 14:22:10 --to 14:22:40
expect_example 1 missing.trace --stretches --blocks 2 --from 0:00:20 --to 0:00:45
expect_example 1 long-gap.trace

cat "$samples/whole.trace" | "$PROGRAM" > out
diff "$samples/whole.txt" out

if [ -e /dev/full ]; then
  expect_exit 3 sh -c '"$PROGRAM" "$1" > /dev/full' sh "$samples/whole.trace"
  expect_text err 'the timeline is incomplete'

  expect_exit 3 sh -c '"$PROGRAM" --help > /dev/full'
  expect_text err 'the help is incomplete'
fi

# Whatever it prints, it says so if that's lost.
for options in '' --stretches '--ends-at 1:00:00' --help -h '--stretches --help'; do
  expect_exit 3 sh -c '"$PROGRAM" $1 "$2" >&-' sh "$options" "$samples/whole.trace"
  expect_text err 'is incomplete'
done

printf 'not a trace' > in
expect_exit 2 "$PROGRAM" in
expect_text err 'no intact record'

expect_exit 2 "$PROGRAM" missing
expect_text err 'no such file or folder'

expect_exit 0 "$PROGRAM" --help
expect_text out usage
