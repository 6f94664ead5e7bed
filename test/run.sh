#!/bin/sh
# Tests the output and exit codes of the built program, $PROGRAM. It runs in an empty folder.
set -eu

# Runs a command, saves what it prints in the files out and err, and checks its exit code.
expect_exit() {
  expected_code=$1
  shift
  code=0
  "$@" > out 2> err || code=$?
  if [ "$code" != "$expected_code" ]; then
    echo "$*: expected exit code $expected_code, but got $code: $(cat err)"
    exit 1
  fi
}

expect_text() {
  grep -qF -- "$2" "$1" || { echo "expected '$2' in $1, but got: $(cat "$1")"; exit 1; }
}

printf 'word ba\nsounds b a\ntones H:1 L\n' > in
expect_exit 0 "$PROGRAM" in -o sheet.svg
expect_text sheet.svg '<circle class="floating"'
expect_exit 0 "$PROGRAM" --columns 2 < in
expect_text out '</svg>'

# A warning that can't be written doesn't stop the sheet.
{ cat in; echo 'rule Erasure: delete H, Lo'; } > mistyped
expect_exit 0 "$PROGRAM" mistyped
expect_text err 'names tones that no word has: Lo'
"$PROGRAM" mistyped 2>&- | cmp - out

printf 'word ba\nsounds b a\ntones H:2\n' > bad
expect_exit 1 "$PROGRAM" bad
expect_text err 'line 3'

expect_exit 2 "$PROGRAM" missing
expect_text err 'no such file or folder'

expect_exit 2 "$PROGRAM" -o in < in
expect_text in 'tones H:1 L'

cp in other
expect_exit 2 "$PROGRAM" -o other mistyped
expect_text err 'would overwrite an analysis'
cmp in other

# A pipe or a device is written without being read, and so is a stream that goes to a file.
mkfifo pipe
timeout 20 cat pipe > piped &
expect_exit 0 timeout 20 "$PROGRAM" in -o pipe
wait
cmp piped sheet.svg
expect_exit 0 "$PROGRAM" in -o /dev/null
echo old > log
"$PROGRAM" in --text -o /dev/stdout >> log
"$PROGRAM" in --text -o /dev/stderr 2>> log
printf 'old\nba\tH:1 L\nba\tH:1 L\n' | cmp - log

# A pipe that the analysis came through isn't written to, though nothing in it can be looked at.
timeout 20 sh -c 'cat in > pipe' &
expect_exit 2 timeout 20 "$PROGRAM" pipe -o pipe
wait
expect_text err 'would overwrite the analysis'

ln -s loop loop
expect_exit 3 "$PROGRAM" in -o loop

expect_exit 0 "$PROGRAM" --help
expect_text out usage
