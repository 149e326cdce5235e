#!/bin/sh
# Tests the output and exit codes of the built program, $PROGRAM. It runs in an empty folder.
set -eu

# Runs a command, saves what it prints in the files out and err, and checks its exit code.
expect_exit() {
  expected_code=$1
  shift
  code=0
  "$@" > out 2> err || code=$?
  if [ "$code" != "$expected_code" ]; then
    echo "$*: expected exit code $expected_code, but got $code: $(cat err)"
    exit 1
  fi
}

expect_text() {
  grep -qF -- "$2" "$1" || { echo "expected '$2' in $1, but got: $(cat "$1")"; exit 1; }
}

expect_exit 0 "$PROGRAM" db create
expect_exit 0 "$PROGRAM" db add 'The Hobbit' 3
expect_exit 0 "$PROGRAM" db add 'The Help' 3
expect_exit 0 "$PROGRAM" db add 'Théâtre' 9
expect_exit 0 "$PROGRAM" db loan 'the hobbit'
expect_exit 0 "$PROGRAM" db suggest 'the h'
printf '4\tThe Hobbit\n3\tThe Help\n' | diff - out

expect_exit 0 "$PROGRAM" db find thea
printf '9\tThéâtre\n' | diff - out

expect_exit 1 "$PROGRAM" db withdraw Dune
expect_text err "isn't in the catalog"

# Half of an "é".
expect_exit 2 "$PROGRAM" db add "$(printf 'Caf\303')"
expect_exit 2 "$PROGRAM" db suggest "$(printf 'Th\303')"
expect_text err "isn't UTF-8"
expect_exit 2 "$PROGRAM" db find "$(printf 'Th\303')"
expect_text err "isn't UTF-8"

expect_exit 2 "$PROGRAM" missing suggest a
expect_text err 'no catalog'

expect_exit 0 "$PROGRAM" --help
expect_text out usage
