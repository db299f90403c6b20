#!/bin/sh
# Tests the output and exit codes of the built program, $PROGRAM. It runs in an empty folder.
set -eu

# Runs a command, saves what it prints in the files out and err, and checks its exit code.
expect_exit() {
  expected_code=$1
  shift
  code=0
  "$@" > out 2> err || code=$?
  if [ "$code" != "$expected_code" ]; then
    echo "$*: expected exit code $expected_code, but got $code: $(cat err)"
    exit 1
  fi
}

expect_text() {
  grep -qF -- "$2" "$1" || { echo "expected '$2' in $1, but got: $(cat "$1")"; exit 1; }
}

printf 'network 10\ndevice a\nport 1 10\ndevice b\nport 1 10\n' > lab.txt
expect_exit 0 "$PROGRAM" lab.txt -o lab.svg
expect_text lab.svg '>2 islands<'
expect_exit 0 "$PROGRAM" < lab.txt
cmp lab.svg out

expect_exit 2 "$PROGRAM" -o lab.txt < lab.txt
expect_text lab.txt 'network 10'

# The exit code says which of the two paths is at fault, whatever is wrong with it.
ln -s loop loop
for path in loop loop/x missing/x lab.txt/x . "$(printf '%0300d' 0)"; do
  expect_exit 3 "$PROGRAM" lab.txt -o "$path"
  expect_exit 3 "$PROGRAM" -o "$path" < lab.txt
  expect_exit 2 "$PROGRAM" "$path" -o lab.svg
done

echo 'cable a:1 c:1' >> lab.txt
expect_exit 1 "$PROGRAM" lab.txt
expect_text err "line 6: device c isn't declared"

expect_exit 2 "$PROGRAM" missing
expect_text err 'no such file or folder'

expect_exit 0 "$PROGRAM" --help
expect_text out usage
