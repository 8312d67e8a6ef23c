#!/bin/sh
# Tests the built program's exit codes. It runs in an empty folder.
set -eu

expect_failure() {
  expected_code=$1
  expected_text=$2
  shift 2
  code=0
  "$PROGRAM" "$@" > out 2> err || code=$?
  if [ "$code" != "$expected_code" ] || ! grep -qF -- "$expected_text" err; then
    echo "$*: expected $expected_code and '$expected_text', but got $code: $(cat err)"
    exit 1
  fi
}

mkfifo pipe
expect_failure 1 "isn't a regular file" follow --once --history h pipe
expect_failure 1 'no such file or folder' follow --once --history h missing
expect_failure 2 'history' follow missing
expect_failure 2 'at least 1ms' follow --history h --max-wait 0s missing
