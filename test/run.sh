#!/bin/sh
# Runs the built program, $PROGRAM, on the sample records. It starts in an empty folder.
set -eu
records="$(dirname "$0")/../sample/records.json"

expect_line() {
  grep -qF -- "$1" out || { echo "expected '$1', but got: $(cat out)"; exit 1; }
}

"$PROGRAM" preview "$records" --on 2026-06-01 > out
expect_line 'Invoice 1, 2026-06-01, to Okafor for session shock-2'
