#!/bin/sh
# Runs the built program, $PROGRAM, on the sample records. It starts in an empty folder.
set -eu
records="$(dirname "$0")/../sample/records.json"

expect_line() {
  grep -qF -- "$1" out || { echo "expected '$1', but got: $(cat out)"; exit 1; }
}

"$PROGRAM" init --ledger ledger.json > out
"$PROGRAM" preview "$records" --ledger ledger.json --on 2026-06-01 > out
expect_line 'Invoice 1, 2026-06-01, to Okafor for session shock-2'

# Of several runs at once, only one issues each invoice.
runs=
for run in 1 2 3 4; do
  "$PROGRAM" issue "$records" --ledger ledger.json --on 2026-09-02 > "run-$run" &
  runs="$runs $!"
done
for run in $runs; do wait "$run"; done
[ "$(cat run-* | grep -c '^Invoice [0-9]')" = 2 ]

"$PROGRAM" issue "$records" --ledger ledger.json --on 2026-11-16 > out
expect_line 'Refund 3 of invoice 2, 2026-11-16, to Lindqvist for session plasma-1'
expect_line '12,690.00'
