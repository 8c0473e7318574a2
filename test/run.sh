#!/bin/sh
# Runs the built program, $PROGRAM, in an empty folder.
set -e

printf 'subsidiary,name,contact,opening\nDE01,Alpha,ann@alpha.example,10000\n' > balances.csv
printf 'subsidiary,date,amount\n' > sweeps.csv
"$PROGRAM" --month 2027-02 --balances balances.csv --sweeps sweeps.csv \
  --lending-rate 3.6% --borrowing-rate 7.2% --currency EUR \
  --from treasury@group.example --relay "127.0.0.1:$PORT" --dry-run > out
grep -q 'DE01: closing 10028.00' out
