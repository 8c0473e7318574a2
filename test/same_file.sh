#!/bin/sh
# One sweep file under two real names is refused, and so is a copy. A pipe is a file of its own.
set -e

printf 'subsidiary,name,contact,opening\nDE01,Alpha,ann@alpha.example,0\n' > balances.csv
printf 'subsidiary,date,amount\nDE01,2027-02-28,1.00\n' > north.csv
ln -s north.csv symbolic.csv
ln north.csv hard.csv
cp north.csv copy.csv

run() {
  "$PROGRAM" --month 2027-02 --balances balances.csv --sweeps north.csv "$@" \
    --lending-rate 3.6% --borrowing-rate 7.2% --currency EUR \
    --from treasury@group.example --relay "127.0.0.1:$PORT" --dry-run > out 2> errors
}

for name in symbolic.csv hard.csv "$PWD/north.csv" copy.csv; do
  exit_code=0
  run --sweeps "$name" || exit_code=$?
  test "$exit_code" = 2
  test ! -s out
  grep -qF "$name: already given as north.csv" errors
done

sed s/1.00/2.00/ north.csv | run --sweeps /dev/stdin
grep -q 'DE01: closing 3.00 ' out
