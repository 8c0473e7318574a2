# Notes

## Open questions about the spec
1. **What does a statement reconcile against?** The spec names no closing balance among the inputs, and one that the tool works out always adds up. So the balances file may give the closing balance from the books, and the statement is held back unless the two are equal. Without it, nothing outside the tool confirms the statement, and the analyst's list says so.
2. **How long is "one day"?** We take 1/360 of a year, as money markets do. `--day-count 365` makes it 1/365, in leap years too.
3. **Which balance earns a day's interest?** We take the balance after that day's sweeps. The month's interest is added at its end, so it doesn't compound within the month.
4. **Can the rates or the currency vary?** We take one currency with cents, and one pair of rates, for the whole pool and the whole month.

## Rules that must always hold
1. My closing balance is my opening balance plus my net sweeps plus my interest, to the cent.
2. My month's interest is the sum of its days, and each day's is the exact product of balance, rate and one day, rounded half-even.
3. I get the lending rate on a day when I'm owed money, and pay the borrowing rate on a day when I owe.
4. A statement that doesn't reconcile is never mailed, and the analyst is told why.
5. None of my sweeps is left out or counted twice.
6. My figures go to my finance contact, and to nobody else.
7. The analyst is never told that a statement was mailed unless the relay took it, or that it wasn't if it may have been.
