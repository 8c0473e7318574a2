# Notes

## Open questions about the spec
Should a file that isn't UTF-8 be refused with a line? Today the message names just the file, so one Windows-1252 `ü` in a memo has to be searched for.

## Rules that must always hold
"I" is a subsidiary.

1. My closing balance is my opening balance plus my net sweeps plus my interest, to the cent.
2. My month's interest is the sum of its days, and each day's is the exact product of balance, rate and one day, rounded half-even.
3. I get the lending rate on a day when I'm owed money, and pay the borrowing rate on a day when I owe. It's the one in force for me on that day, whatever the order of the rates file's rows, and whatever terms another subsidiary has.
4. None of my sweeps is left out or counted twice, whatever order the banks' files are given in. In an accepted file, each line below the header that isn't an empty row is exactly one sweep, on the loan that it names.
5. A sweep whose `currency` cell names another currency never reaches anyone's statement, even if that heading has characters that I can't see.
6. No row that broke off partway reaches my statement, or decides where it's mailed.
7. A mistake in any bank's file stops the run before anyone is mailed.
8. A message's line is the one on which the faulty row begins.
9. A statement that doesn't reconcile is never mailed, and the analyst is told why.
10. If my loan reconciles, it isn't held back. My mail and sheet have its figures for the month that the analyst gave, and show just the rates that were in force for me, against the right days.
11. My figures go to my finance contact, and to nobody else.
12. In one run, I'm listed once and mailed at most once.
13. The analyst is never told that a statement was mailed unless the relay took it, or that it wasn't if it may have been.

## Other rules
These are the ones that neither SPEC.md nor README.md gives.

### Mistakes
- A run reports just its first mistake. It reads the balances file, then the sweep files in the order given, then the rates file.
- A file is reported as cut short even if its last line is whole or blank, or breaks off inside a character. That comes before any mistake in its header or its rows.
- The message for a wrong mix of rate options names `--rates`.

### Columns and rows
- The balances file may have no column besides its five, so that a misspelled `closing` is noticed.
- A file is refused if a column that's read comes twice, or a row that isn't empty is wider or narrower than the header.
- In a heading that only looks like `currency`, the invisible characters may be anywhere. They include control characters, and every space but the plain one.
- Even a plain number such as `2027` is a heading that reads as an amount. If a column is missing too, as when a sweep file has no header, the message says both.
- In a sweep file or the rates file, a line break counts even at a cell's edge, or in a row that's otherwise empty.
- In the balances file, a line break at a cell's edge is trimmed, unless the cell also has as many commas as a whole row. Then a quote may be stray, and the file is refused.

### Cells
- A sweep, a row of rates or `--only` has to spell a subsidiary's id exactly. Two ids in the balances file that differ only in case, extra spaces or invisible characters count as one that's listed twice.
- A subsidiary has one contact, whose address is ASCII.
- An amount has no exponent and no fraction of a cent. One from 1 to 999 with three decimals, such as `15.000`, is refused, since its point may mark thousands.
- A rate needs its % sign, has up to four decimals and may be negative.

### Repeated sweep files
- A repeat is a mistake in the later of the two files. If the file is replaced during the run, it's enough that it had sweeps either time.
- Two names are for one file if they were when the run began, or if they lead to the same place when each is read.

### Rates
- The pool's own rows have fixed rates, and one has to be in force on the month's first day even if every subsidiary has fixed rates.
- Both of a subsidiary's rates count on each day, even one that its balance never used, since the mail gives both. So a change in either starts a new stretch of days, and either can hold back that subsidiary as too large.

### The mail
- In the attachment's name, each of `/ \ : * ? " < > |` in the id becomes `_`.
- The sheet shows no rate for a day whose balance is zero.
- No mail is retried. If the relay can't be reached, or refuses TLS or the login, the remaining statements aren't tried, and are listed as unsent.
- The password is never sent without TLS. If the login is refused, the list gives just the relay's code, since its words may quote the password.
