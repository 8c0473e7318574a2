# Notes

## Open questions about the spec
None.

## Rules that must always hold
1. My closing balance is my opening balance plus my net sweeps plus my interest, to the cent.
2. My month's interest is the sum of its days, and each day's is the exact product of balance, rate and one day, rounded half-even.
3. I get the lending rate on a day when I'm owed money, and pay the borrowing rate on a day when I owe.
4. A statement that doesn't reconcile is never mailed, and the analyst is told why.
5. None of my sweeps is left out or counted twice.
6. My figures go to my finance contact, and to nobody else.
7. The analyst is never told that a statement was mailed unless the relay took it, or that it wasn't if it may have been.
8. If my loan reconciles, it isn't held back, and my mail has its figures, on the month and the rates that the analyst gave.
9. In one run, I'm listed once and mailed at most once.
10. A sweep whose `currency` cell names another currency never reaches anyone's statement, even if that heading has characters that I can't see.
11. If a sweep file is accepted, each line below its header that isn't an empty row is exactly one sweep, on the loan that it names.
12. Each day of my statement uses the rates in force for me on that day, whatever the order of the rows.
13. My mail and sheet show just the rates that were in force for me, against the right days.
14. Another subsidiary's terms never change my statement.
15. My statement has my sweeps from every bank, whatever order the files are given in.
16. A mistake in any bank's file stops the run before anyone is mailed.
17. A message's line is the one on which the faulty row begins.
18. No row that broke off partway reaches my statement, or decides where it's mailed.

## Other rules
- A statement reconciles against the booked closing balance, which is optional. A statement without one is mailed, and listed with "no booked figure".
- A day is 1/360 of a year, unless `--day-count 365` is given. Then it's 1/365, in leap years too.
- Interest is on the balance after the day's sweeps, and doesn't compound within the month.
- A run has one currency, with cents.
- A run takes either `--rates`, or both `--lending-rate` and `--borrowing-rate`, which are for the whole pool and the whole month. Any other mix is a mistake, whose message names `--rates`.
- A row of the rates file is in force from its date until the next row by date for the same subsidiary, or for the pool if its `subsidiary` is blank. A subsidiary has the pool's rates until its first row, and a later pool row doesn't end its own terms.
- A subsidiary's rate is fixed, or is the pool's rate of the same column on that day, with any margin added exactly before the interest is worked out. The result may be negative.
- If the pool's rate plus a margin doesn't fit in 64 bits of millionths on a day of the month, just that subsidiary is held back, for a figure that's too large. That goes for either rate, since the mail gives both.
- The rates file has just its four columns, and is otherwise read like a sweep file. A row that can't be read, has `pool` in a pool row's rate, names an unknown subsidiary or repeats a date for the same one or for the pool stops the run, whatever its date, and even with `--only`. So does having no pool row in force on the month's first day, even if every subsidiary has fixed rates.
- If a subsidiary's pair of rates changes within the month, its mail gives each stretch of days with the same pair, in date order, under its dates. That goes for a rate that its balance never used, too.
- No record is kept between runs, so a second run mails afresh.
- A run takes one `--sweeps` or more. Each file has its own header and is read by itself, and may have no sweeps. The list, the mail and the sheet don't say which file a sweep came from.
- A file that has sweeps can't be given twice, even by another path or through a link, and nor can its exact text. That's a mistake in the later of the two. If the file is replaced during the run, it's enough that it had sweeps either time.
- Two names are for one file if they were when the run began, or if they lead to the same place when each is read.
- A run reports just its first mistake. It reads the balances file, then the sweep files in the order given, then the rates file. The message names the file, and counts lines within it.
- A sweep dated outside the month holds back that subsidiary's statement, and so does a worked-out figure that doesn't fit in 64 bits of cents. Of several such sweeps, the held line gives the first, by the order of the files and then of their lines.
- A row that can't be read, a subsidiary that's listed twice or a sweep for an unknown one stops the run before anything is mailed, even with `--only`.
- Two identical sweep rows both count, in one file or in two, since a subsidiary may have several bank accounts.
- Files are UTF-8 with commas. Columns come in any order and any case, cells are trimmed, and empty rows are skipped.
- A file whose last line has no LF or CR LF is refused as perhaps cut short, even if that line is whole or blank, or breaks off inside a character. That's reported before any mistake in its header or its rows.
- No cell of a sweep file has several lines. A line break is an LF or a CR, and counts even at a cell's edge, or in a row that's otherwise empty.
- In the balances file, a line break at a cell's edge is trimmed, unless the cell also has as many commas as a whole row. Then a quote may be stray, and the file is refused.
- A sweep or `--only` has to spell a subsidiary's id exactly. Two ids in the balances file that differ only in case, extra spaces or invisible characters count as one that's listed twice.
- A sweep file may have columns besides `subsidiary`, `date`, `amount` and `currency`, which are ignored. The balances file may not, so that a misspelled `closing` is noticed. A file is refused if a column that's read comes twice, or a row that isn't empty is wider or narrower than the header.
- In a heading that only looks like `currency`, the invisible characters may be anywhere. They include control characters, and every space but the plain one.
- A sweep file is refused if a heading reads as a date or an amount, even a plain number such as `2027`. If a column is missing too, as when there's no header, the message says both.
- An amount has no thousands separators, no exponent and no fraction of a cent. Dates are written as 2027-02-10.
- An amount from 1 to 999 with three decimals, such as `15.000`, is refused, since its point may mark thousands.
- A rate needs its % sign, has up to four decimals and may be negative.
- A subsidiary has one contact, whose address is ASCII. It gets a statement even if it had no sweeps.
- In the attachment's name, each of `/ \ : * ? " < > |` in the id becomes `_`. The list, the mail's text and `--only` keep the id as it's written.
- The sheet shows no rate for a day whose balance is zero.
- No mail is retried. If the relay can't be reached, or refuses TLS or the login, the remaining statements aren't tried, and are listed as unsent.
- The password is never sent without TLS. If the login is refused, the list gives just the relay's code, since its words may quote the password.
