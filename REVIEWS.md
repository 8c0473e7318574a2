# Reviews

## 2027-01-07, at 68f38ce
I found three bugs, all in reading sweep files, and all need unusual circumstances. I found none in the arithmetic, the rates, the mail or the list.

Tried on the built program:
- **Input:** about 130 odd amounts, dates, months, rates, contacts, headings, quotes, encodings and line ends.
- **Files:** links, pipes, standard input, missing files, a file cut short, one given twice and one replaced during a run.
- **Mail:** 22 odd ids and names, read back from the mail. Relays that answer a byte at a time, pipeline, lack EHLO, offer only AUTH LOGIN, refuse, answer early, reset or have the wrong certificate. An interrupted run, and a list that can't be written. I didn't wait out the relay's time limits.
- **Size:** 100,000 subsidiaries, with 3 million sweeps, a million rows of rates, 3,000 files or 20,000 `--only`. Each dry run took under 2 s.

The cases below are for February 2027 in EUR, lending at 3.6% and borrowing at 7.2%, with this balances file. A booked closing balance would have held back each wrong statement.

    subsidiary,name,contact,opening
    DE01,Alpha,ann@alpha.example,10000.00

### Bugs, worst first
**1. A bank's file whose lines end in NEL loses all its sweeps, without a word.** NEL is U+0085, which `iconv` makes of a mainframe's line ends. U+2028 does the same. The last column has to be one that's ignored.

    printf 'subsidiary,date,amount,memo\302\205DE01,2027-02-10,-15000.00,night\302\205DE01,2027-02-20,5000.00,night\302\205' > south.csv

- Right: DE01 closes at -1.00, as it does with LF, or the run stops with exit code 2, as it does with a lone CR. NOTES.md counts only LF and CR as line breaks, but rule 5 says that no sweep is left out.
- Seen: `mailed  DE01: closing 10028.00 (no booked figure)`, and exit code 0.

**2. A file that's given twice counts twice, if it's replaced during the run.** north.csv has the one sweep `DE01,2027-02-28,100.00`. big.csv has 3 million rows of `DE01,2027-02-28,0.00`, to make the run last 0.2 s. Give `--sweeps north.csv --sweeps big.csv --sweeps north.csv --dry-run`, and 0.08 s later run `cp north.csv new; mv new north.csv`, as a job that fetches the file again would.

- Right: exit code 2, as without the replacement. README.md says that giving a file twice stops the run, and rule 5 that no sweep counts twice. Counted once, the closing balance is 10128.01.
- Seen, three times in three: `ready   DE01: closing 10228.02`, and exit code 0.

**3. Two different files are refused as one, if both are replaced during the run.** south.csv has `DE01,2027-02-28,7.00`. Give `--sweeps north.csv --sweeps big.csv --sweeps south.csv --dry-run`, and 0.08 s later replace north.csv and then south.csv, as in bug 2.

- Right: DE01 closes at 10135.01, since the two were never the same file, and their text didn't change.
- Seen, three times in three, on an ext file system: `south.csv: already given as north.csv, so its sweeps would count twice`, and exit code 2. Nothing is mailed and a second run works, but the message invites the analyst to leave a bank out.

### For the owner to decide
Each of these mailed a wrong statement, with exit code 0.

- **Should a heading that only looks like `currency` be checked, or refused?** With a no-break space after it, or two byte-order marks before it, it's ignored like `ccy`, and the analyst can't see that it needs renaming. A sweep of 1000000 JPY on 2027-02-28 then gives a closing balance of EUR 1010128.00. So does `ccy`, which README.md warns of.
- **Should a sweep file have to end with a line end?** One that's cut short in its last amount, from `DE01,2027-02-10,-15000.00` to `DE01,2027-02-10,-150`, is accepted, and DE01 closes at 9877.62. Some good CSV files have no last line end, and a cut between rows would still pass. README.md doesn't warn of this.
- **Should a copy of a bank's file be noticed?** north.csv and a copy of it give 10228.02, for 10128.01. NOTES.md already asks this.
- `DE01,2027-02-28,1,500.00` under `subsidiary,date,amount,memo` is booked as 1.00. The owner has already chosen to leave this, and README.md warns of it.
