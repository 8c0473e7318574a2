# Reviews

Bugs 1 to 4 below have since been fixed. The owner has also decided the questions on headings, last line ends, copies, debit/credit columns and the pool's rows, as README.md now says.

## 2027-01-07, at 68f38ce
I found three bugs, all in reading sweep files, and all need unusual circumstances. I found none in the arithmetic, the rates, the mail or the list.

Tried on the built program:
- **Input:** about 130 odd amounts, dates, months, rates, contacts, headings, quotes, encodings and line ends.
- **Files:** links, pipes, standard input, missing files, a file cut short, one given twice and one replaced during a run.
- **Mail:** 22 odd ids and names, read back from the mail. Relays that answer a byte at a time, pipeline, lack EHLO, offer only AUTH LOGIN, refuse, answer early, reset or have the wrong certificate. An interrupted run, and a list that can't be written. I didn't wait out the relay's time limits.
- **Size:** 100,000 subsidiaries, with 3 million sweeps, a million rows of rates, 3,000 files or 20,000 `--only`. Each dry run took under 2 s.

The cases below are for February 2027 in EUR, lending at 3.6% and borrowing at 7.2%, with this balances file. A booked closing balance would have held back each wrong statement.

    subsidiary,name,contact,opening
    DE01,Alpha,ann@alpha.example,10000.00

### Bugs, worst first
**1. A bank's file whose lines end in NEL loses all its sweeps, without a word.** NEL is U+0085, which `iconv` makes of a mainframe's line ends. U+2028 does the same. The last column has to be one that's ignored.

    printf 'subsidiary,date,amount,memo\302\205DE01,2027-02-10,-15000.00,night\302\205DE01,2027-02-20,5000.00,night\302\205' > south.csv

- Right: DE01 closes at -1.00, as it does with LF, or the run stops with exit code 2, as it does with a lone CR. NOTES.md counts only LF and CR as line breaks, but rule 5 says that no sweep is left out.
- Seen: `mailed  DE01: closing 10028.00 (no booked figure)`, and exit code 0.

**2. A file that's given twice counts twice, if it's replaced during the run.** north.csv has the one sweep `DE01,2027-02-28,100.00`. big.csv has 3 million rows of `DE01,2027-02-28,0.00`, to make the run last 0.2 s. Give `--sweeps north.csv --sweeps big.csv --sweeps north.csv --dry-run`, and 0.08 s later run `cp north.csv new; mv new north.csv`, as a job that fetches the file again would.

- Right: exit code 2, as without the replacement. README.md says that giving a file twice stops the run, and rule 5 that no sweep counts twice. Counted once, the closing balance is 10128.01.
- Seen, three times in three: `ready   DE01: closing 10228.02`, and exit code 0.

**3. Two different files are refused as one, if both are replaced during the run.** south.csv has `DE01,2027-02-28,7.00`. Give `--sweeps north.csv --sweeps big.csv --sweeps south.csv --dry-run`, and 0.08 s later replace north.csv and then south.csv, as in bug 2.

- Right: DE01 closes at 10135.01, since the two were never the same file, and their text didn't change.
- Seen, three times in three, on an ext file system: `south.csv: already given as north.csv, so its sweeps would count twice`, and exit code 2. Nothing is mailed and a second run works, but the message invites the analyst to leave a bank out.

### For the owner to decide
Each of these mailed a wrong statement, with exit code 0.

- **Should a heading that only looks like `currency` be checked, or refused?** With a no-break space after it, or two byte-order marks before it, it's ignored like `ccy`, and the analyst can't see that it needs renaming. A sweep of 1000000 JPY on 2027-02-28 then gives a closing balance of EUR 1010128.00. So does `ccy`, which README.md warns of.
- **Should a sweep file have to end with a line end?** One that's cut short in its last amount, from `DE01,2027-02-10,-15000.00` to `DE01,2027-02-10,-150`, is accepted, and DE01 closes at 9877.62. Some good CSV files have no last line end, and a cut between rows would still pass. README.md doesn't warn of this.
- **Should a copy of a bank's file be noticed?** north.csv and a copy of it give 10228.02, for 10128.01. NOTES.md already asks this.
- `DE01,2027-02-28,1,500.00` under `subsidiary,date,amount,memo` is booked as 1.00. The owner has already chosen to leave this, and README.md warns of it.

## 2027-01-07, second review, at 96f51d7
I found one small bug, in a message, which mails nothing wrong. The code hasn't changed since the review above, so its three bugs are still open, and I looked elsewhere.

Tried on the built program:
- **Slow relays:** 41 runs, in all three kinds of security, with a relay that stalls or drips at the greeting, the handshake, RCPT, the mail's end or QUIT. The 5 and 10 minute limits hold, a TLS handshake gets 25 s, and each list agreed with what the relay got.
- **Other relays:** 20 odd replies, TLS 1.2, client certificates, IPv6, a certificate for an address, and odd logins. Four signals and a suspension during a mail, and closed standard streams.
- **Many mails:** 40,000 in one run, in 30 s, and 2,000 with each kind of TLS, with only 64 open files allowed. All arrived.
- **Figures:** 4,000 loans against a new model in exact fractions, in ten months from the year 1 to 9999, with leap years, margins, negative rates and amounts up to 64 bits. All 3,570 mails and sheets matched, and the other 430 were rightly not mailed.
- **Text:** 4,704 names, with nearly every printable Unicode character and with text that looks like mail syntax, read back from the subject and the body. Ids made from them were read back from the attachment's name.
- **Mistakes:** 29 odd command lines and about 55 odd files, looking at the line that each message gives.

The cases below use the month, the rates and the balances file of the review above.

### Bug
**4. A stray quote is blamed on a later, good row, if that row has a quoted cell.** Line 2 of south.csv has a ditto mark, and line 4 is good CSV.

    subsidiary,date,amount,memo
    DE01,2027-02-10,-15000.00,"
    DE01,2027-02-15,0.00,night
    DE01,2027-02-20,5000.00,"ZBA, night"

- Right: the message gives line 2. README.md says that when a cell has a line break, the run "gives the line on which the row begins". It does give line 2 if line 4's memo is `ZBA` or another `"`, and mending line 2 alone makes the file good.
- Seen: `south.csv, line 4: there's text after a cell's closing quote`. With 5,000 rows between the two, it gives line 5003, and nothing points to line 2. The balances file does the same. The exit code is 2 and nothing is mailed, as it should be.

### For the owner to decide
The first three mailed a wrong statement, or to a wrong address, with exit code 0.

- **Should the balances and rates files have to end with a line end too?** If `contact` is the last column and the file is cut short in it, `DE01,Alpha,10000.00,10028.00,ann@alpha.exa` is mailed to that address, "as booked". A cut from `.com` to `.co` would name someone else's domain, and a booked closing balance doesn't help. A last rate that's cut from `pool+1.8%` to `pool` is accepted too.
- **Should a bank's debit/credit column be refused?** It's ignored like a memo. Under `subsidiary,date,amount,debit/credit`, the rows `DE01,2027-02-10,15000.00,D` and `DE01,2027-02-20,5000.00,C` both count as going into the pool, so DE01 closes at 30061.00, for -1.00. README.md says what a positive amount means, but doesn't warn of this.
- **Should the pool's rows be marked by a word, in place of a blank?** Someone who writes an id just once above its rows, or merges those cells, changes everyone's rates. With `,2027-02-15,1%,8%` meant for DE01 and written below `DE01,2027-02-01,2%,9%`, FR01, which opens at -20000.00, pays 118.16 for 112.00. That's as README.md says, and the list doesn't show the rates.
- **Should a file that isn't UTF-8 be refused with a line?** One Windows-1252 `ü` in a memo gives just `south.csv: it isn't UTF-8 text`, so the analyst has to search the whole file.
