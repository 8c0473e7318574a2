# Pool Loan Statement Mailer

A group treasury sweeps its subsidiaries' bank balances into one pool each night. Each subsidiary then owes the pool, or is owed by it, and that loan earns interest. A treasury analyst runs this program at month end. It works out each subsidiary's daily balance and interest, and mails a statement to its finance contact. A statement that doesn't reconcile is held back, and the analyst is told why.

## What a subsidiary receives
Unless its statement is held back, each subsidiary gets one mail, even if it had no sweeps. This one is from the example below.

    Intercompany loan statement
    Alpha GmbH (DE01)
    2027-02-01 to 2027-02-28

    Opening balance   EUR   10,000.00
    Net sweeps        EUR  -10,000.00
    Accrued interest  EUR       -1.00
    Closing balance   EUR       -1.00

    At month end, you owe the pool EUR 1.00.

The mail goes on to give the rates and the day count. A CSV sheet is attached, with each day's sweeps, balance, rate and interest.

A day's interest is on the balance after that day's sweeps. It's at the lending rate if the subsidiary is owed money, and at the borrowing rate if it owes. Each day's is rounded half-even to the cent, and interest doesn't compound within the month.

## Running a month end
**1. Build the program,** and go to its folder. To ship it instead, run `stet release`, which writes the folder out/.

```sh
stet build
cd tmp
```

**2. Write the opening balances,** with one row for each subsidiary. A positive balance is owed to the subsidiary. `closing` is the closing balance in the books, interest included, and the statement has to match it to the cent. It may be blank or left out, but then nothing outside this tool confirms the statement.

```sh
cat > balances.csv <<END
subsidiary,name,contact,opening,closing
DE01,Alpha GmbH,ann@alpha.example,10000.00,-1.00
FR01,Beta SA,bob@beta.example,-20000.00,
IT01,Gamma SpA,gia@gamma.example,5000.00,5014.01
END
```

**3. Write the month's sweeps,** in any order. A positive amount went from the subsidiary into the pool. Before you use a real bank's file, read [The files](#the-files).

```sh
cat > sweeps.csv <<END
subsidiary,date,amount
DE01,2027-02-10,-15000.00
DE01,2027-02-20,5000.00
END
```

**4. Try the month.** A dry run mails nothing, and doesn't contact the relay.

```sh
./main --month 2027-02 --balances balances.csv --sweeps sweeps.csv \
  --lending-rate 3.6% --borrowing-rate 7.2% --currency EUR \
  --from treasury@group.example --relay smtp.group.example:587 --dry-run
```

It prints this list, and exits with 1, since IT01's books are a cent out.

    held    IT01: the books close at 5014.01, but opening + sweeps + interest is 5014.00
    ready   DE01: closing -1.00 (as booked), interest -1.00, to ann@alpha.example
    ready   FR01: closing -20112.00 (no booked figure), interest -112.00, to bob@beta.example
    2 ready, 1 held back

A statement is also held back if it has a sweep outside the month, or a figure that's too large to work out.

**5. Mail the statements.** Run the same command with your own `--from` and `--relay`, and without `--dry-run`. Each statement that was ready is then listed as `mailed`, `unsent` or `unsure`. An unsure one may have reached the relay, so ask before you send it again. The same goes for the next one in line if you interrupt a run.

**6. Mend what was held back, and mail just that.** Add `--only IT01`, which can be repeated. **Every run mails afresh,** so without it the others would go twice.

| Exit code | Meaning |
|-|-|
| 0 | Every statement was mailed, or in a dry run is ready. |
| 1 | Some were held back, and the rest were mailed or are ready. |
| 2 | An option or a file has a mistake, and nothing was mailed. |
| 3 | Some are unsent or unsure, or the run stopped because its list couldn't be written. |

### Other settings
- A day is 1/360 of a year. With `--day-count 365` it's 1/365, in leap years too.
- The relay has to offer STARTTLS, unless you give `--security tls` for port 465, or `--security plain` for a relay with no encryption.
- To sign in to the relay, set `SMTP_USER` and `SMTP_PASSWORD`. For an in-house certificate authority, set `SSL_CERT_FILE`.

## The files
Every file is CSV, in UTF-8 and with commas. Its columns come in any order and any case, its cells are trimmed, and its empty rows are skipped. A date is written as 2027-02-10. A run has one currency, with cents.

A mistake in any file, or a file that can't be read, stops the run before anything is listed or mailed, even with `--only`. A row that can't be read is such a mistake, and so is a subsidiary that's listed twice, or a sweep for an unknown one.

In every file, the last line has to end in LF or CR LF like the others. If it doesn't, the file may be cut short, so the run stops. **A cut between two rows isn't noticed.**

A sweep file may have other columns, such as a memo, which are ignored. Check a bank's file for these things:
- **Amounts need their sign.** A debit/credit column is ignored like a memo, so a debit that's written without its minus counts as going into the pool.
- Write amounts without thousands separators. An unquoted `1,500.00`, in a row that also leaves out its last column, looks just like a good row, and is read as 1.00. Only a booked closing balance would show that.
- The file may have one `currency` column. Each of its cells has to be blank or the run's `--currency`, in any case, or the run stops. Nothing is converted. **A heading that looks different, such as `ccy`, is ignored,** so rename that column to have it checked. One that differs from `currency` only by no-break spaces or invisible characters stops the run, so retype it.
- No cell may have a line break, not even a memo or a heading, since nobody can tell that from two stray quotes that swallow the sweeps between them. The run stops, and gives the line on which the row begins. A quoted cell on one line may hold commas and doubled quotes.
- Lines have to end in LF or CR LF. With any other character, such as a mainframe's U+0085, the rows would pass for part of the header, so a heading that reads as a date or an amount stops the run. A memo may hold such characters.

### A sweep file from each bank
`--sweeps` can be repeated, as in `--sweeps north.csv --sweeps south.csv`. The month's sweeps are all the rows of every file, and the order of the files changes no figure.

- Each file has its own header, with its own columns in its own order. A file with just its header is fine.
- If several of the files have mistakes, the message names the first of them, and counts lines within it.
- If a subsidiary has several sweeps outside the month, its held line gives the first, by the order of the files and then of their lines.
- Giving the same file twice, even by another path or a link, stops the run if the file has any sweeps, since they would count twice. That holds even if it's replaced during the run.
- A copy of such a file, with the same text byte for byte, stops the run too. Files with no sweeps may repeat.
- **If a bank's file is changed and moved onto another bank's name during the run, the two count as different files.**
- Rows aren't compared with each other, since a subsidiary may have several bank accounts. So two identical rows both count, and **two files whose text differs at all both count in full, whatever rows they share.** Only a booked closing balance would show that, or that a bank's file was left out.

### Rates that change, or differ by subsidiary
Give `--rates rates.csv` in place of both `--lending-rate` and `--borrowing-rate`. The file has just these four columns, and is otherwise read like a sweep file.

    subsidiary,from,lending,borrowing
    ,2026-11-01,3.6%,7.2%
    ,2027-02-15,1.8%,5.4%
    FR01,2027-01-01,pool,pool+1.8%
    IT01,2027-02-08,2%,9%
    IT01,2027-02-22,pool,pool

- A row with a blank `subsidiary` gives the pool's rates, and one has to be in force on the month's first day. Any other row gives that subsidiary's own terms.
- A row is in force from its `from` date, that day included, until the next row by date for the same subsidiary, or for the pool. Rows come in any order, and may be dated before or after the month.
- A subsidiary has the pool's rates until its first row. **A later pool row doesn't end its own terms,** so end them with `pool,pool`, as IT01 does.
- In a subsidiary's row, a rate is fixed, or `pool`, or `pool+` or `pool-` and a margin, with no spaces. `pool` is the pool's rate of the same column on that day. The result may be negative.
- A row that can't be read, an unknown subsidiary, or a second row with the same subsidiary and date stops the run, whatever its date.

The sheet gives each day's rate as it was used, margin included. If a subsidiary's pair of rates changes within the month, its mail gives each stretch of days. FR01 gets:

    From 2027-02-01 to 2027-02-14
    Lending rate, while you are owed: 3.6000% a year
    Borrowing rate, while you owe: 9.0000% a year
    From 2027-02-15 to 2027-02-28
    Lending rate, while you are owed: 1.8000% a year
    Borrowing rate, while you owe: 7.2000% a year

## What's proved
The compiler proves that the rules below hold for every input, starting from the options as they were read and the text of the files. The proofs don't show that a file is complete, or rule out a crash. They also stop at Stet's libraries, and rely on those to read and write CSV, dates and numbers, to encode the mail, and to speak SMTP and TLS.

Here, a row is what the CSV library reads as one, and a line break is an LF or a CR.

### The files, if they're accepted
- None of them ends in the middle of a line. A cut between two rows can't be seen.
- Each row of the balances file becomes one loan, with that row's name, contact and figures.
- Every sweep file that's given has been read before anyone is listed or mailed.
- Each row below a sweep file's header becomes one sweep, with its date and amount, on the loan that it names. Only empty rows are skipped.
- No two sweep files that have sweeps were read as the same text.
- The order of the sweep files changes neither which sweeps a subsidiary has, nor its figures, nor whether it reconciles.
- No cell of a sweep file or the rates file has a line break, in the header or in any other row.
- A sweep has at most one cell under the heading `currency`, and it's blank or the run's currency.
- With `--rates`, every row of that file is taken, with its subsidiary, date and rates, and no rates come from anywhere else. No two rows disagree about one subsidiary, or the pool, on one date. A pool row is in force on the month's first day.

### The rates
- Each day of a statement has the rates in force for that subsidiary on that day: those of its latest row that has begun, or else the pool's, with any margin added exactly to the pool's rate of that day. Without `--rates`, every day has the command line's two.
- A subsidiary's rates on a day depend only on which rows it and the pool have, and not on their order or on anyone else's rows.

### The statement
- The closing balance is the opening balance plus net sweeps plus interest, to the cent, and equals the booked closing balance if there is one.
- Net sweeps is the sum of all the subsidiary's sweeps, each of which falls on one of the statement's days. A day's balance is the opening balance plus the sweeps up to and including that day.
- The interest is the sum over every day of the month. Each day's is the exact product of balance, rate and one day, rounded half-even, at that day's lending rate if the subsidiary is owed and its borrowing rate if it owes.
- A loan is held back if it has a sweep outside the month, a figure that's too large, or a booked closing balance that differs, and for nothing else. Too large means over 64 bits of cents, or of millionths for a rate with its margin.
- The reason that's chosen for holding it back is true. If that's a sweep outside the month, it's the first, by the order of the files and then of their rows.

### The mail
- The program uses the network only to mail a statement that reconciles, addressed to its contact alone, and never in a dry run.
- That statement is for a loan in the files, with the month, the rates and the day count that the analyst gave.
- The mail's text has its period, totals and day count, each with its label, and says who owes whom.
- Its rate lines give each stretch of days with the same pair of rates, in order, and nothing else. Each stretch has its dates, unless there's just one.
- The sheet, read as CSV, has the statement's figures and each day's rate, and no other rows.
- The attachment's name has none of `/ \ : * ? " < > |`.
- Unless `--security plain` is given, TLS is up before the SMTP client gets the mail or the password.

### The list, of every subsidiary or of those that `--only` names
- In one run, nobody is mailed or listed twice, and each mail is listed before the next is tried. A run that finishes has listed everyone.
- Outside a dry run, a run that finishes has tried to mail every loan that reconciles, unless the relay had already turned out to be unusable.
- `mailed` means that the relay's acceptance was read. `unsent` means that the mail's last line was never written, or that the relay's last reply was a 4xx or 5xx refusal. Any other mail is `unsure`.
- The exit code of a run that finishes agrees with its list. One that stops for bad input exits with 2, and has mailed nothing.

## What's only tested
Tests check the following on many inputs, but no proof covers them.

### The options and the files
- The command line and the login are read correctly, and a wrong mix of rate options is refused.
- Good files are accepted and bad ones are refused, with a message that names the right file and line. The proofs alone would let every file be refused. They'd also let 15.000 be read as fifteen, two ids that look alike count as two subsidiaries, and a row of rates come twice.
- A sweep file is refused if its lines end in a character other than LF or CR LF, or if it has a heading that only looks like `currency`.
- A sweep file that's given twice is still refused if it's replaced during the run and its text changes, and two different files that are replaced both count. A test replaces them before each file operation in turn, and a script does so on a real disk, with links.
- The CSV library ends a row at each LF outside quotes, a cut just after a line break inside quotes is refused, and stray quotes can't hide a row of the balances file.

### The relay
- A working relay gets the mail, which takes connecting, signing in, and passing the SMTP client's bytes to it. A script also breaks a real relay at each stage of a mail, and sets the list beside what the relay got.
- The relay's certificate is checked.
- The right failures make the relay unusable, so that the remaining statements aren't tried.

### The wording
- After its first word, a line of the list has the right id, figures and reason, and doesn't quote the password. The counts on the last line are right.
- The mail's other wording and the rest of the attachment's name are right, the mail gives no other rate, and it arrives as it was written. A script compares 1,960 mails and their sheets with a model in exact fractions. They come from 1,210,000 sweeps, with both day counts, with and without a rates file, and from one sweep file and from twelve.

To run the proofs, use `stet prove --thorough`. To run the tests, use `stet test --thorough --scripts`.
