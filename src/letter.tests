import ./interest { Terms }
import ./rates { Schedule, the_pool }
import ./samples {
  address, alpha, change, february, flat, group_changes, sweep, usual_rates, usual_terms,
}
import ./statement { Loan }

fn letter_for(loan: Loan, schedule: Schedule = usual_rates()) -> smtp.Mail {
  letterhead = Letterhead { sender: address("treasury@group.example"), currency: "EUR" }
  compose(statement.reconcile(loan, february, schedule), letterhead)
}

fn sheet_lines(mail: smtp.Mail) -> List<Text> {
  csv.rows(mail.attachments[0].bytes.utf8_lossy(), ',').map(cells => cells.join(","))
}

test "the mail gives the month's totals and terms" {
  mail = letter_for(Loan { ..alpha(), opening: 12_000 })
  expect mail.subject == "Intercompany loan statement for 2027-02: Alpha GmbH"
  expect mail.text == """
    Intercompany loan statement
    Alpha GmbH (DE01)
    2027-02-01 to 2027-02-28

    Opening balance   EUR   12,000.00
    Net sweeps        EUR  -10,000.00
    Accrued interest  EUR        6.60
    Closing balance   EUR    2,006.60

    At month end, the pool owes you EUR 2,006.60.

    A positive balance is owed to you, and a positive sweep went from you into the pool.
    Interest accrues on each day's balance after its sweeps, and is added at month end.

    Lending rate, while you are owed: 3.6000% a year
    Borrowing rate, while you owe: 7.2000% a year
    Day count: actual/360, with each day rounded half-even to the cent

    The attached sheet has the daily detail.

    """
}

expect position(-1234.5, "EUR") == "At month end, you owe the pool EUR 1,234.50."
expect position(0, "EUR") == "At month end, nothing is owed either way."

test "the sheet has a row for each day, between the opening and the closing balance" {
  mail = letter_for(alpha())
  expect mail.attachments.map(file => file.name) == ["loan-statement-DE01-2027-02.csv"]

  lines = sheet_lines(mail)
  expect lines.size == 4 + 28
  expect lines[0] == "Date,Sweeps (EUR),Balance (EUR),Rate (% a year),Interest (EUR)"
  expect lines[1] == "Opening,,10000.00,,"
  expect lines[2] == "2027-02-01,0.00,10000.00,3.6000,1.00"
  expect lines[11] == "2027-02-10,-15000.00,-5000.00,7.2000,-1.00"
  expect lines[21] == "2027-02-20,5000.00,0.00,,0.00"
  expect lines[30] == "Total,-10000.00,,,-1.00"
  expect lines[31] == "Closing,,-1.00,,"
}

test "a 365-day year shows in the mail's terms and totals, and on each day of its sheet" {
  // It's owed 1,000,000 for 9 days, at 98.63 a day, and owes that for 19, at 197.26 a day.
  loan = Loan { ..alpha(), opening: 1_000_000, sweeps: [sweep("2027-02-10", -2_000_000)] }
  mail = letter_for(loan, flat(Terms { ..usual_terms, days_in_year: 365 }))
  expect mail.text.contains("""
    Opening balance   EUR   1,000,000.00
    Net sweeps        EUR  -2,000,000.00
    Accrued interest  EUR      -2,860.27
    Closing balance   EUR  -1,002,860.27

    At month end, you owe the pool EUR 1,002,860.27.
    """)
  expect mail.text.contains("Day count: actual/365,") and not mail.text.contains("360")

  lines = sheet_lines(mail)
  expect lines[10] == "2027-02-09,0.00,1000000.00,3.6000,98.63"
  expect lines[11] == "2027-02-10,-2000000.00,-1000000.00,7.2000,-197.26"
  expect lines[30..] == ["Total,-2000000.00,,,-2860.27", "Closing,,-1002860.27,,"]
}

test "rates that change are given for each stretch of days, and on each day of the sheet" {
  loan = Loan { ..alpha(), id: "FR01", opening: -20_000, sweeps: [] }
  mail = letter_for(loan, Schedule(group_changes(), 360))
  expect mail.text.ends_with("""
    and is added at month end.

    From 2027-02-01 to 2027-02-14
    Lending rate, while you are owed: 3.6000% a year
    Borrowing rate, while you owe: 9.0000% a year
    From 2027-02-15 to 2027-02-28
    Lending rate, while you are owed: 1.8000% a year
    Borrowing rate, while you owe: 7.2000% a year
    Day count: actual/360, with each day rounded half-even to the cent

    The attached sheet has the daily detail.

    """)
  expect sheet_lines(mail)[15..17]
    == ["2027-02-14,0.00,-20000.00,9.0000,-5.00", "2027-02-15,0.00,-20000.00,7.2000,-4.00"]
}

test "rows that leave a subsidiary's rates as they were don't show in its mail" {
  changes = group_changes() + [
    change("DE01", "2027-02-10", :fixed(3.6), :pool_plus(0)),
    change("DE01", "2027-02-15", :pool_plus(1.8), :fixed(7.2)),
    change("DE01", "2027-03-01", :fixed(9), :fixed(9)),
  ]
  (mail, usual) = (letter_for(alpha(), Schedule(changes, 360)), letter_for(alpha()))
  expect mail.text == usual.text and sheet_lines(mail) == sheet_lines(usual)
}

test "a stretch may be one day, differ in a rate that isn't used, or repeat an earlier one" {
  changes = [
    change(the_pool, "2027-02-01", :fixed(1), :fixed(2)),
    change(the_pool, "2027-02-02", :fixed(1), :fixed(-3)),
    change(the_pool, "2027-02-15", :fixed(1), :fixed(-3)),
    change(the_pool, "2027-02-28", :fixed(1), :fixed(2)),
  ]
  mail = letter_for(Loan { ..alpha(), sweeps: [] }, Schedule(changes, 360))
  expect mail.text.contains("""
    From 2027-02-01 to 2027-02-01
    Lending rate, while you are owed: 1.0000% a year
    Borrowing rate, while you owe: 2.0000% a year
    From 2027-02-02 to 2027-02-27
    Lending rate, while you are owed: 1.0000% a year
    Borrowing rate, while you owe: -3.0000% a year
    From 2027-02-28 to 2027-02-28
    Lending rate, while you are owed: 1.0000% a year
    Borrowing rate, while you owe: 2.0000% a year
    Day count:
    """)
}

test "a slash in an id doesn't make the attachment's name a path" {
  mail = letter_for(Loan { ..alpha(), id: "UK/01" })
  expect mail.attachments.map(file => file.name) == ["loan-statement-UK_01-2027-02.csv"]
  expect mail.text.contains("Alpha GmbH (UK/01)")
}

table IdPart  | in_id: Str   | in_name: Str {
  slash       | "/"          | "_"
  backslash   | `\`          | "_"
  others      | `:*?"<>|`    | "_______"
  letters     | "Ré1"        | "Ré1"
  punctuation | " _-..&'(%;" | " _-..&'(%;"
}

test "the attachment's name keeps all of the id that a file's name may have" (parts: List<IdPart>) {
  id = parts.map(part => part.in_id).join("")
  mail = letter_for(Loan { ..alpha(), id })
  expect mail.attachments.map(file => file.name)
    == ["loan-statement-{parts.map(part => part.in_name).join("")}-2027-02.csv"]
  expect mail.text.contains("Alpha GmbH ({id})")
}
