// The mail that a finance contact gets: the month's totals, with the daily detail attached.
import csv
import smtp
import ./interest { Money }
import ./statement { Day, Statement }

pub type Currency = Text
  where it.size == 3 and it.bytes.all(byte => byte is 'A'..='Z'), "must be a code such as EUR"

// What is the same on every statement.
pub data Letterhead { sender: smtp.Address, currency: Currency }

// Whether the mail is this statement, addressed to its contact alone.
pub spec fn is_mail_for(mail: smtp.Mail, statement: Statement, letterhead: Letterhead) -> Bool {
  mail.sender.address == letterhead.sender
    and mail.to.size == 1
    and mail.to[0].address == statement.loan.contact
    and mail.cc.is_empty()
    and mail.bcc.is_empty()
    and mail.subject == "Intercompany loan statement for {statement.month}: {statement.loan.name}"
    and is_body_for(mail.text, statement, letterhead.currency)
    and mail.html is none
    and mail.attachments.size == 1
    and is_plain_name(mail.attachments[0].name)
    and is_sheet_for(mail.attachments[0].bytes, statement, letterhead.currency)
}

// Whether it has nothing that would make it a path, or that Windows reserves.
spec fn is_plain_name(name: [u8]) -> Bool {
  opaque
  every byte in name { not `/\:*?"<>|`.has(byte) }
}

pub fn compose(statement: Statement, letterhead: Letterhead) -> smtp.Mail {
  claim is_mail_for(result, statement, letterhead)

  smtp.Mail {
    sender: smtp.Mailbox { name: "", address: letterhead.sender },
    to: [smtp.Mailbox { name: "", address: statement.loan.contact }],
    subject: "Intercompany loan statement for {statement.month}: {statement.loan.name}",
    text: body(statement, letterhead.currency),
    attachments: [
      smtp.Attachment {
        name: plain_name("loan-statement-{statement.loan.id}-{statement.month}.csv"),
        media_type: "text/csv",
        bytes: sheet(statement, letterhead.currency).into_bytes(),
      },
    ],
  }
}

fn plain_name(name: Str) -> Text {
  claim is_plain_name(result)

  var plain = ""
  for char in name.chars {
    is_reserved = char is '/' | '\\' | ':' | '*' | '?' | '"' | '<' | '>' | '|'
    plain.push_char(if is_reserved { '_' } else { char })
  }

  plain
}

// Whether the text gives the statement's period, totals and terms, each on a line with its label.
spec fn is_body_for(text: [u8], statement: Statement, currency: Str) -> Bool {
  opaque
  any lines: List<Text> {
    text == joined(lines) and are_lines_for(lines, statement, currency)
  }
}

spec fn joined(lines: [Text]) -> [u8] { lines.flat_map(line => line.bytes + "\n") }

spec fn are_lines_for(lines: [Text], statement: Statement, currency: Str) -> Bool {
  opaque
  (above, below) = (14, 3)  // The rates have all the lines between these.
  lines.size >= above + below
    and are_totals_for(lines[..above], statement, currency)
    and are_rate_lines_for(lines[above..lines.size - below], statement.days)
    and lines[lines.size - below]
      == "Day count: actual/{statement.days_in_year}, with each day rounded half-even to the cent"
}

spec fn are_totals_for(lines: [Text], statement: Statement, currency: Str) -> Bool {
  opaque
  owed = statement.closing.text().with_commas().trim_prefix("-")
  lines.has("{statement.loan.name} ({statement.loan.id})")
    and lines.has("{statement.month.first_day()} to {statement.month.last_day()}")
    and has_total(lines, "Opening balance ", currency, statement.loan.opening)
    and has_total(lines, "Net sweeps      ", currency, statement.net_sweeps)
    and has_total(lines, "Accrued interest", currency, statement.interest)
    and has_total(lines, "Closing balance ", currency, statement.closing)
    and (if statement.closing > 0 {
      lines.has("At month end, the pool owes you {currency} {owed}.")
    })
    and (if statement.closing < 0 {
      lines.has("At month end, you owe the pool {currency} {owed}.")
    })
    and (if statement.closing == 0 { lines.has("At month end, nothing is owed either way.") })
}

// Whether the lines give each stretch of days with the same rates, in order, and nothing else.
spec fn are_rate_lines_for(lines: [Text], days: [Day]) -> Bool {
  opaque
  stretches = days.chunks_by(day => day.terms)
  if stretches.size == 1 {
    return lines.size == 2 and every day in days { are_rates_of(lines[0], lines[1], day) }
  }

  lines.size == 3 * stretches.size and every at, stretch in stretches {
    are_dated_rates(lines[3 * at], lines[3 * at + 1], lines[3 * at + 2], stretch)
  }
}

spec fn are_dated_rates(dates: Str, first: Str, second: Str, stretch: [Day]) -> Bool {
  opaque
  not stretch.is_empty()
    and dates == "From {stretch[0].date} to {stretch[stretch.size - 1].date}"
    and every day in stretch { are_rates_of(first, second, day) }
}

spec fn are_rates_of(first: Str, second: Str, day: Day) -> Bool {
  opaque
  first == "Lending rate, while you are owed: {day.terms.lending}% a year"
    and second == "Borrowing rate, while you owe: {day.terms.borrowing}% a year"
}

spec fn has_total(lines: [Text], label: Str, currency: Str, amount: Money) -> Bool {
  any width: Int {
    lines.has("{label}  {currency}  {amount.text().with_commas().pad_start(width)}")
  }
}

fn body(statement: Statement, currency: Str) -> Text {
  claim is_body_for(result, statement, currency)

  lines = body_lines(statement, currency)
  var text = ""
  for at, line in lines {
    invariant text == joined(lines[..at])

    text.add("{line}\n")
  }

  text
}

fn body_lines(statement: Statement, currency: Str) -> List<Text> {
  claim are_lines_for(result, statement, currency)

  total_lines(statement, currency) + rate_lines(statement.days) + [
    "Day count: actual/{statement.days_in_year}, with each day rounded half-even to the cent",
    "",
    "The attached sheet has the daily detail.",
  ]
}

fn total_lines(statement: Statement, currency: Str) -> List<Text> {
  claim are_totals_for(result, statement, currency) and result.size == 14

  opening = for_reading(statement.loan.opening)
  net_sweeps = for_reading(statement.net_sweeps)
  accrued = for_reading(statement.interest)
  closing = for_reading(statement.closing)
  width = max(max(opening.size, net_sweeps.size), max(accrued.size, closing.size))

  [
    "Intercompany loan statement",
    "{statement.loan.name} ({statement.loan.id})",
    "{statement.month.first_day()} to {statement.month.last_day()}",
    "",
    "Opening balance   {currency}  {opening.pad_start(width)}",
    "Net sweeps        {currency}  {net_sweeps.pad_start(width)}",
    "Accrued interest  {currency}  {accrued.pad_start(width)}",
    "Closing balance   {currency}  {closing.pad_start(width)}",
    "",
    position(statement.closing, currency),
    "",
    "A positive balance is owed to you, and a positive sweep went from you into the pool.",
    "Interest accrues on each day's balance after its sweeps, and is added at month end.",
    "",
  ]
}

fn rate_lines(days: [Day]) -> List<Text> {
  claim are_rate_lines_for(result, days)

  stretches = days.chunks_by(day => day.terms)
  if stretches.size == 1 { return [lending_line(days[0]), borrowing_line(days[0])] }

  var lines = List<Text>()
  for at, stretch in stretches {
    invariant lines.size == 3 * at
    invariant every done in 0..at {
      are_dated_rates(lines[3 * done], lines[3 * done + 1], lines[3 * done + 2], stretches[done])
    }

    (first, last) = (stretch[0], stretch[stretch.size - 1])
    prove every day in stretch { day.terms == first.terms }
    lines.push("From {first.date} to {last.date}")
    lines.push(lending_line(first))
    lines.push(borrowing_line(first))
    prove are_dated_rates(lines[3 * at], lines[3 * at + 1], lines[3 * at + 2], stretch)
  }

  lines
}

fn lending_line(day: Day) -> Text {
  "Lending rate, while you are owed: {day.terms.lending}% a year"
}

fn borrowing_line(day: Day) -> Text {
  "Borrowing rate, while you owe: {day.terms.borrowing}% a year"
}

fn position(closing: Money, currency: Str) -> Text {
  amount = "{currency} {for_reading(closing).trim_prefix("-")}"
  if closing > 0 {
    "At month end, the pool owes you {amount}."
  } else if closing < 0 {
    "At month end, you owe the pool {amount}."
  } else {
    "At month end, nothing is owed either way."
  }
}

fn for_reading(amount: Money) -> Text { amount.text().with_commas() }

// Whether the file, read as CSV, has the statement's figures and nothing else.
spec fn is_sheet_for(file: [u8], statement: Statement, currency: Str) -> Bool {
  opaque
  any rows: List<List<Text>> {
    csv.is_written_table(file, rows, ',', true) and are_rows_for(rows, statement, currency)
  }
}

spec fn are_rows_for(rows: [List<Text>], statement: Statement, currency: Str) -> Bool {
  days = statement.days
  rows.size == days.size + 4
    and rows[0] == [
      "Date",
      "Sweeps ({currency})",
      "Balance ({currency})",
      "Rate (% a year)",
      "Interest ({currency})",
    ]
    and rows[1] == ["Opening", "", "{statement.loan.opening}", "", ""]
    and (every at, day in days { is_row_for(rows[2 + at], day) })
    and rows[days.size + 2] == ["Total", "{statement.net_sweeps}", "", "", "{statement.interest}"]
    and rows[days.size + 3] == ["Closing", "", "{statement.closing}", "", ""]
}

spec fn is_row_for(row: [Text], day: Day) -> Bool {
  row.size == 5
    and row[0] == "{day.date}"
    and row[1] == "{day.swept}"
    and row[2] == "{day.balance}"
    and (if day.balance > 0 { row[3] == "{day.terms.lending}" })
    and (if day.balance < 0 { row[3] == "{day.terms.borrowing}" })
    and (if day.balance == 0 { row[3] == "" })
    and row[4] == "{day.interest}"
}

fn sheet(statement: Statement, currency: Str) -> Text {
  claim is_sheet_for(result, statement, currency)

  rows = sheet_rows(statement, currency)
  var writer = csv.Writer.for_people(',')
  for at, row in rows {
    // What's written so far reads back as the rows so far.
    invariant csv.is_written_table(writer.pending_text(), rows[..at], ',', true)

    spec before = writer.pending_text()
    writer.write_row(row)
    proof csv.written_table_grows(writer.pending_text(), before, rows, at, writer)
  }

  writer.take_text()
}

fn sheet_rows(statement: Statement, currency: Str) -> List<List<Text>> {
  claim are_rows_for(result, statement, currency)
  claim every row in result { row.size == 5 }

  var rows: List<List<Text>> = [
    [
      "Date",
      "Sweeps ({currency})",
      "Balance ({currency})",
      "Rate (% a year)",
      "Interest ({currency})",
    ],
    ["Opening", "", "{statement.loan.opening}", "", ""],
  ]
  for day in statement.days {
    rate = if day.terms.rate_for(day.balance) is some(percent) { "{percent}" } else { "" }
    rows.push(["{day.date}", "{day.swept}", "{day.balance}", rate, "{day.interest}"])
  }

  rows.push(["Total", "{statement.net_sweeps}", "", "", "{statement.interest}"])
  rows.push(["Closing", "", "{statement.closing}", "", ""])
  rows
}
