// The mail that a finance contact gets: the month's totals, with the daily detail attached.
import csv
import smtp
import unicode
import ./interest { Money, Terms }
import ./statement { Day, Statement }

pub type Currency = Text
  where it.size == 3 and it.bytes.all(byte => byte is 'A'..='Z'), "must be a code such as EUR"

// What is the same on every statement.
pub data Letterhead { sender: smtp.Address, currency: Currency }

pub fn compose(statement: Statement, letterhead: Letterhead) -> smtp.Mail {
  claim result.to.size == 1 and result.to[0].address == statement.loan.contact
  claim result.cc.is_empty() and result.bcc.is_empty()
  claim result.attachments.size == 1
    and is_sheet_for(result.attachments[0].bytes, statement, letterhead.currency)

  smtp.Mail {
    sender: smtp.Mailbox { name: "", address: letterhead.sender },
    to: [smtp.Mailbox { name: "", address: statement.loan.contact }],
    subject: "Intercompany loan statement for {statement.month}: {statement.loan.name}",
    text: body(statement, letterhead.currency),
    attachments: [
      smtp.Attachment {
        name: "loan-statement-{statement.loan.id}-{statement.month}.csv",
        media_type: "text/csv",
        bytes: sheet(statement, letterhead.currency).into_bytes(),
      },
    ],
  }
}

fn body(statement: Statement, currency: Str) -> Text {
  totals = unicode.format_table(
    [
      ["Opening balance", currency, for_reading(statement.loan.opening)],
      ["Net sweeps", currency, for_reading(statement.net_sweeps)],
      ["Accrued interest", currency, for_reading(statement.interest)],
      ["Closing balance", currency, for_reading(statement.closing)],
    ],
    [:left, :left, :right],
  )
  terms = statement.terms

  """
    Intercompany loan statement
    {statement.loan.name} ({statement.loan.id})
    {statement.month.first_day()} to {statement.month.last_day()}

    {totals}
    {position(statement.closing, currency)}

    A positive balance is owed to you, and a positive sweep went from you into the pool.
    Interest accrues on each day's balance after its sweeps, and is added at month end.

    Lending rate, while you are owed: {terms.lending}% a year
    Borrowing rate, while you owe: {terms.borrowing}% a year
    Day count: actual/{terms.days_in_year}, with each day rounded half-even to the cent

    The attached sheet has the daily detail.

    """
}

fn position(closing: Money, currency: Str) -> Text {
  amount = "{currency} {for_reading(closing).trim_prefix("-")}"
  if closing > 0 {
    "At month end, the pool owes you {amount}."
  } else if closing < 0 {
    "At month end, you owe the pool {amount}."
  } else {
    "At month end, nothing is owed either way."
  }
}

fn for_reading(amount: Money) -> Text { amount.text().with_commas() }

// Whether the file, read as CSV, has the statement's figures and nothing else.
spec fn is_sheet_for(file: [u8], statement: Statement, currency: Str) -> Bool {
  opaque
  any rows: List<List<Text>> {
    csv.is_written_table(file, rows, ',', true) and are_rows_for(rows, statement, currency)
  }
}

spec fn are_rows_for(rows: [List<Text>], statement: Statement, currency: Str) -> Bool {
  days = statement.days
  rows.size == days.size + 4
    and rows[0] == [
      "Date",
      "Sweeps ({currency})",
      "Balance ({currency})",
      "Rate (% a year)",
      "Interest ({currency})",
    ]
    and rows[1] == ["Opening", "", "{statement.loan.opening}", "", ""]
    and (every at, day in days { is_row_for(rows[2 + at], day, statement.terms) })
    and rows[days.size + 2] == ["Total", "{statement.net_sweeps}", "", "", "{statement.interest}"]
    and rows[days.size + 3] == ["Closing", "", "{statement.closing}", "", ""]
}

spec fn is_row_for(row: [Text], day: Day, terms: Terms) -> Bool {
  row.size == 5
    and row[0] == "{day.date}"
    and row[1] == "{day.swept}"
    and row[2] == "{day.balance}"
    and (if day.balance > 0 { row[3] == "{terms.lending}" })
    and (if day.balance < 0 { row[3] == "{terms.borrowing}" })
    and (if day.balance == 0 { row[3] == "" })
    and row[4] == "{day.interest}"
}

fn sheet(statement: Statement, currency: Str) -> Text {
  claim is_sheet_for(result, statement, currency)

  rows = sheet_rows(statement, currency)
  var writer = csv.Writer.for_people(',')
  for at, row in rows {
    invariant writer.escapes_formulas() and writer.separator_byte() == ','
    invariant csv.is_written_table(writer.pending_text(), rows[..at], ',', true)

    spec before = writer.pending_text()
    writer.write_row(row)
    proof csv.written_table_grows(writer.pending_text(), before, rows, at, writer)
  }

  writer.take_text()
}

fn sheet_rows(statement: Statement, currency: Str) -> List<List<Text>> {
  claim are_rows_for(result, statement, currency)
  claim every row in result { row.size == 5 }

  var rows: List<List<Text>> = [
    [
      "Date",
      "Sweeps ({currency})",
      "Balance ({currency})",
      "Rate (% a year)",
      "Interest ({currency})",
    ],
    ["Opening", "", "{statement.loan.opening}", "", ""],
  ]
  for day in statement.days {
    rate = if statement.terms.rate_for(day.balance) is some(percent) { "{percent}" } else { "" }
    rows.push(["{day.date}", "{day.swept}", "{day.balance}", rate, "{day.interest}"])
  }

  rows.push(["Total", "{statement.net_sweeps}", "", "", "{statement.interest}"])
  rows.push(["Closing", "", "{statement.closing}", "", ""])
  rows
}
