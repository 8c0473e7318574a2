// The mail that a finance contact gets: the month's totals, with the daily detail attached.
import csv
import smtp
import unicode
import ./interest { Money }
import ./statement { Statement }

pub type Currency = Text
  where it.size == 3 and it.bytes.all(byte => byte is 'A'..='Z'), "must be a code such as EUR"

// What is the same on every statement.
pub data Letterhead { sender: smtp.Address, currency: Currency }

pub fn compose(statement: Statement, letterhead: Letterhead) -> smtp.Mail {
  claim result.to.size == 1 and result.to[0].address == statement.loan.contact
  claim result.cc.is_empty() and result.bcc.is_empty()

  smtp.Mail {
    sender: smtp.Mailbox { name: "", address: letterhead.sender },
    to: [smtp.Mailbox { name: "", address: statement.loan.contact }],
    subject: "Intercompany loan statement for {statement.month}: {statement.loan.name}",
    text: body(statement, letterhead.currency),
    attachments: [
      smtp.Attachment {
        name: "loan-statement-{statement.loan.id}-{statement.month}.csv",
        media_type: "text/csv",
        bytes: sheet(statement, letterhead.currency).into_bytes(),
      },
    ],
  }
}

fn body(statement: Statement, currency: Str) -> Text {
  totals = unicode.format_table(
    [
      ["Opening balance", currency, for_reading(statement.loan.opening)],
      ["Net sweeps", currency, for_reading(statement.net_sweeps)],
      ["Accrued interest", currency, for_reading(statement.interest)],
      ["Closing balance", currency, for_reading(statement.closing)],
    ],
    [:left, :left, :right],
  )
  terms = statement.terms

  """
    Intercompany loan statement
    {statement.loan.name} ({statement.loan.id})
    {statement.month.first_day()} to {statement.month.last_day()}

    {totals}
    {position(statement.closing, currency)}

    A positive balance is owed to you, and a positive sweep went from you into the pool.
    Interest accrues on each day's balance after its sweeps, and is added at month end.

    Lending rate, while you are owed: {terms.lending}% a year
    Borrowing rate, while you owe: {terms.borrowing}% a year
    Day count: actual/{terms.days_in_year}, with each day rounded half-even to the cent

    The attached sheet has the daily detail.

    """
}

fn position(closing: Money, currency: Str) -> Text {
  amount = "{currency} {for_reading(closing).trim_prefix("-")}"
  if closing > 0 {
    "At month end, the pool owes you {amount}."
  } else if closing < 0 {
    "At month end, you owe the pool {amount}."
  } else {
    "At month end, nothing is owed either way."
  }
}

fn for_reading(amount: Money) -> Text { amount.text().with_commas() }

fn sheet(statement: Statement, currency: Str) -> Text {
  var rows = csv.Writer.for_people(',')
  rows.write_row([
    "Date",
    "Sweeps ({currency})",
    "Balance ({currency})",
    "Rate (% a year)",
    "Interest ({currency})",
  ])
  rows.write_row(["Opening", "", "{statement.loan.opening}", "", ""])
  for day in statement.days {
    rate = if statement.terms.rate_for(day.balance) is some(percent) { "{percent}" } else { "" }
    rows.write_row(["{day.date}", "{day.swept}", "{day.balance}", rate, "{day.interest}"])
  }

  rows.write_row(["Total", "{statement.net_sweeps}", "", "", "{statement.interest}"])
  rows.write_row(["Closing", "", "{statement.closing}", "", ""])
  rows.take_text()
}
