// The analyst's list, which has one line for each subsidiary.
import ./statement { Hold, Loan, Statement }

pub fn held(loan: Loan, hold: Hold) -> Text {
  reason = match hold {
    :books_differ(booked, worked_out) =>
      "the books close at {booked}, but opening + sweeps + interest is {worked_out}"
    :outside_month(sweep) => "its sweep of {sweep.amount} on {sweep.date} is outside the month"
    :too_large => "a figure is too large to work out"
  }

  line("held", loan, reason)
}

pub fn ready(statement: Statement) -> Text { line("ready", statement.loan, summary(statement)) }

fn summary(statement: Statement) -> Text {
  books = if statement.loan.booked_closing is none { "no booked figure" } else { "as booked" }
  "closing {statement.closing} ({books}), interest {statement.interest}, "
    + "to {statement.loan.contact.as_str()}"
}

fn line(status: Str, loan: Loan, detail: Str) -> Text { "{status.pad_end(7)} {loan.id}: {detail}" }
