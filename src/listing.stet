// The analyst's list, which has one line for each subsidiary.
import printf
import ./relay { Delivery }
import ./statement { Hold, Loan, Statement }

pub fn held(loan: Loan, hold: Hold) -> Text {
  reason = match hold {
    :books_differ(booked, worked_out) =>
      "the books close at {booked}, but opening + sweeps + interest is {worked_out}"
    :outside_month(sweep) => "its sweep of {sweep.amount} on {sweep.date} is outside the month"
    :too_large => "a figure is too large to work out"
  }

  line("held", loan, reason)
}

pub fn ready(statement: Statement) -> Text { line("ready", statement.loan, summary(statement)) }

pub fn delivered(statement: Statement, delivery: Delivery) -> Text {
  match delivery {
    :accepted => line("mailed", statement.loan, summary(statement))
    :not_sent(reason) | :unusable(reason) => line("unsent", statement.loan, reason)
    :unsure(reason) => line("unsure", statement.loan, "it may have been mailed: {reason}")
  }
}

fn summary(statement: Statement) -> Text {
  books = if statement.loan.booked_closing is none { "no booked figure" } else { "as booked" }
  "closing {statement.closing} ({books}), interest {statement.interest}, "
    + "to {statement.loan.contact.as_str()}"
}

fn line(status: Str, loan: Loan, detail: Str) -> Text {
  printf.replace_control_chars("{status.pad_end(7)} {loan.id}: {detail}")
}
