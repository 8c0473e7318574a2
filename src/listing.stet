// The analyst's list, which has one line for each subsidiary.
import printf
import ./relay { Delivery }
import ./statement { Hold, Loan, Statement }

// What became of one subsidiary's statement.
pub type Entry = held(read Loan, Hold) | ready(read Statement) | delivered(read Statement, Delivery)

pub spec fn Entry.id(self) -> Str {
  match self {
    :held(loan, _) => loan.id
    :ready(statement) | :delivered(statement, _) => statement.loan.id
  }
}

pub fn Entry.line(self) -> Text {
  claim match self {
    :held(_, _) => result.starts_with("held ")
    :ready(_) => result.starts_with("ready ")
    :delivered(_, :accepted) => result.starts_with("mailed ")
    :delivered(_, :not_sent(_) | :unusable(_)) => result.starts_with("unsent ")
    :delivered(_, :unsure(_)) => result.starts_with("unsure ")
  }

  match self {
    :held(loan, hold) => line("held", loan, reason_for(hold))
    :ready(statement) => line("ready", statement.loan, summary(statement))
    :delivered(statement, :accepted) => line("mailed", statement.loan, summary(statement))
    :delivered(statement, :not_sent(reason) | :unusable(reason)) =>
      line("unsent", statement.loan, reason)
    :delivered(statement, :unsure(reason)) =>
      line("unsure", statement.loan, "it may have been mailed: {reason}")
  }
}

fn reason_for(hold: Hold) -> Text {
  match hold {
    :books_differ(booked, worked_out) =>
      "the books close at {booked}, but opening + sweeps + interest is {worked_out}"
    :outside_month(sweep) => "its sweep of {sweep.amount} on {sweep.date} is outside the month"
    :too_large => "a figure is too large to work out"
  }
}

fn summary(statement: Statement) -> Text {
  books = if statement.loan.booked_closing is none { "no booked figure" } else { "as booked" }
  "closing {statement.closing} ({books}), interest {statement.interest}, "
    + "to {statement.loan.contact.as_str()}"
}

fn line(status: Str, loan: Loan, detail: Str) -> Text {
  "{status.pad_end(7)} " + printf.replace_control_chars("{loan.id}: {detail}")
}
