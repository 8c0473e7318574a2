// The command line.
import cli
import time { YearMonth }
import ./interest { DaysInYear, Percent, Terms }

// Mails each subsidiary its intercompany loan statement for one month, and lists those held back.
pub data Options {
  month: YearMonth,             // the month, such as 2027-02
  balances: cli.File,           // CSV of subsidiary, name, contact, opening and optionally closing
  sweeps: cli.File,             // CSV of subsidiary, date and amount
  lending_rate: Rate,           // yearly, on what a subsidiary is owed, such as 3.25%
  borrowing_rate: Rate,         // yearly, on what a subsidiary owes
  day_count: DaysInYear = 360,  // days in a year of interest, 360 or 365
}

pub Options is cli.Cli {
  month as "--month YYYY-MM",
  lending_rate as "--lending-rate RATE",
  borrowing_rate as "--borrowing-rate RATE"
}

pub fn Options.terms(self) -> Terms {
  Terms {
    lending: @lending_rate.percent,
    borrowing: @borrowing_rate.percent,
    days_in_year: @day_count,
  }
}

// The % sign is required, since 0.05 could mean either 5% or 0.05%.
pub data Rate { percent: Percent }

pub Rate is Shown {
  fn text(self) -> Text { "{@percent}%" }
}

pub Rate is FromText {
  misfit = "must be a percentage with up to four decimals, such as 3.25%"

  fn read(text: Str) -> Rate? {
    Rate { percent: try Percent.read(try text.strip_suffix("%")) }
  }
}
