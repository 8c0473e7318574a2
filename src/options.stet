// The command line.
import cli
import settings
import smtp
import time { YearMonth }
import ./interest { DaysInYear, Percent, Terms }
import ./letter { Currency, Letterhead }
import ./rates { Rate }
import ./relay { Security }

// Mails each subsidiary its intercompany loan statement for one month, and lists those held back.
pub data Options {
  month: YearMonth,  // the month, such as 2027-02
  balances: cli.File,  // CSV of subsidiary, name, contact, opening and optionally closing
  sweeps: SweepFiles,  // a bank's CSV of subsidiary, date, amount and optionally currency
  rates: cli.File?,  // CSV of subsidiary, from, lending and borrowing, in place of the next two
  lending_rate: Rate?,  // yearly, on what a subsidiary is owed, such as 3.25%
  borrowing_rate: Rate?,  // yearly, on what a subsidiary owes
  day_count: DaysInYear = 360,  // days in a year of interest, 360 or 365
  currency: Currency,  // the pool's currency, such as EUR
  from: Sender,  // the treasury's email address
  relay: settings.Peer,  // the SMTP relay; to sign in, set SMTP_USER and SMTP_PASSWORD
  security: Security = :starttls,  // how the connection to the relay is encrypted
  only: List<Text>,  // just this subsidiary, and any others that --only names
  dry_run: Bool,  // list the statements, and mail nothing
}
  where (rates is none) == (lending_rate is not none)
      and (rates is none) == (borrowing_rate is not none),
    "give either --rates, or both --lending-rate and --borrowing-rate"

pub type SweepFiles = List<cli.File> where it.size > 0

// An option, or a file that it names, has a mistake. Nothing is mailed.
pub data BadInput { message: Text }

pub Options is cli.Cli {
  month as "--month YYYY-MM",
  lending_rate as "--lending-rate RATE",
  borrowing_rate as "--borrowing-rate RATE",
  currency as "--currency CODE",
  from as "--from ADDRESS",
  security as "--security",
  only as "--only ID"
}

// Returns none if the rates are in a file.
pub fn Options.terms(self) -> Terms? {
  Terms {
    lending: (try @lending_rate).percent,
    borrowing: (try @borrowing_rate).percent,
    days_in_year: @day_count,
  }
}

pub fn Options.letterhead(self) -> Letterhead {
  Letterhead { sender: @from.address, currency: @currency }
}

pub data Sender { address: smtp.Address }

pub Sender is Shown {
  fn text(self) -> Text { @address.as_str() }
}

pub Sender is FromText {
  misfit = "must be an email address"

  fn read(text: Str) -> Sender? { Sender { address: try smtp.Address.parse(text) } }
}
