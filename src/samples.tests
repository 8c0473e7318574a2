// Values that several modules' tests share.
import smtp
import time { Date, YearMonth }
import ./interest { Money, Terms }
import ./rates { Change, Formula, Schedule, the_pool }
import ./statement { Loan, Sweep }

pub const february = YearMonth { year: 2027, month: 2 }

// A day's interest is 1/10,000 of a balance that's owed to the subsidiary, and 2/10,000 of a debt.
pub const usual_terms = Terms { lending: 3.6, borrowing: 7.2, days_in_year: 360 }

pub const rates_header = "subsidiary,from,lending,borrowing\n"

pub fn flat(terms: Terms) -> Schedule { Schedule.flat(terms, february.first_day()) }
pub fn usual_rates() -> Schedule { flat(usual_terms) }

pub fn address(text: Str) -> smtp.Address { smtp.Address.parse(text) else panic("bad address") }

pub fn date_of(text: Str) -> Date { Date.read(text) else panic("bad date") }

pub fn sweep(date: Str, amount: Money) -> Sweep { Sweep { date: date_of(date), amount } }

pub fn change(subsidiary: Str, from: Str, lending: Formula, borrowing: Formula) -> Change {
  Change { subsidiary, from: date_of(from), lending, borrowing }
}

// The pool's rates are cut in mid-month. FR01 borrows at a margin, and IT01 has two fixed weeks.
pub fn group_changes() -> List<Change> {
  [
    change(the_pool, "2026-11-01", :fixed(3.6), :fixed(7.2)),
    change(the_pool, "2027-02-15", :fixed(1.8), :fixed(5.4)),
    change("FR01", "2027-01-01", :pool_plus(0), :pool_plus(1.8)),
    change("IT01", "2027-02-08", :fixed(2), :fixed(9)),
    change("IT01", "2027-02-22", :pool_plus(0), :pool_plus(0)),
  ]
}

// It's owed 10,000 for 9 days, owes 5,000 for 10, and is then level, so it pays 1.00 in all.
pub fn alpha() -> Loan {
  Loan {
    id: "DE01",
    name: "Alpha GmbH",
    contact: address("ann@alpha.example"),
    opening: 10_000,
    sweeps: [sweep("2027-02-20", 5_000), sweep("2027-02-10", -20_000), sweep("2027-02-10", 5_000)],
  }
}
