// Values that several modules' tests share.
import smtp
import time { Date, YearMonth }
import ./interest { Money, Terms }
import ./statement { Loan, Sweep }

pub const february = YearMonth { year: 2027, month: 2 }

// A day's interest is 1/10,000 of a balance that's owed to the subsidiary, and 2/10,000 of a debt.
pub const usual_terms = Terms { lending: 3.6, borrowing: 7.2, days_in_year: 360 }

pub fn address(text: Str) -> smtp.Address { smtp.Address.parse(text) else panic("bad address") }

pub fn sweep(date: Str, amount: Money) -> Sweep {
  Sweep { date: Date.read(date) else panic("bad date"), amount }
}

// It's owed 10,000 for 9 days, owes 5,000 for 10, and is then level, so it pays 1.00 in all.
pub fn alpha() -> Loan {
  Loan {
    id: "DE01",
    name: "Alpha GmbH",
    contact: address("ann@alpha.example"),
    opening: 10_000,
    sweeps: [sweep("2027-02-20", 5_000), sweep("2027-02-10", -20_000), sweep("2027-02-10", 5_000)],
  }
}
