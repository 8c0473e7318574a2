// A loan's statement for one month. Only `reconcile` makes one, so every Statement reconciles.
import smtp
import time { Date, YearMonth }
import ./interest { Money, Terms, is_days_interest }

// A positive amount went from the subsidiary into the pool.
pub data Sweep { date: Date, amount: Money }

// All that the input files say about one subsidiary.
pub data Loan {
  id: Text,
  name: Text,
  contact: smtp.Address,
  opening: Money,
  booked_closing: Money? = none,
  sweeps: List<Sweep> = [],
}

// `balance` is after the day's sweeps, and has none of this month's interest in it.
pub data Day { date: Date, swept: Money, balance: Money, interest: Money }

pub type Statement {
  pub readonly loan: Loan,
  pub readonly month: YearMonth,
  pub readonly terms: Terms,
  pub readonly days: List<Day>,
  pub readonly net_sweeps: Money,
  pub readonly interest: Money,
  pub readonly closing: Money,
}
  claim @closing == @loan.opening + @net_sweeps + @interest
  claim if @loan.booked_closing is some(booked) { @closing == booked }
  claim @net_sweeps.units == @loan.sweeps.sum(sweep => sweep.amount.units)
  claim @interest.units == @days.sum(day => day.interest.units)
  claim @days.map(day => day.date) == @month.first_day().through(@month.last_day())
  claim every day in @days { is_right_day(day, @loan, @terms) }

  // No sweep is in the total but missing from the daily detail.
  claim every sweep in @loan.sweeps {
    any day in @days { day.date == sweep.date }
  }

spec fn is_right_day(day: Day, loan: Loan, terms: Terms) -> Bool {
  on_the_day = loan.sweeps.filter(sweep => sweep.date == day.date)
  so_far = loan.sweeps.filter(sweep => sweep.date <= day.date)
  day.swept.units == on_the_day.sum(sweep => sweep.amount.units)
    and day.balance.units == loan.opening.units + so_far.sum(sweep => sweep.amount.units)
    and is_days_interest(day.interest, day.balance, terms)
}

// Why a statement is held back.
pub type Hold = books_differ(booked: Money, worked_out: Money) | outside_month(Sweep) | too_large

pub fn reconcile(loan: Loan, month: YearMonth, terms: Terms) -> Statement {
  claim if succeeds {
    result.loan == loan and result.month == month and result.terms == terms
  }

  dates = month.first_day().through(month.last_day())
  if loan.sweeps.first_where(sweep => not dates.has(sweep.date)) is some(stray) {
    fail Hold.outside_month(stray)
  }

  var days = List<Day>()
  for date in dates { days.push(work_out_day(loan, date, terms)) }

  net_sweeps = to_money(total_cents(loan.sweeps))
  accrued = to_money(days.sum(day => i128(day.interest.units)))
  closing = to_money(i128(loan.opening.units) + net_sweeps.units + accrued.units)
  if loan.booked_closing is some(booked) and booked != closing {
    fail Hold.books_differ(booked, closing)
  }

  Statement { loan, month, terms, days, net_sweeps, interest: accrued, closing }
}

fn work_out_day(loan: Loan, date: Date, terms: Terms) -> Day {
  claim if succeeds { result.date == date and is_right_day(result, loan, terms) }

  swept = to_money(total_cents(loan.sweeps.filter(sweep => sweep.date == date)))
  so_far = total_cents(loan.sweeps.filter(sweep => sweep.date <= date))
  balance = to_money(so_far + loan.opening.units)
  accrued = interest.for_one_day(balance, terms) else fail Hold.too_large
  Day { date, swept, balance, interest: accrued }
}

// The sum is wide, so that whether it fits doesn't depend on the order of the sweeps.
fn total_cents(sweeps: [Sweep]) -> i128 { sweeps.sum(sweep => i128(sweep.amount.units)) }

fn to_money(cents: i128) -> Money { Money.units(Int.of(cents) else fail Hold.too_large) }
