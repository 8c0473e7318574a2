// A loan's statement for one month. Only `reconcile` makes one, so every Statement reconciles.
import smtp
import time { Date, YearMonth }
import ./interest { DaysInYear, Money, Terms, days_interest_cents, fits_money, is_days_interest }
import ./rates { Schedule, has_pool_rates, terms_in_force }

// A positive amount went from the subsidiary into the pool.
pub data Sweep { date: Date, amount: Money }

// All that the balances and the sweeps say about one subsidiary.
pub data Loan {
  id: Text,
  name: Text,
  contact: smtp.Address,
  opening: Money,
  booked_closing: Money? = none,
  sweeps: List<Sweep> = [],
}

// Each subsidiary's loan by its id, in the order of the balances file.
pub type Loans = Map<Text, Loan>

pub spec fn are_by_id(loans: Loans) -> Bool {
  every id, loan in loans { loan.id == id }
}

// `balance` is after the day's sweeps, and has none of this month's interest in it.
pub data Day { date: Date, swept: Money, balance: Money, terms: Terms, interest: Money }

pub type Statement {
  pub readonly loan: Loan,
  pub readonly month: YearMonth,
  pub readonly days_in_year: DaysInYear,
  pub readonly days: List<Day>,
  pub readonly net_sweeps: Money,
  pub readonly interest: Money,
  pub readonly closing: Money,
}
  claim @closing == @loan.opening + @net_sweeps + @interest
  claim if @loan.booked_closing is some(booked) { @closing == booked }
  claim @net_sweeps.units == @loan.sweeps.sum(sweep => sweep.amount.units)
  claim @interest.units == @days.sum(day => day.interest.units)
  claim @days.map(day => day.date) == @month.first_day().through(@month.last_day())
  claim every day in @days {
    is_right_day(day, @loan) and day.terms.days_in_year == @days_in_year
  }

  // No sweep is in the total but missing from the daily detail.
  claim every sweep in @loan.sweeps {
    any day in @days { day.date == sweep.date }
  }

spec fn is_right_day(day: Day, loan: Loan) -> Bool {
  on_the_day = loan.sweeps.filter(sweep => sweep.date == day.date)
  so_far = loan.sweeps.filter(sweep => sweep.date <= day.date)
  day.swept.units == on_the_day.sum(sweep => sweep.amount.units)
    and day.balance.units == loan.opening.units + so_far.sum(sweep => sweep.amount.units)
    and is_days_interest(day.interest, day.balance, day.terms)
}

// Whether each day has the rates that were in force for this subsidiary on that day.
pub spec fn follows(statement: Statement, schedule: Schedule) -> Bool {
  statement.days_in_year == schedule.days_in_year and every day in statement.days {
    terms_in_force(schedule, statement.loan.id, day.date) == day.terms
  }
}

// Why a statement is held back.
pub type Hold = books_differ(booked: Money, worked_out: Money) | outside_month(Sweep) | too_large

// Whether a loan is due its statement, judged from the inputs alone and in exact arithmetic.
pub spec fn reconciles(loan: Loan, month: YearMonth, schedule: Schedule) -> Bool {
  (every sweep in loan.sweeps { is_in(sweep.date, month) })
    and figures_fit(loan, month, schedule)
    and if loan.booked_closing is some(booked) {
      booked.units == closing_cents(loan, month, schedule)
    }
}

pub spec fn is_true_reason(hold: Hold, loan: Loan, month: YearMonth, schedule: Schedule) -> Bool {
  match hold {
    :books_differ(booked, worked_out) => loan.booked_closing == booked
      and worked_out.units == closing_cents(loan, month, schedule)
      and booked != worked_out
    :outside_month(sweep) => loan.sweeps.first_where(each => not is_in(each.date, month)) == sweep
    :too_large => not figures_fit(loan, month, schedule)
  }
}

spec fn is_in(date: Date, month: YearMonth) -> Bool {
  date.year == month.year and date.month == month.month
}

spec fn figures_fit(loan: Loan, month: YearMonth, schedule: Schedule) -> Bool {
  (every date in month.first_day().through(month.last_day()) { day_fits(loan, date, schedule) })
    and fits_money(loan.sweeps.sum(sweep => sweep.amount.units))
    and fits_money(interest_cents(loan, month, schedule))
    and fits_money(closing_cents(loan, month, schedule))
}

spec fn day_fits(loan: Loan, date: Date, schedule: Schedule) -> Bool {
  opaque
  fits_money(loan.sweeps.filter(sweep => sweep.date == date).sum(sweep => sweep.amount.units))
    and fits_money(balance_cents(loan, date))
    and terms_in_force(schedule, loan.id, date) is not none
    and fits_money(accrued_cents(loan, date, schedule))
}

spec fn closing_cents(loan: Loan, month: YearMonth, schedule: Schedule) -> Int {
  loan.opening.units
    + loan.sweeps.sum(sweep => sweep.amount.units)
    + interest_cents(loan, month, schedule)
}

spec fn interest_cents(loan: Loan, month: YearMonth, schedule: Schedule) -> Int {
  dates = month.first_day().through(month.last_day())
  dates.sum(date => accrued_cents(loan, date, schedule))
}

// A day with no terms doesn't fit, so the 0 never reaches a statement.
spec fn accrued_cents(loan: Loan, date: Date, schedule: Schedule) -> Int {
  terms = terms_in_force(schedule, loan.id, date) else return 0
  days_interest_cents(balance_cents(loan, date), terms)
}

spec fn balance_cents(loan: Loan, date: Date) -> Int {
  so_far = loan.sweeps.filter(sweep => sweep.date <= date)
  loan.opening.units + so_far.sum(sweep => sweep.amount.units)
}

// The order of my sweeps changes neither whether I'm due a statement nor any of its figures.
pub proof fn sweep_order_is_ignored(a: Loan, b: Loan, month: YearMonth, schedule: Schedule) {
  require b == Loan { ..a, sweeps: b.sweeps } and is_permutation(a.sweeps, b.sweeps)
  claim reconciles(a, month, schedule) == reconciles(b, month, schedule)
  claim closing_cents(a, month, schedule) == closing_cents(b, month, schedule)
  claim every day: Day { is_right_day(day, a) == is_right_day(day, b) }

  prove every date: Date { balance_cents(a, date) == balance_cents(b, date) }
  prove every date: Date { day_fits(a, date, schedule) == day_fits(b, date, schedule) }
  prove interest_cents(a, month, schedule) == interest_cents(b, month, schedule)
}

pub fn reconcile(loan: Loan, month: YearMonth, schedule: Schedule) -> Statement {
  proved require has_pool_rates(schedule, month.first_day())
  claim succeeds == reconciles(loan, month, schedule)
  claim if fails hold { is_true_reason(hold, loan, month, schedule) }
  claim never panics
  claim if succeeds {
    result.loan == loan and result.month == month and follows(result, schedule)
  }

  dates = month.first_day().through(month.last_day())
  if loan.sweeps.first_where(sweep => not dates.has(sweep.date)) is some(stray) {
    fail Hold.outside_month(stray)
  }

  var days = List<Day>()
  for at, date in dates {
    invariant days.sum(day => day.interest.units)
      == dates[..at].sum(done => accrued_cents(loan, done, schedule))

    days.push(work_out_day(loan, date, schedule))
  }

  prove days.sum(day => day.interest.units) == interest_cents(loan, month, schedule)
  net_sweeps = to_money(total_cents(loan.sweeps))
  accrued = to_money(days.sum(day => i128(day.interest.units)))
  closing = to_money(i128(loan.opening.units) + net_sweeps.units + accrued.units)
  if loan.booked_closing is some(booked) and booked != closing {
    fail Hold.books_differ(booked, closing)
  }

  days_in_year = schedule.days_in_year
  Statement { loan, month, days_in_year, days, net_sweeps, interest: accrued, closing }
}

fn work_out_day(loan: Loan, date: Date, schedule: Schedule) -> Day {
  proved require has_pool_rates(schedule, date)
  claim if succeeds { result.date == date and is_right_day(result, loan) }
  claim if succeeds { terms_in_force(schedule, loan.id, date) == result.terms }
  claim if day_fits(loan, date, schedule) {
    succeeds and result.interest.units == accrued_cents(loan, date, schedule)
  } else {
    fails :too_large
  }

  swept = to_money(total_cents(loan.sweeps.filter(sweep => sweep.date == date)))
  so_far = total_cents(loan.sweeps.filter(sweep => sweep.date <= date))
  balance = to_money(so_far + loan.opening.units)
  terms = schedule.terms_on(loan.id, date) else fail Hold.too_large
  accrued = interest.for_one_day(balance, terms) else fail Hold.too_large
  Day { date, swept, balance, terms, interest: accrued }
}

// The sum is wide, so that whether it fits doesn't depend on the order of the sweeps.
fn total_cents(sweeps: [Sweep]) -> i128 { sweeps.sum(sweep => i128(sweep.amount.units)) }

fn to_money(cents: i128) -> Money { Money.units(Int.of(cents) else fail Hold.too_large) }
