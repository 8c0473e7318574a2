import ./interest { DaysInYear, Percent }
import ./samples { alpha, change, february, flat, group_changes, sweep, usual_rates, usual_terms }

test "the rate follows the balance after each day's sweeps, in whatever order they come" {
  found = reconcile(alpha(), february, usual_rates())
  expect found.days.map(day => day.interest)
    == List.filled(9, Money(1)) + List.filled(10, Money(-1)) + List.filled(9, Money(0))
  expect (found.days[9].swept, found.days[9].balance) == (-15_000, -5_000)
  expect (found.net_sweeps, found.interest, found.closing) == (-10_000, -1, -1)
}

test "each day is rounded by itself, and a loan with no sweeps still earns" {
  // A day is 1.5 cents, so rounding the month as a whole would give 0.42.
  loan = Loan { ..alpha(), opening: 150, sweeps: [] }
  expect reconcile(loan, february, usual_rates()).interest == 0.56
}

test "a statement has every day of its month" {
  loan = Loan { ..alpha(), sweeps: [] }
  (year, month, days) = each((2027, 2, 28), (2028, 2, 29), (2100, 2, 28), (9999, 12, 31))
  expect reconcile(loan, YearMonth { year, month }, usual_rates()).days.size == days
}

test "the books have to agree to the cent" {
  expect reconcile(Loan { ..alpha(), booked_closing: -1 }, february, usual_rates()).closing == -1

  booked = each<Money>(-1.01, -0.99, 0, 1)
  expect reconcile(
    Loan { ..alpha(), booked_closing: booked },
    february,
    usual_rates(),
  ) fails :books_differ(_, -1)
}

test "sweeps outside the month hold the statement back, even if they cancel out" {
  date = each("2027-01-31", "2027-03-01", "2026-02-10")
  loan = Loan { ..alpha(), sweeps: [sweep(date, 1), sweep(date, -1)] }
  expect reconcile(loan, february, usual_rates()) fails :outside_month(_)
}

test "a figure that's too large holds the statement back" {
  most = Money.units(Int.max_value())
  sweeps: List<Sweep> = each([], [sweep("2027-02-01", 0.01)])
  expect reconcile(
    Loan { ..alpha(), opening: most, sweeps },
    february,
    usual_rates(),
  ) fails :too_large
}

test "one day's interest that's too large holds the statement back" {
  loan = Loan { ..alpha(), opening: 0, sweeps: [sweep("2027-02-28", 10_000_000_000_000_000)] }
  expect reconcile(loan, february, flat(Terms { ..usual_terms, lending: 360_000 })) fails :too_large
}

test "sweeps that are only too large partway through their sum still reconcile" {
  most = Money.units(Int.max_value())
  sweeps = [most, most, -most, -most].map(amount => sweep("2027-02-01", amount))
  expect reconcile(Loan { ..alpha(), opening: 0, sweeps }, february, usual_rates()).closing == 0
}

test "each day takes the rate that's in force on it, by its balance's sign" {
  found = reconcile(alpha(), february, Schedule(group_changes(), 360))
  expect found.days[8..20].map(day => day.interest)
    == [Money(1)] + List.filled(5, Money(-1)) + List.filled(5, Money(-0.75)) + [Money(0)]
  expect found.closing == 0.25
}

test "a rate that's too large with its margin holds back just that subsidiary" {
  most = Percent.units(Int.max_value())
  (from, is_held) = each(("2027-02-28", true), ("2027-03-01", false))
  schedule = Schedule(group_changes() + [change("DE01", from, :pool_plus(most), :fixed(1))], 360)
  expect reconcile(Loan { ..alpha(), id: "DE02" }, february, schedule).closing == 0.25
  if is_held {
    expect reconcile(alpha(), february, schedule) fails :too_large
  } else {
    expect reconcile(alpha(), february, schedule).closing == 0.25
  }
}

type DayOfMonth = Int where 1 <= it <= 28

// The model keeps a running balance, and rounds by the standard library.
test "matches a simple model" (
  opening: i32,
  moves: List<(DayOfMonth, i32)>,
  lending: i32,
  borrowing: i32,
  days_in_year: DaysInYear,
) {
  var balance = Int(opening), accrued = 0
  for day in 1..=28 {
    for (swept_on, cents) in moves {
      if swept_on == day { balance += cents }
    }

    rate = if balance > 0 { lending } else { borrowing }
    accrued += balance.mul_div(rate, days_in_year * 1_000_000, :half_even) else panic("it's small")
  }

  sweeps = moves.map(((day, cents)) => sweep("2027-02-{day.zero_pad(2)}", Money.units(cents)))
  terms = Terms {
    lending: Percent.units(lending),
    borrowing: Percent.units(borrowing),
    days_in_year,
  }

  found =
    reconcile(Loan { ..alpha(), opening: Money.units(opening), sweeps }, february, flat(terms))
  expect (found.interest.units, found.closing.units) == (accrued, balance + accrued)
}
