import ./samples { usual_terms }

test "a day uses the lending rate when owed, and the borrowing rate when owing" {
  expect for_one_day(1_000_000, usual_terms) == 100.00
  expect for_one_day(-1_000_000, usual_terms) == -200.00
  expect for_one_day(0, usual_terms) == 0.00
}

test "a year may have 365 days" {
  expect for_one_day(1_000_000, Terms { ..usual_terms, days_in_year: 365 }) == 98.63
}

test "half a cent goes to the even cent, on both sides of zero" {
  expect for_one_day(50, usual_terms) == 0.00
  expect for_one_day(50.01, usual_terms) == 0.01
  expect for_one_day(149.99, usual_terms) == 0.01
  expect for_one_day(150, usual_terms) == 0.02
  expect for_one_day(250, usual_terms) == 0.02
  expect for_one_day(-25, usual_terms) == 0.00
  expect for_one_day(-75, usual_terms) == -0.02
  expect for_one_day(-125, usual_terms) == -0.02
}

test "a negative rate turns the interest around" {
  terms = Terms { ..usual_terms, lending: -0.36, borrowing: -0.18 }
  expect for_one_day(1_000_000, terms) == -10.00
  expect for_one_day(-1_000_000, terms) == 5.00
}

test "a product beyond 64 bits is exact" {
  expect for_one_day(Money.units(Int.max_value()), usual_terms) == 9_223_372_036_854.78
  expect for_one_day(Money.units(Int.min_value()), usual_terms) == -18_446_744_073_709.55
}

test "interest that's too large to hold is refused" {
  terms = Terms { ..usual_terms, lending: each<Percent>(36_001, 1_000_000) }
  expect for_one_day(Money.units(Int.max_value()), terms) is none
}

test "the most negative amount fits, though its opposite doesn't" {
  least = Money.units(Int.min_value())
  expect for_one_day(least, Terms { ..usual_terms, borrowing: 36_000 }) == least
  expect for_one_day(least, Terms { ..usual_terms, borrowing: -36_000 }) is none
}

test "agrees with the standard library's division" (balance: Money, terms: Terms) {
  rate = if balance > 0 { terms.lending } else { terms.borrowing }
  expected = balance.mul_div(rate.units, 1_000_000 * terms.days_in_year, :half_even)
  expect for_one_day(balance, terms) == expected
}
