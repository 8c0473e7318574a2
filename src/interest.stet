// One day's interest on one balance.
import u128 { U128 }

// Amounts are seen from the subsidiary's side: a positive balance is owed to it, and positive
// interest is earned by it.
pub type Money = Decimal(2)

// A yearly rate in percent. With four places, its units are millionths.
pub type Percent = Decimal(4)

pub type DaysInYear = Int where it == 360 or it == 365, "must be 360 or 365"

pub data Terms { lending: Percent, borrowing: Percent, days_in_year: DaysInYear }

const million = 1_000_000

// Returns none if the balance is zero, since nobody is owed anything then.
pub fn Terms.rate_for(self, balance: Money) -> Percent? {
  if balance > 0 { @lending } else if balance < 0 { @borrowing } else { none }
}

// Whether no whole number is nearer to numerator / denominator, and a tie went to the even one.
pub spec fn is_half_even(rounded: Int, numerator: Int, denominator: Int) -> Bool {
  twice_error = 2 * (rounded * denominator - numerator)
  -denominator < twice_error < denominator
    or ((twice_error == denominator or twice_error == -denominator) and rounded % 2 == 0)
}

// The spec's rule for a day, in exact arithmetic.
pub spec fn is_days_interest(amount: Money, balance: Money, terms: Terms) -> Bool {
  rate = if balance > 0 { terms.lending } else { terms.borrowing }
  is_half_even(amount.units, balance.units * rate.units, 1_000_000 * terms.days_in_year)
}

// The same rule as a number, which may be too large to be Money.
pub spec fn days_interest_cents(balance_cents: Int, terms: Terms) -> Int {
  opaque
  rate = if balance_cents > 0 { terms.lending } else { terms.borrowing }
  half_even(balance_cents * rate.units, 1_000_000 * terms.days_in_year)
}

spec fn half_even(numerator: Int, denominator: Int) -> Int {
  require denominator > 0

  below = numerator.floor_div(denominator)
  if is_half_even(below, numerator, denominator) { below } else { below + 1 }
}

pub spec fn fits_money(cents: Int) -> Bool { -(1 << 63) <= cents < (1 << 63) }

// Returns none if the interest is too large to be Money.
pub fn for_one_day(balance: Money, terms: Terms) -> Money? {
  claim if result is some(amount) { is_days_interest(amount, balance, terms) }
  claim if result is some(amount) { amount.units == days_interest_cents(balance.units, terms) }
  claim (result is not none) == fits_money(days_interest_cents(balance.units, terms))

  // At rates within 100% a year, there's always an answer.
  claim if -100 <= terms.lending <= 100 and -100 <= terms.borrowing <= 100 { result is not none }

  // Unless a rate is negative, nobody pays for lending or earns by borrowing.
  claim if result is some(amount) and terms.lending >= 0 and terms.borrowing >= 0 {
    (balance < 0 or amount >= 0) and (balance > 0 or amount <= 0)
  }

  rate = terms.rate_for(balance) else return 0

  // Half-even rounding is the same on both sides of zero, so the sign can be put back afterward.
  product = u128.mul_wide(magnitude(balance.units), magnitude(rate.units))
  cents = try divide_half_even(product, u64(million * terms.days_in_year))
  Money.units(try Int.of(if (balance < 0) == (rate < 0) { cents } else { -cents }))
}

fn magnitude(n: Int) -> u64 {
  u64(if n < 0 { -i128(n) } else { i128(n) })
}

// Returns none if the quotient has more than 64 bits.
fn divide_half_even(dividend: U128, divisor: u64) -> i128? {
  require divisor > 0
  claim if result is some(n) { n >= 0 and is_half_even(n, dividend.value(), divisor) }
  claim (result is not none) == (dividend.value() < (1 << 64) * divisor)

  (quotient, remainder) = dividend.divmod(U128 { low: divisor }) else panic("the divisor isn't 0")
  if quotient.high != 0 { return none }

  to_next = divisor - remainder.low
  rounds_up = remainder.low > to_next or (remainder.low == to_next and quotient.low % 2 == 1)
  i128(quotient.low) + if rounds_up { 1 } else { 0 }
}
