import ../inputs { balances_header, read_both, refusal }

test "an amount is never rounded, guessed or cut at a comma" {
  text = each("", "-", "0.005", "4.00638E+11", "\"1,000\"", "1,000", "(5)", "92233720368547758.08")
  expect refusal(:sweeps, "subsidiary,date,amount\nDE01,2027-02-01,{text}\n").starts_with("2: ")
}

test "a point between thousands isn't taken for a decimal point" {
  expect refusal(:sweeps, "subsidiary,date,amount\nDE01,2027-02-01,-15.000\n")
    .starts_with("2: amount \"-15.000\" isn't an amount")
}

test may_have_thousands_point {
  "1.000"    => true
  "+999.990" => true
  "1000.000" => false
  "-0.500"   => false
  "15.00"    => false
  "15.0000"  => false
}

// Writes an amount with these marks, and with its cents only if it has any or `has_cents` is set.
fn written(money: Money, thousands: Str, point: Str, has_cents: Bool) -> Text {
  (whole, cents) = money.text().with_commas().cut('.')
  grouped = whole.replace(",", thousands)
  if cents is some(digits) and (has_cents or digits != "00") {
    "{grouped}{point}{digits}"
  } else {
    grouped
  }
}

type Zeros = Int where 0 <= it <= 9

test "however an amount is written, it's read right or refused" (cents: i16, zeros: Zeros) {
  money = Money.units(Int(cents) * Int(10).pow(zeros))
  for (thousands, point) in [("", "."), ("", ","), (",", "."), (".", ","), ("'", "."), (" ", ",")] {
    for has_cents in [true, false] {
      text = "\"{written(money, thousands, point, has_cents)}\""
      loans = read_both(
        "{balances_header}A,A,a@a.example,{text},{text}\n",
        "subsidiary,date,amount\nA,2027-02-01,{text}\n",
      ) catch _ {
        expect (thousands, point) != ("", ".")
        continue
      }

      expect loans.values().map(loan => (loan.opening, loan.booked_closing, loan.sweeps[0].amount))
        == [(money, some(money), money)]
    }
  }
}

test read_formula {
  "3.25%"         => :fixed(3.25)
  "-0.5%"         => :fixed(-0.5)
  "pool"          => :pool_plus(0)
  "POOL+0.0001%"  => :pool_plus(0.0001)
  "Pool-1.8%"     => :pool_plus(-1.8)
  ""              => none
  "3.25"          => none
  "pool%"         => none
  "pool1%"        => none
  "pool+"         => none
  "pool+1"        => none
  "pool+-1%"      => none
  "pool--1%"      => none
  "pool++1%"      => none
  "pool +1%"      => none
  "pool+ 1%"      => none
  "pool+0.00001%" => none
  "pool+pool"     => none
  "1%+pool"       => none
  "pooł"          => none
}
