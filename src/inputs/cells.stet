// Reads the cells of the row that a reader is on.
import time { Date }
import ../interest { Money }
import ../rates { Formula, Rate }
import ./lookalikes { id_key }
import ./row_reader { Mistake, Rows, current, mistake }
import ./specs { is_blank }

pub fn cell(rows: Rows, column: Str) -> Str {
  claim result == current(rows).cell(column)

  at = rows.names.find_where(name => name == column)
    else panic("the columns were checked when the file was opened")
  rows.reader.row[at].trim()
}

// For a column that may be blank or left out.
pub fn has_value(rows: Rows, column: Str) -> Bool {
  claim result == not is_blank(current(rows).cell(column))

  rows.names.has(column) and not cell(rows, column).is_blank()
}

// Text that goes into a mail's headers and the analyst's list.
pub fn label(rows: Rows, column: Str) -> Text {
  text = cell(rows, column)
  if id_key(text).is_empty() or text.char_list().any(char => char.is_unsafe_to_print()) {
    fail bad_cell(rows, column, "one line of text")
  }

  text
}

pub fn date(rows: Rows, column: Str) -> Date {
  Date.read(cell(rows, column)) else fail bad_cell(rows, column, "a date such as 2027-01-31")
}

pub fn amount(rows: Rows, column: Str) -> Money {
  claim if succeeds { current(rows).amount(column) == result }

  text = cell(rows, column)
  if may_have_thousands_point(text) {
    fail bad_cell(rows, column, "an amount that's clear, since its point may mark thousands")
  }

  // A spreadsheet that saves a large amount as 4.00638E+11 has already lost some of its digits.
  if not text.lower_ascii().has('e') and Money.read(text) is some(money) { return money }
  fail bad_cell(rows, column, "an amount in whole cents, such as -1234.50")
}

// In much of Europe, 15.000 is fifteen thousand. Nobody means that by 0.500 or 5000.000.
fn may_have_thousands_point(text: Str) -> Bool {
  (whole, some(decimals)) = text.cut('.') else return false
  decimals.size == 3 and whole.to_int() is some(n) and n != 0 and -999 <= n <= 999
}

pub fn formula(rows: Rows, column: Str, is_pool: Bool) -> Formula {
  claim if succeeds { current(rows).formula(column) == result }
  claim if succeeds and is_pool { result is :fixed(_) }

  found = read_formula(cell(rows, column))
  if is_pool and found is not some(:fixed(_)) {
    fail bad_cell(rows, column, "a fixed rate such as 3.25%, as the pool's has to be")
  }

  found else fail bad_cell(rows, column, "a rate such as 3.25%, pool or pool+0.5%")
}

fn read_formula(text: Str) -> Formula? {
  word = text.first_bytes(4)
  if not word.equals_no_case_ascii("pool") { return :fixed((try Rate.read(text)).percent) }

  // The + or - is read as the margin's sign, so it can't have another.
  margin = text[word.size..]
  if margin.is_empty() { return :pool_plus(0) }
  if margin[0] is '+' | '-' { :pool_plus((try Rate.read(margin)).percent) } else { none }
}

pub fn bad_cell(rows: Rows, column: Str, expected: Str) -> Mistake {
  mistake(rows, "{column} \"{cell(rows, column)}\" isn't {expected}")
}
