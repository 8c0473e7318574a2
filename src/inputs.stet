// Reads the balances file, the sweep files and the rates file. Any mistake refuses the whole file,
// since a row that can't be read might belong on anyone's statement.
import csv
import smtp
import time { Date }
import unicode
import ./inputs/specs {
  Row, are_changes_in, are_loans_in, are_rows_lines, ends_mid_line, filled, has_gained,
  has_only_currency, is_blank, is_change_for, is_empty_row, is_loan_for, is_one_line, is_unbroken,
  named, rows_in,
}
import ./interest { Money }
import ./rates { Change, Formula, Rate, are_unambiguous, the_pool }
import ./statement { Loan, Loans, Sweep, are_by_id }

pub data Mistake { line: Int, message: Text }

const balance_columns: List<Text> = ["subsidiary", "name", "contact", "opening"]
const sweep_columns: List<Text> = ["subsidiary", "date", "amount"]
const rate_columns: List<Text> = ["subsidiary", "from", "lending", "borrowing"]
const stray_quote_message = "a cell has a line break, so a quote may be stray"
const line_ends_message = "lines have to end in LF or CR LF"
const blank_braille: Char = '\u{2800}'

// A file's rows below its header. csv.named_reader won't do, since it fails on an empty row of
// another width, and takes one for the header if it comes first.
type Rows { reader: csv.Reader, names: List<Text>, allows_line_breaks: Bool }

// The row that a reader is on.
spec fn current(rows: Rows) -> Row {
  Row { names: rows.names.map(name => name.bytes), cells: rows.reader.row.map(text => text.bytes) }
}

// The rows that it has yet to give.
spec fn ahead(rows: Rows) -> [Row] {
  named(rows.names.map(name => name.bytes), filled(rows.reader.remaining()))
}

spec fn is_open(reader: csv.Reader) -> Bool {
  reader.separator_byte() == ',' and not reader.is_exact()
}

pub fn read_balances(text: Str) -> Loans {
  claim if ends_mid_line(text) { fails }
  claim if succeeds { are_loans_in(result, text, []) }
  claim if succeeds {
    every id, loan in result { loan.id == id and loan.sweeps.is_empty() }
  }

  var rows = open(text, balance_columns, optional: ["closing"], allows_line_breaks: true)

  // If it were ignored, a misspelled "closing" would turn off the comparison with the books.
  refuse_other_columns(rows, balance_columns + ["closing"])

  var loans = Loans(), seen = Set<Text>()
  spec var done: List<Row> = []
  while next_row(edit rows) {
    invariant is_open(rows.reader) and rows_in(text) == done + ahead(rows)
    invariant loans.size == done.size
      and every at, entry in loans.entry_list() { is_loan_for(entry.value, done[at]) }
    invariant every id, loan in loans { loan.id == id and loan.sweeps.is_empty() }
    invariant every id, _ in loans { seen.has(as_read(id)) }

    spec done = done + [current(rows)]
    if hides_a_row(rows) { fail mistake(rows, stray_quote_message) }

    id = label(rows, "subsidiary")
    if not seen.add(as_read(id)) { fail mistake(rows, "subsidiary \"{id}\" is listed twice") }

    has_closing = has_value(rows, "closing")
    loans[id] = Loan {
      id,
      name: label(rows, "name"),
      contact: smtp.Address.parse(cell(rows, "contact"))
        else fail bad_cell(rows, "contact", "one email address"),
      opening: amount(rows, "opening"),
      booked_closing: if has_closing { amount(rows, "closing") } else { none },
    }
  }

  if loans.is_empty() { fail mistake(rows, "there are no subsidiaries") }
  loans
}

// Returns whether the file has any sweeps.
pub fn add_sweeps(edit loans: Loans, text: Str, currency: Str) -> Bool {
  claim if ends_mid_line(text) { fails }
  claim if succeeds { result == not rows_in(text).is_empty() }
  claim if succeeds { has_only_currency(text, currency) and are_rows_lines(text) }

  claim loans.keys() == (old loans).keys()
  claim if succeeds and are_by_id(old loans) { are_by_id(loans) }
  claim if succeeds {
    every id, loan in loans {
      (old loans).get(id) is some(was) and has_gained(loan, was, id, rows_in(text))
    }
  }

  // No row is for nobody.
  claim if succeeds {
    every row in rows_in(text) {
      any id, _ in loans { row.cell("subsidiary") == id }
    }
  }

  claim every balances: List<u8> {
    every earlier: List<List<u8>> {
      if succeeds and are_loans_in(old loans, balances, earlier) {
        are_loans_in(loans, balances, earlier + [text.bytes])
      }
    }
  }

  var rows = open(
    text,
    sweep_columns,
    optional: ["currency"],
    allows_line_breaks: false,
    ignores_others: true,
  )
  refuse_lookalike(rows, "currency")

  var has_sweeps = false
  spec var done: List<Row> = []
  while next_row(edit rows) {
    invariant is_open(rows.reader) and rows_in(text) == done + ahead(rows)
    invariant not rows.allows_line_breaks
    invariant are_rows_lines(text) == is_unbroken(rows.reader.remaining())
    invariant current(rows).names.count(name => name == "currency") <= 1
    invariant every row in done { row.is_in_currency(currency) }
    invariant loans.keys() == (old loans).keys()
    invariant every id, loan in loans {
      (old loans).get(id) is some(was) and has_gained(loan, was, id, done)
    }

    invariant every row in done {
      any id, _ in loans { row.cell("subsidiary") == id }
    }

    spec done = done + [current(rows)]
    edit loan = loans.get(cell(rows, "subsidiary"))
      else fail bad_cell(rows, "subsidiary", "in the balances file")
    swept_on = date(rows, "date")
    if has_value(rows, "currency") and not cell(rows, "currency").equals_no_case_ascii(currency) {
      fail bad_cell(rows, "currency", "the run's currency, {currency}")
    }

    loan.sweeps.push(Sweep { date: swept_on, amount: amount(rows, "amount") })
    has_sweeps = true
  }

  has_sweeps
}

pub fn read_rates(text: Str, loans: Loans) -> List<Change> {
  claim if ends_mid_line(text) { fails }
  claim if succeeds { are_changes_in(result, text) and are_rows_lines(text) }

  claim if succeeds { are_unambiguous(result) }
  claim if succeeds {
    every change in result {
      change.subsidiary == the_pool or loans.has(change.subsidiary)
    }
  }

  var rows = open(text, rate_columns, optional: [], allows_line_breaks: false)
  refuse_other_columns(rows, rate_columns)

  var changes = List<Change>(), seen = Set<(Text, Date)>()
  spec var done: List<Row> = []
  while next_row(edit rows) {
    invariant is_open(rows.reader) and rows_in(text) == done + ahead(rows)
    invariant are_rows_lines(text) == is_unbroken(rows.reader.remaining())
    invariant changes.size == done.size
      and every at, change in changes { is_change_for(change, done[at]) }
    invariant every change in changes { seen.has((change.subsidiary, change.from)) }

    spec done = done + [current(rows)]
    change = read_change(rows, loans)
    if not seen.add((change.subsidiary, change.from)) {
      owner = if change.subsidiary == the_pool {
        "the pool"
      } else {
        "subsidiary \"{change.subsidiary}\""
      }

      fail mistake(rows, "{owner} has two rows from {change.from}")
    }

    changes.push(change)
  }

  changes
}

fn read_change(rows: Rows, loans: Loans) -> Change {
  claim if succeeds { is_change_for(result, current(rows)) }
  claim if succeeds {
    result.subsidiary == the_pool or loans.has(result.subsidiary)
  }

  subsidiary = if has_value(rows, "subsidiary") { cell(rows, "subsidiary") } else { the_pool }
  is_pool = subsidiary == the_pool
  if not is_pool and not loans.has(subsidiary) {
    fail bad_cell(rows, "subsidiary", "in the balances file")
  }

  Change {
    subsidiary,
    from: date(rows, "from"),
    lending: formula(rows, "lending", is_pool),
    borrowing: formula(rows, "borrowing", is_pool),
  }
}

// The header has to name each required column once, and may name an optional one once.
fn open(
  text: Str,
  required: [Text],
  optional: [Text],
  allows_line_breaks: Bool,
  ignores_others: Bool = false,
) -> Rows {
  require not required.is_empty()
  claim if ends_mid_line(text) { fails }
  claim if succeeds { is_open(result.reader) and ahead(result) == rows_in(text) }

  claim if succeeds {
    every column in optional { current(result).names.count(name => name == column) <= 1 }
  }

  claim if succeeds and not allows_line_breaks {
    not result.allows_line_breaks and are_rows_lines(text) == is_unbroken(result.reader.remaining())
  }

  if not text.is_empty() and not text.ends_with("\n") { fail cut_short(text) }

  var reader = csv.reader(text, ',')
  names = if next_filled(edit reader, allows_line_breaks) {
    reader.row.map(name => name.trim().lower_ascii())
  } else {
    []
  }

  rows = Rows { reader, names, allows_line_breaks }

  // The first row that isn't empty has become the names, and the rest are still ahead.
  spec table = filled(csv.without_bom(text, true))
  prove if table.size > 0 {
    rows.names.map(name => name.bytes) == table[0].map(name => name.trim().lower_ascii())
  }

  prove if table.size > 0 { ahead(rows) == rows_in(text) }
  prove if table.size == 0 { rows.names.is_empty() }

  var faults = List<Text>()
  if required.first_where(name => not rows.names.has(name)) is some(missing) {
    faults.push("there is no column \"{missing}\"")
  }

  // If its lines end in another character, a whole file can pass for a header with many columns.
  if ignores_others and rows.names.first_where(name => is_date_or_amount(name)) is some(value) {
    faults.push(
      "heading \"{value}\" reads as a date or an amount, so it may belong to a row: "
        + line_ends_message
    )
  }

  if not faults.is_empty() { fail mistake(rows, faults.join(", and ")) }

  for column in required + optional {
    if rows.names.count(name => name == column) > 1 {
      fail mistake(rows, "there is more than one column \"{column}\"")
    }
  }

  rows
}

fn is_date_or_amount(text: Str) -> Bool {
  Date.read(text) is not none or Money.read(text) is not none
}

// The mistake in a file whose last line has no line end.
pub fn cut_short(text: Str) -> Mistake {
  Mistake {
    line: start_of_last_row(text),
    message: "the file may be cut short: {line_ends_message}, and its last one doesn't",
  }
}

// It's above the last line if one of the row's cells has a line break.
fn start_of_last_row(text: Str) -> Int {
  last_line = text.count("\n") + 1
  var reader = csv.reader(text, ',')
  loop {
    has_row = reader.next() catch e {
      is_last_row = e.kind is :unclosed_quote or e.line == last_line
      return if is_last_row { reader.line } else { last_line }
    }

    if not has_row { return reader.line }
  }
}

fn refuse_other_columns(rows: Rows, known: [Text]) {
  if rows.names.first_where(name => not known.has(name)) is some(unknown) {
    fail mistake(rows, "unknown column \"{unknown}\"")
  }
}

// Its column would be ignored, and the analyst couldn't see why.
fn refuse_lookalike(rows: Rows, column: Str) {
  if rows.names.any(name => name != column and without_unseen(name).trim() == column) {
    fail mistake(
      rows,
      "a heading has a no-break space or an invisible character, so retype {column}",
    )
  }
}

fn without_unseen(text: Str) -> Text {
  var seen = ""
  for char in text.chars {
    if not is_unseen(char) { seen.push_char(char) }
  }

  seen
}

// Whether it leaves no mark, and isn't a plain space.
fn is_unseen(char: Char) -> Bool {
  (char.is_space() and char != ' ')
    or unicode.is_default_ignorable(char)
    or unicode.category(char) is :control | :format
    or char == blank_braille
}

fn next_row(edit rows: Rows) -> Bool {
  proved require is_open(rows.reader)
  claim is_open(rows.reader) and rows.names == old rows.names
  claim rows.allows_line_breaks == old rows.allows_line_breaks
  claim if succeeds and not rows.allows_line_breaks {
    is_unbroken((old rows).reader.remaining())
      == (not result or is_unbroken(rows.reader.remaining()))
  }

  claim if succeeds {
    ahead(old rows) == if result { [current(rows)] + ahead(rows) } else { [] }
  }

  // Otherwise 1,000 would be read as 1, and the rest dropped.
  claim if succeeds and result { rows.reader.row.size == rows.names.size }

  if not next_filled(edit rows.reader, rows.allows_line_breaks) { return false }
  if rows.reader.row.size != rows.names.size {
    fail mistake(rows, "a row has a different number of cells than the header")
  }

  true
}

// Skips rows that have only commas and spaces, which a spreadsheet leaves where cells were cleared.
fn next_filled(edit reader: csv.Reader, allows_line_breaks: Bool) -> Bool {
  proved require is_open(reader)
  claim is_open(reader)
  claim if succeeds {
    filled((old reader).remaining())
      == if result {
        [reader.row.map(text => text.bytes)] + filled(reader.remaining())
      } else {
        []
      }
  }

  claim if succeeds and not allows_line_breaks {
    is_unbroken((old reader).remaining()) == (not result or is_unbroken(reader.remaining()))
  }

  loop {
    invariant is_open(reader) and filled(reader.remaining()) == filled((old reader).remaining())
    invariant allows_line_breaks
      or is_unbroken(reader.remaining()) == is_unbroken((old reader).remaining())

    spec was = reader.remaining()
    has_row = reader.next() catch e {
      // e.line is where the reader gave up, which may be far below a stray quote.
      fail Mistake { line: reader.line, message: "{e.kind.message()}" }
    }

    if not has_row { return false }

    // CSV reads all the lines between two stray quotes as one cell, whatever rows they hold.
    if not allows_line_breaks and reader.row.any(text => has_line_break(text)) {
      fail Mistake { line: reader.line, message: stray_quote_message }
    }

    spec cells = reader.row.map(text => text.bytes)
    prove csv.table_of(was, ',') == [cells] + csv.table_of(reader.remaining(), ',')
    prove is_one_line(cells) == not reader.row.any(text => has_line_break(text))
    prove is_unbroken(was) == (is_one_line(cells) and is_unbroken(reader.remaining()))
    prove is_empty_row(cells) == reader.row.all(text => text.is_blank())
    prove filled(was)
      == if is_empty_row(cells) {
        filled(reader.remaining())
      } else {
        [cells] + filled(reader.remaining())
      }

    if reader.row.any(text => not text.is_blank()) { return true }
  }
}

fn has_line_break(text: Str) -> Bool { text.has('\n') or text.has('\r') }

// Between stray quotes on two lines, a cell has the end of one row and the start of another.
fn hides_a_row(rows: Rows) -> Bool {
  rows.reader.row.any(text => has_line_break(text) and text.count(",") >= rows.names.size - 1)
}

fn cell(rows: Rows, column: Str) -> Str {
  claim result == current(rows).cell(column)

  at = rows.names.find_where(name => name == column)
    else panic("the columns were checked when the file was opened")
  rows.reader.row[at].trim()
}

// For a column that may be blank or left out.
fn has_value(rows: Rows, column: Str) -> Bool {
  claim result == not is_blank(current(rows).cell(column))

  rows.names.has(column) and not cell(rows, column).is_blank()
}

// Text that goes into a mail's headers and the analyst's list.
fn label(rows: Rows, column: Str) -> Text {
  text = cell(rows, column)
  if as_read(text).is_empty() or text.char_list().any(char => char.is_unsafe_to_print()) {
    fail bad_cell(rows, column, "one line of text")
  }

  text
}

// It's the same for texts that differ only in case, extra spaces or invisible characters.
fn as_read(text: Str) -> Text {
  var visible = ""
  for char in text.chars {
    if not unicode.is_default_ignorable(char) { visible.push_char(char) }
  }

  unicode.name_key(unicode.words(visible).join(" "))
}

fn date(rows: Rows, column: Str) -> Date {
  Date.read(cell(rows, column)) else fail bad_cell(rows, column, "a date such as 2027-01-31")
}

fn formula(rows: Rows, column: Str, is_pool: Bool) -> Formula {
  claim if succeeds { current(rows).formula(column) == result }
  claim if succeeds and is_pool { result is :fixed(_) }

  found = read_formula(cell(rows, column))
  if is_pool and found is not some(:fixed(_)) {
    fail bad_cell(rows, column, "a fixed rate such as 3.25%, as the pool's has to be")
  }

  found else fail bad_cell(rows, column, "a rate such as 3.25%, pool or pool+0.5%")
}

fn read_formula(text: Str) -> Formula? {
  word = text.first_bytes(4)
  if not word.equals_no_case_ascii("pool") { return :fixed((try Rate.read(text)).percent) }

  // The + or - is read as the margin's sign, so it can't have another.
  margin = text[word.size..]
  if margin.is_empty() { return :pool_plus(0) }
  if margin[0] is '+' | '-' { :pool_plus((try Rate.read(margin)).percent) } else { none }
}

fn amount(rows: Rows, column: Str) -> Money {
  claim if succeeds { current(rows).amount(column) == result }

  text = cell(rows, column)
  if may_have_thousands_point(text) {
    fail bad_cell(rows, column, "an amount that's clear, since its point may mark thousands")
  }

  // A spreadsheet that saves a large amount as 4.00638E+11 has already lost some of its digits.
  if not text.lower_ascii().has('e') and Money.read(text) is some(money) { return money }
  fail bad_cell(rows, column, "an amount in whole cents, such as -1234.50")
}

// In much of Europe, 15.000 is fifteen thousand. Nobody means that by 0.500 or 5000.000.
fn may_have_thousands_point(text: Str) -> Bool {
  (whole, some(decimals)) = text.cut('.') else return false
  decimals.size == 3 and whole.to_int() is some(n) and n != 0 and -999 <= n <= 999
}

fn mistake(rows: Rows, message: Str) -> Mistake { Mistake { line: rows.reader.line, message } }

fn bad_cell(rows: Rows, column: Str, expected: Str) -> Mistake {
  mistake(rows, "{column} \"{cell(rows, column)}\" isn't {expected}")
}
