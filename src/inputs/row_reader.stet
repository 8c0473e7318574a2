// Reads a CSV file's header, and then its rows one at a time.
import csv
import time { Date }
import ../interest { Money }
import ./lookalikes { heading_key }
import ./specs {
  Row, are_rows_lines, ends_mid_line, filled, is_empty_row, is_one_line, is_unbroken, named,
  rows_in,
}

pub data Mistake { line: Int, message: Text }

pub const stray_quote_message = "a cell has a line break, so a quote may be stray"
const line_ends_message = "lines have to end in LF or CR LF"

// A file's rows below its header. csv.named_reader won't do, since it fails on an empty row of
// another width, and takes one for the header if it comes first.
pub type Rows {
  pub readonly reader: csv.Reader,
  pub readonly names: List<Text>,
  pub readonly allows_line_breaks: Bool,
}

// The row that a reader is on.
pub spec fn current(rows: Rows) -> Row {
  Row { names: rows.names.map(name => name.bytes), cells: rows.reader.row.map(text => text.bytes) }
}

// The rows that it has yet to give.
pub spec fn ahead(rows: Rows) -> [Row] {
  named(rows.names.map(name => name.bytes), filled(rows.reader.remaining()))
}

pub spec fn is_open(reader: csv.Reader) -> Bool {
  reader.separator_byte() == ',' and not reader.is_exact()
}

// The header has to name each required column once, and may name an optional one once.
pub fn open(
  text: Str,
  required: [Text],
  optional: [Text],
  allows_line_breaks: Bool,
  ignores_others: Bool = false,
) -> Rows {
  require not required.is_empty()
  claim if ends_mid_line(text) { fails }
  claim if succeeds { is_open(result.reader) and ahead(result) == rows_in(text) }

  claim if succeeds {
    every column in optional { current(result).names.count(name => name == column) <= 1 }
  }

  claim if succeeds and not allows_line_breaks {
    not result.allows_line_breaks and are_rows_lines(text) == is_unbroken(result.reader.remaining())
  }

  if not text.is_empty() and not text.ends_with("\n") { fail cut_short(text) }

  var reader = csv.reader(text, ',')
  names = if next_filled(edit reader, allows_line_breaks) {
    reader.row.map(name => name.trim().lower_ascii())
  } else {
    []
  }

  rows = Rows { reader, names, allows_line_breaks }

  // The first row that isn't empty has become the names, and the rest are still ahead.
  spec table = filled(csv.without_bom(text, true))
  prove if table.size > 0 {
    rows.names.map(name => name.bytes) == table[0].map(name => name.trim().lower_ascii())
  }

  prove if table.size > 0 { ahead(rows) == rows_in(text) }
  prove if table.size == 0 { rows.names.is_empty() }

  var faults = List<Text>()
  if required.first_where(name => not rows.names.has(name)) is some(missing) {
    faults.push("there is no column \"{missing}\"")
  }

  // If its lines end in another character, a whole file can pass for a header with many columns.
  if ignores_others and rows.names.first_where(name => is_date_or_amount(name)) is some(value) {
    faults.push(
      "heading \"{value}\" reads as a date or an amount, so it may belong to a row: "
        + line_ends_message
    )
  }

  if not faults.is_empty() { fail mistake(rows, faults.join(", and ")) }

  for column in required + optional {
    if rows.names.count(name => name == column) > 1 {
      fail mistake(rows, "there is more than one column \"{column}\"")
    }
  }

  rows
}

fn is_date_or_amount(text: Str) -> Bool {
  Date.read(text) is not none or Money.read(text) is not none
}

// The mistake in a file whose last line has no line end.
pub fn cut_short(text: Str) -> Mistake {
  Mistake {
    line: start_of_last_row(text),
    message: "the file may be cut short: {line_ends_message}, and its last one doesn't",
  }
}

// It's above the last line if one of the row's cells has a line break.
fn start_of_last_row(text: Str) -> Int {
  last_line = text.count("\n") + 1
  var reader = csv.reader(text, ',')
  loop {
    has_row = reader.next() catch e {
      is_last_row = e.kind is :unclosed_quote or e.line == last_line
      return if is_last_row { reader.line } else { last_line }
    }

    if not has_row { return reader.line }
  }
}

pub fn refuse_other_columns(rows: Rows, known: [Text]) {
  if rows.names.first_where(name => not known.has(name)) is some(unknown) {
    fail mistake(rows, "unknown column \"{unknown}\"")
  }
}

// Its column would be ignored, and the analyst couldn't see why.
pub fn refuse_lookalike(rows: Rows, column: Str) {
  if rows.names.any(name => name != column and heading_key(name) == column) {
    fail mistake(
      rows,
      "a heading has a no-break space or an invisible character, so retype {column}",
    )
  }
}

pub fn next_row(edit rows: Rows) -> Bool {
  proved require is_open(rows.reader)
  claim is_open(rows.reader) and rows.names == old rows.names
  claim rows.allows_line_breaks == old rows.allows_line_breaks
  claim if succeeds and not rows.allows_line_breaks {
    is_unbroken((old rows).reader.remaining())
      == (not result or is_unbroken(rows.reader.remaining()))
  }

  claim if succeeds {
    ahead(old rows) == if result { [current(rows)] + ahead(rows) } else { [] }
  }

  // Otherwise 1,000 would be read as 1, and the rest dropped.
  claim if succeeds and result { rows.reader.row.size == rows.names.size }

  if not next_filled(edit rows.reader, rows.allows_line_breaks) { return false }
  if rows.reader.row.size != rows.names.size {
    fail mistake(rows, "a row has a different number of cells than the header")
  }

  true
}

// Skips rows that have only commas and spaces, which a spreadsheet leaves where cells were cleared.
fn next_filled(edit reader: csv.Reader, allows_line_breaks: Bool) -> Bool {
  proved require is_open(reader)
  claim is_open(reader)
  claim if succeeds {
    filled((old reader).remaining())
      == if result {
        [reader.row.map(text => text.bytes)] + filled(reader.remaining())
      } else {
        []
      }
  }

  claim if succeeds and not allows_line_breaks {
    is_unbroken((old reader).remaining()) == (not result or is_unbroken(reader.remaining()))
  }

  loop {
    invariant is_open(reader) and filled(reader.remaining()) == filled((old reader).remaining())
    invariant allows_line_breaks
      or is_unbroken(reader.remaining()) == is_unbroken((old reader).remaining())

    spec was = reader.remaining()
    has_row = reader.next() catch e {
      // e.line is where the reader gave up, which may be far below a stray quote.
      fail Mistake { line: reader.line, message: "{e.kind.message()}" }
    }

    if not has_row { return false }

    // CSV reads all the lines between two stray quotes as one cell, whatever rows they hold.
    if not allows_line_breaks and reader.row.any(text => has_line_break(text)) {
      fail Mistake { line: reader.line, message: stray_quote_message }
    }

    spec cells = reader.row.map(text => text.bytes)
    prove csv.table_of(was, ',') == [cells] + csv.table_of(reader.remaining(), ',')
    prove is_one_line(cells) == not reader.row.any(text => has_line_break(text))
    prove is_unbroken(was) == (is_one_line(cells) and is_unbroken(reader.remaining()))
    prove is_empty_row(cells) == reader.row.all(text => text.is_blank())
    prove filled(was)
      == if is_empty_row(cells) {
        filled(reader.remaining())
      } else {
        [cells] + filled(reader.remaining())
      }

    if reader.row.any(text => not text.is_blank()) { return true }
  }
}

fn has_line_break(text: Str) -> Bool { text.has('\n') or text.has('\r') }

// Between stray quotes on two lines, a cell has the end of one row and the start of another.
pub fn hides_a_row(rows: Rows) -> Bool {
  rows.reader.row.any(text => has_line_break(text) and text.count(",") >= rows.names.size - 1)
}

pub fn mistake(rows: Rows, message: Str) -> Mistake { Mistake { line: rows.reader.line, message } }
