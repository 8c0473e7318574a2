// Reads a CSV file's header, and then its rows one at a time, by the rules for its kind of file.
import csv
import time { Date }
import ../interest { Money }
import ./file_kinds { FileKind }
import ./lookalikes { heading_key }
import ./specs {
  Row, are_rows_lines, ends_mid_line, filled, is_empty_row, is_one_line, is_unbroken, named,
  rows_in,
}

pub data Mistake { line: Int, message: Text }
pub data NotUtf8 {}

const line_ends_message = "lines have to end in LF or CR LF"

// A file's rows below its header. csv.named_reader won't do, since it fails on an empty row of
// another width, and takes one for the header if it comes first.
pub type Rows {
  pub readonly kind: FileKind,
  pub readonly reader: csv.Reader,
  pub readonly names: List<Text> = [],
}

// The row that a reader is on.
pub spec fn current(rows: Rows) -> Row {
  Row { names: rows.names.map(name => name.bytes), cells: rows.reader.row.map(text => text.bytes) }
}

// The rows that it has yet to give.
pub spec fn ahead(rows: Rows) -> [Row] {
  named(rows.names.map(name => name.bytes), filled(rows.reader.remaining()))
}

pub spec fn is_open(reader: csv.Reader) -> Bool {
  reader.separator_byte() == ',' and not reader.is_exact()
}

// Reads the header.
pub fn open(file: [u8], kind: FileKind) -> Rows {
  claim if ends_mid_line(file) { fails }
  claim if succeeds {
    result.kind == kind and is_open(result.reader) and ahead(result) == rows_in(file)
  }

  claim if succeeds {
    every column in kind.optional { current(result).names.count(name => name == column) <= 1 }
  }

  claim if succeeds and kind.line_breaks is :refused {
    are_rows_lines(file) == is_unbroken(result.reader.remaining())
  }

  var rows = Rows { kind, reader: csv.reader(whole_text(file), ',') }
  if next_filled(edit rows) {
    rows.names = rows.reader.row.map(name => name.trim().lower_ascii())
  }

  // The first row that isn't empty has become the names, and the rest are still ahead.
  spec table = filled(csv.without_bom(file, true))
  prove if table.size > 0 {
    rows.names.map(name => name.bytes) == table[0].map(name => name.trim().lower_ascii())
  }

  prove if table.size > 0 { ahead(rows) == rows_in(file) }
  prove if table.size == 0 { rows.names.is_empty() }

  if header_fault(rows.names, kind) is some(fault) { fail mistake(rows, fault) }
  rows
}

// Refuses a file whose last line has no line end, whatever else is wrong with its rows.
fn whole_text(file: [u8]) -> Str {
  claim if succeeds { result == file and not ends_mid_line(file) }

  if file.is_empty() or file.ends_with("\n") { return file.utf8() else fail NotUtf8 {} }

  // A cut inside a character is still a cut, and isn't a sign of another encoding.
  if file.trim_partial_char().utf8() is none { fail NotUtf8 {} }

  fail Mistake {
    line: start_of_last_row(file.utf8_lossy()),
    message: "the file may be cut short: {line_ends_message}, and its last one doesn't",
  }
}

// It's above the last line if one of the row's cells has a line break.
fn start_of_last_row(text: Str) -> Int {
  last_line = text.count("\n") + 1
  var reader = csv.reader(text, ',')
  loop {
    has_row = reader.next() catch e {
      // A row that fails on the last line, or whose quote never closes, is the last. If an earlier
      // row fails, the reader can't get past it, so the last line is the best that's known.
      is_last_row = e.kind is :unclosed_quote or e.line == last_line
      return if is_last_row { reader.line } else { last_line }
    }

    if not has_row { return reader.line }
  }
}

// Returns the message for the first of its kind's rules that the header breaks.
fn header_fault(names: [Text], kind: FileKind) -> Text? {
  claim if result is none {
    every column in kind.optional { names.count(name => name == column) <= 1 }
  }

  // A header that's really a row has both of these faults, and the second explains the first.
  faults = [missing_column(names, kind), value_as_heading(names, kind)].filter_map(fault => fault)
  if not faults.is_empty() { return faults.join(", and ") }

  repeated_column(names, kind) else match kind.others {
    :refused => unknown_column(names, kind)
    :ignored => lookalike_column(names, kind)
  }
}

fn missing_column(names: [Text], kind: FileKind) -> Text? {
  missing = try kind.required.first_where(column => not names.has(column))
  "there is no column \"{missing}\""
}

// If its lines end in another character, a whole file can pass for a header with ignored columns.
fn value_as_heading(names: [Text], kind: FileKind) -> Text? {
  if kind.others is :refused { return none }

  value = try names.first_where(name => Date.read(name) is not none or Money.read(name) is not none)
  "heading \"{value}\" reads as a date or an amount, so it may belong to a row: {line_ends_message}"
}

fn repeated_column(names: [Text], kind: FileKind) -> Text? {
  for column in kind.required + kind.optional {
    if names.count(name => name == column) > 1 {
      return "there is more than one column \"{column}\""
    }
  }

  none
}

fn unknown_column(names: [Text], kind: FileKind) -> Text? {
  unknown =
    try names.first_where(name => not kind.required.has(name) and not kind.optional.has(name))
  "unknown column \"{unknown}\""
}

// The column would be ignored, and the analyst couldn't see why.
fn lookalike_column(names: [Text], kind: FileKind) -> Text? {
  meant = try kind.optional.first_where(
    column => names.any(name => name != column and heading_key(name) == column)
  )
  "a heading has a no-break space or an invisible character, so retype {meant}"
}

pub fn next_row(edit rows: Rows) -> Bool {
  proved require is_open(rows.reader)
  claim is_open(rows.reader) and rows.names == old rows.names
  claim rows.kind == old rows.kind
  claim if succeeds and rows.kind.line_breaks is :refused {
    is_unbroken((old rows).reader.remaining())
      == (not result or is_unbroken(rows.reader.remaining()))
  }

  claim if succeeds {
    ahead(old rows) == if result { [current(rows)] + ahead(rows) } else { [] }
  }

  // Otherwise 1,000 would be read as 1, and the rest dropped.
  claim if succeeds and result { rows.reader.row.size == rows.names.size }

  if not next_filled(edit rows) { return false }
  if rows.reader.row.size != rows.names.size {
    fail mistake(rows, "a row has a different number of cells than the header")
  }

  true
}

// Skips rows that have only commas and spaces, which a spreadsheet leaves where cells were cleared.
fn next_filled(edit rows: Rows) -> Bool {
  proved require is_open(rows.reader)
  claim is_open(rows.reader) and rows.kind == old rows.kind and rows.names == old rows.names
  claim if succeeds {
    filled((old rows).reader.remaining())
      == if result {
        [rows.reader.row.map(text => text.bytes)] + filled(rows.reader.remaining())
      } else {
        []
      }
  }

  claim if succeeds and rows.kind.line_breaks is :refused {
    is_unbroken((old rows).reader.remaining())
      == (not result or is_unbroken(rows.reader.remaining()))
  }

  loop {
    invariant is_open(rows.reader)
      and filled(rows.reader.remaining()) == filled((old rows).reader.remaining())
    invariant rows.kind.line_breaks is :trimmed
      or is_unbroken(rows.reader.remaining()) == is_unbroken((old rows).reader.remaining())

    spec was = rows.reader.remaining()
    has_row = rows.reader.next() catch e {
      // e.line is where the reader gave up, which may be far below a stray quote.
      fail mistake(rows, "{e.kind.message()}")
    }

    if not has_row { return false }

    if may_hide_a_row(rows) {
      fail mistake(rows, "a cell has a line break, so a quote may be stray")
    }

    spec cells = rows.reader.row.map(text => text.bytes)
    prove csv.table_of(was, ',') == [cells] + csv.table_of(rows.reader.remaining(), ',')
    prove is_one_line(cells) == not rows.reader.row.any(text => has_line_break(text))
    prove is_unbroken(was) == (is_one_line(cells) and is_unbroken(rows.reader.remaining()))
    prove is_empty_row(cells) == rows.reader.row.all(text => text.is_blank())
    prove filled(was)
      == if is_empty_row(cells) {
        filled(rows.reader.remaining())
      } else {
        [cells] + filled(rows.reader.remaining())
      }

    if rows.reader.row.any(text => not text.is_blank()) { return true }
  }
}

// Whether the row has a line break that its kind of file doesn't allow.
fn may_hide_a_row(rows: Rows) -> Bool {
  cells = rows.reader.row
  match rows.kind.line_breaks {
    :refused => cells.any(text => has_line_break(text))

    // Between stray quotes on two lines, a cell has the end of one row and the start of another.
    // A row of another width is refused for that, and a header for its columns.
    :trimmed => cells.size == rows.names.size
      and cells.any(text => has_line_break(text) and text.count(",") >= cells.size - 1)
  }
}

fn has_line_break(text: Str) -> Bool { text.has('\n') or text.has('\r') }

pub fn mistake(rows: Rows, message: Str) -> Mistake { Mistake { line: rows.reader.line, message } }
