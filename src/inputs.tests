import ./inputs/file_kinds { FileKind }
import ./inputs/row_reader { Mistake }
import ./interest { Money }
import ./samples { alpha, change, rates_header, sweep }

const balances_header = "subsidiary,name,contact,opening,closing\n"
const alpha_row = "DE01,Alpha GmbH,ann@alpha.example,10000,\n"
const alpha_balances = "{balances_header}{alpha_row}"
const alpha_and_beta = "{alpha_balances}FR01,Beta,bob@beta.example,5,\n"

fn read_both(balances: Str, sweeps: Str) -> Loans {
  var loans = read_balances(balances)
  _ = add_sweeps(edit loans, sweeps, "EUR")
  loans
}

// Returns the mistake that the file is refused for, or "accepted". Sweeps and rates are for the
// loans in `balances`.
fn refusal(kind: FileKind, text: Str, balances: Str = alpha_balances) -> Text {
  {
    match kind {
      :balances => _ = read_balances(text)
      :sweeps => _ = read_both(balances, text)
      :rates => _ = read_rates(text, read_balances(balances))
    }
  } catch Mistake(e) {
    return "{e.line}: {e.message}"
  }

  "accepted"
}

test "reads files as a spreadsheet saves them, with the columns in any order" {
  loans = read_both(
    "\u{feff}Name, Subsidiary,Opening,Contact\r\n\"Alpha GmbH\",DE01, 10000.00,ann@alpha.example\r\n",
    "date,account,amount,subsidiary\n2027-02-20,1,+5000,DE01\n\n"
      + "2027-02-10,1,-20000.0,DE01\n2027-02-10,2,5000.000, DE01\n",
  )
  expect loans.keys() == ["DE01"]

  loan = loans.get("DE01") else panic("it's there")
  expect (loan.id, loan.name, loan.opening) == ("DE01", "Alpha GmbH", 10_000)
  expect loan.contact.as_str() == "ann@alpha.example"
  expect loan.booked_closing is none
  expect loan.sweeps == alpha().sweeps
}

test "empty rows are skipped" {
  loans = read_both(
    "{balances_header},,,,\n{alpha_row}",
    "subsidiary,date,amount\n,,\nDE01,2027-02-01,1\n, ,\n",
  )
  expect loans.values().map(loan => loan.sweeps.size) == [1]
}

test "an empty row or an extra column doesn't stop the run" {
  sweeps = each(
    "subsidiary,date,amount\nDE01,2027-02-01,1\n \n",
    "subsidiary,date,amount\nDE01,2027-02-01,1\n,,,,\n",
    ",,\nsubsidiary,date,amount\nDE01,2027-02-01,1\n",
    "subsidiary,date,amount,ref,ref\nDE01,2027-02-01,1,a,b\n",
  )
  expect refusal(:sweeps, sweeps) == "accepted"
}

data EmptyRow { above: u8, commas: u8, has_spaces: Bool }

fn with_empty_rows(take lines: List<Text>, empty_rows: [EmptyRow]) -> Text {
  for row in empty_rows {
    space = if row.has_spaces { " " } else { "" }
    lines.insert(Int(row.above) % (lines.size + 1), space + ",{space}".repeat(row.commas % 8))
  }

  lines.join("\n") + "\n"
}

test "empty rows and other columns change nothing" (empty_rows: List<EmptyRow>, others: List<u8>) {
  balances: List<Text> = [
    balances_header.trim(),
    alpha_row.trim(),
    "FR01,Beta,bob@beta.example,5,6",
  ]
  var sweeps: List<Text> = ["subsidiary,date,amount", "DE01,2027-02-01,1", "FR01,2027-02-02,2"]
  for other in others {
    // Each goes on the left or the right, and has its heading in every cell.
    text = ["", "ref", "Ref", "closing"][other % 4]
    for edit line in sweeps {
      line = if other % 8 < 4 { "{line},{text}" } else { "{text},{line}" }
    }
  }

  loans = read_both(with_empty_rows(balances, empty_rows), with_empty_rows(sweeps, empty_rows))
  expect loans.values().map(loan => (loan.id, loan.opening, loan.booked_closing, loan.sweeps)) == [
    ("DE01", 10_000, none, [sweep("2027-02-01", 1)]),
    ("FR01", 5, some(6), [sweep("2027-02-02", 2)]),
  ]
}

test "a file is refused if it's unclear which cell is meant" {
  (sweeps, line) = each(
    ("subsidiary,date,amount,ref\nDE01,2027-02-01,1", 2),
    ("subsidiary,date,amount\nDE01,2027-02-01,1,", 2),
    ("subsidiary,date,amount\n,,\nTotal", 3),
    ("subsidiary,date,amount,Amount\nDE01,2027-02-01,1,2", 1),
  )
  expect refusal(:sweeps, "{sweeps}\n").starts_with("{line}: ")
  expect refusal(:balances, "{balances_header.trim()},closing\nA,A,a@a.example,1,,2\n")
    .starts_with("1: ")
}

test "a closing balance may be blank, and zero isn't blank" {
  loans = read_balances("{alpha_balances}FR01,Beta,bob@beta.example,5,0\n")
  expect loans.values().map(loan => loan.booked_closing) == [none, some(Money(0))]
}

test "a mistake in the balances names its line" {
  expect refusal(:balances, "") == "1: there is no column \"subsidiary\""
  expect refusal(:balances, balances_header) == "1: there are no subsidiaries"
  expect refusal(:balances, "subsidiary,name,contact,opening,closng\n")
    == "1: unknown column \"closng\""
  expect refusal(:balances, "{alpha_balances}{alpha_row}")
    == "3: subsidiary \"DE01\" is listed twice"
  expect refusal(:balances, "{balances_header},A,a@a.example,1,\n")
    == "2: subsidiary \"\" isn't one line of text"
  expect refusal(:balances, "{balances_header}A,\"a\nb\",a@a.example,1,\n")
    == "2: name \"a\nb\" isn't one line of text"
  expect refusal(:balances, "{balances_header}A,A,a@a.example;b@b.example,1,\n")
    == "2: contact \"a@a.example;b@b.example\" isn't one email address"
  expect refusal(:balances, "{balances_header}A,A,a@a.example,1,n/a\n")
    .starts_with("2: closing \"n/a\" isn't an amount")
  expect refusal(:balances, "subsidiary,name,contact,opening,Opening\nA,A,a@a.example,1,2\n")
    .starts_with("1: ")
}

test "a no-break space doesn't hide a subsidiary that's listed twice" {
  expect refusal(:balances, "{alpha_balances}DE01\u{a0},Alpha GmbH,ann@alpha.example,10000,\n")
    == "3: subsidiary \"DE01\u{a0}\" is listed twice"
}

// Each leaves no mark. The columns say whether it's dropped from an id's edge, and inside a
// heading.
table Invisible  | text: Str   | is_dropped_from_id: Bool | is_dropped_from_heading: Bool {
  space          | " "         | true                     | false
  no_break_space | "\u{a0}"    | true                     | true
  figure_space   | "\u{2007}"  | true                     | true
  narrow_space   | "\u{202f}"  | true                     | true
  hair_space     | "\u{200a}"  | true                     | true
  wide_space     | "\u{3000}"  | true                     | true
  zero_width     | "\u{200b}"  | true                     | true
  word_joiner    | "\u{2060}"  | true                     | true
  order_mark     | "\u{feff}"  | true                     | true
  soft_hyphen    | "\u{ad}"    | true                     | true
  selector       | "\u{fe0f}"  | true                     | true
  filler         | "\u{3164}"  | true                     | true
  tag            | "\u{e0041}" | true                     | true
  direction_mark | "\u{200e}"  | false                    | true
  anchor         | "\u{fff9}"  | false                    | true
  blank_braille  | "\u{2800}"  | false                    | true
  null           | "\u{0}"     | false                    | true
  delete         | "\u{7f}"    | false                    | true
  next_line      | "\u{85}"    | false                    | true
}

test "ids and headings each drop their own invisible characters" {
  mark = each(Invisible.all)
  as_id = refusal(:balances, "{alpha_balances}DE01{mark.text},A,a@a.example,1,\n")
  expect as_id.ends_with("is listed twice") == mark.is_dropped_from_id

  as_heading = refusal(:sweeps, "subsidiary,date,amount,cur{mark.text}rency\n")
  expect as_heading.ends_with("retype currency") == mark.is_dropped_from_heading
}

type BesideId = Invisible where it.is_dropped_from_id
type Padding = List<BesideId> where it.size <= 3

test "ids that read the same are one subsidiary" (before: Padding, after: Padding) {
  (left, right) = (before.map(char => char.text).join(""), after.map(char => char.text).join(""))
  first = "{balances_header}RÉ 1,A,a@a.example,1,\n"
  for spelling in ["RÉ 1", "ré 1", "RE\u{301} 1", "RÉ\u{a0}1", "R\u{200b}É 1"] {
    expect refusal(:balances, "{first}{left}{spelling}{right},A,a@a.example,1,\n")
      .ends_with("is listed twice")
  }

  for other in ["RE 1", "RÉ 2", "RÉ 11", "RÉ-1", "R É1"] {
    expect refusal(:balances, "{first}{left}{other}{right},A,a@a.example,1,\n") == "accepted"
  }

  // Nor can they hide that an id or a name is missing.
  expect refusal(:balances, "{balances_header}{left},A,a@a.example,1,\n")
    .ends_with("isn't one line of text")
  expect refusal(:balances, "{balances_header}A,{right},a@a.example,1,\n")
    .ends_with("isn't one line of text")
}

test "a mistake in the sweeps names its line" {
  (row, expected) = each(
    ("de01,2027-02-01,1", "subsidiary \"de01\" isn't in the balances file"),
    ("DE01,2027-02-29,1", "date \"2027-02-29\" isn't a date such as 2027-01-31"),
    ("DE01,01/02/2027,1", "date \"01/02/2027\" isn't a date such as 2027-01-31"),
  )
  expect refusal(:sweeps, "subsidiary,date,amount\n{row}\n") == "2: {expected}"
}

table CurrencyCell | text: Str | is_allowed: Bool {
  empty            | ""        | true
  spaces           | " \u{a0}" | true
  upper            | "EUR"     | true
  lower            | " eur "   | true
  quoted           | "\"Eur\"" | true
  yen              | " jpy"    | false
  sign             | "€"       | false
  shorter          | "EU"      | false
  longer           | "EURO"    | false
  two              | "EUR USD" | false
}

test "sweeps are read just when all are in the run's currency" (cells: List<CurrencyCell>) {
  rows = cells.map(cell => "DE01,{cell.text},2027-02-01,1\n").join("")
  expected = if cells.find_where(cell => not cell.is_allowed) is some(at) {
    "{at + 2}: currency \"{cells[at].text.trim()}\" isn't the run's currency, EUR"
  } else {
    "accepted"
  }

  for heading in ["currency", " Currency ", "CURRENCY"] {
    expect refusal(:sweeps, "subsidiary,{heading},date,amount\n{rows}") == expected
  }

  expect refusal(:sweeps, "subsidiary,ccy,date,amount\n{rows}") == "accepted"
}

test "an amount is never rounded, guessed or cut at a comma" {
  text = each("", "-", "0.005", "4.00638E+11", "\"1,000\"", "1,000", "(5)", "92233720368547758.08")
  expect refusal(:sweeps, "subsidiary,date,amount\nDE01,2027-02-01,{text}\n").starts_with("2: ")
}

test "a point between thousands isn't taken for a decimal point" {
  expect refusal(:sweeps, "subsidiary,date,amount\nDE01,2027-02-01,-15.000\n")
    .starts_with("2: amount \"-15.000\" isn't an amount")
}

// Writes an amount with these marks, and with its cents only if it has any or `has_cents` is set.
fn written(money: Money, thousands: Str, point: Str, has_cents: Bool) -> Text {
  (whole, cents) = money.text().with_commas().cut('.')
  grouped = whole.replace(",", thousands)
  if cents is some(digits) and (has_cents or digits != "00") {
    "{grouped}{point}{digits}"
  } else {
    grouped
  }
}

type Zeros = Int where 0 <= it <= 9

test "however an amount is written, it's read right or refused" (cents: i16, zeros: Zeros) {
  money = Money.units(Int(cents) * Int(10).pow(zeros))
  for (thousands, point) in [("", "."), ("", ","), (",", "."), (".", ","), ("'", "."), (" ", ",")] {
    for has_cents in [true, false] {
      text = "\"{written(money, thousands, point, has_cents)}\""
      loans = read_both(
        "{balances_header}A,A,a@a.example,{text},{text}\n",
        "subsidiary,date,amount\nA,2027-02-01,{text}\n",
      ) catch _ {
        expect (thousands, point) != ("", ".")
        continue
      }

      expect loans.values().map(loan => (loan.opening, loan.booked_closing, loan.sweeps[0].amount))
        == [(money, some(money), money)]
    }
  }
}

test "each sweep goes to its own loan, once" (rows: List<(Bool, Money)>) {
  var text = "subsidiary,date,amount\n"
  for (is_alpha, money) in rows {
    text.add("{if is_alpha { "DE01" } else { "FR01" }},2027-02-01,{money}\n")
  }

  for id, loan in read_both(alpha_and_beta, text) {
    own = rows.filter(row => row.0 == (id == "DE01"))
    expect loan.sweeps == own.map(row => sweep("2027-02-01", row.1))
  }
}

table Memo | text: Str                                | is_stray: Bool {
  plain    | "ZBA"                                    | false
  quoted   | "\"the \"\"main\"\" account, at night\"" | false
  ditto    | "\""                                     | true
  opening  | "\"ZBA"                                  | true
  closing  | "ZBA\""                                  | true
}

data Line { is_alpha: Bool, money: Money, memo: Memo }

test "each line is one sweep on its own loan, or the file is refused for a stray quote" (
  heading: Memo,
  lines: List<Line>,
  empty_rows: List<EmptyRow>,
) {
  is_memo_first = each(true, false)
  line_end = each("\n", "\r\n")
  var rows: List<(Text, Memo)> = [("subsidiary,date,amount", heading)]
  for line in lines {
    rows.push(("{if line.is_alpha { "DE01" } else { "FR01" }},2027-02-01,{line.money}", line.memo))
  }

  texts = rows.map(((cells, memo)) => {
    if is_memo_first { "{memo.text},{cells}" } else { "{cells},{memo.text}" }
  })

  loans = read_both(
    alpha_and_beta,
    with_empty_rows(texts, empty_rows).replace("\n", line_end),
  ) catch _ {
    expect rows.any(row => row.1.is_stray)
    return
  }

  for id, loan in loans {
    own = lines.filter(line => line.is_alpha == (id == "DE01"))
    expect loan.sweeps == own.map(line => sweep("2027-02-01", line.money))
  }
}

test "a line break in any cell of the sweep file is refused, at the line where its row begins" {
  row = each(
    "DE01,2027-02-01,1,\"two\nlines\"",
    "DE01,2027-02-01,1,\"two\r\nlines\"",
    "DE01,2027-02-01,1,\"two\rlines\"",
    "DE01,2027-02-01,\"1\n\",",                    // Trimming would hide it.
    "DE01,\"2027-02-01,1,\nDE01,2027-02-01,1,\"",  // The row is too narrow as well.
    ",,,\"\n\"",                                   // Neither of these lines is an empty row.
  )
  expect refusal(:sweeps, "subsidiary,date,amount,memo\n\n,,,\n{row}\n")
    == "4: a cell has a line break, so a quote may be stray"
}

test "two stray quotes in the balances file don't put one subsidiary's figures in another's name" {
  balances = "subsidiary,contact,opening,name\n"
    + "DE01,ann@alpha.example,10000.00,\"\nFR01,bob@beta.example,-20000.00,\"\n"
  expect refusal(:balances, balances) == "2: a cell has a line break, so a quote may be stray"
}

test "a line break at the edge of a name is trimmed, if it can't be hiding a row" {
  loans = read_balances("{balances_header}DE01,\"Alpha, Inc.\n\",ann@alpha.example,1,\n")
  expect loans.values().map(loan => loan.name) == ["Alpha, Inc."]
}

test "wherever two quotes fall in the balances file, each line is one loan or the file is refused" {
  // Each column gets a turn at being the first, and the last.
  turn = each(0..5)
  (keeps_first, keeps_second) = (each(true, false), each(true, false))
  lines = [
    balances_header.trim(),
    "A,Alpha,a@a.example,1,",
    "B,Beta,b@b.example,2,3",
    "C,Gamma,c@c.example,4,",
  ]
  cells = lines.flat_map(line => {
    parts = line.split(',').map(part => "{part}")
    parts[turn..] + parts[..turn]
  })

  for second in 0..cells.size {
    for first in 0..=second {
      // Around one cell, the quotes aren't stray. A cell that isn't kept becomes a ditto mark.
      var quoted = copy cells
      if first < second and not keeps_first { quoted[first] = "" }
      if first < second and not keeps_second { quoted[second] = "" }
      quoted[first] = "\"{quoted[first]}"
      quoted[second] += "\""
      loans = read_balances(quoted.chunks(5).map(row => row.join(",") + "\n").join("")) catch _ {
        expect first < second
        continue
      }

      expect loans.values().map(loan => (loan.id, loan.name))
        == [("A", "Alpha"), ("B", "Beta"), ("C", "Gamma")]
    }
  }
}

fn damaged(text: Str, position: u16, new_byte: u8?) -> Text {
  var bytes = copy text.bytes
  index = Int(position) % bytes.size
  if new_byte is some(byte) { bytes[index] = byte } else { bytes.truncate(index) }

  bytes.utf8_lossy()
}

test "a damaged file is read or refused, without a panic" (position: u16, new_byte: u8?) {
  sweeps = "subsidiary,date,amount\nDE01,2027-02-01,\"-1.50\"\n"
  rates = "{rates_header},2027-02-01,1%,-2%\nDE01,2027-02-01,pool,pool+1.5%\n"
  _ = refusal(:sweeps, sweeps, balances: damaged(alpha_balances, position, new_byte))
  _ = refusal(:sweeps, damaged(sweeps, position, new_byte))
  _ = refusal(:rates, damaged(rates, position, new_byte))
}

test "reads the rates as a spreadsheet saves them, with the columns in any order" {
  text = "\u{feff},,\r\n Borrowing ,FROM,lending,subsidiary\r\n7.2%,2027-02-01,-3.6%, \r\n\r\n"
    + " Pool-0.5% ,\"2027-02-01\",1%, DE01 \r\n, ,,\r\n"
  expect read_rates(text, read_balances(alpha_balances)) == [
    change(the_pool, "2027-02-01", :fixed(-3.6), :fixed(7.2)),
    change("DE01", "2027-02-01", :fixed(1), :pool_plus(-0.5)),
  ]
}

test "a mistake in the rates names its line, whatever the row's date" {
  from = each("1999-01-01", "2027-02-10", "2099-01-01")
  own = "isn't a rate such as 3.25%, pool or pool+0.5%"
  fixed = "isn't a fixed rate such as 3.25%, as the pool's has to be"
  (row, expected) = each<(Text, Text)>(
    (",,1%,2%", "from \"\" isn't a date such as 2027-01-31"),
    ("DE01,2027-02-29,1%,2%", "from \"2027-02-29\" isn't a date such as 2027-01-31"),
    ("DE01,{from},,2%", "lending \"\" {own}"),
    ("DE01,{from},1%,2", "borrowing \"2\" {own}"),
    (",{from},1%,", "borrowing \"\" {fixed}"),
    (",{from},pool,2%", "lending \"pool\" {fixed}"),
    (",{from},1%,POOL+1%", "borrowing \"POOL+1%\" {fixed}"),
    ("de01,{from},1%,2%", "subsidiary \"de01\" isn't in the balances file"),
    ("pool,{from},1%,2%", "subsidiary \"pool\" isn't in the balances file"),
    (",{from},1%,2%,", "a row has a different number of cells than the header"),
    ("\"\n\",{from},1%,2%", "a cell has a line break, so a quote may be stray"),
  )
  expect refusal(:rates, "{rates_header},2027-01-01,1%,2%\n\n{row}\n") == "4: {expected}"
}

test "a second row for one date is refused, even if it agrees" {
  rows = "{rates_header},2026-05-01,1%,2%\nDE01,2026-05-01,1%,2%\n,2026-06-01,1%,2%\n"
  expect refusal(:rates, rows) == "accepted"
  expect refusal(:rates, "{rows} ,2026-05-01,1%,2%\n") == "5: the pool has two rows from 2026-05-01"
  expect refusal(:rates, "{rows}DE01,2026-05-01,pool,3%\n")
    == "5: subsidiary \"DE01\" has two rows from 2026-05-01"
}

test "the rates file has just its four columns" {
  expect refusal(:rates, "") == "1: there is no column \"subsidiary\""
  expect refusal(:rates, "subsidiary,from,lending\n") == "1: there is no column \"borrowing\""
  expect refusal(:rates, "{rates_header.trim()},until\n") == "1: unknown column \"until\""
  expect refusal(:rates, "{rates_header.trim()},From\n")
    == "1: there is more than one column \"from\""
}

data Layout { is_quoted: Bool, has_cr: Bool, is_below_gap: Bool, is_tall: Bool }

// A good row, without its line end. Row 0 is the header.
fn FileKind.row(self, number: Int, layout: Layout) -> Text {
  from = "{(2000 + number).zero_pad(4)}-02-01"
  plain: Text = match self {
    :balances if number == 0 => "subsidiary,name,contact,opening"
    :sweeps if number == 0 => "subsidiary,date,amount,memo"
    :rates if number == 0 => "subsidiary,from,lending,borrowing"
    :balances => "S{number},Bêta,bob@beta.example,-20000.00"
    :sweeps => "DE01,{from},-15000.00,5 €"
    :rates => "DE01,{from},2%,pool+1.8%"
  }

  if not layout.is_quoted { return plain }

  // Just the balances file may have a line break, at the edge of a cell.
  edge = if layout.is_tall and self is :balances { "\n" } else { "" }
  plain.split(',').map(text => "\"{text}{edge}\"").join(",")
}

fn Layout.gap(self) -> Str {
  if @is_below_gap { "\n,,\r\n" } else { "" }
}

fn Layout.line_end(self) -> Str {
  if @has_cr { "\r\n" } else { "\n" }
}

fn FileKind.rows(self, first_number: Int, layouts: [Layout]) -> Text {
  var text = ""
  for at, layout in layouts {
    text.add("{layout.gap()}{@row(first_number + at, layout)}{layout.line_end()}")
  }

  text
}

type Layouts = List<Layout> where it.size <= 6

test "whatever is wrong with one row, the message gives the line on which it begins" (
  above: Layouts,
  layout: Layout,
  below: Layouts,
) {
  for kind in FileKind.all {
    before = kind.rows(0, above) + layout.gap()
    row = kind.row(above.size, layout)
    after = layout.line_end() + kind.rows(above.size + 1, below)
    has_rows = above.size + below.size > 0
    if has_rows { expect refusal(kind, "{before}{row}{after}") == "accepted" }

    for at in 0..=row.size {
      // A position inside a character has no slices.
      left = row.slice(0, at) else continue
      for damage in ["\"", ",\"", "\"x", "\rx", ",x,"] {
        if above.is_empty() and damage == ",x," { continue }  // A header may have more columns.

        // This closes the cell and ends the row, so the next line does begin another.
        if damage.ends_with("\"") and row[at..].starts_with("\n") { continue }

        message = refusal(kind, "{before}{left}{damage}{row[at..]}{after}")
        if has_rows and message != "accepted" {
          expect message.starts_with("{before.count("\n") + 1}: ")
        }
      }
    }
  }
}

test "no row that broke off is read, and the message gives the line on which it begins" (
  above: Layouts,
  layout: Layout,
) {
  for kind in FileKind.all {
    before = kind.rows(0, above) + layout.gap()
    row = kind.row(above.size, layout) + layout.line_end()
    for size in 1..row.size {
      kept = row.slice(0, size) else continue

      // After a line break in a cell, the file does end in LF, but its quote is still open.
      reason = if kept.ends_with("\n") {
        "a quote isn't closed"
      } else {
        "the file may be cut short"
      }

      expect refusal(kind, "{before}{kept}").starts_with("{before.count("\n") + 1}: {reason}")
    }
  }
}

test "a file that's cut short is reported as that, whatever is wrong further up" {
  row = each("DE01,2027-02-30,1,", "DE01,2027-02-01,1,5\" disk")
  expect refusal(:sweeps, "subsidiary,date,amount,memo\n{row}\nDE01,2027-02-01,1,")
    .starts_with("3: the file may be cut short")
}

type InHeading = Invisible where it.is_dropped_from_heading
type Insertions = List<(u8, InHeading)> where 1 <= it.size <= 4

fn with_hidden(heading: Str, insertions: Insertions) -> Text {
  var parts = heading.char_list().map(char => "{char}")
  for (at, hidden) in insertions { parts.insert(Int(at) % (parts.size + 1), "{hidden.text}") }
  parts.join("")
}

test "no column is ignored if its heading looks like currency" (insertions: Insertions) {
  // A blank line comes first, so the header is on line 2.
  sweeps_with = each("\nsubsidiary,date,amount,#\n", "\n#,currency,subsidiary,date,amount\n")
  for heading in ["currency", "CURRENCY", " Currency "] {
    text = sweeps_with.replace("#", with_hidden(heading, insertions))
    message = refusal(:sweeps, text)
    expect message.starts_with("2: ") and message.ends_with("retype currency")
  }

  for heading in ["ccy", "", "cur rency", "currency 2", "currencies", "cürrency", "currency*"] {
    text = sweeps_with.replace("#", with_hidden(heading, insertions))
    expect refusal(:sweeps, text) == "accepted"
  }
}

type Sweeps = List<Money> where 1 <= it.size <= 4
type Swaps = List<(u8, u8)> where it.size <= 6

test "whatever separates a file's lines, each sweep is read or the file is refused" (
  drawn: Char,
  amounts: Sweeps,
  swaps: Swaps,
) {
  var columns: List<Text> = ["subsidiary", "date", "amount", "currency", "memo"]
  for (a, b) in swaps { columns.swap(a % 5, b % 5) }

  var lines: List<Text> = [columns.join(",")]
  for money in amounts {
    lines.push(
      columns.join(",")
        .replace("subsidiary", "DE01")
        .replace("date", "2027-02-01")
        .replace("amount", "{money}")
        .replace("currency", "EUR")
    )
  }

  for separator in ["\n", "\r\n", "\r", "\u{85}", "\u{2028}", "\u{1e}", "~", " ", "", "{drawn}"] {
    for last in ["", "\n", "{separator}", "{separator}\n"] {
      text = "\n{lines.join(separator)}{last}"
      loans = read_both(alpha_balances, text) catch Mistake(e) {
        expect not separator.ends_with("\n") or last.is_empty()
        if separator.ends_with("\n") or separator.has('"') or separator.has('\r') { continue }

        // At the two ends of a line, a date and an amount run into each other, and read as neither.
        are_at_ends = [columns[0], columns[4]].sorted() == ["amount", "date"]
        expect e.line == 2
        expect e.message.contains("lines have to end in LF")
          or (are_at_ends and e.message == "there is no column \"{columns[4]}\"")
        continue
      }

      expect loans.values()[0].sweeps == amounts.map(money => sweep("2027-02-01", money))
    }
  }
}

test "a memo may hold what others use as a line end, and its heading may hold a number" {
  mark = each("\u{85}", "\u{2028}", "\u{c}", "~")
  loans = read_both(
    alpha_balances,
    "subsidiary,date,amount,memo{mark}2,as of 2027-02-28\nDE01,2027-02-01,1,a{mark}b{mark},7\n",
  )
  expect loans.values()[0].sweeps == [sweep("2027-02-01", 1)]
}
