import ../inputs {
  alpha_and_beta, alpha_balances, alpha_row, balances_header, read_balances, read_both, refusal,
}
import ../samples { rates_header, sweep }

test "empty rows are skipped" {
  loans = read_both(
    "{balances_header},,,,\n{alpha_row}",
    "subsidiary,date,amount\n,,\nDE01,2027-02-01,1\n, ,\n",
  )
  expect loans.values().map(loan => loan.sweeps.size) == [1]
}

test "an empty row or an extra column doesn't stop the run" {
  sweeps = each(
    "subsidiary,date,amount\nDE01,2027-02-01,1\n \n",
    "subsidiary,date,amount\nDE01,2027-02-01,1\n,,,,\n",
    ",,\nsubsidiary,date,amount\nDE01,2027-02-01,1\n",
    "subsidiary,date,amount,ref,ref\nDE01,2027-02-01,1,a,b\n",
  )
  expect refusal(:sweeps, sweeps) == "accepted"
}

data EmptyRow { above: u8, commas: u8, has_spaces: Bool }

fn with_empty_rows(take lines: List<Text>, empty_rows: [EmptyRow]) -> Text {
  for row in empty_rows {
    space = if row.has_spaces { " " } else { "" }
    lines.insert(Int(row.above) % (lines.size + 1), space + ",{space}".repeat(row.commas % 8))
  }

  lines.join("\n") + "\n"
}

test "empty rows and other columns change nothing" (empty_rows: List<EmptyRow>, others: List<u8>) {
  balances: List<Text> = [
    balances_header.trim(),
    alpha_row.trim(),
    "FR01,Beta,bob@beta.example,5,6",
  ]
  var sweeps: List<Text> = ["subsidiary,date,amount", "DE01,2027-02-01,1", "FR01,2027-02-02,2"]
  for other in others {
    // Each goes on the left or the right, and has its heading in every cell.
    text = ["", "ref", "Ref", "closing"][other % 4]
    for edit line in sweeps {
      line = if other % 8 < 4 { "{line},{text}" } else { "{text},{line}" }
    }
  }

  loans = read_both(with_empty_rows(balances, empty_rows), with_empty_rows(sweeps, empty_rows))
  expect loans.values().map(loan => (loan.id, loan.opening, loan.booked_closing, loan.sweeps)) == [
    ("DE01", 10_000, none, [sweep("2027-02-01", 1)]),
    ("FR01", 5, some(6), [sweep("2027-02-02", 2)]),
  ]
}

test "a file is refused if it's unclear which cell is meant" {
  (sweeps, line) = each(
    ("subsidiary,date,amount,ref\nDE01,2027-02-01,1", 2),
    ("subsidiary,date,amount\nDE01,2027-02-01,1,", 2),
    ("subsidiary,date,amount\n,,\nTotal", 3),
    ("subsidiary,date,amount,Amount\nDE01,2027-02-01,1,2", 1),
  )
  expect refusal(:sweeps, "{sweeps}\n").starts_with("{line}: ")
  expect refusal(:balances, "{balances_header.trim()},closing\nA,A,a@a.example,1,,2\n")
    .starts_with("1: ")
}

test "the rates file has just its four columns" {
  expect refusal(:rates, "") == "1: there is no column \"subsidiary\""
  expect refusal(:rates, "subsidiary,from,lending\n") == "1: there is no column \"borrowing\""
  expect refusal(:rates, "{rates_header.trim()},until\n") == "1: unknown column \"until\""
  expect refusal(:rates, "{rates_header.trim()},From\n")
    == "1: there is more than one column \"from\""
}

table Memo | text: Str                                | is_stray: Bool {
  plain    | "ZBA"                                    | false
  quoted   | "\"the \"\"main\"\" account, at night\"" | false
  ditto    | "\""                                     | true
  opening  | "\"ZBA"                                  | true
  closing  | "ZBA\""                                  | true
}

data Line { is_alpha: Bool, money: Money, memo: Memo }

test "each line is one sweep on its own loan, or the file is refused for a stray quote" (
  heading: Memo,
  lines: List<Line>,
  empty_rows: List<EmptyRow>,
) {
  is_memo_first = each(true, false)
  line_end = each("\n", "\r\n")
  var rows: List<(Text, Memo)> = [("subsidiary,date,amount", heading)]
  for line in lines {
    rows.push(("{if line.is_alpha { "DE01" } else { "FR01" }},2027-02-01,{line.money}", line.memo))
  }

  texts = rows.map(((cells, memo)) => {
    if is_memo_first { "{memo.text},{cells}" } else { "{cells},{memo.text}" }
  })

  loans = read_both(
    alpha_and_beta,
    with_empty_rows(texts, empty_rows).replace("\n", line_end),
  ) catch _ {
    expect rows.any(row => row.1.is_stray)
    return
  }

  for id, loan in loans {
    own = lines.filter(line => line.is_alpha == (id == "DE01"))
    expect loan.sweeps == own.map(line => sweep("2027-02-01", line.money))
  }
}

test "a line break in any cell of the sweep file is refused, at the line where its row begins" {
  row = each(
    "DE01,2027-02-01,1,\"two\nlines\"",
    "DE01,2027-02-01,1,\"two\r\nlines\"",
    "DE01,2027-02-01,1,\"two\rlines\"",
    "DE01,2027-02-01,\"1\n\",",                    // Trimming would hide it.
    "DE01,\"2027-02-01,1,\nDE01,2027-02-01,1,\"",  // The row is too narrow as well.
    ",,,\"\n\"",                                   // Neither of these lines is an empty row.
  )
  expect refusal(:sweeps, "subsidiary,date,amount,memo\n\n,,,\n{row}\n")
    == "4: a cell has a line break, so a quote may be stray"
}

test "two stray quotes in the balances file don't put one subsidiary's figures in another's name" {
  balances = "subsidiary,contact,opening,name\n"
    + "DE01,ann@alpha.example,10000.00,\"\nFR01,bob@beta.example,-20000.00,\"\n"
  expect refusal(:balances, balances) == "2: a cell has a line break, so a quote may be stray"
}

test "a line break at the edge of a name is trimmed, if it can't be hiding a row" {
  loans = read_balances("{balances_header}DE01,\"Alpha, Inc.\n\",ann@alpha.example,1,\n")
  expect loans.values().map(loan => loan.name) == ["Alpha, Inc."]
}

test "wherever two quotes fall in the balances file, each line is one loan or the file is refused" {
  // Each column gets a turn at being the first, and the last.
  turn = each(0..5)
  (keeps_first, keeps_second) = (each(true, false), each(true, false))
  lines = [
    balances_header.trim(),
    "A,Alpha,a@a.example,1,",
    "B,Beta,b@b.example,2,3",
    "C,Gamma,c@c.example,4,",
  ]
  cells = lines.flat_map(line => {
    parts = line.split(',').map(part => "{part}")
    parts[turn..] + parts[..turn]
  })

  for second in 0..cells.size {
    for first in 0..=second {
      // Around one cell, the quotes aren't stray. A cell that isn't kept becomes a ditto mark.
      var quoted = copy cells
      if first < second and not keeps_first { quoted[first] = "" }
      if first < second and not keeps_second { quoted[second] = "" }
      quoted[first] = "\"{quoted[first]}"
      quoted[second] += "\""
      loans = read_balances(quoted.chunks(5).map(row => row.join(",") + "\n").join("")) catch _ {
        expect first < second
        continue
      }

      expect loans.values().map(loan => (loan.id, loan.name))
        == [("A", "Alpha"), ("B", "Beta"), ("C", "Gamma")]
    }
  }
}

type Sweeps = List<Money> where 1 <= it.size <= 4
type Swaps = List<(u8, u8)> where it.size <= 6

test "whatever separates a file's lines, each sweep is read or the file is refused" (
  drawn: Char,
  amounts: Sweeps,
  swaps: Swaps,
) {
  var columns: List<Text> = ["subsidiary", "date", "amount", "currency", "memo"]
  for (a, b) in swaps { columns.swap(a % 5, b % 5) }

  var lines: List<Text> = [columns.join(",")]
  for money in amounts {
    lines.push(
      columns.join(",")
        .replace("subsidiary", "DE01")
        .replace("date", "2027-02-01")
        .replace("amount", "{money}")
        .replace("currency", "EUR")
    )
  }

  for separator in ["\n", "\r\n", "\r", "\u{85}", "\u{2028}", "\u{1e}", "~", " ", "", "{drawn}"] {
    for last in ["", "\n", "{separator}", "{separator}\n"] {
      text = "\n{lines.join(separator)}{last}"
      loans = read_both(alpha_balances, text) catch Mistake(e) {
        expect not separator.ends_with("\n") or last.is_empty()
        if separator.ends_with("\n") or separator.has('"') or separator.has('\r') { continue }

        // At the two ends of a line, a date and an amount run into each other, and read as neither.
        are_at_ends = [columns[0], columns[4]].sorted() == ["amount", "date"]
        expect e.line == 2
        expect e.message.contains("lines have to end in LF")
          or (are_at_ends and e.message == "there is no column \"{columns[4]}\"")
        continue
      }

      expect loans.values()[0].sweeps == amounts.map(money => sweep("2027-02-01", money))
    }
  }
}

test "a memo may hold what others use as a line end, and its heading may hold a number" {
  mark = each("\u{85}", "\u{2028}", "\u{c}", "~")
  loans = read_both(
    alpha_balances,
    "subsidiary,date,amount,memo{mark}2,as of 2027-02-28\nDE01,2027-02-01,1,a{mark}b{mark},7\n",
  )
  expect loans.values()[0].sweeps == [sweep("2027-02-01", 1)]
}

data Layout { is_quoted: Bool, has_cr: Bool, is_below_gap: Bool, is_tall: Bool }

// A good row, without its line end. Row 0 is the header.
fn FileKind.row(self, number: Int, layout: Layout) -> Text {
  from = "{(2000 + number).zero_pad(4)}-02-01"
  plain: Text = match self {
    :balances if number == 0 => "subsidiary,name,contact,opening"
    :sweeps if number == 0 => "subsidiary,date,amount,memo"
    :rates if number == 0 => "subsidiary,from,lending,borrowing"
    :balances => "S{number},Bêta,bob@beta.example,-20000.00"
    :sweeps => "DE01,{from},-15000.00,5 €"
    :rates => "DE01,{from},2%,pool+1.8%"
  }

  if not layout.is_quoted { return plain }

  // Just the balances file may have a line break, at the edge of a cell.
  edge = if layout.is_tall and self is :balances { "\n" } else { "" }
  plain.split(',').map(text => "\"{text}{edge}\"").join(",")
}

fn Layout.gap(self) -> Str {
  if @is_below_gap { "\n,,\r\n" } else { "" }
}

fn Layout.line_end(self) -> Str {
  if @has_cr { "\r\n" } else { "\n" }
}

fn FileKind.rows(self, first_number: Int, layouts: [Layout]) -> Text {
  var text = ""
  for at, layout in layouts {
    text.add("{layout.gap()}{@row(first_number + at, layout)}{layout.line_end()}")
  }

  text
}

type Layouts = List<Layout> where it.size <= 6

test "whatever is wrong with one row, the message gives the line on which it begins" (
  above: Layouts,
  layout: Layout,
  below: Layouts,
) {
  for kind in FileKind.all {
    before = kind.rows(0, above) + layout.gap()
    row = kind.row(above.size, layout)
    after = layout.line_end() + kind.rows(above.size + 1, below)
    has_rows = above.size + below.size > 0
    if has_rows { expect refusal(kind, "{before}{row}{after}") == "accepted" }

    for at in 0..=row.size {
      // A position inside a character has no slices.
      left = row.slice(0, at) else continue
      for damage in ["\"", ",\"", "\"x", "\rx", ",x,"] {
        if above.is_empty() and damage == ",x," { continue }  // A header may have more columns.

        // This closes the cell and ends the row, so the next line does begin another.
        if damage.ends_with("\"") and row[at..].starts_with("\n") { continue }

        message = refusal(kind, "{before}{left}{damage}{row[at..]}{after}")
        if has_rows and message != "accepted" {
          expect message.starts_with("{before.count("\n") + 1}: ")
        }
      }
    }
  }
}

test "no row that broke off is read, and the message gives the line on which it begins" (
  above: Layouts,
  layout: Layout,
) {
  for kind in FileKind.all {
    before = kind.rows(0, above) + layout.gap()
    row = kind.row(above.size, layout) + layout.line_end()
    for size in 1..row.size {
      kept = row.slice(0, size) else continue

      // After a line break in a cell, the file does end in LF, but its quote is still open.
      reason = if kept.ends_with("\n") {
        "a quote isn't closed"
      } else {
        "the file may be cut short"
      }

      expect refusal(kind, "{before}{kept}").starts_with("{before.count("\n") + 1}: {reason}")
    }
  }
}

test "a file that's cut short is reported as that, whatever is wrong further up" {
  row = each("DE01,2027-02-30,1,", "DE01,2027-02-01,1,5\" disk")
  expect refusal(:sweeps, "subsidiary,date,amount,memo\n{row}\nDE01,2027-02-01,1,")
    .starts_with("3: the file may be cut short")
}
