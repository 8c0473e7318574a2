import ./inputs/file_kinds { FileKind }
import ./inputs/row_reader { Mistake }
import ./interest { Money }
import ./samples { alpha, change, rates_header, sweep }

pub const balances_header = "subsidiary,name,contact,opening,closing\n"
pub const alpha_row = "DE01,Alpha GmbH,ann@alpha.example,10000,\n"
pub const alpha_balances = "{balances_header}{alpha_row}"
pub const alpha_and_beta = "{alpha_balances}FR01,Beta,bob@beta.example,5,\n"

pub fn read_both(balances: Str, sweeps: Str) -> Loans {
  var loans = read_balances(balances)
  _ = add_sweeps(edit loans, sweeps, "EUR")
  loans
}

// Returns the mistake that the file is refused for, or "accepted". Sweeps and rates are for the
// loans in `balances`.
pub fn refusal(kind: FileKind, text: Str, balances: Str = alpha_balances) -> Text {
  {
    match kind {
      :balances => _ = read_balances(text)
      :sweeps => _ = read_both(balances, text)
      :rates => _ = read_rates(text, read_balances(balances))
    }
  } catch Mistake(e) {
    return "{e.line}: {e.message}"
  }

  "accepted"
}

test "reads files as a spreadsheet saves them, with the columns in any order" {
  loans = read_both(
    "\u{feff}Name, Subsidiary,Opening,Contact\r\n\"Alpha GmbH\",DE01, 10000.00,ann@alpha.example\r\n",
    "date,account,amount,subsidiary\n2027-02-20,1,+5000,DE01\n\n"
      + "2027-02-10,1,-20000.0,DE01\n2027-02-10,2,5000.000, DE01\n",
  )
  expect loans.keys() == ["DE01"]

  loan = loans.get("DE01") else panic("it's there")
  expect (loan.id, loan.name, loan.opening) == ("DE01", "Alpha GmbH", 10_000)
  expect loan.contact.as_str() == "ann@alpha.example"
  expect loan.booked_closing is none
  expect loan.sweeps == alpha().sweeps
}

test "a closing balance may be blank, and zero isn't blank" {
  loans = read_balances("{alpha_balances}FR01,Beta,bob@beta.example,5,0\n")
  expect loans.values().map(loan => loan.booked_closing) == [none, some(Money(0))]
}

test "a mistake in the balances names its line" {
  expect refusal(:balances, "") == "1: there is no column \"subsidiary\""
  expect refusal(:balances, balances_header) == "1: there are no subsidiaries"
  expect refusal(:balances, "subsidiary,name,contact,opening,closng\n")
    == "1: unknown column \"closng\""
  expect refusal(:balances, "{alpha_balances}{alpha_row}")
    == "3: subsidiary \"DE01\" is listed twice"
  expect refusal(:balances, "{balances_header},A,a@a.example,1,\n")
    == "2: subsidiary \"\" isn't one line of text"
  expect refusal(:balances, "{balances_header}A,\"a\nb\",a@a.example,1,\n")
    == "2: name \"a\nb\" isn't one line of text"
  expect refusal(:balances, "{balances_header}A,A,a@a.example;b@b.example,1,\n")
    == "2: contact \"a@a.example;b@b.example\" isn't one email address"
  expect refusal(:balances, "{balances_header}A,A,a@a.example,1,n/a\n")
    .starts_with("2: closing \"n/a\" isn't an amount")
  expect refusal(:balances, "subsidiary,name,contact,opening,Opening\nA,A,a@a.example,1,2\n")
    .starts_with("1: ")
}

test "each sweep goes to its own loan, once" (rows: List<(Bool, Money)>) {
  var text = "subsidiary,date,amount\n"
  for (is_alpha, money) in rows {
    text.add("{if is_alpha { "DE01" } else { "FR01" }},2027-02-01,{money}\n")
  }

  for id, loan in read_both(alpha_and_beta, text) {
    own = rows.filter(row => row.0 == (id == "DE01"))
    expect loan.sweeps == own.map(row => sweep("2027-02-01", row.1))
  }
}

test "a mistake in the sweeps names its line" {
  (row, expected) = each(
    ("de01,2027-02-01,1", "subsidiary \"de01\" isn't in the balances file"),
    ("DE01,2027-02-29,1", "date \"2027-02-29\" isn't a date such as 2027-01-31"),
    ("DE01,01/02/2027,1", "date \"01/02/2027\" isn't a date such as 2027-01-31"),
  )
  expect refusal(:sweeps, "subsidiary,date,amount\n{row}\n") == "2: {expected}"
}

table CurrencyCell | text: Str | is_allowed: Bool {
  empty            | ""        | true
  spaces           | " \u{a0}" | true
  upper            | "EUR"     | true
  lower            | " eur "   | true
  quoted           | "\"Eur\"" | true
  yen              | " jpy"    | false
  sign             | "€"       | false
  shorter          | "EU"      | false
  longer           | "EURO"    | false
  two              | "EUR USD" | false
}

test "sweeps are read just when all are in the run's currency" (cells: List<CurrencyCell>) {
  rows = cells.map(cell => "DE01,{cell.text},2027-02-01,1\n").join("")
  expected = if cells.find_where(cell => not cell.is_allowed) is some(at) {
    "{at + 2}: currency \"{cells[at].text.trim()}\" isn't the run's currency, EUR"
  } else {
    "accepted"
  }

  for heading in ["currency", " Currency ", "CURRENCY"] {
    expect refusal(:sweeps, "subsidiary,{heading},date,amount\n{rows}") == expected
  }

  expect refusal(:sweeps, "subsidiary,ccy,date,amount\n{rows}") == "accepted"
}

test "reads the rates as a spreadsheet saves them, with the columns in any order" {
  text = "\u{feff},,\r\n Borrowing ,FROM,lending,subsidiary\r\n7.2%,2027-02-01,-3.6%, \r\n\r\n"
    + " Pool-0.5% ,\"2027-02-01\",1%, DE01 \r\n, ,,\r\n"
  expect read_rates(text, read_balances(alpha_balances)) == [
    change(the_pool, "2027-02-01", :fixed(-3.6), :fixed(7.2)),
    change("DE01", "2027-02-01", :fixed(1), :pool_plus(-0.5)),
  ]
}

test "a mistake in the rates names its line, whatever the row's date" {
  from = each("1999-01-01", "2027-02-10", "2099-01-01")
  own = "isn't a rate such as 3.25%, pool or pool+0.5%"
  fixed = "isn't a fixed rate such as 3.25%, as the pool's has to be"
  (row, expected) = each<(Text, Text)>(
    (",,1%,2%", "from \"\" isn't a date such as 2027-01-31"),
    ("DE01,2027-02-29,1%,2%", "from \"2027-02-29\" isn't a date such as 2027-01-31"),
    ("DE01,{from},,2%", "lending \"\" {own}"),
    ("DE01,{from},1%,2", "borrowing \"2\" {own}"),
    (",{from},1%,", "borrowing \"\" {fixed}"),
    (",{from},pool,2%", "lending \"pool\" {fixed}"),
    (",{from},1%,POOL+1%", "borrowing \"POOL+1%\" {fixed}"),
    ("de01,{from},1%,2%", "subsidiary \"de01\" isn't in the balances file"),
    ("pool,{from},1%,2%", "subsidiary \"pool\" isn't in the balances file"),
    (",{from},1%,2%,", "a row has a different number of cells than the header"),
    ("\"\n\",{from},1%,2%", "a cell has a line break, so a quote may be stray"),
  )
  expect refusal(:rates, "{rates_header},2027-01-01,1%,2%\n\n{row}\n") == "4: {expected}"
}

test "a second row for one date is refused, even if it agrees" {
  rows = "{rates_header},2026-05-01,1%,2%\nDE01,2026-05-01,1%,2%\n,2026-06-01,1%,2%\n"
  expect refusal(:rates, rows) == "accepted"
  expect refusal(:rates, "{rows} ,2026-05-01,1%,2%\n") == "5: the pool has two rows from 2026-05-01"
  expect refusal(:rates, "{rows}DE01,2026-05-01,pool,3%\n")
    == "5: subsidiary \"DE01\" has two rows from 2026-05-01"
}

fn damaged(text: Str, position: u16, new_byte: u8?) -> Text {
  var bytes = copy text.bytes
  index = Int(position) % bytes.size
  if new_byte is some(byte) { bytes[index] = byte } else { bytes.truncate(index) }

  bytes.utf8_lossy()
}

test "a damaged file is read or refused, without a panic" (position: u16, new_byte: u8?) {
  sweeps = "subsidiary,date,amount\nDE01,2027-02-01,\"-1.50\"\n"
  rates = "{rates_header},2027-02-01,1%,-2%\nDE01,2027-02-01,pool,pool+1.5%\n"
  _ = refusal(:sweeps, sweeps, balances: damaged(alpha_balances, position, new_byte))
  _ = refusal(:sweeps, damaged(sweeps, position, new_byte))
  _ = refusal(:rates, damaged(rates, position, new_byte))
}
