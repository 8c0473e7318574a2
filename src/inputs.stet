// Reads the balances file and the sweep file. Any mistake refuses the whole file, since a row that
// can't be read might belong on anyone's statement.
import csv
import smtp
import time { Date }
import ./interest { Money }
import ./statement { Loan, Sweep }

pub data Mistake { line: Int, message: Text }

// Each subsidiary's loan by its id, in the order of the balances file.
pub type Loans = Map<Text, Loan>

const balance_columns: List<Text> = ["subsidiary", "name", "contact", "opening"]
const sweep_columns: List<Text> = ["subsidiary", "date", "amount"]

pub fn read_balances(text: Str) -> Loans {
  var rows = open(text, balance_columns)

  // If it were ignored, a misspelled "closing" would turn off the comparison with the books.
  if rows.names.first_where(name => name != "closing" and not balance_columns.has(name))
      is some(unknown) {
    fail mistake(rows, "unknown column \"{unknown}\"")
  }

  var loans = Loans()
  while next_row(edit rows) {
    id = label(rows, "subsidiary")
    if loans.has(id) { fail mistake(rows, "subsidiary \"{id}\" is listed twice") }

    has_closing = rows.get("closing") is some(closing) and not closing.is_blank()
    loans[id] = Loan {
      id,
      name: label(rows, "name"),
      contact: smtp.Address.parse(cell(rows, "contact"))
        else fail bad_cell(rows, "contact", "one email address"),
      opening: amount(rows, "opening"),
      booked_closing: if has_closing { amount(rows, "closing") } else { none },
    }
  }

  if loans.is_empty() { fail mistake(rows, "there are no subsidiaries") }
  loans
}

pub fn add_sweeps(edit loans: Loans, text: Str) {
  var rows = open(text, sweep_columns)
  while next_row(edit rows) {
    edit loan = loans.get(cell(rows, "subsidiary"))
      else fail bad_cell(rows, "subsidiary", "in the balances file")
    date =
      Date.read(cell(rows, "date")) else fail bad_cell(rows, "date", "a date such as 2027-01-31")
    loan.sweeps.push(Sweep { date, amount: amount(rows, "amount") })
  }
}

fn open(text: Str, columns: [Text]) -> csv.Reader {
  var rows = csv.named_reader(text, ',') catch e { fail bad_csv(e) }
  rows.rename_columns(name => name.trim().lower_ascii()) catch e { fail bad_csv(e) }
  if columns.first_where(name => not rows.names.has(name)) is some(missing) {
    fail mistake(rows, "there is no column \"{missing}\"")
  }

  rows
}

// Skips rows that have only commas, which a spreadsheet leaves where cells were cleared.
fn next_row(edit rows: csv.Reader) -> Bool {
  loop {
    has_row = rows.next() catch e { fail bad_csv(e) }
    if not has_row { return false }
    if rows.row.any(text => not text.is_blank()) { return true }
  }
}

fn cell(rows: csv.Reader, column: Str) -> Str {
  (rows.get(column) else panic("the columns were checked when the file was opened")).trim()
}

// Text that goes into a mail's headers and the analyst's list.
fn label(rows: csv.Reader, column: Str) -> Text {
  text = cell(rows, column)
  if text.is_empty() or text.char_list().any(char => char.is_unsafe_to_print()) {
    fail bad_cell(rows, column, "one line of text")
  }

  text
}

fn amount(rows: csv.Reader, column: Str) -> Money {
  text = cell(rows, column)

  // A spreadsheet that saves a large amount as 4.00638E+11 has already lost some of its digits.
  if not text.lower_ascii().has('e') and Money.read(text) is some(money) { return money }
  fail bad_cell(rows, column, "an amount in whole cents, such as -1234.50")
}

fn mistake(rows: csv.Reader, message: Str) -> Mistake { Mistake { line: rows.line, message } }

fn bad_cell(rows: csv.Reader, column: Str, expected: Str) -> Mistake {
  mistake(rows, "{column} \"{cell(rows, column)}\" isn't {expected}")
}

fn bad_csv(error: csv.ParseError) -> Mistake {
  Mistake { line: error.line, message: "{error.kind.message()}" }
}
