// Reads the balances file, the sweep files and the rates file. Any mistake refuses the whole file,
// since a row that can't be read might belong on anyone's statement.
import smtp
import time { Date }
import ./inputs/cells { amount, bad_cell, cell, date, formula, has_value, label }
import ./inputs/lookalikes { id_key }
import ./inputs/row_reader { Rows, ahead, current, is_open, mistake, next_row, open }
import ./inputs/specs {
  Row, are_changes_in, are_loans_in, are_rows_lines, ends_mid_line, has_gained, has_only_currency,
  is_change_for, is_loan_for, is_unbroken, rows_in,
}
import ./rates { Change, are_unambiguous, the_pool }
import ./statement { Loan, Loans, Sweep, are_by_id }

pub fn read_balances(file: [u8]) -> Loans {
  claim if ends_mid_line(file) { fails }
  claim if succeeds { are_loans_in(result, file, []) }
  claim if succeeds {
    every id, loan in result { loan.id == id and loan.sweeps.is_empty() }
  }

  var rows = open(file, :balances)
  var loans = Loans(), seen = Set<Text>()
  spec var done: List<Row> = []
  while next_row(edit rows) {
    invariant is_open(rows.reader) and rows_in(file) == done + ahead(rows)
    invariant loans.size == done.size
      and every at, entry in loans.entry_list() { is_loan_for(entry.value, done[at]) }
    invariant every id, loan in loans { loan.id == id and loan.sweeps.is_empty() }
    invariant every id, _ in loans { seen.has(id_key(id)) }

    spec done = done + [current(rows)]
    id = label(rows, "subsidiary")
    if not seen.add(id_key(id)) { fail mistake(rows, "subsidiary \"{id}\" is listed twice") }

    has_closing = has_value(rows, "closing")
    loans[id] = Loan {
      id,
      name: label(rows, "name"),
      contact: smtp.Address.parse(cell(rows, "contact"))
        else fail bad_cell(rows, "contact", "one email address"),
      opening: amount(rows, "opening"),
      booked_closing: if has_closing { amount(rows, "closing") } else { none },
    }
  }

  if loans.is_empty() { fail mistake(rows, "there are no subsidiaries") }
  loans
}

// Returns whether the file has any sweeps.
pub fn add_sweeps(edit loans: Loans, file: [u8], currency: Str) -> Bool {
  claim if ends_mid_line(file) { fails }
  claim if succeeds { result == not rows_in(file).is_empty() }
  claim if succeeds { has_only_currency(file, currency) and are_rows_lines(file) }

  claim loans.keys() == (old loans).keys()
  claim if succeeds and are_by_id(old loans) { are_by_id(loans) }
  claim if succeeds {
    every id, loan in loans {
      (old loans).get(id) is some(was) and has_gained(loan, was, id, rows_in(file))
    }
  }

  // No row is for nobody.
  claim if succeeds {
    every row in rows_in(file) {
      any id, _ in loans { row.cell("subsidiary") == id }
    }
  }

  claim every balances: List<u8> {
    every earlier: List<List<u8>> {
      if succeeds and are_loans_in(old loans, balances, earlier) {
        are_loans_in(loans, balances, earlier + [file])
      }
    }
  }

  var rows = open(file, :sweeps)
  var has_sweeps = false
  spec var done: List<Row> = []
  while next_row(edit rows) {
    invariant is_open(rows.reader) and rows_in(file) == done + ahead(rows)
    invariant rows.kind is :sweeps
    invariant are_rows_lines(file) == is_unbroken(rows.reader.remaining())
    invariant current(rows).names.count(name => name == "currency") <= 1
    invariant every row in done { row.is_in_currency(currency) }
    invariant loans.keys() == (old loans).keys()
    invariant every id, loan in loans {
      (old loans).get(id) is some(was) and has_gained(loan, was, id, done)
    }

    invariant every row in done {
      any id, _ in loans { row.cell("subsidiary") == id }
    }

    spec done = done + [current(rows)]
    edit loan = loans.get(cell(rows, "subsidiary"))
      else fail bad_cell(rows, "subsidiary", "in the balances file")
    swept_on = date(rows, "date")
    if has_value(rows, "currency") and not cell(rows, "currency").equals_no_case_ascii(currency) {
      fail bad_cell(rows, "currency", "the run's currency, {currency}")
    }

    loan.sweeps.push(Sweep { date: swept_on, amount: amount(rows, "amount") })
    has_sweeps = true
  }

  has_sweeps
}

pub fn read_rates(file: [u8], loans: Loans) -> List<Change> {
  claim if ends_mid_line(file) { fails }
  claim if succeeds { are_changes_in(result, file) and are_rows_lines(file) }

  claim if succeeds { are_unambiguous(result) }
  claim if succeeds {
    every change in result {
      change.subsidiary == the_pool or loans.has(change.subsidiary)
    }
  }

  var rows = open(file, :rates)
  var changes = List<Change>(), seen = Set<(Text, Date)>()
  spec var done: List<Row> = []
  while next_row(edit rows) {
    invariant is_open(rows.reader) and rows_in(file) == done + ahead(rows)
    invariant are_rows_lines(file) == is_unbroken(rows.reader.remaining())
    invariant changes.size == done.size
      and every at, change in changes { is_change_for(change, done[at]) }
    invariant every change in changes { seen.has((change.subsidiary, change.from)) }

    spec done = done + [current(rows)]
    change = read_change(rows, loans)
    if not seen.add((change.subsidiary, change.from)) {
      owner = if change.subsidiary == the_pool {
        "the pool"
      } else {
        "subsidiary \"{change.subsidiary}\""
      }

      fail mistake(rows, "{owner} has two rows from {change.from}")
    }

    changes.push(change)
  }

  changes
}

fn read_change(rows: Rows, loans: Loans) -> Change {
  claim if succeeds { is_change_for(result, current(rows)) }
  claim if succeeds {
    result.subsidiary == the_pool or loans.has(result.subsidiary)
  }

  subsidiary = if has_value(rows, "subsidiary") { cell(rows, "subsidiary") } else { the_pool }
  is_pool = subsidiary == the_pool
  if not is_pool and not loans.has(subsidiary) {
    fail bad_cell(rows, "subsidiary", "in the balances file")
  }

  Change {
    subsidiary,
    from: date(rows, "from"),
    lending: formula(rows, "lending", is_pool),
    borrowing: formula(rows, "borrowing", is_pool),
  }
}
