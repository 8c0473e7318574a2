// What the input files mean, in terms for the claims. None of this runs, and it shares no helper
// with the code that it checks, so that one slip can't change both.
import csv
import time
import ../interest { Money, Percent }
import ../rates { Change, Formula, the_pool }
import ../statement { Loan, Loans, Sweep }

// A row of a file as the claims see it, with the names of the file's columns.
pub spec data Row { names: List<List<u8>>, cells: List<List<u8>> }

// The rows that aren't empty, apart from the first of them, which is the header.
pub spec fn rows_in(file: [u8]) -> [Row] {
  table = filled(csv.without_bom(file, true))
  header = table.first() else return []
  named(header.map(name => name.trim().lower_ascii()), table[1..])
}

// The rows of one file after another, each under its own file's header.
spec fn rows_in_all(files: [List<u8>]) -> [Row] { files.flat_map(file => rows_in(file)) }

pub spec fn filled(text: [u8]) -> [List<List<u8>>] {
  csv.table_of(text, ',').filter(cells => not is_empty_row(cells))
}

pub spec fn named(names: [List<u8>], table: [List<List<u8>>]) -> [Row] {
  table.map(cells => Row { names, cells })
}

pub spec fn is_empty_row(cells: [List<u8>]) -> Bool {
  opaque
  every text in cells { is_blank(text) }
}

pub spec fn is_blank(text: [u8]) -> Bool {
  every char in utf8_chars(text) { is_blank_char(char) }
}

// Whether the file could be the start of a longer one, which has more on the same line.
pub spec fn ends_mid_line(file: [u8]) -> Bool { file.size > 0 and file[file.size - 1] != '\n' }

// Whether no row runs on into another line, be it the header, a sweep or an empty row.
pub spec fn are_rows_lines(file: [u8]) -> Bool { is_unbroken(csv.without_bom(file, true)) }

pub spec fn is_unbroken(text: [u8]) -> Bool {
  opaque
  every cells in csv.table_of(text, ',') { is_one_line(cells) }
}

pub spec fn is_one_line(cells: [List<u8>]) -> Bool {
  opaque
  every text in cells { not text.has('\n') and not text.has('\r') }
}

// It's empty if the file has no such column.
pub spec fn Row.cell(self, column: [u8]) -> [u8] {
  opaque
  at = @names.find_where(name => name == column) else return []
  (@cells.get(at) else []).trim()
}

pub spec fn Row.amount(self, column: [u8]) -> Money? {
  opaque
  text = @cell(column)
  if text.size <= 1 << 48 and is_utf8(text) { Money.read(text) } else { none }
}

pub spec fn Row.formula(self, column: [u8]) -> Formula? {
  opaque
  text = @cell(column)
  if text.size < 4 or not text[..4].equals_no_case_ascii("pool") {
    return :fixed(try percent_in(text))
  }

  if text.size == 4 { return :pool_plus(0) }
  if text[4] == '+' or text[4] == '-' { :pool_plus(try percent_in(text[4..])) } else { none }
}

spec fn percent_in(text: [u8]) -> Percent? {
  if text.last() != '%' { return none }
  number = text[..text.size - 1]
  if number.size <= 1 << 48 and is_utf8(number) { Percent.read(number) } else { none }
}

pub spec fn are_balances_in(loans: Loans, balances: [u8]) -> Bool {
  rows = rows_in(balances)
  loans.size == rows.size
    and every at, entry in loans.entry_list() { is_loan_for(entry.value, rows[at]) }
}

// Whether the loan has what its row of the balances file says. Its sweeps are left open.
pub spec fn is_loan_for(loan: Loan, row: Row) -> Bool {
  has_closing = not is_blank(row.cell("closing"))
  loan.id == row.cell("subsidiary")
    and loan.name == row.cell("name")
    and loan.contact.bytes() == row.cell("contact")
    and loan.opening == row.amount("opening")
    and (loan.booked_closing is not none) == has_closing
    and if has_closing { loan.booked_closing == row.amount("closing") }
}

// Whether these are the balances file's loans, with every sweep on the loan that its row names.
pub spec fn are_loans_in(loans: Loans, balances: [u8], sweep_files: [List<u8>]) -> Bool {
  opaque
  are_balances_in(loans, balances)
    and (every id, loan in loans {
      loan.sweeps.map(sweep => some(sweep)) == sweeps_for(id, rows_in_all(sweep_files))
    })
    and (every row in rows_in_all(sweep_files) {
      any id, _ in loans { row.cell("subsidiary") == id }
    })
}

// Whether the loan has gained its own rows' sweeps, each once, and is otherwise as it was.
pub spec fn has_gained(loan: Loan, was: Loan, id: [u8], rows: [Row]) -> Bool {
  loan == Loan { ..was, sweeps: loan.sweeps }
    and loan.sweeps.map(sweep => some(sweep))
      == was.sweeps.map(sweep => some(sweep)) + sweeps_for(id, rows)
}

// One item for each row that names this subsidiary, which is none if the row can't be read.
pub spec fn sweeps_for(id: [u8], rows: [Row]) -> [Sweep?] {
  rows.filter(row => row.cell("subsidiary") == id).map(row => row.sweep())
}

spec fn Row.sweep(self) -> Sweep? {
  Sweep { date: try time.parsed_date(@cell("date")), amount: try @amount("amount") }
}

// Whether no row of a sweep file names any currency but this one.
pub spec fn has_only_currency(sweeps: [u8], currency: [u8]) -> Bool {
  every row in rows_in(sweeps) { row.is_in_currency(currency) }
}

pub spec fn Row.is_in_currency(self, currency: [u8]) -> Bool {
  opaque
  text = @cell("currency")
  @names.count(name => name == "currency") <= 1
    and (is_blank(text) or text.equals_no_case_ascii(currency))
}

// Whatever order the files are given in, my loan has the same sweeps, each as often.
pub proof fn file_order_is_ignored(a: [List<u8>], b: [List<u8>], id: [u8]) {
  require is_permutation(a, b)
  claim is_permutation(sweeps_for(id, rows_in_all(a)), sweeps_for(id, rows_in_all(b)))

  prove every row: Row { rows_in_all(a).count_of(row) == rows_in_all(b).count_of(row) } by {
    count_by_file(a, row)  // A row's count is the sum of its counts in each file,
    count_by_file(b, row)  // in either order,

    // and a sum doesn't depend on the order.
    permutation_sum(a, b, file => rows_in(file).count_of(row))
  }

  prove is_permutation(rows_in_all(a), rows_in_all(b))
}

proof fn count_by_file(files: [List<u8>], row: Row) {
  claim rows_in_all(files).count_of(row) == files.sum(file => rows_in(file).count_of(row))
}

// Whether each row of the rates file is one of these changes, and there are no others.
pub spec fn are_changes_in(changes: [Change], file: [u8]) -> Bool {
  opaque
  rows = rows_in(file)
  changes.size == rows.size
    and (every row in rows {
      any change in changes { is_change_for(change, row) }
    })
    and (every change in changes {
      any row in rows { is_change_for(change, row) }
    })
}

pub spec fn is_change_for(change: Change, row: Row) -> Bool {
  opaque
  id = row.cell("subsidiary")
  (if is_blank(id) { change.subsidiary == the_pool } else { change.subsidiary == id })
    and time.parsed_date(row.cell("from")) == change.from
    and row.formula("lending") == change.lending
    and row.formula("borrowing") == change.borrowing
}
