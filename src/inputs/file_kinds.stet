// What each kind of input file allows. The row reader enforces all of it.

// A header has each required column once, and may have an optional one once. In every kind of file,
// a row that isn't empty is as wide as the header, and the last line has a line end.
pub table FileKind | required: [Str] | optional: [Str] | others: OtherColumns
    | line_breaks: LineBreaks {
  balances | ["subsidiary", "name", "contact", "opening"]   | ["closing"]  | :refused | :trimmed
  sweeps   | ["subsidiary", "date", "amount"]               | ["currency"] | :ignored | :refused
  rates    | ["subsidiary", "from", "lending", "borrowing"] | []           | :refused | :refused
}

pub type OtherColumns =
  // If it were ignored, a misspelled "closing" would turn off the comparison with the books.
  | refused
  // A bank adds columns of its own. A heading is still refused if it only looks like an optional
  // column's, or reads as a date or an amount.
  | ignored

// CSV reads all the lines between two stray quotes as one cell, whatever rows they hold.
pub type LineBreaks =
  // No cell may have one, even in the header or in an empty row.
  | refused
  // One at a cell's edge is trimmed like a space, unless the cell has the commas of a whole row.
  | trimmed
