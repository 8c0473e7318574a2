import ../inputs { alpha_balances, balances_header, refusal }

// Each leaves no mark. The columns say whether it's dropped from an id's edge, and inside a
// heading.
table Invisible  | text: Str   | is_dropped_from_id: Bool | is_dropped_from_heading: Bool {
  space          | " "         | true                     | false
  no_break_space | "\u{a0}"    | true                     | true
  figure_space   | "\u{2007}"  | true                     | true
  narrow_space   | "\u{202f}"  | true                     | true
  hair_space     | "\u{200a}"  | true                     | true
  wide_space     | "\u{3000}"  | true                     | true
  zero_width     | "\u{200b}"  | true                     | true
  word_joiner    | "\u{2060}"  | true                     | true
  order_mark     | "\u{feff}"  | true                     | true
  soft_hyphen    | "\u{ad}"    | true                     | true
  selector       | "\u{fe0f}"  | true                     | true
  filler         | "\u{3164}"  | true                     | true
  tag            | "\u{e0041}" | true                     | true
  direction_mark | "\u{200e}"  | false                    | true
  anchor         | "\u{fff9}"  | false                    | true
  blank_braille  | "\u{2800}"  | false                    | true
  null           | "\u{0}"     | false                    | true
  delete         | "\u{7f}"    | false                    | true
  next_line      | "\u{85}"    | false                    | true
}

test "ids and headings each drop their own invisible characters" {
  mark = each(Invisible.all)
  as_id = refusal(:balances, "{alpha_balances}DE01{mark.text},A,a@a.example,1,\n")
  expect as_id.ends_with("is listed twice") == mark.is_dropped_from_id

  as_heading = refusal(:sweeps, "subsidiary,date,amount,cur{mark.text}rency\n")
  expect as_heading.ends_with("retype currency") == mark.is_dropped_from_heading
}

type BesideId = Invisible where it.is_dropped_from_id
type Padding = List<BesideId> where it.size <= 3

test "a no-break space doesn't hide a subsidiary that's listed twice" {
  expect refusal(:balances, "{alpha_balances}DE01\u{a0},Alpha GmbH,ann@alpha.example,10000,\n")
    == "3: subsidiary \"DE01\u{a0}\" is listed twice"
}

test "ids that read the same are one subsidiary" (before: Padding, after: Padding) {
  (left, right) = (before.map(char => char.text).join(""), after.map(char => char.text).join(""))
  first = "{balances_header}RÉ 1,A,a@a.example,1,\n"
  for spelling in ["RÉ 1", "ré 1", "RE\u{301} 1", "RÉ\u{a0}1", "R\u{200b}É 1"] {
    expect refusal(:balances, "{first}{left}{spelling}{right},A,a@a.example,1,\n")
      .ends_with("is listed twice")
  }

  for other in ["RE 1", "RÉ 2", "RÉ 11", "RÉ-1", "R É1"] {
    expect refusal(:balances, "{first}{left}{other}{right},A,a@a.example,1,\n") == "accepted"
  }

  // Nor can they hide that an id or a name is missing.
  expect refusal(:balances, "{balances_header}{left},A,a@a.example,1,\n")
    .ends_with("isn't one line of text")
  expect refusal(:balances, "{balances_header}A,{right},a@a.example,1,\n")
    .ends_with("isn't one line of text")
}

type InHeading = Invisible where it.is_dropped_from_heading
type Insertions = List<(u8, InHeading)> where 1 <= it.size <= 4

fn with_hidden(heading: Str, insertions: Insertions) -> Text {
  var parts = heading.char_list().map(char => "{char}")
  for (at, hidden) in insertions { parts.insert(Int(at) % (parts.size + 1), "{hidden.text}") }
  parts.join("")
}

test "no column is ignored if its heading looks like currency" (insertions: Insertions) {
  // A blank line comes first, so the header is on line 2.
  sweeps_with = each("\nsubsidiary,date,amount,#\n", "\n#,currency,subsidiary,date,amount\n")
  for heading in ["currency", "CURRENCY", " Currency "] {
    text = sweeps_with.replace("#", with_hidden(heading, insertions))
    message = refusal(:sweeps, text)
    expect message.starts_with("2: ") and message.ends_with("retype currency")
  }

  for heading in ["ccy", "", "cur rency", "currency 2", "currencies", "cürrency", "currency*"] {
    text = sweeps_with.replace("#", with_hidden(heading, insertions))
    expect refusal(:sweeps, text) == "accepted"
  }
}
