// Keys that are equal for texts that would look the same to the analyst. Ids and headings each have
// their own, since a gap inside an id can be all that tells two real subsidiaries apart.
import unicode

const blank_braille: Char = '\u{2800}'

// Two ids have the same key if they differ only in case, extra spaces or invisible characters.
// Every kind of space still separates words, so "DE 01" with a no-break space is "DE 01", and isn't
// "DE01". Control characters are kept, since an id that has one is refused anyway.
pub fn id_key(id: Str) -> Text {
  visible = without(id, char => unicode.is_default_ignorable(char))
  unicode.name_key(unicode.words(visible).join(" "))
}

// Drops more than `id_key` does: all that leaves no mark, wherever it is, apart from plain spaces
// between words. A lookalike that was missed would have its whole column ignored.
pub fn heading_key(heading: Str) -> Text { without(heading, char => leaves_no_mark(char)).trim() }

fn leaves_no_mark(char: Char) -> Bool {
  (char.is_space() and char != ' ')
    or unicode.is_default_ignorable(char)
    or unicode.category(char) is :control | :format
    or char == blank_braille
}

fn without(text: Str, is_dropped: fn(Char) -> Bool) -> Text {
  var kept = ""
  for char in text.chars {
    if not is_dropped(char) { kept.push_char(char) }
  }

  kept
}
