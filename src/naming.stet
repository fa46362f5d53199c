// How the names that people type are read and compared.
import unicode

// What names are compared by. It leaves out case, extra spaces and characters that can't be seen,
// so that a slip in typing or pasting can't make one tiger into two.
pub fn key(name: Str) -> Text {
  var visible = ""
  for letter in name.chars {
    if not unicode.is_default_ignorable(letter) { visible.push_char(letter) }
  }

  unicode.name_key(unicode.words(visible).join(" "))
}

// What's written for a flank that nobody could identify. It may be any tiger, or several.
pub fn is_placeholder(name: Str) -> Bool {
  plain = key(name)
  plain is "unknown" | "unidentified" | "unk" | "none" | "na" | "n/a"
    or plain.chars.all(c => c is '?' | '-' | '.' | ' ')
}

pub fn parse(cell: Str) -> Text? {
  if key(cell).is_empty() or cell.chars.any(c => c.is_unsafe_to_print()) { return none }
  copy cell
}
