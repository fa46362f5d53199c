// How the names that people type are read and compared.
import unicode

// What names are compared by. It leaves out case, extra spaces and characters that can't be seen,
// so that a slip in typing or pasting can't make one tiger into two.
pub fn key(name: Str) -> Text {
  var visible = ""
  for letter in name.chars {
    if not unicode.is_default_ignorable(letter) { visible.push_char(letter) }
  }

  unicode.name_key(unicode.words(visible).join(" "))
}

// What's written for a flank that nobody could identify. It may be any tiger, or several.
pub fn is_placeholder(name: Str) -> Bool {
  plain = key(name)
  plain is "unknown" | "unidentified" | "unk" | "none" | "na" | "n/a"
    or plain.chars.all(c => c is '?' | '-' | '.' | ' ')
}

// What names that look alike have in common: their letters and numbers, in order. Each number is
// a # and its digits after any leading zeros, so that T1-1 and T11 differ, and so do T0 and T.
pub fn likeness(name: Str) -> Text {
  var kept = ""
  for run in key(name).char_list().chunks_by(unicode.is_digit) {
    if unicode.is_digit(run[0]) { kept.push('#') }
    for c in run {
      if unicode.digit_value(c) is some(digit) {
        if digit != 0 or not kept.ends_with("#") { kept.add_int(digit) }
      } else if not c.is_space() and not unicode.is_punctuation_or_symbol(c) {
        kept.push_char(c)
      }
    }
  }

  kept
}

// Returns the name as it's shown, or none if it has nothing visible or can't be printed.
pub fn parse(cell: Str) -> Text? {
  var shown = ""
  for c in cell.chars {
    if not c.is_unsafe_to_print() {
      shown.push_char(c)
    } else if c == '\t' {
      shown.push(' ')
    } else if not is_direction_mark(c) {
      return none
    }
  }

  if shown.chars.all(c => c.is_space() or unicode.is_default_ignorable(c)) { return none }
  copy unicode.trim(shown)
}

// These are Unicode's Bidi_Control characters.
fn is_direction_mark(c: Char) -> Bool {
  c is '\u{61c}' | '\u{200e}' | '\u{200f}' | '\u{202a}'..='\u{202e}' | '\u{2066}'..='\u{2069}'
}
