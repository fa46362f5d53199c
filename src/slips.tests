// Random slips that staff could make in their records. Each is built up from what it should mean,
// so none of this calls the code that looks for them.
import random
import unicode
import ./drawn { Drawn, add_tabs_and_marks, vary_case, vary_case_and_spacing }
import ./survey { Side }

fn one_of(choices: [Text], edit rng: random.Rng) -> Text { choices[rng.below(choices.size)] }

// What's typed for a flank that nobody could identify.
pub fn placeholder(edit rng: random.Rng) -> Text {
  if rng.chance(0.6) {
    word = one_of(["unknown", "unidentified", "unk", "none", "na", "n/a"], edit rng)
    return vary_case_and_spacing(word, edit rng)
  }

  var marks = one_of(["?", "-", "."], edit rng)
  for _ in 0..rng.below(5) { marks += one_of(["?", "-", ".", " "], edit rng) }
  vary_case_and_spacing(marks, edit rng)
}

// The letters and numbers of some names, with spaces between them. No two are alike, though many
// are close. The last two differ only by a vowel sign.
const designs: List<Text> = [
  "t", "t 0", "t 1", "t 10", "t 11", "t 1 0", "t 1 1", "1 t", "1", "é l", "e l", "रा म", "र म",
]

const separators: List<Text> = [" ", "-", " - ", "–", "_", ".", "/", "#", "+", "°", "\u{2800}"]

// A design with any separators and leading zeros. Two of these are one name only if they're equal.
fn punctuate(design: Str, edit rng: random.Rng) -> Text {
  var name = "", was_number = false
  for part in design.words() {
    is_number = part.to_int() is not none
    if (was_number and is_number) or rng.chance(0.3) { name += one_of(separators, edit rng) }
    if is_number { name += "0".repeat(rng.below(3)) }
    name += part
    was_number = is_number
  }

  if rng.chance(0.2) { name += one_of(separators, edit rng) }
  name.trim()
}

data Spelling { side: Side, design: Text, name: Text, typed: Text }

// Rows of photographs, the number of identities in them, and the warnings that they should get.
pub fn look_alikes(seed: u32) -> (Text, Int, Text) {
  var rng = random.new(seed), rows = "", firsts = List<Spelling>()
  for _ in 0..rng.below(30) {
    (side, design) = (Side.all[rng.below(2)], one_of(designs, edit rng))
    name = punctuate(design, edit rng)
    typed = vary_case_and_spacing(name, edit rng)
    sex = ["f", "m"][Int(side)]
    rows += "{add_tabs_and_marks(typed, edit rng)},{side},{sex},,2026-02-01 10:00,Ford\n"
    if not firsts.any(first => first.side == side and first.name == name) {
      firsts.push(Spelling { side, design, name, typed })
    }
  }

  var warnings = ""
  for first in firsts.sorted_by(each => Int(each.side)) {
    alike = firsts.filter(other => other.side == first.side and other.design == first.design)
    if alike.size == 1 or alike[0] != first { continue }
    names = alike.map(other => "\"{unicode.trim(other.typed)}\"").join(", ")
    warnings += "flanks: warning: these {first.side} identities look alike, "
      + "but are taken to be different tigers: {names}\n"
  }

  (rows, firsts.size, warnings)
}

const other_statuses: List<Text> = [
  "", "rejected", "possible", "excluded", "unconfirmed", "not confirmed", "confirmed?", "yes",
]

// The survey's confirmed pairs, each twice, with a status in any column. Also returns the line and
// status of each row that doesn't confirm its pair.
pub fn with_statuses(survey: Drawn, seed: u32) -> (Text, List<(Int, Text)>) {
  var rng = random.new(seed), doubted = List<(Int, Text)>()
  var rows: List<List<Text>> = [[vary_case_and_spacing("status", edit rng), "left", "right"]]
  for pair in survey.confirmed + survey.confirmed {
    word = if rng.chance(0.7) { "confirmed" } else { one_of(other_statuses, edit rng) }
    status = vary_case(word, edit rng)
    rows.push([status, survey.lefts[pair.left].name, survey.rights[pair.right].name])
    if word != "confirmed" { doubted.push((rows.size, status.trim())) }
  }

  column = rng.below(3)
  for edit row in rows { row.swap(0, column) }
  (rows.map(row => row.join(",")).join("\n"), doubted)
}

// Adds a column of notes to a file, header and all, and some rows of blank cells. Ditto marks only
// enclose copies of their own row, so the file means what it did.
pub fn with_notes(file: Str, edit rng: random.Rng) -> Text {
  var noted = ""
  for row in file.lines() {
    short: List<Text> = ["", "wet", `""`, `"wet, ""old"""`]
    long: List<Text> = ["\"wet,\nold\"", "\"\n\n\"", "\"\n{row},\"", "\"\n{row},wet\n{row},\""]
    if rng.chance(0.2) {
      noted += one_of(["\n", ",,\n", ",\"\n\",\" \n\"\n"], edit rng)
    }

    noted += "{row},{one_of(short + long, edit rng)}\n"
  }

  if rng.chance(0.5) { _ = noted.pop() }
  noted.replace("\n", one_of(["\n", "\r\n"], edit rng))
}
