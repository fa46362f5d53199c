// Random slips that staff could make in their records. Each is built up from what it should mean,
// so none of this calls the code that looks for them.
import random
import ./drawn { retype }

fn one_of(choices: [Text], edit rng: random.Rng) -> Text { choices[rng.below(choices.size)] }

// What's typed for a flank that nobody could identify.
pub fn placeholder(edit rng: random.Rng) -> Text {
  if rng.chance(0.6) {
    word = one_of(["unknown", "unidentified", "unk", "none", "na", "n/a"], edit rng)
    return retype(word, edit rng)
  }

  var marks = one_of(["?", "-", "."], edit rng)
  for _ in 0..rng.below(5) { marks += one_of(["?", "-", ".", " "], edit rng) }
  retype(marks, edit rng)
}
