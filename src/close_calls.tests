// Random surveys in which seconds decide the verdicts. The cameras are a short walk apart, and the
// photographs come within minutes of each other, or of the year that an age class lasts.
import random
import ./rules { AgeClass }
import ./survey { Side }

// `cut_rows` are the same photographs as `full_rows`, most of them without their seconds.
pub data CloseCalls { full_rows: Text = "", cut_rows: Text = "", distance_rows: Text = "" }

const cameras = 3
const identities_per_side = 4

pub fn draw(seed: u32) -> CloseCalls {
  var rng = random.new(seed), drawn = CloseCalls {}
  for a in 0..cameras {
    for b in 0..a {
      drawn.distance_rows += "C{a},C{b},0.{rng.below(400).zero_pad(3)}\n"
    }
  }

  for side in Side.all {
    for number in 0..identities_per_side {
      age = AgeClass.all[rng.below(AgeClass.all.size)]
      identity = "{side.name[..1].upper_ascii()}{number},{side},,{age}"
      drawn.draw_photograph(identity, edit rng)
      if rng.chance(0.1) { drawn.draw_photograph(identity, edit rng) }
    }
  }

  drawn
}

// `start` is the cells that come before the time.
fn CloseCalls.draw_photograph(edit self, start: Str, edit rng: random.Rng) {
  minute = "{if rng.chance(0.2) { 2027 } else { 2026 }}-01-04 21:1{rng.below(3)}"
  full = "{minute}:" + ["00", "59.999", rng.below(60).zero_pad(2)][rng.below(3)]
  camera = rng.below(cameras)
  @full_rows += "{start},{full},C{camera}\n"
  @cut_rows += "{start},{if rng.chance(0.8) { minute } else { full }},C{camera}\n"
}
