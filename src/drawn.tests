// Random surveys, written out as the staff would write them, with what each should mean.
//
// Time goes in ticks of six hours, and tigers grow up in days, so that a search can try every tiger
// that might be in two photographs. None of this calls the code that it's compared with.
import random
import ./joining { Pair }
import ./rules { AgeClass, Sex }
import ./survey { Side, SiteStatus }

const ticks_per_day = 4
pub const dates: List<Text> = ["2028-02-28", "2028-02-29", "2028-03-01"]
const names: List<Text> = ["Maya", "T1", "Old Ram", "Éla", "t2"]
pub const cameras: List<Text> = ["Ford", "Salt Lick", "Gate", "Ridge"]

// Each speed in km/h, and the kilometres that it covers in a tick.
const speeds: List<(Text, Int)> = [("0.5", 3), ("2.5", 15), ("10", 60)]

pub data Shot { line: Int, sex: Sex, age: AgeClass, tick: Int, camera: Int }
pub data Record { name: Text, shots: List<Shot> }

pub data Drawn {
  speed: Text,
  km_per_tick: Int,
  slack_ticks: Int,
  subadult_from: Int,
  adult_from: Int,
  km: Map<(Int, Int), Int> = Map(),  // in both directions
  lefts: List<Record> = [],
  rights: List<Record> = [],
  left_out: List<Record> = [],  // by a period
  confirmed: List<Pair> = [],
  sites: Map<Int, SiteStatus> = Map(),
  photos_csv: Text,
  distances_csv: Text,
  confirmed_csv: Text,
  sites_csv: Text = "",
}

pub fn draw(seed: u32) -> Drawn {
  var rng = random.new(seed)
  (speed, km_per_tick) = speeds[rng.below(speeds.size)]
  subadult_from = 1 + rng.below(2)
  var drawn = Drawn {
    speed,
    km_per_tick,
    slack_ticks: [0, 0, 1, 2, 3][rng.below(5)],
    subadult_from,
    adult_from: subadult_from + 1 + rng.below(2),
    photos_csv: header(["camera", "side", "identity", "notes", "sex", "age", "time"], edit rng),
    distances_csv: header(["km", "from", "to"], edit rng),
    confirmed_csv: header(["right", "left"], edit rng),
  }

  drawn.draw_distances(edit rng)
  vagueness = 0.6 * rng.float()
  for _ in 0..rng.below(24) { drawn.draw_photograph(vagueness, edit rng) }
  for _ in 0..rng.below(3) { drawn.draw_confirmed(edit rng) }
  drawn.draw_sites(edit rng)
  drawn
}

fn header(columns: [Text], edit rng: random.Rng) -> Text {
  row = columns.map(column => vary_case_and_spacing(column, edit rng)).join(",")
  blank_rows(edit rng) + "{row}\n" + blank_rows(edit rng)
}

// Rows that mean nothing, wherever they are in a file. Usually there are none.
fn blank_rows(edit rng: random.Rng) -> Text {
  var rows = ""
  while rng.chance(0.15) {
    rows += ["", " "][rng.below(2)] + ",".repeat(rng.below(9)) + "\n"
  }

  rows
}

fn Drawn.draw_distances(edit self, edit rng: random.Rng) {
  for a in 0..cameras.size {
    for b in 0..a {
      if rng.chance(0.2) { continue }
      km = rng.below(5) * @km_per_tick
      @km[(a, b)] = km
      @km[(b, a)] = km
      for _ in 0..1 + rng.below(2) {
        (from, to) = if rng.chance(0.5) { (a, b) } else { (b, a) }
        cell = "{km}" + ["", ".0", ".0009"][rng.below(3)]
        @distances_csv += "{cell},{vary_everything(cameras[from], edit rng)},"
          + "{add_tabs_and_marks(cameras[to], edit rng)}\n"
        @distances_csv += blank_rows(edit rng)
      }
    }
  }
}

// Adds a row for a new identity or a known one, unless it would contradict that one's other rows.
fn Drawn.draw_photograph(edit self, vagueness: F64, edit rng: random.Rng) {
  @photos_csv += blank_rows(edit rng)
  shot = Shot {
    line: @photos_csv.count("\n") + 1,
    sex: if rng.chance(vagueness) { :unknown } else { [Sex.female, :male][rng.below(2)] },
    age: if rng.chance(vagueness) { :unknown } else { AgeClass.all[rng.below(3)] },
    tick: rng.below(dates.size * ticks_per_day),
    camera: rng.below(cameras.size),
  }

  (side, name) = (Side.all[rng.below(2)], names[rng.below(names.size)])
  earlier = @records(side).filter(record => record.name == name).flat_map(record => record.shots)
  if not earlier.all(other => @could_be_one(shot, other)) { return }

  is_camera_known =
    (@lefts + @rights).any(record => record.shots.any(other => other.camera == shot.camera))
  camera = cameras[shot.camera]
  cells: List<Text> = [
    if is_camera_known {
      vary_everything(camera, edit rng)
    } else {
      add_tabs_and_marks(camera, edit rng)
    },
    vary_case(if rng.chance(0.5) { side.name } else { side.name[..1] }, edit rng),
    if earlier.is_empty() {
      add_tabs_and_marks(name, edit rng)
    } else {
      vary_everything(name, edit rng)
    },
    ["", "wet", "\"limping,\nand wet\""][rng.below(3)],
    if shot.sex == :unknown and rng.chance(0.5) { "" } else { vary_case(shot.sex.name, edit rng) },
    if shot.age == :unknown and rng.chance(0.5) { "" } else { vary_case(shot.age.name, edit rng) },
    if rng.chance(0.5) { shot.time() } else { shot.time()[..16].replace(" ", "T") },
  ]
  @photos_csv += cells.join(",") + ["\n", "\r\n"][rng.below(2)]

  edit records = if side == :left { @lefts } else { @rights }
  if earlier.is_empty() { records.push(Record { name, shots: [] }) }
  for edit record in records {
    if record.name == name { record.shots.push(shot) }
  }
}

// The pair may break the rules, since a confirmed pair outranks them.
fn Drawn.draw_confirmed(edit self, edit rng: random.Rng) {
  if @lefts.is_empty() or @rights.is_empty() { return }
  pair = Pair { left: rng.below(@lefts.size), right: rng.below(@rights.size) }
  if @confirmed.any(own => (own.left == pair.left) != (own.right == pair.right)) { return }
  @confirmed.push_unique(pair)
  right = vary_everything(@rights[pair.right].name, edit rng)
  @confirmed_csv += "{right},{vary_everything(@lefts[pair.left].name, edit rng)}\n"
  @confirmed_csv += blank_rows(edit rng)
}

// A camera may be given twice, and may have no photograph.
fn Drawn.draw_sites(edit self, edit rng: random.Rng) {
  @sites_csv = header(["status", "notes", "camera"], edit rng)
  for _ in 0..rng.below(4) {
    camera = rng.below(cameras.size)
    if not @sites.has(camera) { @sites[camera] = SiteStatus.all[rng.below(2)] }
    status = vary_case(@sites[camera].name, edit rng)
    @sites_csv += "{status},,{vary_everything(cameras[camera], edit rng)}\n"
    @sites_csv += blank_rows(edit rng)
  }
}

// The same word in any case, and perhaps with spaces around it. Any cell that's a word allows this.
pub fn vary_case(word: Str, edit rng: random.Rng) -> Text {
  [copy word, word.upper_ascii(), " {word.lower_ascii()} "][rng.below(3)]
}

const spaces: List<Text> = [" ", "  ", "\u{a0}", " \u{202f}", "\u{3000}"]
const unseen: List<Text> = ["\u{ad}", "\u{200b}", "\u{200d}", "\u{2060}", "\u{fe0f}", "\u{feff}"]

// Also varies the kind and number of spaces, and adds characters that can't be seen. Only names
// allow this, and a first mention is then shown as it was typed.
pub fn vary_case_and_spacing(name: Str, edit rng: random.Rng) -> Text {
  var typed = ""
  for letter in vary_case(name, edit rng).chars {
    typed += if letter == ' ' { spaces[rng.below(spaces.size)] } else { "{letter}" }
    if rng.chance(0.05) { typed += unseen[rng.below(unseen.size)] }
  }

  typed
}

const direction_marks = "\u{61c}\u{200e}\u{200f}\u{202a}\u{202b}\u{202c}\u{202d}\u{202e}"
  + "\u{2066}\u{2067}\u{2068}\u{2069}"

// A name with the tabs and direction marks that pasting may bring. They don't change how it's
// shown.
pub fn add_tabs_and_marks(name: Str, edit rng: random.Rng) -> Text {
  if rng.chance(0.5) { return name }
  var letters = " {name} ".chars.map(c => if c == ' ' and rng.chance(0.5) { '\t' } else { c })
  for mark in rng.sample(direction_marks.char_list(), rng.below(4)) {
    letters.insert(rng.below(letters.size + 1), mark)
  }

  letters.map(letter => "{letter}").join("")
}

// A later mention of a name, which is never shown, and so may have all of these differences.
fn vary_everything(name: Str, edit rng: random.Rng) -> Text {
  add_tabs_and_marks(vary_case_and_spacing(name, edit rng), edit rng)
}

pub fn Drawn.records(self, side: Side) -> [Record] {
  if side == :left { @lefts } else { @rights }
}

// Strikes out each tiger that has no photograph on these days, with both flanks if it's confirmed.
pub fn Drawn.during(self, first_day: Int, last_day: Int) -> Drawn {
  var rest = copy self
  for side in Side.all {
    for at, record in reverse @records(side) {
      shots = record.shots
        + @confirmed
          .filter(pair => at == if side == :left { pair.left } else { pair.right })
          .flat_map(pair => @lefts[pair.left].shots + @rights[pair.right].shots)
      if not shots.any(shot => first_day <= shot.day() <= last_day) { rest.strike_out(side, at) }
    }
  }

  rest
}

fn Drawn.strike_out(edit self, side: Side, at: Int) {
  @left_out.push(if side == :left { @lefts.remove(at) } else { @rights.remove(at) })
  @confirmed.retain(pair => at != if side == :left { pair.left } else { pair.right })
  for edit pair in @confirmed {
    if side == :left and pair.left > at { pair.left -= 1 }
    if side == :right and pair.right > at { pair.right -= 1 }
  }
}

pub fn Drawn.options(self) -> Text {
  "--speed {@speed} --clock-slack {@slack_ticks * 6}h "
    + "--subadult-from {@subadult_from} --adult-from {@adult_from}"
}

pub fn Shot.day(self) -> Int { @tick / ticks_per_day }

pub fn Shot.time(self) -> Text {
  "{dates[@day()]} {(@tick % ticks_per_day * 6).zero_pad(2)}:07:00"
}

pub fn sexes_fit(a: Shot, b: Shot) -> Bool {
  [Sex.female, :male].any(sex => [a, b].all(shot => shot.sex == sex or shot.sex == :unknown))
}

// Every number of ticks by which `a` could really have come after `b`.
pub fn Drawn.gaps(self, a: Shot, b: Shot) -> List<Int> {
  List.filled_by(2 * @slack_ticks + 1, error => a.tick - b.tick - @slack_ticks + error)
}

pub fn Drawn.ages_fit(self, a: Shot, b: Shot, gap: Int) -> Bool {
  for age in 0..=@adult_from * ticks_per_day + gap.abs() {
    if @is_age_of(b, age) and @is_age_of(a, age + gap) { return true }
  }

  false
}

fn Drawn.is_age_of(self, shot: Shot, ticks: Int) -> Bool {
  days = ticks / ticks_per_day
  class = AgeClass.all[Int(days >= @subadult_from) + Int(days >= @adult_from)]
  ticks >= 0 and (shot.age == class or shot.age == :unknown)
}

pub fn Drawn.journey_fits(self, a: Shot, b: Shot, gap: Int) -> Bool {
  (@km.get((a.camera, b.camera)) else 0) <= gap.abs() * @km_per_tick
}

pub fn Drawn.could_be_one(self, a: Shot, b: Shot) -> Bool {
  sexes_fit(a, b) and @gaps(a, b).any(gap => @ages_fit(a, b, gap) and @journey_fits(a, b, gap))
}
