// The rules that say when two photographs can't show the same tiger.

pub type Sex = female | male | unknown
pub type AgeClass = cub | subadult | adult | unknown

// A camera's position in the survey's list of camera names.
pub type Camera = Size

// One photograph of one flank. `line` is its line in the file, so that a reason can point to it.
pub data Photo { line: Size, sex: Sex, age: AgeClass, time: Moment, camera: Camera }

pub type Kilometres = Decimal(3)
pub type KmPerHour = Decimal(3)
pub type Speed = KmPerHour where it > 0, "must be above 0"
pub type Days = u16 where it > 0, "must be above 0"
pub type Slack = Duration where it >= 0s, "can't be negative"

// Many sheets give times only to the minute, so the gap between two may be out by nearly this much.
pub const default_clock_slack: Slack = 1m

// What the rules take for granted. `clock_slack` is how far two recorded times may be out, taken
// together.
pub data Assumptions { speed: Speed, clock_slack: Slack, subadult_from: Days, adult_from: Days }
  where subadult_from < adult_from

// The distances that are known. Each is stored once, with the lower camera first.
pub type Distances { known: Map<(Camera, Camera), Kilometres> = Map() }

pub fn Distances.new() -> Distances {
  claim every a: Camera {
    every b: Camera {
      if a == b { result.between(a, b) == 0 } else { result.between(a, b) is none }
    }
  }

  Distances {}
}

pub fn Distances.between(self, a: Camera, b: Camera) -> Kilometres? {
  if a == b { return 0 }
  @known.get((min(a, b), max(a, b)))
}

// Returns false, and changes nothing, if these cameras already have a different distance.
pub fn Distances.add(edit self, a: Camera, b: Camera, distance: Kilometres) -> Bool {
  claim result == ((old self).between(a, b) is none or (old self).between(a, b) == distance)
  claim if result { @between(a, b) == distance and @between(b, a) == distance }
  claim if not result { identical(self, old self) }

  // Every other distance stays as it was, whether it was known or not.
  claim every c: Camera {
    every d: Camera {
      (c, d) == (a, b) or (c, d) == (b, a) or @between(c, d) == (old self).between(c, d)
    }
  }

  if @between(a, b) is some(known) { return known == distance }
  @known[(min(a, b), max(a, b))] = distance
  true
}

const micros_per_hour = 3_600_000_000
const micros_per_day = 24 * micros_per_hour

pub type Rule = sex | age | travel

pub fn Rule.is_broken_by(
  self,
  a: Photo,
  b: Photo,
  distances: Distances,
  assumed: Assumptions,
) -> Bool {
  match self {
    :sex => sexes_differ(a.sex, b.sex)
    :age => is_surely_older(a, b, assumed) or is_surely_older(b, a, assumed)
    :travel => distances.between(a.camera, b.camera) is some(distance)
      and is_too_far(distance, most_time_apart(a, b, assumed), assumed)
  }
}

table sexes_differ(a: Sex, b: Sex) -> Bool {
  :female | :male   => true
  :male   | :female => true
  _       | _       => false
}

// The age in days at which a tiger enters this class.
fn AgeClass.first_day(self, assumed: Assumptions) -> Int {
  match self {
    :cub | :unknown => 0
    :subadult => assumed.subadult_from
    :adult => assumed.adult_from
  }
}

// The age in days at which a tiger leaves this class, if it ever does.
fn AgeClass.end_day(self, assumed: Assumptions) -> Int? {
  match self {
    :cub => assumed.subadult_from
    :subadult => assumed.adult_from
    :adult | :unknown => none
  }
}

// True if the latest birth date that fits `a` comes before the earliest that fits `b`.
fn is_surely_older(a: Photo, b: Photo, assumed: Assumptions) -> Bool {
  end_day = b.age.end_day(assumed) else return false
  a_born_by = a.time.micros() - a.age.first_day(assumed) * micros_per_day
  b_born_after = b.time.micros() - end_day * micros_per_day
  a_born_by + assumed.clock_slack.micros() <= b_born_after
}

// The most microseconds that there can really have been between two photographs of one tiger.
fn most_time_apart(a: Photo, b: Photo, assumed: Assumptions) -> Int {
  max(max(most_time_after(a, b, assumed), most_time_after(b, a, assumed)), 0)
}

// The most microseconds by which `a` can really have come after `b`. The clocks may be out, but not
// so far that the tiger would have outgrown its class in `a`.
fn most_time_after(a: Photo, b: Photo, assumed: Assumptions) -> Int {
  by_clocks = a.time.micros() - b.time.micros() + assumed.clock_slack.micros()
  end_day = a.age.end_day(assumed) else return by_clocks
  min(by_clocks, (end_day - b.age.first_day(assumed)) * micros_per_day - 1)
}

// True if the clocks alone would leave time for this journey, so that a travel clash rests on the
// age classes too.
pub fn clocks_allow(a: Photo, b: Photo, distance: Kilometres, assumed: Assumptions) -> Bool {
  gap = max(a.time - b.time, b.time - a.time)
  not is_too_far(distance, gap.micros() + assumed.clock_slack.micros(), assumed)
}

// Multiplies where it could divide, so that travel at exactly the top speed is never rounded out.
fn is_too_far(distance: Kilometres, micros: Int, assumed: Assumptions) -> Bool {
  i128(distance.units) * micros_per_hour > i128(assumed.speed.units) * micros
}

// What follows describes a real tiger, without the rules' helpers. Its times are microseconds.

spec fn has_class(age: Int, class: AgeClass, assumed: Assumptions) -> Bool {
  day = 86_400 * 1_000_000
  match class {
    :cub => 0 <= age < assumed.subadult_from * day
    :subadult => assumed.subadult_from * day <= age < assumed.adult_from * day
    :adult => assumed.adult_from * day <= age
    :unknown => 0 <= age
  }
}

// `a_time` and `b_time` are when two photographs of it were really taken, whatever the clocks said.
pub spec data Tiger { sex: Sex, born: Int, a_time: Int, b_time: Int }

// True if this tiger could be in both photographs, and keep to the assumptions.
pub spec fn Tiger.fits(
  self,
  a: Photo,
  b: Photo,
  distances: Distances,
  assumed: Assumptions,
) -> Bool {
  gap = @a_time - @b_time
  clock_error = a.time.micros() - b.time.micros() - gap
  (a.sex == @sex or a.sex == :unknown)
    and (b.sex == @sex or b.sex == :unknown)
    and has_class(@a_time - @born, a.age, assumed)
    and has_class(@b_time - @born, b.age, assumed)
    and max(clock_error, -clock_error) <= assumed.clock_slack.micros()
    and if distances.between(a.camera, b.camera) is some(km) {
      km.units * 3_600_000_000 <= assumed.speed.units * max(gap, -gap)
    }
}

// A tiger that really was in both photographs, and that kept to the assumptions, breaks no rule.
pub proof fn a_real_tiger_is_never_ruled_out(
  tiger: Tiger,
  a: Photo,
  b: Photo,
  distances: Distances,
  assumed: Assumptions,
) {
  require tiger.fits(a, b, distances, assumed)

  claim every rule: Rule { not rule.is_broken_by(a, b, distances, assumed) }
}

// The rules let nothing else through: if two photographs break none, one tiger fits them both.
pub proof fn what_breaks_no_rule_could_be_one_tiger(
  a: Photo,
  b: Photo,
  distances: Distances,
  assumed: Assumptions,
) {
  require every rule: Rule { not rule.is_broken_by(a, b, distances, assumed) }

  claim any tiger: Tiger { tiger.fits(a, b, distances, assumed) }

  prove not Rule.sex.is_broken_by(a, b, distances, assumed)
  prove not Rule.age.is_broken_by(a, b, distances, assumed)
  prove not Rule.travel.is_broken_by(a, b, distances, assumed)

  // The tiger that had the longest for its journey, and is as young as its age classes allow.
  (a_later, b_later) = (most_time_after(a, b, assumed), most_time_after(b, a, assumed))
  gap = if a_later >= b_later { a_later } else { -b_later }
  born =
    min(gap - a.age.first_day(assumed) * micros_per_day, -b.age.first_day(assumed) * micros_per_day)
  tiger = Tiger { sex: if a.sex == :unknown { b.sex } else { a.sex }, born, a_time: gap, b_time: 0 }
  prove tiger.fits(a, b, distances, assumed)
}

// True if `written` is the same photograph, with less than a minute cut off its time.
spec fn is_written_as(photo: Photo, written: Photo) -> Bool {
  lost = photo.time.micros() - written.time.micros()
  written == Photo { ..photo, time: written.time } and 0 <= lost < 60 * 1_000_000
}

// Two photographs that fit with no slack still fit with the default, if either loses its seconds.
pub proof fn leaving_off_seconds_rules_nothing_out(
  a: Photo,
  b: Photo,
  a_written: Photo,
  b_written: Photo,
  distances: Distances,
  assumed: Assumptions,
) {
  require is_written_as(a, a_written), is_written_as(b, b_written)
  require every rule: Rule {
    not rule.is_broken_by(a, b, distances, Assumptions { ..assumed, clock_slack: 0s })
  }

  spec by_default = Assumptions { ..assumed, clock_slack: default_clock_slack }
  claim every rule: Rule {
    not rule.is_broken_by(a_written, b_written, distances, by_default)
  }
}

// It makes no difference which photograph is of the left flank.
pub proof fn sides_are_treated_alike(
  rule: Rule,
  a: Photo,
  b: Photo,
  distances: Distances,
  assumed: Assumptions,
) {
  claim rule.is_broken_by(a, b, distances, assumed) == rule.is_broken_by(b, a, distances, assumed)
}
