// Words and layout that the outputs share, such as the reason for an exclusion.
import time
import unicode/wrapping
import ./joining { Pair }
import ./period { Period }
import ./rules { Photo }
import ./survey { Clash, Flank, Survey }

pub fn period_line(counted: Period, census: Survey) -> Text {
  "Period: {counted.first} to {counted.last}. Identities left out: {census.left_out.size}.\n"
}

pub fn headline(fewest_animals: Int, most_animals: Int) -> Text {
  "Animals seen: {span(fewest_animals, most_animals)}\n"
}

pub fn span(fewest: Int, most: Int) -> Text {
  if fewest == most { "exactly {most}" } else { "{fewest} to {most}" }
}

pub fn paragraph(words: Str) -> Text {
  wrapping.at_spaces(words, 78.0, word => F64(word.char_count())).map(row => "  {row}\n").join("")
}

pub fn label(survey: Survey, flank: Flank) -> Text { "{flank.side} {flank.identity(survey).name}" }

pub fn pair_names(survey: Survey, pair: Pair) -> Text {
  "left {survey.lefts[pair.left].name} and right {survey.rights[pair.right].name}"
}

pub fn clash(survey: Survey, found: Clash) -> Text {
  (a, b) = (found.first, found.second)
  (early, late) = if a.time <= b.time { (a, b) } else { (b, a) }
  match found.rule {
    :sex => "different sex: {a.sex} (line {a.line}) but {b.sex} (line {b.line})"
    :age => "no birth date fits: {age_at(early)} but {age_at(late)}"
    :travel => {
      distance =
        survey.distances.between(a.camera, b.camera) else panic("a travel clash has a distance")
      km = distance.text().without_trailing_zeros()
      route = "from {place_at(survey, early)} to {place_at(survey, late)}"
      journey = "{km} km in {time.format_duration(late.time - early.time)} {route}"
      ages = if rules.clocks_allow(a, b, distance, survey.assumed) {
        " given the ages ({early.age} and {late.age})"
      } else {
        ""
      }

      "impossible travel: {journey}{ages}"
    }
  }
}

fn age_at(photo: Photo) -> Text {
  age = if photo.age == :unknown { "alive" } else { photo.age.name }
  "{age} at {clock_and_line(photo)}"
}

fn place_at(survey: Survey, photo: Photo) -> Text {
  "{survey.cameras[photo.camera]} at {clock_and_line(photo)}"
}

fn clock_and_line(photo: Photo) -> Text {
  "{time.date(photo.time)} {time.time_of_day(photo.time)} (line {photo.line})"
}
