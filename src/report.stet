// The report that people read.
import time
import unicode/wrapping
import ./analysis { Analysis }
import ./groups { Flank }
import ./rules { Rule }
import ./survey { Side, Survey }

pub fn text(survey: Survey, found: Analysis) -> Text {
  var sections: List<Text> = [bounds(survey, found), evidence(survey, found)]
  for at, _ in found.groups { sections.push(group_section(survey, found, at)) }
  sections.join("\n")
}

fn bounds(survey: Survey, found: Analysis) -> Text {
  var out = "Animals seen: {span(found.fewest_animals, found.most_animals)}\n"
  joined = found.fullest.pairs[survey.confirmed.pairs.size..].map(pair => {
    "{survey.lefts[pair.left].name}+{survey.rights[pair.right].name}"
  })

  if not joined.is_empty() {
    out += paragraph(
      "{found.most_animals} if nothing is joined beyond the confirmed pairs, and "
        + "{found.fewest_animals} if, for example, these are joined too: {joined.join(", ")}."
    )
  }

  out
}

fn evidence(survey: Survey, found: Analysis) -> Text {
  verdicts = found.verdicts
  confirmed = survey.confirmed.pairs.size
  possible = verdicts.count(((_, verdict)) => verdict is :possible)
  var out = "Pairings of {survey.lefts.size} left and {survey.rights.size} right identities\n"
  out += paragraph(
    "{confirmed} confirmed, {possible} possible, {verdicts.size - confirmed - possible} excluded."
  )

  by_rule = Rule.all.map(rule => {
    count = verdicts.count(((_, verdict)) => verdict is :impossible(clash) and clash.rule == rule)
    "{count} by {rule}"
  })

  taken = verdicts.count(((_, verdict)) => verdict is :taken(_))
  out += paragraph("Excluded: {by_rule.join(", ")}, {taken} by a confirmed pair.")
  out += paragraph("Run with --pairings for the reason behind each exclusion.")

  assumed = survey.assumed
  out + paragraph(
    "Assumed: travel at up to {assumed.speed.text().without_trailing_zeros()} km/h, "
      + "clocks within {time.format_duration(assumed.clock_slack)}, "
      + "subadult from {assumed.subadult_from} days, adult from {assumed.adult_from} days."
  )
}

fn group_section(survey: Survey, found: Analysis, at: Size) -> Text {
  group = found.groups[at]
  most = group.members.size
  var out = "Group {at + 1}: {span(most - group.most_pairs().size, most)} animals\n"
  for side in Side.all { out += side_list(survey, side, group.members) }
  out
}

fn side_list(survey: Survey, side: Side, flanks: [Flank]) -> Text {
  names = flanks.filter(flank => flank.side == side).map(flank => name(survey, flank))
  if names.is_empty() { "" } else { paragraph("{side}: {names.join(", ")}") }
}

fn name(survey: Survey, flank: Flank) -> Text {
  if flank.side == :left {
    survey.lefts[flank.number].name
  } else {
    survey.rights[flank.number].name
  }
}

fn span(fewest: Int, most: Int) -> Text {
  if fewest == most { "exactly {most}" } else { "{fewest} to {most}" }
}

fn paragraph(words: Str) -> Text {
  wrapping.at_spaces(words, 78.0, word => F64(word.char_count())).map(row => "  {row}\n").join("")
}
