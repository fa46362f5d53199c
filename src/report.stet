// The report that people read.
import big
import time
import unicode
import ./advice { Target }
import ./analysis { Analysis, GroupResult }
import ./joining { Pair }
import ./rules { Rule }
import ./survey { Flank, Side, Survey, left_of, right_of }
import ./tally { Tally }
import ./wording { label, paragraph, span }

const shortlist_size = 5

const caution = "These are counts of the ways that the records can be joined. The ways aren't "
  + "equally likely, so this is not a probability or a population estimate."

pub fn text(survey: Survey, found: Analysis) -> Text {
  var sections: List<Text> = [
    bounds(survey, found),
    whole_tally(found),
    next_photograph(survey, found),
    evidence(survey, found),
  ]
  for at, each in found.groups { sections.push(group_section(survey, at + 1, each)) }
  sections.push(ungrouped_section(survey, found))
  sections.join("\n")
}

fn bounds(survey: Survey, found: Analysis) -> Text {
  var out = wording.headline(found.fewest_animals, found.most_animals)
  joined = found.fullest.pairs[survey.confirmed.pairs.size..]

  if not joined.is_empty() {
    out += paragraph(
      "{found.most_animals} if nothing is joined beyond the confirmed pairs, and "
        + "{found.fewest_animals} if, for example, these are joined too: {pair_list(survey, joined)}."
    )
  }

  out
}

fn whole_tally(found: Analysis) -> Text {
  if found.tally is some(tally) {
    return "Count of ways: {number(tally.total())}\n" + tally_table(tally) + paragraph(caution)
  }

  has_counts = found.groups.any(each => each.counts is not none)
  "Count of ways: not known\n"
    + paragraph("A group below was too tangled to count. The bounds are still exact.")
    + if has_counts { paragraph(caution) } else { "" }
}

fn tally_table(tally: Tally) -> Text {
  var rows: List<List<Text>> = [["", "animals", "count of ways"]]
  for joins, ways in reverse tally.ways {
    rows.push(["", "{tally.most_animals - joins}", number(ways)])
  }

  unicode.format_table(rows, [:left, :right, :right])
}

fn next_photograph(survey: Survey, found: Analysis) -> Text {
  heading = "Best two-sided photograph:"
  all = advice.targets(found) else return "{heading} not known until every group is counted\n"
  shortlist = advice.shortlist(all, shortlist_size)
  best = shortlist.first() else return "{heading} none is needed\n"

  flank = target_flank(found, best)
  cameras = Set.of(flank.identity(survey).photos.map(photo => survey.cameras[photo.camera]))
  ties = all.count(other => other.most_ways_left == best.most_ways_left) - 1
  var summary = "Seen at {cameras.keys().join(", ")}. Whatever its other flank is, the count of "
    + "ways falls to {number(best.most_ways_left)} or fewer."
  if ties > 0 {
    summary += " {ties.with_noun("other photograph is", "others are")} just as good."
  }

  var others: List<List<Text>> = [["", "next best", "most ways left"]]
  for other in shortlist[1..] {
    others.push(["", label(survey, target_flank(found, other)), number(other.most_ways_left)])
  }

  "{heading} the tiger known as {label(survey, flank)}\n"
    + paragraph(summary)
    + findings_table(survey, found, best)
    + "\n"
    + unicode.format_table(others, [:left, :left, :right])
}

fn findings_table(survey: Survey, found: Analysis, target: Target) -> Text {
  members = found.groups[target.group].group.members
  var rows: List<List<Text>> = [["", "if its other flank is", "animals", "ways left"]]
  for finding in target.findings {
    other = if finding.partner is some(at) { label(survey, members[at]) } else { "not on record" }
    (fewest, most) = advice.animals_after(found, target, finding)
    rows.push(["", other, span(fewest, most), number(finding.ways_left)])
  }

  unicode.format_table(rows, [:left, :left, :left, :right])
}

fn target_flank(found: Analysis, target: Target) -> Flank {
  found.groups[target.group].group.members[target.member]
}

fn evidence(survey: Survey, found: Analysis) -> Text {
  verdicts = found.verdicts
  confirmed = survey.confirmed.pairs.size
  possible = verdicts.count(((_, verdict)) => verdict is :possible)
  var out = "Pairings of {survey.lefts.size} left and {survey.rights.size} right identities\n"
  out += paragraph(
    "{confirmed} confirmed, {possible} possible, {verdicts.size - confirmed - possible} excluded."
  )

  by_rule = Rule.all.map(rule => {
    count = verdicts.count(((_, verdict)) => verdict is :impossible(clash) and clash.rule == rule)
    "{count} by {rule}"
  })

  taken = verdicts.count(((_, verdict)) => verdict is :taken(_))
  out += paragraph("Excluded: {by_rule.join(", ")}, {taken} by a confirmed pair.")
  out += paragraph("Run with --pairings for the reason behind each exclusion.")

  assumed = survey.assumed
  out + paragraph(
    "Assumed: travel at up to {assumed.speed.text().without_trailing_zeros()} km/h, "
      + "clocks within {time.format_duration(assumed.clock_slack)}, "
      + "subadult from {assumed.subadult_from} days, adult from {assumed.adult_from} days."
  )
}

fn group_section(survey: Survey, group_number: Int, found: GroupResult) -> Text {
  members = found.group.members
  animals = span(members.size - found.most_pairs.size, members.size)
  names = side_list(survey, :left, members) + side_list(survey, :right, members)
  counts = found.counts
    else return "Group {group_number}: {animals} animals, not counted\n{names}"
      + paragraph("Confirm more pairs, fill in sexes and distances, or raise --effort.")

  "Group {group_number}: {animals} animals, {number(counts.tally.total())} ways\n{names}"
    + tally_table(counts.tally)
}

// The animals that are the same in every way. With the groups' animals, they make up the bounds.
fn ungrouped_section(survey: Survey, found: Analysis) -> Text {
  pairs = survey.confirmed.pairs
  var placed = Set.of(found.groups.flat_map(each => each.group.members))
  for pair in pairs { placed.extend([left_of(pair), right_of(pair)]) }

  alone = survey.flanks().filter(flank => not placed.has(flank)).map(flank => label(survey, flank))
  var out = "In no group: {(pairs.size + alone.size).with_noun("animal", "animals")}\n"
  if not pairs.is_empty() { out += paragraph("confirmed: {pair_list(survey, pairs)}") }
  if not alone.is_empty() { out += paragraph("no possible partner: {alone.join(", ")}") }
  out
}

fn pair_list(survey: Survey, pairs: [Pair]) -> Text {
  pairs.map(pair => "{survey.lefts[pair.left].name}+{survey.rights[pair.right].name}").join(", ")
}

fn side_list(survey: Survey, side: Side, flanks: [Flank]) -> Text {
  names = flanks.filter(flank => flank.side == side).map(flank => flank.identity(survey).name)
  if names.is_empty() { "" } else { paragraph("{side}: {names.join(", ")}") }
}

fn number(count: big.Nat) -> Text { count.decimal().with_commas() }
