import ./joining { Pair }
import ./model
import ./survey { Side }

fn partner_in(way: [Pair], flank: Flank) -> Int? {
  match flank.side {
    :left => way.first_where(pair => pair.left == flank.number)?.right
    :right => way.first_where(pair => pair.right == flank.number)?.left
  }
}

fn worst_case(ways: [List<Pair>], flank: Flank) -> Int {
  var by_partner = Map<Int, Int>()
  for way in ways { by_partner.increment(partner_in(way, flank) else -1) }
  by_partner.values().max() else panic("there's always a way")
}

test "no photograph of any identity beats the shortlist" (seed: u32) {
  (survey, ways) = model.random_survey(seed)
  found = analysis.analyze(survey, Int.max_value())
  flanks = List.filled_by(survey.lefts.size, number => Flank { side: Side.left, number })
    + List.filled_by(survey.rights.size, number => Flank { side: Side.right, number })
  useful = flanks.map(flank => worst_case(ways, flank)).filter(left => left < ways.size).sorted()

  chosen = shortlist(targets(found) else panic("there's no limit"), 5)
  expect "{chosen.map(target => target.most_ways_left)}" == "{useful.first_items(5)}"
}

test "each finding leaves the ways and the animals that agree with it" (seed: u32) {
  (survey, ways) = model.random_survey(seed)
  found = analysis.analyze(survey, Int.max_value())
  for target in targets(found) else panic("there's no limit") {
    members = found.groups[target.group].group.members
    var covered = 0
    for finding in target.findings {
      partner: Int? = finding.partner.map(at => Int(members[at].number))
      agreeing = ways.filter(way => partner_in(way, members[target.member]) == partner)
      animals = agreeing.map(way => survey.lefts.size + survey.rights.size - way.size)
      (fewest, most) = animals_after(found, target, finding)
      expect "{finding.ways_left}" == "{agreeing.size}"
      expect fewest == animals.min() and most == animals.max()
      covered += agreeing.size
    }

    expect covered == ways.size
  }
}
