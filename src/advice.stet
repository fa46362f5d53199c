// Finds the two-sided photographs that would remove the most ambiguity.
//
// A photograph of both flanks of a known tiger shows which identity its other flank is, or that it
// isn't on record. Those findings split the ways between them. Nobody knows which it will be, so a
// photograph is judged by the one that leaves the most.
import big
import ./analysis { Analysis, Counts }
import ./groups { Group }
import ./joining { Pair }
import ./survey { Flank, Survey, left_of, right_of }

// `partner` is a member of the group, or none if the other flank isn't on record. `ways_left` is
// for the whole survey.
pub data Finding { partner: Int?, ways_left: big.Nat }

// A photograph of the tiger that's this member of this group.
pub data Target { group: Size, member: Size, findings: List<Finding>, most_ways_left: big.Nat }

// The target has a finding for each possible partner and for none, and is judged by the worst.
pub spec fn Target.is_weighed(self, found: Analysis) -> Bool {
  found.groups.get(@group) is some(each)
    and each.group.partners.get(@member) is some(partners)
    and has_every_finding(@findings, partners)
    and (every finding in @findings { finding.ways_left.value() <= @most_ways_left.value() })
    and any finding in @findings { finding.ways_left == @most_ways_left }
}

spec fn has_every_finding(findings: [Finding], partners: [Int]) -> Bool {
  findings.size == partners.size + 1
    and every at, finding in findings { finding.partner == partners.get(at) }
}

pub spec fn has_target(all: [Target], group: Int, member: Int) -> Bool {
  any target in all { target.group == group and target.member == member }
}

// Every photograph that could tell anything, or none if a group wasn't counted.
pub fn targets(found: Analysis) -> List<Target>? {
  claim (result is none)
    == (found.tally is none or any each in found.groups { each.counts is none })
  claim if result is some(all) {
    every target in all { target.is_weighed(found) }
  }

  claim if result is some(all) {
    every at, each in found.groups {
      every member in 0..each.group.members.size { has_target(all, at, member) }
    }
  }

  total = (try found.tally).total()
  var all = List<Target>()
  for at, each in found.groups {
    counts = try each.counts
    elsewhere = total.div_rem(counts.tally.total()) else panic("a group has at least one way")
    for member in 0..each.group.members.size {
      invariant every target in all { target.is_weighed(found) }
      invariant every i in 0..at {
        every other in 0..found.groups[i].group.members.size { has_target(all, i, other) }
      }

      invariant every other in 0..member { has_target(all, at, other) }

      findings = findings_for(each.group, counts, member, elsewhere.quotient)
      all.push(Target { group: at, member, most_ways_left: most_ways_left(findings), findings })
    }
  }

  all
}

// A photograph is useful if two ways disagree about its flank's partner. Then one of them has a
// pair that the other lacks, and both flanks of that pair are targets.
pub proof fn every_useful_photograph_is_a_target(
  survey: Survey,
  found: Analysis,
  one_way: [Pair],
  another: [Pair],
  pair: Pair,
  flank: Flank,
) {
  require analysis.are_groups_of(found.groups, survey)
  require survey.is_way(one_way), survey.is_way(another), one_way.has(pair), not another.has(pair)
  require flank == left_of(pair) or flank == right_of(pair)

  claim if targets(found) returns some(all) {
    any target in all {
      found.groups[target.group].group.members[target.member] == flank
    }
  }
}

// `elsewhere` is the number of ways to join all the other groups.
fn findings_for(group: Group, counts: Counts, member: Size, elsewhere: big.Nat) -> List<Finding> {
  require member < group.members.size

  claim has_every_finding(result, group.partners[member])

  var findings = List<Finding>(), alone = counts.tally.total()
  for partner in group.partners[member] {
    ways = counts.ways_by_pair[group.pair(member, partner)]
    alone = alone.checked_sub(ways) else panic("no way joins a member twice")
    findings.push(Finding { partner, ways_left: ways.mul(elsewhere) })
  }

  findings.push(Finding { partner: none, ways_left: alone.mul(elsewhere) })
  findings
}

fn most_ways_left(findings: [Finding]) -> big.Nat {
  require findings.size > 0

  claim every finding in findings { finding.ways_left.value() <= result.value() }
  claim any finding in findings { finding.ways_left == result }

  var worst = 0
  for at, finding in findings {
    if finding.ways_left.compare(findings[worst].ways_left) > 0 { worst = at }
  }

  findings[worst].ways_left
}

// The best `count` targets, with the best first. Ties keep their order.
pub fn shortlist(all: [Target], count: Size) -> List<Target> {
  claim result.size == min(count, all.size)
  claim if result.size > 0 {
    all.has(result[0]) and every other in all {
      result[0].most_ways_left.value() <= other.most_ways_left.value()
    }
  }

  var chosen = List<Target>(), rest = copy all
  while chosen.size < count and not rest.is_empty() {
    invariant if chosen.is_empty() {
      rest == all
    } else {
      all.has(chosen[0]) and every other in all {
        chosen[0].most_ways_left.value() <= other.most_ways_left.value()
      }
    }

    chosen.push(rest.remove(find_best(rest)))
  }

  chosen
}

fn find_best(all: [Target]) -> Size {
  require all.size > 0

  claim result < all.size
  claim every other in all {
    all[result].most_ways_left.value() <= other.most_ways_left.value()
  }

  var best = 0
  for at, target in all {
    if target.most_ways_left.compare(all[best].most_ways_left) < 0 { best = at }
  }

  best
}

// The fewest and the most animals that the whole survey would allow after this finding.
pub fn animals_after(found: Analysis, target: Target, finding: Finding) -> (Int, Int) {
  own = found.groups[target.group]
  var shown: List<Int> = [target.member]
  if finding.partner is some(partner) { shown.push(partner) }
  new_joins = shown.size - 1
  lost_joins = own.most_pairs.size - (own.group.most_pairs(absent: shown).size + new_joins)
  (found.fewest_animals + lost_joins, found.most_animals - new_joins)
}
