// Every pairing as a row of CSV, with the reason for each one that's excluded.
import csv
import ./analysis { Analysis }
import ./joining { Pair }
import ./survey { Survey, Verdict }
import ./wording

pub fn text(survey: Survey, found: Analysis) -> Text {
  var out = csv.Writer.for_people(',', line_ending: :lf)
  out.write_row(["left", "right", "status", "group", "count_of_ways", "out_of", "reason"])
  counted = count_cells(found)
  blank: List<Text> = ["", "", ""]
  for (pair, verdict) in found.verdicts {
    (left, right) = (survey.lefts[pair.left].name, survey.rights[pair.right].name)
    for cell in [left[..], right[..], status(verdict)] { out.write_cell(cell) }
    for cell in counted.get(pair) else blank { out.write_cell(cell) }
    out.write_cell(reason(survey, verdict))
    out.end_row()
  }

  out.take_text()
}

// For each possible pairing in a group that was counted: its group, how many of the group's ways
// join it, and how many ways the group has. They're never divided, or they'd pass for a chance.
fn count_cells(found: Analysis) -> Map<Pair, List<Text>> {
  var cells = Map<Pair, List<Text>>()
  for at, each in found.groups {
    counts = each.counts else continue
    total = counts.tally.total().decimal()
    for pair, ways in counts.ways_by_pair { cells[pair] = ["{at + 1}", "{ways}", total] }
  }

  cells
}

table status(verdict: Verdict) -> Str {
  :confirmed                  => "confirmed"
  :possible                   => "possible"
  :taken(_) or :impossible(_) => "excluded"
}

// An exclusion is never listed without a reason.
fn reason(survey: Survey, verdict: Verdict) -> Text {
  claim result.is_empty() == (verdict is :confirmed | :possible)

  match verdict {
    :confirmed | :possible => ""
    :taken(pair) => "{wording.pair_names(survey, pair)} are a confirmed pair"
    :impossible(clash) => wording.clash(survey, clash)
  }
}
