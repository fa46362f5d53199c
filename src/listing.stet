// Every pairing as a row of CSV, with the reason for each one that's excluded.
import csv
import ./analysis { Analysis }
import ./survey { Survey, Verdict }
import ./wording

pub fn text(survey: Survey, found: Analysis) -> Text {
  var out = csv.Writer.for_people(',', line_ending: :lf)
  out.write_row(["left", "right", "status", "reason"])
  for (pair, verdict) in found.verdicts {
    (left, right) = (survey.lefts[pair.left].name, survey.rights[pair.right].name)
    out.write_row([left, right, status(verdict), reason(survey, verdict)])
  }

  out.take_text()
}

table status(verdict: Verdict) -> Str {
  :confirmed                  => "confirmed"
  :possible                   => "possible"
  :taken(_) or :impossible(_) => "excluded"
}

fn reason(survey: Survey, verdict: Verdict) -> Text {
  claim result.is_empty() == (verdict is :confirmed | :possible)

  match verdict {
    :confirmed | :possible => ""
    :taken(pair) => "{wording.pair_names(survey, pair)} are a confirmed pair"
    :impossible(clash) => wording.clash(survey, clash)
  }
}
