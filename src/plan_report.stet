// A plan, as people read it.
import ./plan { Plan, Step }
import ./survey { Survey }
import ./wording { label, paragraph }

const caution = """
  This supposes that each settled flank is photographed from both sides, and it
  leaves out new tigers. It is not a forecast or a population estimate.

  """

pub fn text(survey: Survey, made: Plan) -> Text {
  var sections: List<Text> = [
    wording.headline(made.fewest_animals, made.most_animals)
      + "Gap: {made.before.gap}. Possible pairings: {made.before.pairings}.\n",
  ]
  for at, step in made.steps { sections.push(step_section(survey, at + 1, step)) }
  if made.has_ended_early { sections.push("No other camera would help.\n") }
  sections.push(caution)
  sections.join("\n")
}

fn step_section(survey: Survey, step_number: Int, step: Step) -> Text {
  mark = if survey.sites.get(step.camera) == :fixed { " (fixed)" } else { "" }
  labels = step.settled.map(flank => label(survey, flank))
  "{step_number}. {survey.cameras[step.camera]}{mark}\n"
    + paragraph("Settles {if labels.is_empty() { "nothing" } else { labels.join(", ") }}.")
    + paragraph("Gap: at most {step.after.gap}. Possible pairings: at most {step.after.pairings}.")
}
