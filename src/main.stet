// The flanks command. Only this file reads files or prints.
import cli
import io
import system
import time
import ./analysis
import ./input
import ./listing
import ./period { Period }
import ./plan
import ./plan_report
import ./report
import ./rules
import ./survey { Survey }
import ./warnings
import ./wording

type CameraCount = Int where it >= 0, "can't be negative"

// Counts the ways that left-flank and right-flank records could belong to the same tigers.
data Options {
  photos: cli.File,      // CSV with the columns identity, side, sex, age, time and camera
  distances: cli.File?,  // CSV with the columns from, to and km
  confirmed: cli.File?,  // CSV with the columns left and right
  // count only the tigers seen on these days, such as 2026-02-01..2026-02-28
  period: Period?,
  pairings: Bool,      // list every pairing as CSV, with the reason for each exclusion
  plan: CameraCount?,  // in place of the report, choose up to N cameras to make two-sided
  sites: cli.File?,    // for --plan, CSV with the columns camera and status (fixed or barred)
  // for --plan, settle only flanks photographed from this date, such as 2026-02-01
  since: time.Date?,
  speed: rules.Speed = 10,  // the fastest that a tiger travels between cameras, in km/h
  // how far two cameras' clocks may disagree, such as 5m
  clock_slack: rules.Slack = rules.default_clock_slack,
  subadult_from: rules.Days = 365,  // the age in days at which a cub becomes a subadult
  adult_from: rules.Days = 730,     // the age in days at which a subadult becomes an adult
  // billions of steps to spend on counting a group, before giving only its bounds
  effort: u32 = 10,
}
  where subadult_from < adult_from, "--subadult-from must be below --adult-from",
    plan is none or not pairings, "--plan can't be used with --pairings",
    plan is not none or sites is none, "--sites needs --plan",
    plan is not none or since is none, "--since needs --plan"

Options is cli.Cli {
  photos as "PHOTOS",
  period as "--period FIRST..LAST",
  plan as "--plan N",
  since as "--since DATE",
  effort as "--effort N",
  speed as "--speed KMH",
  clock_slack as "--clock-slack TIME",
  subadult_from as "--subadult-from DAYS",
  adult_from as "--adult-from DAYS"
}

table Outcome     | exit_code: u8 {
  done            | 0
  bad_records     | 1
  unreadable_file | 2
  not_counted     | 3
  lost_output     | 4
}

data Stopped { outcome: Outcome, message: Text }

fn warn(warning: Str) { io.print_error("flanks: warning: {warning}") }

fn read_into(edit draft: input.Draft, kind: input.FileKind, given: cli.File?) {
  file = given else return
  text = io.read_text(file.path()) catch e {
    fail Stopped { outcome: :unreadable_file, message: "{e}" }
  }

  for warning in draft.add_file(kind, file.text(), text) { warn(warning) }
}

fn load(options: Options) -> Survey {
  assumed = rules.Assumptions {
    speed: options.speed,
    clock_slack: options.clock_slack,
    subadult_from: options.subadult_from,
    adult_from: options.adult_from,
  }

  var draft = input.Draft.new()
  read_into(edit draft, :photos, options.photos)
  read_into(edit draft, :distances, options.distances)
  read_into(edit draft, :confirmed, options.confirmed)
  read_into(edit draft, :sites, options.sites)
  draft.finish(assumed) catch e {
    fail Stopped { outcome: :bad_records, message: "{e.file}, line {e.line}: {e.message}" }
  }
}

fn print(output: Str) {
  io.write_stdout(output) catch e {
    fail Stopped { outcome: :lost_output, message: "the output is incomplete: {e}" }
  }
}

fn run(options: Options) -> Outcome {
  var survey = load(options), heading = ""
  for warning in warnings.of_survey(survey) { warn(warning) }

  if options.period is some(census_period) {
    survey = census_period.census(survey)
    heading = wording.period_line(census_period, survey)
  }

  if options.plan is some(count) {
    made = plan.make(survey, count, options.since?.start_of_day())
    print(heading + plan_report.text(survey, made))
    return :done
  }

  found = analysis.analyze(survey, Int(options.effort) * 1_000_000_000)
  if options.pairings {
    print(listing.text(survey, found))
  } else {
    print(heading + report.text(survey, found))
  }

  if found.tally is none {
    fail Stopped {
      outcome: :not_counted,
      message: "a group is too tangled to count with --effort {options.effort}",
    }
  }

  :done
}

fn main() -> u8 {
  options = cli.read<Options>("flanks", reject_repeats: true) catch e { return cli.report(e) }
  outcome = run(options) catch e {
    return io.report(e.outcome.exit_code, "flanks: {system.unquoted_line(e.message)}")
  }

  outcome.exit_code
}
