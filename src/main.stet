// The flanks command.
import cli
import ./rules

// Counts the ways that left-flank and right-flank records could belong to the same tigers.
data Options {
  speed: rules.Speed = 10,          // the fastest that a tiger travels between cameras, in km/h
  clock_slack: rules.Slack = 0s,    // how far two cameras' clocks may disagree, such as 5m
  subadult_from: rules.Days = 365,  // the age in days at which a cub becomes a subadult
  adult_from: rules.Days = 730,     // the age in days at which a subadult becomes an adult
} where subadult_from < adult_from, "--subadult-from must be below --adult-from"

Options is cli.Cli {
  speed as "--speed KMH",
  clock_slack as "--clock-slack TIME",
  subadult_from as "--subadult-from DAYS",
  adult_from as "--adult-from DAYS"
}

fn main() -> u8 {
  _ = cli.read<Options>("flanks") catch e { return cli.report(e) }
  0
}
