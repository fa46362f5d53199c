// Runs the real main on a simulated machine. The tests that use this are in src/command, with a
// file for each subject.
import server/scenarios { write_file }
import ./drawn

const example_photos: [u8] = embed "../example/photos.csv"
const example_distances: [u8] = embed "../example/distances.csv"
const example_confirmed: [u8] = embed "../example/confirmed.csv"

pub const photos_header = "identity,side,sex,age,time,camera\n"

// The whole text of each file that's on the machine.
pub data Files {
  photos: Text,
  distances: Text? = none,
  confirmed: Text? = none,
  sites: Text? = none,
}

// The survey in README.md.
pub fn Files.example() -> Files {
  Files {
    photos: example_photos.utf8_lossy(),
    distances: example_distances.utf8_lossy(),
    confirmed: example_confirmed.utf8_lossy(),
  }
}

pub fn Files.of_drawn(survey: drawn.Drawn) -> Files {
  Files {
    photos: survey.photos_csv,
    distances: survey.distances_csv,
    confirmed: survey.confirmed_csv,
    sites: survey.sites_csv,
  }
}

// Puts each file's usual header above its rows.
pub fn Files.of_rows(
  photos: Str,
  distances: Str = "",
  confirmed: Str? = none,
  sites: Str? = none,
) -> Files {
  Files {
    photos: photos_header + photos,
    distances: "from,to,km\n{distances}",
    confirmed: confirmed.map(rows => "left,right\n{rows}"),
    sites: sites.map(rows => "camera,status\n{rows}"),
  }
}

pub fn Files.by_name(self) -> List<(Text, Text)> {
  var all: List<(Text, Text)> = [("photos.csv", @photos)]
  if @distances is some(text) { all.push(("distances.csv", text)) }
  if @confirmed is some(text) { all.push(("confirmed.csv", text)) }
  if @sites is some(text) { all.push(("sites.csv", text)) }
  all
}

pub fn with_files(files: Files, scene: fn()) {
  scenarios.run(main, autostart: false, () => {
    for (name, text) in files.by_name() { write_file(name, text) }
    scene()
  })
}

// The usual starts of a command, whichever survey is in the files.
pub const measured = "photos.csv --distances distances.csv"
pub const all_records = "photos.csv --distances distances.csv --confirmed confirmed.csv"

pub const february = "--period 2026-02-01..2026-02-28"

// Each kind of output, and a period that leaves out every drawn tiger.
pub const every_output: List<Text> = [
  "",
  "--pairings",
  "--plan 2",
  "--period 2020-01-01..2020-01-01",
]

// Runs a test twice, for an answer that mustn't depend on the slack. The default is what users get,
// but its extra minute could hide a slip in how exact times are judged, which `0s` would show.
pub fn either_slack() -> Str { each("", "--clock-slack 0s") }
