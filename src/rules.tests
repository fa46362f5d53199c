// The command's defaults, but with no slack, so that a test's times are exact.
pub const usual = Assumptions { speed: 10, clock_slack: 0s, subadult_from: 365, adult_from: 730 }

fn photo(
  after: Duration,
  age: AgeClass = :adult,
  sex: Sex = :unknown,
  camera: Camera = 0,
) -> Photo {
  Photo { line: 2, sex, age, time: Moment.epoch() + after, camera }
}

// Cameras 0 and 1 are 5 km apart, and nobody has measured the way to camera 2.
fn broken(a: Photo, b: Photo, assumed: Assumptions = usual) -> List<Rule> {
  var distances = Distances.new()
  _ = distances.add(1, 0, 5)
  Rule.all.filter(rule => rule.is_broken_by(a, b, distances, assumed))
}

test "only a male and a female differ in sex" {
  expect broken(photo(0s, sex: :male), photo(1h, sex: :female)) == [:sex]
  expect broken(photo(0s, sex: :male), photo(1h, sex: :male)) == []
  expect broken(photo(0s, sex: each(Sex.all)), photo(1h, sex: :unknown)) == []
}

test "a tiger can enter the next age class at any moment, but never grows younger" {
  expect broken(photo(0s, :cub), photo(1s, :subadult)) == []
  expect broken(photo(0s, :subadult), photo(1s, :adult)) == []
  expect broken(photo(0s, :subadult), photo(0s, :adult)) == [:age]
  expect broken(photo(0s, :adult), photo(1s, :subadult)) == [:age]
  expect broken(photo(0s, :subadult), photo(1s, :cub)) == [:age]
}

test "growing up takes time, and doesn't take forever" {
  year = 365 * 24h
  expect broken(photo(0s, :cub), photo(year, :adult)) == [:age]
  expect broken(photo(0s, :cub), photo(year + 1s, :adult)) == []
  expect broken(photo(0s, :cub), photo(year - 1s, :cub)) == []
  expect broken(photo(0s, :cub), photo(year, :cub)) == [:age]
  expect broken(photo(0s, :adult), photo(year * 20, :adult)) == []
}

test "a tiger of unknown age can't be seen before it's born" {
  expect broken(photo(0s, :unknown), photo(364 * 24h, :cub)) == []
  expect broken(photo(0s, :unknown), photo(365 * 24h, :cub)) == [:age]
}

test "travel at exactly the top speed is possible, and faster isn't" {
  expect broken(photo(0s), photo(30m, camera: 1)) == []
  expect broken(photo(0s), photo(30m - 1s, camera: 1)) == [:travel]
  expect broken(photo(0s), photo(0s, camera: 1)) == [:travel]
}

test "one camera, or a distance that isn't known, rules nothing out" {
  expect broken(photo(0s), photo(0s, camera: each(0, 2))) == []
}

test "clock slack allows that much more time" {
  slack = Assumptions { ..usual, clock_slack: 5m }
  expect broken(photo(0s), photo(25m, camera: 1), slack) == []
  expect broken(photo(0s), photo(25m - 1s, camera: 1), slack) == [:travel]
  expect broken(photo(0s, :adult), photo(4m, :subadult), slack) == []
}

test "the clocks can't be out one way for the ages, and the other way for the journey" {
  // The subadult has to come first, which leaves under 5 of the 45 minutes that the clocks allow.
  slack = Assumptions { ..usual, clock_slack: 25m }
  expect broken(photo(0s, :adult), photo(20m, :subadult, camera: 1), slack) == [:travel]
  expect broken(photo(0s, :adult), photo(20m, :subadult), slack) == []
  expect broken(photo(0s, :subadult), photo(20m, :adult, camera: 1), slack) == []

  more_slack = Assumptions { ..usual, clock_slack: 50m }
  expect broken(photo(0s, :adult), photo(20m, :subadult, camera: 1), more_slack) == []
  expect broken(photo(0s, :adult), photo(20m + 1s, :subadult, camera: 1), more_slack) == [:travel]
}
