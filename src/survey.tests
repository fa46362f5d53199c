import ./rules { Sex, usual }

fn identity(sex: Sex, sightings: [(Duration, Size)]) -> Identity {
  photos = sightings.map(((after, camera)) => Photo {
    line: 2,
    sex,
    age: :adult,
    time: Moment.epoch() + after,
    camera,
  })

  Identity { name: "", photos }
}

// Cameras 0 and 1 are two hours apart.
fn survey_of(take lefts: List<Identity>, take rights: List<Identity>) -> Survey {
  var distances = Distances.new()
  _ = distances.add(0, 1, 20)
  Survey { lefts, rights, cameras: ["A", "B"], distances, confirmed: Joining.new(), assumed: usual }
}

test "one clash among many photographs rules a pairing out, in whatever order they come" {
  survey = survey_of(
    [identity(:unknown, [(90h, 0), (10h, 0), (50h, 0)])],
    [identity(:unknown, [(70h, 1), (11h, 1)]), identity(:unknown, [(70h, 1), (12h, 1)])],
  )
  :impossible(clash) = survey.verdict(Pair { left: 0, right: 0 }) else panic("it's too far")
  expect clash.rule == :travel and clash.second.time - clash.first.time == 1h
  expect survey.verdict(Pair { left: 0, right: 1 }) == :possible
}

test "sex is given as the reason before travel" {
  survey = survey_of([identity(:male, [(0h, 0)])], [identity(:female, [(0h, 1)])])
  expect survey.verdict(Pair { left: 0, right: 0 }) is :impossible(Clash { rule: :sex, .. })
}

test "a confirmed pair outranks the rules, and excludes every other partner" {
  male = identity(:male, [(0h, 0)])
  female = identity(:female, [(0h, 0)])
  var survey = survey_of([male, female], [female, male])
  pair = Pair { left: 0, right: 0 }
  survey.confirmed.join(pair)
  expect survey.verdict(pair) == :confirmed
  expect survey.verdict(Pair { left: 0, right: 1 }) == :taken(pair)
  expect survey.verdict(Pair { left: 1, right: 0 }) == :taken(pair)
}
