import vectors { vec2 }

test "each sighting is used, or rejected with its reason" {
  sightings = [(0, 1.5), (0, 1.0), (0, -1.0), (1, 2.0), (2, 2.5), (3, 0.0)].map(
    ((camera, x)) => Sighting { camera, pixel: vec2(x, 0.0) }
  )

  expected = List.filled(5, Expected.at(vec2(0.0, 0.0))) + [Expected.nowhere(:out_of_view)]
  verdicts = judge(sightings, expected, 2.0)
  expect verdicts.used == [Used { sighting: 1, error: 1.0 }, Used { sighting: 3, error: 2.0 }]
  expect verdicts.rejected == [
    Rejected { sighting: 0, reason: :outdone },
    Rejected { sighting: 2, reason: :outdone },
    Rejected { sighting: 4, reason: :too_far(2.5) },
    Rejected { sighting: 5, reason: :out_of_view },
  ]
}
