fn levels(pairs: [(Height, Co2)]) -> List<Level> {
  pairs.map(((height, co2)) => Level { height, co2 })
}

test "a level is the median of its own height's readings, and the larger of two middle ones" {
  readings = levels([(10, 415.0), (2, 420.0), (2, 900.0), (30, 100.0), (2, 419.0), (2, 423.0)])
  expect calculate(readings, [2, 10], 97.3)
    == :complete(Profile { levels: levels([(2, 423.0), (10, 415.0)]), pressure: 97.3 })
}

test "no reading is removed as stuck, wild or a spike" {
  readings = List.filled(300, Level { height: 2, co2: 900.0 })
    + List.filled_by(300, index => Level { height: 2, co2: Co2(400.0 + F64(index) / 100.0) })
  expect calculate(readings, [2], 100.0) is :complete(profile) and profile.levels[0].co2 == 900.0
}

test "a mark has no profile if it lacks a height, or if none are listed" {
  readings = levels([(2, 420.0), (30, 410.0)])
  expect calculate(readings, [2, 10, 30], 100.0) is :lacking
  expect calculate(readings, [], 100.0) is :lacking
}
