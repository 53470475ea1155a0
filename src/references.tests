import ./forest

fn best_year(sample: [Ring], reference: Reference) -> Int? {
  comparison = compare(growth.detrend(sample), reference, 50)
  List.filled_by(4000, at => at - 2000).max_by(year => comparison.fit(year)?.t else 0)
}

test "a sample fits best in the year when its outermost ring grew" {
  reference = forest.site(1, 1300, 1500)
  expect best_year(forest.tree(2, 1400, 1487), reference) == 1487
  expect best_year(forest.tree(2, 1440, 1530), reference) == 1530
  expect best_year(forest.tree(2, 1270, 1360), reference) == 1360
}

test "years run on from BC into AD" {
  expect best_year(forest.tree(2, -60, 20), forest.site(1, -150, 60)) == 20
}

test "missing measurements don't move the date, even if one is the outermost ring" {
  var sample = forest.tree(2, 1400, 1487), reference = forest.site(1, 1300, 1500)
  for at in [0, 30, 31, 60, 86, 87] { sample[at] = none }
  for at in [0, 1, 50, 120, 150] { reference.rings[at] = none }
  expect best_year(sample, reference) == 1487
}

test "the first and last years that are scored have just the minimum overlap" {
  comparison = compare(growth.detrend(forest.tree(2, 1, 80)), forest.site(1, 1300, 1500), 50)
  expect comparison.fit(1348) is none and comparison.fit(1349)?.rings == 50
  expect comparison.fit(1530)?.rings == 50 and comparison.fit(1531) is none
  expect comparison.fit(Int.min_value()) is none and comparison.fit(Int.max_value()) is none
}
