import random
import ./forest
import ./rings { Width }

fn is_near(index: Index, expected: F64) -> Bool {
  index is some(value) and (value - expected).abs() < 1e-9
}

test "a steady decline leaves nothing, even beside gaps and at the ends" {
  gaps = [1, 20, 21, 22, 58]
  series = List.filled_by(60, at => if gaps.has(at) { none } else { some(Width(0.97.powi(at))) })
  for at, index in detrend(series) {
    expect if gaps.has(at) { index is none } else { is_near(index, 0.0) }
  }
}

test "a narrow ring stands out in its own year, and affects only the five on either side" {
  var series = List<Ring>.filled(31, 2.0)
  series[2] = none
  series[15] = 1.0
  indexes = unlimited_indexes(series)
  expect is_near(indexes[15], 0.5.ln() * 10.0 / 11.0)
  expect is_near(indexes[10], 2.0.ln() / 11.0) and is_near(indexes[20], 2.0.ln() / 11.0)
  expect is_near(indexes[9], 0.0) and is_near(indexes[21], 0.0)
}

test "neither the unit nor the rate of aging changes an index" (seed: u64) {
  var rng = random.new(seed)
  widths = List.filled_by(40, _ => 0.5 + rng.float())
  plain = detrend(widths.map(width => some(Width(width))))
  aging = detrend(List.filled_by(40, at => some(Width(widths[at] * 100.0 * 0.95.powi(at)))))
  for at, index in plain { expect index is some(value) and is_near(aging[at], value) }
}

test "an absent ring keeps its year but has no index" {
  expect detrend([1.0, 2.0, 0.0, 1.5]).map(index => index is none) == [false, false, true, false]
}

test "a ring needs two measured neighbors" {
  expect detrend([1.0, none, 2.0]) == [none, none, none]
  expect detrend([]).is_empty()
}

test "any widths give finite indexes" (series: List<Ring>) {
  expect detrend(series).all(index => index is none or (index is some(value) and value.is_finite()))
}

test "the limit is three times the median of the usable rings' absolute indexes" {
  expect limit_of([-9.0, none, 0.5, none, none, -0.25]) == 1.5
  expect limit_of([0.25, -9.0, none, 0.0, -0.75]) == 1.5
  expect limit_of([none, none]) is none
}

test "a ring beyond the limit counts as the limit with its own sign, and the rest are as they were" {
  var series = List.filled_by(60, at => some(Width(if at % 2 == 0 { 1.0 } else { 4.0 })))
  series[20] = 0.05
  series[41] = 80.0
  unlimited = unlimited_indexes(series)
  limit = limit_of(unlimited) else panic("the rings are usable")
  for at, index in detrend(series) {
    expect index == match at {
      20 => some(-limit)
      41 => some(limit)
      else => unlimited[at]
    }
  }
}

test "a series that's steady but for one ring has a limit of 0, and so no pattern" {
  var series = List<Ring>.filled(60, 1.0)
  series[30] = 0.05
  expect detrend(series).all(index => index == 0.0)
}

// Whether no index is farther from 0 than three times the median of their distances from 0.
fn has_no_outlier(indexes: [Index]) -> Bool {
  sizes = indexes.filter_map(index => index?.abs()).sorted()
  sizes.all(size => size <= 1.5 * (sizes[(sizes.size - 1) / 2] + sizes[sizes.size / 2]))
}

test "whatever the widths are, no ring counts for more than the limit" (series: List<Ring>) {
  expect has_no_outlier(detrend(series))
}

test "no ring of a tree counts for more than the limit, however narrow or wide it is" {
  var series = forest.tree(1, 1400, 1487)
  series[each(0, 17, 39, 70, 87)] = Width(each(1e-100, 0.001, 0.05, 20.0, 1000.0, 1e100))
  expect has_no_outlier(detrend(series))
}
