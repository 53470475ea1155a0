// Removes slow growth trends, which say how old or crowded a tree was, and leaves the changes from
// year to year, which the weather makes alike across a region.
import ./rings { Ring }

// How much wider than its trend a ring is, as the natural logarithm of their ratio, up to the
// series' limit. It's none for a year that can't be compared.
pub type Index = F64?

// A ring's trend is fitted to the rings within this many years of it, so to 11 years in all.
const reach = 5

// A line passes through any two points, which would leave nothing to compare.
const min_rings_in_trend = 3

// A series' limit is this many times the median of its absolute indexes.
const limit_in_medians = 3.0

// A width of 0 marks a ring that's absent on the measured radius, and has no logarithm.
fn log_width(ring: Ring) -> F64? {
  claim if ring is some(width) and width > 0.0 {
    identical(result, some(width.ln()))
  } else {
    result is none
  }

  width = try ring
  if width > 0.0 { width.ln() } else { none }
}

// Returns the height at `center` of the least-squares line through the nearby rings. Unlike a
// moving average, a line isn't pulled off a steady trend by a gap or by the end of the series.
fn trend(logs: [F64?], center: Size) -> F64? {
  spec near = points(logs, center, center + 6)
  proved require center < logs.size
  claim if result is some(height) {
    near.count >= 3 and identical(height, near.height_at_center())
  } else {
    near.count < 3
  }

  var count = 0, sum_x = 0.0, sum_y = 0.0, sum_xx = 0.0, sum_xy = 0.0
  for at in max(center - reach, 0)..min(center + reach + 1, logs.size) {
    spec so_far = Points { count, x: sum_x, y: sum_y, xx: sum_xx, xy: sum_xy }

    invariant identical(so_far, points(logs, center, at))

    y = logs[at] else continue
    x = F64(at - center)
    count += 1
    sum_x += x
    sum_y += y
    sum_xx += x * x
    sum_xy += x * y
  }

  if count < min_rings_in_trend { return none }
  (sum_y * sum_xx - sum_x * sum_xy) / (F64(count) * sum_xx - sum_x * sum_x)
}

fn index_at(logs: [F64?], at: Size) -> Index { (try logs[at]) - (try trend(logs, at)) }

fn unlimited_indexes(series: [Ring]) -> List<Index> {
  // Each usable ring gets an index, from its own width and the line through the 11 years around it.
  claim result.size == series.size
  claim every at, index in result { (index is not none) == is_usable(series, at) }
  claim every at, index in result {
    if index is some(value) { is_index_of(series, at, value) }
  }

  logs = series.map(log_width)
  List.filled_by(logs.size, at => index_at(logs, at))
}

// How far from 0 an index of this series may be. It's none if no ring is usable.
fn limit_of(indexes: [Index]) -> F64? {
  claim (result is none) == every index in indexes { index is none }

  sizes = indexes.filter_map(index => index?.abs()).sorted()
  if sizes.is_empty() { return none }
  median = (sizes[(sizes.size - 1) / 2] + sizes[sizes.size / 2]) / 2.0
  limit_in_medians * median
}

// Without a limit, one extreme ring would outweigh all the others, and would match any extreme
// year.
pub fn detrend(series: [Ring]) -> List<Index> {
  // Every ring keeps its year, and no value is made up for one that wasn't measured.
  claim result.size == series.size
  claim every at, ring in series {
    if ring is none { result[at] is none }
  }

  // Each usable ring gets an index, which only differs from its own if that's beyond the limit.
  claim every at, index in result { (index is not none) == is_usable(series, at) }
  claim every at, index in result {
    unlimited = unlimited_indexes(series)
    if index is some(value) {
      unlimited[at] is some(own)
        and limit_of(unlimited) is some(limit)
        and is_limited(value, own, limit)
    }
  }

  indexes = unlimited_indexes(series)
  limit = limit_of(indexes) else return indexes
  indexes.map(index => index?.clamp(-limit, limit))
}

// ## What the claims mean
// These spell out the method's numbers, so that they check the constants above.

spec fn has_growth(series: [Ring], at: Int) -> Bool {
  series.get(at) is some(some(width)) and width > 0.0
}

spec fn is_usable(series: [Ring], at: Int) -> Bool {
  has_growth(series, at) and range_list(at - 5, at + 6).count(near => has_growth(series, near)) >= 3
}

spec fn is_index_of(series: [Ring], at: Int, value: F64) -> Bool {
  near = points(series.map(log_width), at, at + 6)
  series.get(at) is some(some(width)) and identical(value, width.ln() - near.height_at_center())
}

spec fn is_limited(value: F64, own: F64, limit: F64) -> Bool {
  (if own.abs() <= limit { value == own })
    and (if own > limit >= 0.0 { value == limit })
    and (if own < -limit <= 0.0 { value == -limit })
}

// The totals that fix a least-squares line, where x is a ring's distance in years from the line's
// center, and y is its log width.
spec data Points { count: Int = 0, x: F64 = 0.0, y: F64 = 0.0, xx: F64 = 0.0, xy: F64 = 0.0 }

// Adds up the rings with growth, from five years before `center` until just before `end`.
spec fn points(logs: [F64?], center: Int, end: Int) -> Points {
  require end <= center + 6
  decreases end - center + 5
  claim result.count == range_list(center - 5, end).count(near => logs.get(near) is some(some(_)))

  if end <= center - 5 { return Points {} }
  before = points(logs, center, end - 1)
  some(some(y)) = logs.get(end - 1) else return before
  x = F64(end - 1 - center)
  Points {
    count: before.count + 1,
    x: before.x + x,
    y: before.y + y,
    xx: before.xx + x * x,
    xy: before.xy + x * y,
  }
}

spec fn Points.height_at_center(self) -> F64 {
  (@y * @xx - @x * @xy) / (F64(@count) * @xx - @x * @x)
}
