// Removes slow growth trends, which say how old or crowded a tree was, and leaves the changes from
// year to year, which the weather makes alike across a region.
import ./rings { Ring }

// How much wider than its trend a ring is, as the natural logarithm of their ratio. It's none for a
// year that can't be compared.
pub type Index = F64?

// A ring's trend is fitted to the rings within this many years of it, so to 11 years in all.
const reach = 5

// A line passes through any two points, which would leave nothing to compare.
const min_rings_in_trend = 3

// A width of 0 marks a ring that's absent on the measured radius, and has no logarithm.
fn log_width(ring: Ring) -> F64? {
  width = try ring
  if width > 0.0 { width.ln() } else { none }
}

// Returns the height at `center` of the least-squares line through the nearby rings. Unlike a
// moving average, a line isn't pulled off a steady trend by a gap or by the end of the series.
fn trend(logs: [F64?], center: Size) -> F64? {
  var count = 0, sum_x = 0.0, sum_y = 0.0, sum_xx = 0.0, sum_xy = 0.0
  for at in max(center - reach, 0)..min(center + reach + 1, logs.size) {
    y = logs[at] else continue
    x = F64(at - center)
    count += 1
    sum_x += x
    sum_y += y
    sum_xx += x * x
    sum_xy += x * y
  }

  if count < min_rings_in_trend { return none }
  (sum_y * sum_xx - sum_x * sum_xy) / (F64(count) * sum_xx - sum_x * sum_x)
}

fn index_at(logs: [F64?], at: Size) -> Index { (try logs[at]) - (try trend(logs, at)) }

pub fn detrend(series: [Ring]) -> List<Index> {
  // Every ring keeps its year, and no value is made up for one that wasn't measured.
  claim result.size == series.size
  claim every at, ring in series {
    if ring is none { result[at] is none }
  }

  logs = series.map(log_width)
  List.filled_by(logs.size, at => index_at(logs, at))
}
