// Slides a sample along one reference, and scores how well they fit at each position.
import ./growth { Index }

// Student's t, or a mean of several. It's rounded once, so that decisions are made on exactly the
// figures that the report shows.
pub type Score = Decimal(2)

// A perfect correlation has an infinite t, so it's given this one.
const max_t: Score = 99.99

// Indexes that vary less than this are rounding errors, and not growth.
const min_variance = 1e-12

pub type MinOverlap = Int where it >= 3, "must be at least 3, since t needs that many rings"

// `rings` counts the years in which both series have an index.
pub data Fit { rings: Size, t: Score }

pub fn Fit.is_perfect(self) -> Bool { @t >= max_t }

// The running totals that a correlation needs.
type Sums { x: F64 = 0.0, y: F64 = 0.0, xx: F64 = 0.0, yy: F64 = 0.0, xy: F64 = 0.0 }

fn Sums.add(edit self, x: F64, y: F64) {
  @x += x
  @y += y
  @xx += x * x
  @yy += y * y
  @xy += x * y
}

// Returns t = r √(n - 2) / √(1 - r²), rounded down, where r is Pearson's correlation. A series with
// no pattern is no evidence either way, so it gets 0.
fn Sums.t_value(self, count: Size) -> Score {
  n = F64(count)
  variance_x = (@xx - @x * @x / n) / n
  variance_y = (@yy - @y * @y / n) / n
  if variance_x < min_variance or variance_y < min_variance { return 0 }

  r = (@xy - @x * @y / n) / n / (variance_x * variance_y).sqrt()
  t = r * ((n - 2.0) / max(1.0 - r * r, F64.epsilon())).sqrt()
  limit = F64(max_t)
  Score.units((t.clamp(-limit, limit) * 100.0).floor().to_int() else panic("indexes are finite"))
}

// Scores the position where the sample's first ring lies on the reference's ring `shift`. That's
// negative if the sample begins before the reference does.
fn fit_at(sample: [Index], reference: [Index], shift: Int, min_overlap: MinOverlap) -> Fit? {
  claim (result is not none) == (shared_rings(sample, reference, shift, sample.size) >= min_overlap)
  claim if result is some(fit) {
    fit.rings == shared_rings(sample, reference, shift, sample.size)
      and is_t_of_shared(sample, reference, shift, fit)
  }

  var sums = Sums {}, rings: Size = 0
  for at, index in sample {
    invariant identical(sums, shared_sums(sample, reference, shift, at))

    if index is some(x) and reference.get(at + shift) is some(some(y)) {
      sums.add(x, y)
      rings += 1
    }
  }

  if rings < min_overlap { return none }
  Fit { rings, t: sums.t_value(rings) }
}

// Returns a fit for each position at which the two series touch, or none where too few rings are
// shared. Item n has the sample's outermost ring n years after the reference's first.
pub fn slide(sample: [Index], reference: [Index], min_overlap: MinOverlap) -> List<Fit?> {
  claim result.size == max(sample.size + reference.size - 1, 0)
  claim every outermost, found in result {
    shift = outermost - (sample.size - 1)
    shared = shared_rings(sample, reference, shift, sample.size)
    if found is some(fit) {
      fit.rings == shared >= min_overlap and is_t_of_shared(sample, reference, shift, fit)
    } else {
      shared < min_overlap
    }
  }

  List.filled_by(max(sample.size + reference.size - 1, 0), outermost => {
    fit_at(sample, reference, outermost - (sample.size - 1), min_overlap)
  })
}

// ## A sample in two parts

// How a sample lies on a reference once it's cut in two. Ring `at` lies on the reference's ring
// `at + inner_shift` before the cut, and on `at + outer_shift` after it. The first `skipped` rings
// after the cut are left out.
pub data Split { inner_shift: Int, outer_shift: Int, skipped: Size }

// The shared rings on one side of a cut.
type Part { rings: Size = 0, sums: Sums = Sums {} }

fn Part.add(edit self, index: Index, reference: [Index], position: Int) {
  if index is some(x) and reference.get(position) is some(some(y)) {
    @sums.add(x, y)
    @rings += 1
  }
}

fn joined_fit(inner: Part, outer: Part, min_overlap: MinOverlap) -> Fit? {
  rings = inner.rings + outer.rings
  if rings < min_overlap { return none }
  sums = Sums {
    x: inner.sums.x + outer.sums.x,
    y: inner.sums.y + outer.sums.y,
    xx: inner.sums.xx + outer.sums.xx,
    yy: inner.sums.yy + outer.sums.yy,
    xy: inner.sums.xy + outer.sums.xy,
  }

  Fit { rings, t: sums.t_value(rings) }
}

// Item n has the sample's rings from n on. They're added up from the outside, since taking the
// inner ones away from a total would leave rounding errors that look like a pattern.
fn outer_parts(sample: [Index], reference: [Index], shift: Int) -> List<Part> {
  claim result.size == sample.size + 1
  claim every from, part in result { is_outer_part(sample, reference, shift, from, part) }

  var parts = List.filled(sample.size + 1, Part {}), part = Part {}
  for at in reverse 0..sample.size {
    invariant parts.size == sample.size + 1 and is_outer_part(sample, reference, shift, at, part)

    part.add(sample[at], reference, at + shift)
    parts[at] = part
  }

  parts
}

// Returns the whole sample's fit for each place where it can be cut, or none where too few rings
// are shared. Item n has n rings before the cut. Running totals make this as quick as a few fits.
pub fn split_fits(
  sample: [Index],
  reference: [Index],
  split: Split,
  min_overlap: MinOverlap,
) -> List<Fit?> {
  claim result.size == max(sample.size - split.skipped + 1, 0)
  claim every cut, fit in result {
    fit == split_fit(
      sample,
      reference,
      cut,
      split.inner_shift,
      cut + split.skipped,
      split.outer_shift,
      min_overlap,
    )
  }

  outer = outer_parts(sample, reference, split.outer_shift)
  var fits = List<Fit?>(), inner = Part {}
  for cut in 0..outer.size - split.skipped {
    invariant inner.rings == shared_rings(sample, reference, split.inner_shift, cut - 1)
    invariant identical(inner.sums, shared_sums(sample, reference, split.inner_shift, cut - 1))

    if cut > 0 {
      inner.add(sample[cut - 1], reference, cut - 1 + split.inner_shift)
    }

    fits.push(joined_fit(inner, outer[cut + split.skipped], min_overlap))
  }

  fits
}

// ## What the claims mean

// Whether the sample's ring `at` and the reference's ring `at + shift` both have an index.
spec fn is_shared(sample: [Index], reference: [Index], shift: Int, at: Int) -> Bool {
  0 <= at < sample.size
    and 0 <= at + shift < reference.size
    and sample[at] is not none
    and reference[at + shift] is not none
}

// How many of the sample's first `size` rings are shared with the reference.
pub spec fn shared_rings(sample: [Index], reference: [Index], shift: Int, size: Int) -> Int {
  claim if size + shift <= 0 or shift >= reference.size { result == 0 }

  if size <= 0 { return 0 }
  before = shared_rings(sample, reference, shift, size - 1)
  if is_shared(sample, reference, shift, size - 1) { before + 1 } else { before }
}

// The totals of just the pairs that `shared_rings` counts. This doesn't call Sums.add, so that it
// checks it.
spec fn shared_sums(sample: [Index], reference: [Index], shift: Int, size: Int) -> Sums {
  if size <= 0 { return Sums { x: 0.0, y: 0.0, xx: 0.0, yy: 0.0, xy: 0.0 } }
  before = shared_sums(sample, reference, shift, size - 1)
  if not is_shared(sample, reference, shift, size - 1) { return before }
  x = sample[size - 1] else 0.0
  y = reference[size - 1 + shift] else 0.0
  Sums {
    x: before.x + x,
    y: before.y + y,
    xx: before.xx + x * x,
    yy: before.yy + y * y,
    xy: before.xy + x * y,
  }
}

// Whether this is the t of all the shared rings, and of no others.
pub spec fn is_t_of_shared(sample: [Index], reference: [Index], shift: Int, fit: Fit) -> Bool {
  fit.t == shared_sums(sample, reference, shift, sample.size).t_value(fit.rings)
}

// How many of the sample's rings from `from` on are shared with the reference.
spec fn outer_rings(sample: [Index], reference: [Index], shift: Int, from: Int) -> Int {
  shared_rings(sample, reference, shift, sample.size) - shared_rings(sample, reference, shift, from)
}

// The totals of just those pairs.
spec fn outer_sums(sample: [Index], reference: [Index], shift: Int, from: Int) -> Sums {
  decreases sample.size - from

  if from >= sample.size { return Sums { x: 0.0, y: 0.0, xx: 0.0, yy: 0.0, xy: 0.0 } }
  after = outer_sums(sample, reference, shift, from + 1)
  if not is_shared(sample, reference, shift, from) { return after }
  x = sample[from] else 0.0
  y = reference[from + shift] else 0.0
  Sums {
    x: after.x + x,
    y: after.y + y,
    xx: after.xx + x * x,
    yy: after.yy + y * y,
    xy: after.xy + x * y,
  }
}

spec fn is_outer_part(
  sample: [Index],
  reference: [Index],
  shift: Int,
  from: Int,
  part: Part,
) -> Bool {
  part.rings == outer_rings(sample, reference, shift, from)
    and identical(part.sums, outer_sums(sample, reference, shift, from))
}

// The fit of the sample's first `cut` rings at one shift, together with those from `from` on at
// another.
pub spec fn split_fit(
  sample: [Index],
  reference: [Index],
  cut: Int,
  inner_shift: Int,
  from: Int,
  outer_shift: Int,
  min_overlap: Int,
) -> Fit? {
  shared = shared_rings(sample, reference, inner_shift, cut)
    + outer_rings(sample, reference, outer_shift, from)
  if shared < min_overlap { return none }
  rings = try Size.of(shared)
  inner = shared_sums(sample, reference, inner_shift, cut)
  outer = outer_sums(sample, reference, outer_shift, from)
  sums = Sums {
    x: inner.x + outer.x,
    y: inner.y + outer.y,
    xx: inner.xx + outer.xx,
    yy: inner.yy + outer.yy,
    xy: inner.xy + outer.xy,
  }

  Fit { rings, t: sums.t_value(rings) }
}
