import random

test "the textbook example has r = 0.8, so t = 2.309" {
  fits = slide([1.0, 2.0, 3.0, 4.0, 5.0], [2.0, 1.0, 4.0, 3.0, 5.0], 5)
  expect fits == [none, none, none, none, Fit { rings: 5, t: 2.30 }, none, none, none, none]
}

test "a gap in either series drops one pair, and the later rings stay in line" {
  sample: [Index] = [1.0, none, 2.0, 9.0, 3.0, 4.0, 5.0]
  reference: [Index] = [2.0, 7.0, 1.0, none, 4.0, 3.0, 5.0]
  expect slide(sample, reference, 5)[6] == Fit { rings: 5, t: 2.30 }
  expect slide(sample, reference, 6).all(fit => fit is none)
}

test "a sample may overhang either end of a reference" {
  sample: [Index] = [1.0, 3.0, 2.0, 5.0, 4.0, 8.0]
  expect slide(sample, sample[3..], 3)[2] == Fit { rings: 3, t: 99.99 }
  expect slide(sample, sample[..3], 3)[5] == Fit { rings: 3, t: 99.99 }
}

test "opposite patterns score below 0, and no pattern scores 0" {
  expect slide([1.0, 3.0, 2.0], [3.0, 1.0, 2.0], 3)[2] == Fit { rings: 3, t: -99.99 }
  expect slide([1e-16, 3e-16, 2e-16], [1.0, 3.0, 2.0], 3)[2] == Fit { rings: 3, t: 0 }
  expect slide([1.0, 3.0, 2.0], [0.1, 0.1, 0.1], 3)[2] == Fit { rings: 3, t: 0 }
}

test "a faint pattern scores as well as a bold one" {
  faint: [Index] = [1e-5, 2e-5, 3e-5, 4e-5, 5e-5]
  bold: [Index] = [2.0, 1.0, 4.0, 3.0, 5.0]
  expect slide(faint, bold, 5)[4]?.t == 2.30 and slide(bold, faint, 5)[4]?.t == 2.30
}

test "an empty series fits nowhere" {
  expect slide([], [], 3).is_empty()
  expect slide([], [1.0, 2.0, 3.0], 3).all(fit => fit is none)
}

// Gives each index its year, pairs those of the same year, and finds t from the slope of a
// regression, which is another route to the same number.
fn model(sample: [Index], reference: [Index], outermost: Int) -> (Int, F64) {
  var pairs = List<(F64, F64)>()
  for age, ours in sample.reversed() {
    for year, theirs in reference {
      if year == outermost - age and ours is some(x) and theirs is some(y) { pairs.push((x, y)) }
    }
  }

  n = F64(pairs.size)
  mean_x = pairs.sum(((x, _)) => x) / n
  mean_y = pairs.sum(((_, y)) => y) / n
  spread = pairs.sum(((x, _)) => (x - mean_x).powi(2))
  slope = pairs.sum(((x, y)) => (x - mean_x) * (y - mean_y)) / spread
  residue = pairs.sum(((x, y)) => (y - mean_y - slope * (x - mean_x)).powi(2))
  (pairs.size, slope / (residue / (n - 2.0) / spread).sqrt())
}

fn noise_with_gaps(edit rng: random.Rng) -> List<Index> {
  List.filled_by(rng.below(30), _ => if rng.chance(0.2) { none } else { some(rng.normal()) })
}

test "every position matches a plain model" (seed: u64) {
  var rng = random.new(seed)
  sample = noise_with_gaps(edit rng)
  reference = noise_with_gaps(edit rng)
  fits = slide(sample, reference, 6)
  for outermost in -5..70 {
    (rings, t) = model(sample, reference, outermost)
    if fits.get(outermost) is some(some(fit)) {
      expect fit.rings == rings and rings >= 6
      expect -1e-6 < t.clamp(-99.99, 99.99) - F64(fit.t) < 0.01 + 1e-6
    } else {
      expect rings < 6
    }
  }
}

test "a cut in the right place mends a sample that lacks a ring, or has a false one" {
  reference: [Index] = [1.0, 3.0, 2.0, 5.0, 4.0, 8.0, 6.0]
  lacking: [Index] = [1.0, 3.0, 2.0, 4.0, 8.0, 6.0]
  mended = split_fits(lacking, reference, Split { inner_shift: 0, outer_shift: 1, skipped: 0 }, 6)
  expect mended[3] == Fit { rings: 6, t: 99.99 } and mended.count(fit => fit?.t == 99.99) == 1

  doubled: [Index] = [1.0, 3.0, 9.0, 2.0, 5.0, 4.0, 8.0, 6.0]
  split = Split { inner_shift: 0, outer_shift: -1, skipped: 1 }
  expect split_fits(doubled, reference, split, 7)[2] == Fit { rings: 7, t: 99.99 }
  expect split_fits(doubled, reference, split, 8).all(fit => fit is none)
}

test "every cut fits as the sample would if it were written out that way" (seed: u64) {
  var rng = random.new(seed)
  sample = noise_with_gaps(edit rng)
  reference = noise_with_gaps(edit rng)
  (added, skipped, shift) = (rng.below(3), rng.below(3), rng.below(30) - 15)
  split = Split { inner_shift: shift, outer_shift: shift + added - skipped, skipped }
  fits = split_fits(sample, reference, split, 6)
  expect fits.size == max(sample.size - skipped + 1, 0)
  for cut, fit in fits {
    written = sample[..cut] + List<Index>.filled(added, none) + sample[cut + skipped..]
    expect fit == fit_at(written, reference, shift, 6)
  }
}
