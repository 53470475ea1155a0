// Reference series, whose years are known, and how a sample fits one in each calendar year.
import ./growth { Index }
import ./rings { Ring }
import ./sliding { Fit, MinOverlap }

// Years are numbered as astronomers do, so that there's no gap between eras: 0 is 1 BC.
pub data Reference { id: Text, trees: List<Text>, first_year: i32, rings: List<Ring> }

// A series' widths and gaps without their years, in a form that can be a Map's key, as floats
// can't.
pub type WidthsKey = List<u64?>

// JSON can write 0 as -0, which has other bits.
pub fn widths_key(rings: [Ring]) -> WidthsKey { rings.map(ring => ring?.abs().bits()) }

pub proof fn keys_are_equal_just_when_widths_are(first: [Ring], second: [Ring]) {
  claim (widths_key(first) == widths_key(second)) == (first == second)
}

pub data Comparison {
  id: Text,
  trees: List<Text>,
  widths: WidthsKey,
  first_year: i32,
  indexes: List<Index>,
  fits: List<Fit?>,
}

// How well the sample fits if its outermost ring grew in this year. It's none if the overlap would
// be too short.
pub fn Comparison.fit(self, year: Int) -> Fit? {
  if @first_year <= year < @first_year + @fits.size { @fits[year - @first_year] } else { none }
}

pub fn fits_in(comparisons: [Comparison], year: Int) -> List<Fit?> {
  claim result.size == comparisons.size
  claim every at, comparison in comparisons { result[at] == comparison.fit(year) }

  comparisons.map(comparison => comparison.fit(year))
}

pub fn compare(sample: [Index], reference: Reference, min_overlap: MinOverlap) -> Comparison {
  claim result.id == reference.id and result.trees == reference.trees
  claim result.widths == widths_key(reference.rings)
  claim result.first_year == reference.first_year
  claim identical(result.indexes, growth.detrend(reference.rings))

  // If the outermost ring grew in `year`, each ring is paired with the reference's for its own
  // year. The year is scored just when there are enough such pairs, and its t comes from those.
  claim every year: Int {
    innermost_year = year - (sample.size - 1)
    shift = innermost_year - reference.first_year
    indexes = growth.detrend(reference.rings)
    shared = sliding.shared_rings(sample, indexes, shift, sample.size)
    if result.fit(year) is some(fit) {
      fit.rings == shared >= min_overlap and sliding.is_t_of_shared(sample, indexes, shift, fit)
    } else {
      shared < min_overlap
    }
  }

  indexes = growth.detrend(reference.rings)
  fits = sliding.slide(sample, indexes, min_overlap)
  Comparison {
    id: reference.id,
    trees: reference.trees,
    widths: widths_key(reference.rings),
    first_year: reference.first_year,
    indexes,
    fits,
  }
}
