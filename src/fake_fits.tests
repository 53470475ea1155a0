// Fits and comparisons for tests, which have chosen t-values and no rings behind them.
import ./references { Comparison }
import ./sliding { Fit, Score }

pub fn fits_with(t_values: [Score], rings: Size = 50) -> List<Fit?> {
  t_values.map(t => some(Fit { rings, t }))
}

// A reference with these t-values for 1500 and the years after it. Each letter names a tree, and
// references with the same letters have the same widths.
pub fn fitting(trees: Str, t_values: [Score], rings: Size = 50) -> Comparison {
  Comparison {
    id: trees,
    trees: trees.char_list().map(letter => "{letter}"),
    widths: trees.bytes.map(letter => some(u64(letter))),
    first_year: 1500,
    indexes: [],
    fits: fits_with(t_values, rings),
  }
}
