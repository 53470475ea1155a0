// Fits, comparisons and roles for tests, which are made to order and have no rings behind them.
import ./references { Comparison }
import ./sliding { Fit, Score }
import ./witnesses { Role, Witness }

pub fn fits_with(t_values: [Score], rings: Size = 50) -> List<Fit?> {
  t_values.map(t => some(Fit { rings, t }))
}

// A reference with these t-values for 1500 and the years after it. Each letter names a tree, and
// references with the same letters have the same widths.
pub fn fitting(trees: Str, t_values: [Score], rings: Size = 50) -> Comparison {
  Comparison {
    id: trees,
    trees: trees.char_list().map(letter => "{letter}"),
    widths: trees.bytes.map(letter => some(u64(letter))),
    first_year: 1500,
    indexes: [],
    fits: fits_with(t_values, rings),
  }
}

// Puts each reference in the witness with this number.
pub fn in_witnesses(numbers: [Witness]) -> List<Role> {
  numbers.map(number => Role.in_witness(number))
}
