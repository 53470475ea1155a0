// A made-up forest for tests, whose trees share each year's weather but age at their own rates.
import random
import ./references { Reference }
import ./rings { Ring, Width }

fn weather(year: Int) -> F64 {
  var rng = random.new(u64(year + 1_000_000))
  rng.normal()
}

// The rings of a tree that grew from the first year through the last. About a third of their
// variance is the tree's own, and comes from the seed.
pub fn tree(seed: u64, first_year: Int, last_year: Int) -> List<Ring> {
  var rng = random.new(seed)
  aging = 0.002 + 0.01 * rng.float()
  List.filled_by(last_year - first_year + 1, age => {
    growth = 0.2 * weather(first_year + age) + 0.14 * rng.normal() - aging * F64(age)
    some(Width(2.0 * growth.exp()))
  })
}

// A reference that's built from one tree of its own.
pub fn site(seed: u64, first_year: i32, last_year: i32) -> Reference {
  rings = tree(seed, first_year, last_year)
  Reference { id: "site-{seed}", trees: ["tree-{seed}"], first_year, rings }
}
