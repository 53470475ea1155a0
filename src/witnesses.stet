// Groups references into witnesses. Two references that share a tree would agree with each other
// about a wrong date as readily as about a right one, so they get one voice between them.
import ./references { Comparison, WidthsKey }

// The witness that a reference is in, or none if it isn't used. The number only tells witnesses
// apart.
pub type Witness = Size?

pub spec fn share_a_tree(first: [Text], second: [Text]) -> Bool {
  any tree in first { second.has(tree) }
}

// Takes the references nearest first, and returns each one's witness. Copies of a series count as
// having all of one another's trees, so they fare alike, and are grouped as one in the nearest's
// turn.
pub fn assign(comparisons: [Comparison]) -> List<Witness> {
  claim result.size == comparisons.size
  claim every at, comparison in comparisons {
    pools = pool_trees(comparisons)
    pools.position(comparison.widths) is some(pool) and result[at] == group(pools.values())[pool]
  }

  // No two witnesses have a tree in common, or references with the same widths.
  claim every a, first in comparisons {
    every b, second in comparisons {
      if first.widths == second.widths or share_a_tree(first.trees, second.trees) {
        result[a] is none or result[b] is none or result[a] == result[b]
      }
    }
  }

  pools = pool_trees(comparisons)
  witnesses = group(pools.values())
  comparisons.map(comparison => {
    witnesses[pools.position(comparison.widths) else panic("every series has a pool")]
  })
}

// Returns the trees of each different series, from all the references that have its widths.
fn pool_trees(comparisons: [Comparison]) -> Map<WidthsKey, Set<Text>> {
  claim every comparison in comparisons {
    result.get(comparison.widths) is some(pool)
      and every tree in comparison.trees { pool.has(tree) }
  }

  claim every widths, pool in result {
    every tree in pool {
      any comparison in comparisons { comparison.widths == widths and comparison.trees.has(tree) }
    }
  }

  var pools = Map<WidthsKey, Set<Text>>()
  for comparison in comparisons {
    pools.get_or_insert(comparison.widths, Set()).extend(comparison.trees)
  }

  pools
}

// Takes the trees of each series, and returns each one's witness, which is named by the position of
// the series that started it. Those with the fewest trees go first, so that sites are witnesses
// before a master chronology that was built from them could join them into one.
fn group(pools: [Set<Text>]) -> List<Witness> {
  claim result.size == pools.size
  claim every at in 0..pools.size { is_placed_rightly(pools, result, at) }
  claim every a in 0..pools.size {
    every b in 0..pools.size {
      if overlap(pools[a], pools[b]) {
        result[a] is none or result[b] is none or result[a] == result[b]
      }
    }
  }

  var witnesses = List<Witness>.filled(pools.size, none), witness_with = Map<Text, Size>()
  for at in List.filled_by(pools.size, at => Size(at)).sorted_by(at => pools[at].size) {
    met = pools[at].filter_map(tree => witness_with.get(tree))
    witness = met.first() else at
    if met.any(other => other != witness) { continue }

    witnesses[at] = witness
    for tree in pools[at] { witness_with[tree] = witness }
  }

  witnesses
}

// ## What the claims mean

spec fn overlap(first: Set<Text>, second: Set<Text>) -> Bool {
  any tree in first { second.has(tree) }
}

spec fn goes_before(pools: [Set<Text>], a: Int, b: Int) -> Bool {
  0 <= a < pools.size
    and 0 <= b < pools.size
    and (pools[a].size < pools[b].size or (pools[a].size == pools[b].size and a < b))
}

// Whether the series at `other` was already in a witness when this one's turn came, and shares a
// tree with it.
spec fn meets(pools: [Set<Text>], witnesses: [Witness], at: Int, other: Int) -> Bool {
  goes_before(pools, other, at)
    and witnesses.get(other) is some(some(_))
    and overlap(pools[at], pools[other])
}

// A series starts a witness if it meets none, joins one if it meets just that, and is otherwise
// unused.
spec fn is_placed_rightly(pools: [Set<Text>], witnesses: [Witness], at: Int) -> Bool {
  if witnesses.get(at) is some(some(witness)) {
    (every other in 0..witnesses.size {
      if meets(pools, witnesses, at, other) { witnesses[other] == witness }
    }) and (witness == at or any other in 0..witnesses.size { meets(pools, witnesses, at, other) })
  } else {
    any a in 0..witnesses.size {
      any b in 0..witnesses.size {
        meets(pools, witnesses, at, a)
          and meets(pools, witnesses, at, b)
          and witnesses[a] != witnesses[b]
      }
    }
  }
}
