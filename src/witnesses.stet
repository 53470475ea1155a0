// Groups references into witnesses. Two references that share a tree would agree with each other
// about a wrong date as readily as about a right one, so they get one voice between them. One that
// has the sample's own tree would agree with it about a wrong date too, so it gets no voice. That
// tree is known by a perfect match, which is a reference whose t reaches 99.99 in some year.
import ./references { Comparison, WidthsKey }

// The number only tells witnesses apart.
pub type Witness = Size

// The witness that a reference is in, or else why it isn't used.
pub type Role =
  | in_witness(Witness)
  | own_tree      // it's a perfect match, or shares a tree with one
  | shared_trees  // it shares trees with several witnesses

pub fn Role.witness(self) -> Witness? {
  if self is :in_witness(witness) { witness } else { none }
}

// Takes the references nearest first, and returns each one's role. Copies of a series count as
// having all of one another's trees, so they fare alike, and are grouped as one in the nearest's
// turn.
pub fn assign(comparisons: [Comparison]) -> List<Role> {
  claim result.size == comparisons.size
  claim every at, comparison in comparisons {
    pools = pools_of_other_trees(comparisons)
    if is_own_tree(comparisons, comparison) {
      result[at] is :own_tree
    } else {
      result[at] is not :own_tree
        and pools.position(comparison.widths) is some(pool)
        and result[at].witness() == group(pools.values())[pool]
    }
  }

  // No two witnesses have a tree in common, or references with the same widths.
  claim every a, first in comparisons {
    every b, second in comparisons {
      if first.widths == second.widths or share_a_tree(first.trees, second.trees) {
        result[a] is not :in_witness(_) or result[b] is not :in_witness(_) or result[a] == result[b]
      }
    }
  }

  // Neither a perfect match nor a reference that shares its tree is in a witness.
  claim every perfect in comparisons {
    every at, other in comparisons {
      if matches_perfectly(perfect)
          and (other.widths == perfect.widths or share_a_tree(other.trees, perfect.trees)) {
        result[at] is :own_tree
      }
    }
  }

  pools = pools_of_other_trees(comparisons)
  witnesses = group(pools.values())
  comparisons.map(comparison => {
    pool = pools.position(comparison.widths) else return Role.own_tree
    if witnesses[pool] is some(witness) { :in_witness(witness) } else { :shared_trees }
  })
}

// Returns the trees of each series that isn't a perfect match, and shares no tree with one.
fn pools_of_other_trees(comparisons: [Comparison]) -> Map<WidthsKey, Set<Text>> {
  claim every widths, pool in result { identical(pool_trees(comparisons).get(widths), some(pool)) }
  claim every comparison in comparisons {
    result.has(comparison.widths) != is_own_tree(comparisons, comparison)
  }

  var pools = pool_trees(comparisons)
  var perfect_series = Set<WidthsKey>(), own_trees = Set<Text>()
  for at, comparison in comparisons {
    invariant every widths: WidthsKey {
      perfect_series.has(widths) == any perfect in comparisons[..at] {
        matches_perfectly(perfect) and perfect.widths == widths
      }
    }

    invariant every tree: Text {
      own_trees.has(tree) == any perfect in comparisons[..at] {
        matches_perfectly(perfect) and counts_as_having(comparisons, perfect, tree)
      }
    }

    if is_perfect_match(comparison) {
      perfect_series.add(comparison.widths)
      own_trees.add_all(pools[comparison.widths])
    }
  }

  prove every comparison in comparisons {
    pools[comparison.widths].has_any(own_trees)
      == any tree in own_trees { counts_as_having(comparisons, comparison, tree) }
  }

  prove every comparison in comparisons {
    (perfect_series.has(comparison.widths) or pools[comparison.widths].has_any(own_trees))
      == is_own_tree(comparisons, comparison)
  }

  pools.retain((widths, trees) => not perfect_series.has(widths) and not trees.has_any(own_trees))
  pools
}

fn is_perfect_match(comparison: Comparison) -> Bool {
  comparison.fits.any(found => found is some(fit) and fit.is_perfect())
}

// Returns the trees of each different series, from all the references that have its widths.
fn pool_trees(comparisons: [Comparison]) -> Map<WidthsKey, Set<Text>> {
  claim every comparison in comparisons {
    result.get(comparison.widths) is some(pool)
      and every tree in comparison.trees { pool.has(tree) }
  }

  claim every widths, pool in result {
    every tree in pool {
      any comparison in comparisons { comparison.widths == widths and comparison.trees.has(tree) }
    }
  }

  var pools = Map<WidthsKey, Set<Text>>()
  for comparison in comparisons {
    pools.get_or_insert(comparison.widths, Set()).extend(comparison.trees)
  }

  pools
}

// Takes the trees of each series, and returns each one's witness, or none if it shares trees with
// several. A witness is named by the position of the series that started it. Those with the fewest
// trees go first, so that sites are witnesses before a master chronology that was built from them
// could join them into one.
fn group(pools: [Set<Text>]) -> List<Witness?> {
  claim result.size == pools.size
  claim every at in 0..pools.size { is_placed_rightly(pools, result, at) }
  claim every a in 0..pools.size {
    every b in 0..pools.size {
      if overlap(pools[a], pools[b]) {
        result[a] is none or result[b] is none or result[a] == result[b]
      }
    }
  }

  var witnesses = List<Witness?>.filled(pools.size, none), witness_with = Map<Text, Witness>()
  order = fewest_trees_first(pools)
  for turn, at in order {
    invariant witnesses.size == pools.size
    invariant every later in turn..order.size { witnesses[order[later]] is none }
    invariant has_just_their_trees(witness_with, pools, witnesses)
    invariant every done in 0..turn { is_placed_rightly(pools, witnesses, order[done]) }

    spec before = witnesses
    prove witnesses[at] is none
    prove every other in 0..pools.size {
      if witnesses[other] is not none { goes_before(pools, other, at) }
    }

    met = witnesses_with_any(pools[at], witness_with)
    proof shared_trees_lead_to_those_met(pools, witnesses, witness_with, at, met)
    witness = met.first() else at
    if met.any(other => other != witness) {
      prove is_placed_rightly(pools, witnesses, at)
      continue
    }

    witnesses[at] = witness
    bring_trees(edit witness_with, pools[at], witness)
    prove is_placed_rightly(pools, witnesses, at)
    prove every done in 0..turn { is_placed_rightly(pools, witnesses, order[done]) } by {
      later_turn_changes_nothing(pools, before, witnesses, order[done], at)
    }
  }

  witnesses
}

// Returns the positions of the series. The sort is stable, so a tie goes to the nearest.
fn fewest_trees_first(pools: [Set<Text>]) -> List<Size> {
  claim every at in result { at < pools.size }
  claim every at in 0..pools.size { result.has(at) }
  claim every b in 0..result.size {
    every a in 0..b { goes_before(pools, result[a], result[b]) }
  }

  List.filled_by(pools.size, at => Size(at)).sorted_by(at => pools[at].size)
}

// Returns the witness of each of these trees that's in one.
fn witnesses_with_any(trees: Set<Text>, witness_with: Map<Text, Witness>) -> List<Witness> {
  claim are_witnesses_of(result, trees, witness_with)

  trees.filter_map(tree => witness_with.get(tree))
}

fn bring_trees(edit witness_with: Map<Text, Witness>, trees: Set<Text>, witness: Witness) {
  claim every tree: Text {
    witness_with.get(tree)
      == if trees.has(tree) { some(witness) } else { (old witness_with).get(tree) }
  }

  for tree in trees { witness_with[tree] = witness }
}

// ## What the claims mean

pub spec fn share_a_tree(first: [Text], second: [Text]) -> Bool {
  any tree in first { second.has(tree) }
}

// This spells out the number, so that it checks the code's.
spec fn matches_perfectly(comparison: Comparison) -> Bool {
  any found in comparison.fits { found is some(fit) and fit.t >= 99.99 }
}

// Whether the reference, or one with the same widths, names this tree.
spec fn counts_as_having(comparisons: [Comparison], comparison: Comparison, tree: Text) -> Bool {
  any other in comparisons { other.widths == comparison.widths and other.trees.has(tree) }
}

spec fn is_own_tree(comparisons: [Comparison], comparison: Comparison) -> Bool {
  any perfect in comparisons {
    matches_perfectly(perfect)
      and (perfect.widths == comparison.widths or any tree: Text {
        counts_as_having(comparisons, perfect, tree)
          and counts_as_having(comparisons, comparison, tree)
      })
  }
}

spec fn overlap(first: Set<Text>, second: Set<Text>) -> Bool {
  any tree in first { second.has(tree) }
}

spec fn goes_before(pools: [Set<Text>], a: Int, b: Int) -> Bool {
  0 <= a < pools.size
    and 0 <= b < pools.size
    and (pools[a].size < pools[b].size or (pools[a].size == pools[b].size and a < b))
}

// Whether the series at `other` was already in a witness when this one's turn came, and shares a
// tree with it.
spec fn meets(pools: [Set<Text>], witnesses: [Witness?], at: Int, other: Int) -> Bool {
  goes_before(pools, other, at)
    and witnesses.get(other) is some(some(_))
    and overlap(pools[at], pools[other])
}

// A series starts a witness if it meets none, joins one if it meets just that, and is otherwise
// unused.
spec fn is_placed_rightly(pools: [Set<Text>], witnesses: [Witness?], at: Int) -> Bool {
  if witnesses.get(at) is some(some(witness)) {
    (every other in 0..witnesses.size {
      if meets(pools, witnesses, at, other) { witnesses[other] == witness }
    }) and (witness == at or any other in 0..witnesses.size { meets(pools, witnesses, at, other) })
  } else {
    any a in 0..witnesses.size {
      any b in 0..witnesses.size {
        meets(pools, witnesses, at, a)
          and meets(pools, witnesses, at, b)
          and witnesses[a] != witnesses[b]
      }
    }
  }
}

// Whether the map has the trees of the used series and no others, each with its series' witness.
spec fn has_just_their_trees(
  witness_with: Map<Text, Witness>,
  pools: [Set<Text>],
  witnesses: [Witness?],
) -> Bool {
  witnesses.size == pools.size
    and (every at in 0..pools.size {
      witnesses[at] is none or every tree in pools[at] { witness_with.get(tree) == witnesses[at] }
    })
    and every tree, _ in witness_with {
      any at in 0..pools.size { witnesses[at] is not none and pools[at].has(tree) }
    }
}

spec fn are_witnesses_of(
  met: [Witness],
  trees: Set<Text>,
  witness_with: Map<Text, Witness>,
) -> Bool {
  (every tree in trees {
    if witness_with.get(tree) is some(witness) { met.has(witness) }
  })
    and every witness in met {
      any tree in trees { witness_with.get(tree) == witness }
    }
}

proof fn shared_trees_lead_to_those_met(
  pools: [Set<Text>],
  witnesses: [Witness?],
  witness_with: Map<Text, Witness>,
  at: Size,
  met: [Witness],
) {
  require at < pools.size, has_just_their_trees(witness_with, pools, witnesses)
  require are_witnesses_of(met, pools[at], witness_with)
  require every other in 0..pools.size {
    if witnesses[other] is not none { goes_before(pools, other, at) }
  }

  claim every other in 0..pools.size {
    if meets(pools, witnesses, at, other) { witnesses[other] is some(witness) and met.has(witness) }
  }

  claim every witness in met {
    any other in 0..pools.size {
      meets(pools, witnesses, at, other) and witnesses[other] == witness
    }
  }
}

proof fn later_turn_changes_nothing(
  pools: [Set<Text>],
  before: [Witness?],
  after: [Witness?],
  done: Int,
  at: Int,
) {
  require before.size == after.size == pools.size, goes_before(pools, done, at)
  require every other in 0..pools.size { other == at or before[other] == after[other] }
  require is_placed_rightly(pools, before, done)
  claim is_placed_rightly(pools, after, done)
}
