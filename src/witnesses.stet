// Groups references into witnesses. Two references that share a tree would agree with each other
// about a wrong date as readily as about a right one, so they get one voice between them.
import ./references { Comparison, WidthsKey }

pub spec fn share_a_tree(first: [Text], second: [Text]) -> Bool {
  any tree in first { second.has(tree) }
}

// Returns each reference's witness. Copies of a series count as having all of one another's trees,
// so they're grouped as one.
pub fn assign(comparisons: [Comparison]) -> List<Size> {
  claim result.size == comparisons.size
  claim every a, first in comparisons {
    every b, second in comparisons {
      if first.widths == second.widths or share_a_tree(first.trees, second.trees) {
        result[a] == result[b]
      }
    }
  }

  pools = pool_trees(comparisons)
  witnesses = group(pools.values())
  comparisons.map(comparison => {
    witnesses[pools.position(comparison.widths) else panic("every series has a pool")]
  })
}

// Returns the trees of each different series, from all the references that have its widths.
fn pool_trees(comparisons: [Comparison]) -> Map<WidthsKey, List<Text>> {
  claim every comparison in comparisons {
    result.get(comparison.widths) is some(pool)
      and every tree in comparison.trees { pool.has(tree) }
  }

  var pools = Map<WidthsKey, List<Text>>()
  for comparison in comparisons {
    pools.get_or_insert(comparison.widths, []).extend(comparison.trees)
  }

  pools
}

// Moves every reference in the witness `absorbed` to the witness `kept`.
fn merge(edit witnesses: List<Size>, absorbed: Size, kept: Size) {
  claim witnesses.size == (old witnesses).size
  claim every at, witness in old witnesses {
    witnesses[at] == if witness == absorbed { kept } else { witness }
  }

  for edit witness in witnesses {
    if witness == absorbed { witness = kept }
  }
}

// Takes the trees of each series, and returns each one's witness, which is named by the position of
// its first series. Series that are linked through others are one witness too.
fn group(trees: [List<Text>]) -> List<Size> {
  claim result.size == trees.size
  claim every a in 0..trees.size {
    every b in 0..trees.size {
      if share_a_tree(trees[a], trees[b]) { result[a] == result[b] }
    }
  }

  // References stay apart if there's any way to divide them all that parts no tree.
  claim every sides: List<Bool> {
    if parts_no_tree(sides, trees) { parts_no_witness(sides, result) }
  }

  var witnesses = List.filled_by(trees.size, at => Size(at))
  var first_user = Map<Text, Size>()
  for at, own_trees in trees {
    for position, tree in own_trees {
      // Two references that share a tree are both joined to its first user, and so to each other.
      invariant every done in 0..at { is_joined(trees[done], done, first_user, witnesses) }
      invariant is_joined(own_trees[..position], at, first_user, witnesses)

      // Only references that share a tree are merged.
      invariant every tree_name, user in first_user {
        user < trees.size and trees[user].has(tree_name)
      }

      // So no merge crosses a line that parts no tree.
      invariant every sides: List<Bool> {
        if parts_no_tree(sides, trees) { parts_no_witness(sides, witnesses) }
      }

      ours = witnesses[at]
      theirs = witnesses[first_user.get_or_insert(tree, at)]
      if ours != theirs { merge(edit witnesses, max(ours, theirs), min(ours, theirs)) }
    }
  }

  witnesses
}

// Whether a reference is in the same witness as the first user of each of these trees.
spec fn is_joined(trees: [Text], at: Int, first_user: Map<Text, Size>, witnesses: [Size]) -> Bool {
  every tree in trees {
    first_user.get(tree) is some(user) and witnesses.get(user) == witnesses.get(at)
  }
}

// `sides` puts each reference on one side or the other of a dividing line.
spec fn parts_no_tree(sides: [Bool], trees: [List<Text>]) -> Bool {
  every a in 0..trees.size {
    every b in 0..trees.size {
      if share_a_tree(trees[a], trees[b]) { sides.get(a) == sides.get(b) }
    }
  }
}

spec fn parts_no_witness(sides: [Bool], witnesses: [Size]) -> Bool {
  every a in 0..witnesses.size {
    every b in 0..witnesses.size {
      if witnesses[a] == witnesses[b] { sides.get(a) == sides.get(b) }
    }
  }
}
