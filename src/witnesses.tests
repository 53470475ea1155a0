test "references with no tree in common are separate witnesses" {
  expect group([["a", "b"], ["c"], ["d", "d"]]) == [0, 1, 2]
  expect group([]).is_empty()
}

test "one shared tree is enough to make one witness" {
  expect group([["a", "b"], ["c"], ["d", "b"]]) == [0, 1, 0]
}

test "a composite joins the references that it was built from" {
  expect group([["a"], ["b"], ["c"], ["d"], ["d", "b"], ["a", "d"]]) == [0, 0, 2, 0, 0, 0]
}

type Tree = ash | beech | elm | fir | oak | pine | spruce | yew
type Trees = List<Tree> where it.size <= 3

// Searches outward from one reference, through shared trees, until it finds no more.
fn linked(references: [Trees], start: Int) -> Set<Int> {
  var found = Set.of([start])
  for _ in references {
    for at, trees in references {
      if found.any(other => references[other].any(tree => trees.has(tree))) { found.add(at) }
    }
  }

  found
}

test "a witness has the references that are linked, and no others" (references: List<Trees>) {
  witnesses = group(references.map(trees => trees.map(tree => Text(tree.name))))
  for at, witness in witnesses { expect linked(references, at).keys().min() == witness }
}
