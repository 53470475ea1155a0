import ./references { Reference }
import ./rings { Ring }

test "references with no tree in common are separate witnesses" {
  expect group([["a", "b"], ["c"], ["d", "d"]]) == [0, 1, 2]
  expect group([]).is_empty()
}

test "one shared tree is enough to make one witness" {
  expect group([["a", "b"], ["c"], ["d", "b"]]) == [0, 1, 0]
}

test "a composite joins the references that it was built from" {
  expect group([["a"], ["b"], ["c"], ["d"], ["d", "b"], ["a", "d"]]) == [0, 0, 2, 0, 0, 0]
}

type Tree = ash | beech | elm | fir | oak | pine | spruce | yew
type Trees = List<Tree> where it.size <= 3

// Searches outward from one reference, through shared trees, until it finds no more.
fn linked(references: [Trees], start: Int) -> Set<Int> {
  var found = Set.of([start])
  for _ in references {
    for at, trees in references {
      if found.any(other => references[other].any(tree => trees.has(tree))) { found.add(at) }
    }
  }

  found
}

test "a witness has the references that are linked, and no others" (references: List<Trees>) {
  witnesses = group(references.map(trees => trees.map(tree => Text(tree.name))))
  for at, witness in witnesses { expect linked(references, at).keys().min() == witness }
}

fn series(trees: [Text], widths: [Ring], first_year: i32 = 1400) -> Comparison {
  references.compare([], Reference { id: "", trees, first_year, rings: widths }, 50)
}

test "copies of a series are one witness whatever their years, and bring one another's trees" {
  expect assign([
    series(["a"], [1.0, none, 2.0]),
    series(["c"], [3.0]),
    series(["b"], [1.0, none, 2.0], first_year: 900),
    series(["b"], [4.0]),
  ]) == [0, 1, 0, 0]
}

test "a series that differs by one width or one gap isn't a copy" {
  others: List<List<Ring>> = [
    [1.0, none, 2.01],
    [1.0, 0.0, 2.0],
    [1.0, 2.0],
    [1.0, none, 2.0, none],
  ]
  expect assign([series(["a"], [1.0, none, 2.0]), series(["b"], each(others))]) == [0, 1]
}
