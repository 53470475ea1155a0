import ./fake_fits { fits_with, fitting, in_witnesses }
import ./references { Reference }
import ./rings { Ring }
import ./sliding { Score }

fn grouped(trees: [List<Text>]) -> List<Witness?> { group(trees.map(each => Set.of(each))) }

test "references with no tree in common are separate witnesses" {
  expect grouped([["a", "b"], ["c"], ["d", "d"]]) == [0, 1, 2]
  expect grouped([]).is_empty()
}

test "one shared tree is enough to make one witness" {
  expect grouped([["a", "b"], ["c"], ["d", "b"]]) == [0, 1, 0]
}

test "a composite of several witnesses isn't used, however near it is, and its own trees stay free" {
  expect grouped([["a", "b", "x"], ["a"], ["b"], ["x", "y", "z"]]) == [none, 1, 2, 3]
}

test "a reference that joins a witness brings all its trees" {
  expect grouped([["c", "d", "e"], ["a", "b"], ["b", "c"], ["a"]]) == [3, 3, 3, 3]
}

test "among references with as many different trees, the nearest goes first" {
  expect grouped([["a", "b"], ["b", "c"], ["c", "d"]]) == [0, 0, 0]
  expect grouped([["a", "b", "a"], ["c", "d"], ["b", "c"]]) == [0, 1, none]
}

fn series(trees: [Text], widths: [Ring], first_year: i32 = 1400) -> Comparison {
  references.compare([], Reference { id: "", trees, first_year, rings: widths }, 50)
}

test "copies of a series are one witness whatever their years, and bring one another's trees" {
  expect assign([
    series(["a"], [1.0, none, 2.0]),
    series(["c"], [3.0]),
    series(["b"], [1.0, none, 2.0], first_year: 900),
    series(["b"], [4.0]),
  ]) == in_witnesses([2, 1, 2, 2])
}

test "a series that differs by one width or one gap isn't a copy" {
  others: List<List<Ring>> = [
    [1.0, none, 2.01],
    [1.0, 0.0, 2.0],
    [1.0, 2.0],
    [1.0, none, 2.0, none],
  ]
  expect assign([series(["a"], [1.0, none, 2.0]), series(["b"], each(others))])
    == in_witnesses([0, 1])
}

test "copies take their turn by all the trees that they have between them" {
  sites = [series(["a", "x"], [2.0]), series(["b", "y"], [3.0])]
  copies = [series(["a"], [1.0]), series(["b"], [1.0]), series(["c"], [1.0])]
  expect assign(copies[..] + sites) == List.filled(3, Role.shared_trees) + in_witnesses([1, 2])
}

test "a reference that isn't used has its own reason, and the sample's own tree comes first" {
  sites = [fitting("a", [5]), fitting("b", [5])]
  others = [fitting("ab", [5]), fitting("abs", [5]), fitting("s", [99.99])]
  expect assign(sites[..] + others) == in_witnesses([0, 1]) + [:shared_trees, :own_tree, :own_tree]
}

// With so few widths, trees and years, references often have some in common.
type Measurement = gap | zero | negative_zero | one
type Measurements = List<Measurement> where it.size <= 2
type Tree = ash | beech | elm | fir | oak | pine | spruce | yew
type Trees = List<Tree> where 1 <= it.size <= 3
data Sketch { widths: Measurements, trees: Trees, first_year: u8 }

table ring_for(measurement: Measurement) -> Ring {
  :gap           => none
  :zero          => 0.0
  :negative_zero => -0.0
  :one           => 1.0
}

fn Sketch.reference(self) -> Reference {
  Reference {
    id: "",
    trees: @trees.map(tree => Text(tree.name)),
    first_year: @first_year,
    rings: @widths.map(ring_for),
  }
}

fn roles_of(found: [Reference]) -> List<Role> {
  assign(found.map(each => references.compare([], each, 50)))
}

test "no two witnesses have a tree in common, or the same widths" (sketches: List<Sketch>) {
  found = sketches.map(sketch => sketch.reference())
  witness_of = roles_of(found).map(role => role.witness())
  for a, first in found {
    for b, second in found {
      if witness_of[a] is none or witness_of[b] is none or witness_of[a] == witness_of[b] {
        continue
      }

      expect first.rings != second.rings and not first.trees.any(tree => second.trees.has(tree))
    }
  }
}

// Follows README.md word for word, a reference at a time, and returns each witness's references.
// `perfect_matches` has the positions of those whose t reaches 99.99.
fn model(found: [Reference], perfect_matches: [Int] = []) -> List<List<Int>> {
  trees = found.map(each => {
    Set.of(found.filter(other => other.rings == each.rings).flat_map(other => other.trees))
  })

  var formed = List<List<Int>>()
  for (_, at) in List.filled_by(found.size, at => (trees[at].size, at)).sorted() {
    if perfect_matches.any(perfect => trees[perfect].has_any(trees[at])) { continue }

    shared = List
      .filled_by(formed.size, witness => witness)
      .filter(witness => formed[witness].any(member => trees[member].has_any(trees[at])))
    if shared.is_empty() { formed.push([at]) }
    if shared is [only] { formed[only].push(at) }
  }

  formed
}

fn members_of(roles: [Role]) -> List<List<Int>> {
  var members = Map<Witness, List<Int>>()
  for at, role in roles {
    if role is :in_witness(number) { members.get_or_insert(number, []).push(at) }
  }

  members.values()
}

test "the witnesses are those that a plain model forms" (sketches: List<Sketch>) {
  found = sketches.map(sketch => sketch.reference())
  expect members_of(roles_of(found)) == model(found).map(each => each.sorted()).sorted()
}

test "the witnesses are formed as if the sample's own tree weren't there" (
  sketches: List<Sketch>,
  first: u8,
  second: u8?,
  year: u8,
) {
  found = sketches.map(sketch => sketch.reference())
  if found.is_empty() { return }

  perfect_matches = [first, second else first].map(pick => Int(pick) % found.size)
  comparisons = List.filled_by(found.size, at => {
    var t_values: List<Score> = [99.98, -99.99, 0]
    if perfect_matches.has(at) { t_values[year % 3] = 99.99 }
    Comparison { ..references.compare([], found[at], 50), fits: fits_with(t_values) }
  })

  expect members_of(assign(comparisons))
    == model(found, perfect_matches).map(each => each.sorted()).sorted()
}
