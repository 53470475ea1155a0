const example_plan = Plan {
  building: Place { latitude: 0.0, longitude: 0.0 },
  first_radius: 50,
  max_radius: 400,
  excluded: ["struck"],
  rules: verdict.example_rules,
}

// Takes each entry's id and its distance due east of the building, and returns the ids in 50 km.
fn within_50(listed: [(Str, F64)]) -> List<Text> {
  entries = listed.map(((id, kilometers)) => {
    Entry { id, latitude: 0.0, longitude: kilometers / 111.194926645 }
  })

  nearby(entries, example_plan, 50).map(each => each.id)
}

test "the circle's edge is right to the meter" {
  expect within_50([("outside", 50.001), ("inside", 49.999), ("here", 0.0)]) == ["here", "inside"]
}

test "the nearest come first, and a tie goes by id" {
  expect within_50([("far", 30.0), ("b", 10.0), ("a", -10.0), ("near", 5.0)])
    == ["near", "a", "b", "far"]
}

test "a reference that's listed in several places is taken once, if any is in the circle" {
  expect within_50([("oak", 90.0), ("oak", 20.0), ("oak", 30.0)]) == ["oak"]
}

test "only the very id that's excluded is left out" {
  expect within_50([("struck", 1.0), ("struck-2", 2.0), ("struck", 3.0)]) == ["struck-2"]
}
