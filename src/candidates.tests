import ./fake_fits { fits_with, fitting, in_witnesses }

// Each reference has one fit, in the year 1500.
fn weigh_1500(t_values: [Score], witnesses: [Witness]) -> Candidate {
  weigh(fits_with(t_values), in_witnesses(witnesses), 1500, 3.5, 3)
}

test "the score is the mean of the three best witnesses, and the support has all who agree" {
  expect weigh_1500([4, 6, 3.5, 8, 3.49], [0, 1, 2, 3, 4])
    == Candidate { year: 1500, score: 6, support: [3, 1, 0, 2] }
}

test "a witness counts once, through its best reference" {
  expect weigh_1500([7, 9, 8, 6], [0, 0, 0, 3])
    == Candidate { year: 1500, score: 5, support: [1, 3] }
}

test "a reference that isn't used adds nothing to a score or to the support" {
  roles: [Role] = [:in_witness(0), each(Role.own_tree, :shared_trees), :in_witness(2)]
  expect weigh(fits_with([6, 20, 3]), roles, 1500, 3.5, 3)
    == Candidate { year: 1500, score: 3, support: [0] }
}

test "matches that just miss the threshold still score" {
  expect weigh_1500([3.49, 3.49, 3.48], [0, 1, 2])
    == Candidate { year: 1500, score: 3.48, support: [] }
}

test "a witness that disagrees counts as one that's lacking" {
  expect weigh_1500([6, -5], [0, 1]).score == 2 and weigh_1500([6], [0]).score == 2
  expect weigh_1500([], []) == Candidate { year: 1500, score: 0, support: [] }
}

test "only the years with a long enough overlap are candidates, and each is listed once" {
  fit = Fit { rings: 50, t: -1 }
  comparisons = [
    Comparison { ..fitting("a", []), first_year: 10, fits: [none, fit, none, fit] },
    Comparison { ..fitting("b", []), first_year: 9, fits: [fit, none, fit] },
    Comparison { ..fitting("c", []), first_year: 11, fits: [fit, fit] },
  ]
  roles: [Role] = [:in_witness(0), :in_witness(1), each(Role.own_tree, :shared_trees)]
  expect scored_years(comparisons, roles) == [9, 11, 13]
}
