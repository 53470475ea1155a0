// Ranks the years in which the outermost ring might have grown.
import ./candidates { Candidate }
import ./references { Comparison }
import ./rules { Rules }
import ./window { Window }
import ./witnesses { Role }

// `within` has every year in the window that was scored, best first, so the second is the strongest
// rival there. `outside` has the rest, best first too.
pub data Ranking { within: List<Candidate>, outside: List<Candidate> }

pub fn rank_years(comparisons: [Comparison], roles: [Role], rules: Rules) -> Ranking {
  require roles.size == comparisons.size
  claim result.has_just_the_scored_years(comparisons, roles, rules)

  (within, outside) = split_by_window(candidates.scored_years(comparisons, roles), rules.window)
  Ranking {
    within: rank(within, comparisons, roles, rules),
    outside: rank(outside, comparisons, roles, rules),
  }
}

// Returns the years within the window, and then the rest.
fn split_by_window(years: [Int], window: Window) -> (List<Int>, List<Int>) {
  claim every year: Int {
    result.0.has(year) == (years.has(year) and is_within(window, year))
      and result.1.has(year) == (years.has(year) and not is_within(window, year))
  }

  claim if years.all_distinct(year => year) {
    result.0.all_distinct(year => year) and result.1.all_distinct(year => year)
  }

  (years.filter(year => window.has(year)), years.filter(year => not window.has(year)))
}

// Returns the years best first. A tie keeps their order.
fn rank(years: [Int], comparisons: [Comparison], roles: [Role], rules: Rules) -> List<Candidate> {
  require roles.size == comparisons.size
  claim is_ranked(result) and are_weighed(result, comparisons, roles, rules)
  claim every ranked in result { years.has(ranked.year) }
  claim every year in years {
    any ranked in result { ranked.year == year }
  }

  claim if years.all_distinct(year => year) { result.all_distinct(ranked => ranked.year) }

  var weighed = years.map(year => {
    fits = references.fits_in(comparisons, year)
    candidates.weigh(fits, roles, year, rules.min_t, rules.quorum)
  })

  weighed.sort_with((a, b) => a.score > b.score)
  weighed
}

// ## What the claims mean

pub spec fn is_within(window: Window, year: Int) -> Bool {
  (if window.earliest is some(first) { year >= first.number })
    and (if window.latest is some(last) { year <= last.number })
}

pub spec fn is_ranked(years: [Candidate]) -> Bool {
  every b in 0..years.size {
    every a in 0..b { years[a].score >= years[b].score }
  }
}

// Whether each year is weighed from its own fits, in which the window has no say.
spec fn are_weighed(
  years: [Candidate],
  comparisons: [Comparison],
  roles: [Role],
  rules: Rules,
) -> Bool {
  roles.size == comparisons.size and every ranked in years {
    fits = references.fits_in(comparisons, ranked.year)
    ranked == candidates.weigh(fits, roles, ranked.year, rules.min_t, rules.quorum)
  }
}

// Whether these are the scored years on one side of the window, best first. None is left out, made
// up, or ranked twice so that it's its own rival.
spec fn are_one_side(
  years: [Candidate],
  is_inside: Bool,
  comparisons: [Comparison],
  roles: [Role],
  rules: Rules,
) -> Bool {
  is_ranked(years)
    and are_weighed(years, comparisons, roles, rules)
    and years.all_distinct(ranked => ranked.year)
    and every year: Int {
      (any ranked in years { ranked.year == year })
        == (candidates.is_scored(comparisons, roles, year)
          and is_within(rules.window, year) == is_inside)
    }
}

pub spec fn Ranking.has_just_the_scored_years(
  self,
  comparisons: [Comparison],
  roles: [Role],
  rules: Rules,
) -> Bool {
  are_one_side(@within, true, comparisons, roles, rules)
    and are_one_side(@outside, false, comparisons, roles, rules)
}
