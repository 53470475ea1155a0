// Ranks the candidate years, and decides whether the best one may be proposed as the date.
import ./candidates { Candidate, Threshold }
import ./growth { Index }
import ./recounts { Change, Evidence, Kind, Recount }
import ./references { Comparison }
import ./rules { Rules }
import ./window { Window }
import ./witnesses { Role }

pub type Verdict =
  | dated(year: Int)
  | no_overlap
  | too_few_witnesses
  | too_close
  | too_close_outside(to_year: Int)
  | outnumbered(by_year: Int)
  | in_the_future
  | miscounted

// `roles` has each reference's role. `ranking` has every year in the window that was scored,
// best first, so the second is the strongest rival there. `outside` has the rest, best first too.
pub data Finding {
  roles: List<Role>,
  ranking: List<Candidate>,
  outside: List<Candidate>,
  verdict: Verdict,
}

spec fn is_within(window: Window, year: Int) -> Bool {
  (if window.earliest is some(first) { year >= first.number })
    and (if window.latest is some(last) { year <= last.number })
}

spec fn is_ranked(ranking: [Candidate]) -> Bool {
  every b in 0..ranking.size {
    every a in 0..b { ranking[a].score >= ranking[b].score }
  }
}

spec fn clearly_beats(best: Candidate, rival: Candidate, rules: Rules) -> Bool {
  best.score.units - rival.score.units >= rules.min_lead.units
    and best.support.size >= rival.support.size
}

spec fn deserves_date(ranking: [Candidate], outside: [Candidate], at: Int, rules: Rules) -> Bool {
  ranking[at].support.size >= rules.quorum
    and ranking[at].year <= rules.this_year
    and (every other in outside { clearly_beats(ranking[at], other, rules) })
    and every other in 0..ranking.size {
      other == at or clearly_beats(ranking[at], ranking[other], rules)
    }
}

fn is_too_close(best: Candidate, rival: Candidate, rules: Rules) -> Bool {
  best.score - rival.score < rules.min_lead
}

// The score hears only the best few witnesses, so a year with many weaker ones can rank low.
fn year_with_more_witnesses(best: Candidate, others: [Candidate]) -> Int? {
  others.first_where(other => other.support.size > best.support.size)?.year
}

fn decide(ranking: [Candidate], outside: [Candidate], rules: Rules) -> Verdict {
  proved require is_ranked(ranking) and is_ranked(outside)
  claim if result is :dated(year) {
    ranking.size > 0 and ranking[0].year == year and deserves_date(ranking, outside, 0, rules)
  }

  best = ranking.first() else return :no_overlap
  if best.support.size < rules.quorum { return :too_few_witnesses }
  if ranking.get(1) is some(rival) and is_too_close(best, rival, rules) { return :too_close }
  if year_with_more_witnesses(best, ranking) is some(year) { return :outnumbered(year) }
  if best.year > rules.this_year { return :in_the_future }

  // The window may be wrong, and then its best year is a chance match that only these can expose.
  if outside.first() is some(rival) and is_too_close(best, rival, rules) {
    return :too_close_outside(rival.year)
  }

  if year_with_more_witnesses(best, outside) is some(year) { return :outnumbered(year) }
  :dated(best.year)
}

// Returns the years within the window, and then the rest.
fn split_by_window(years: [Int], window: Window) -> (List<Int>, List<Int>) {
  claim every year: Int {
    result.0.has(year) == (years.has(year) and is_within(window, year))
      and result.1.has(year) == (years.has(year) and not is_within(window, year))
  }

  claim if years.all_distinct(year => year) { result.0.all_distinct(year => year) }

  (years.filter(year => window.has(year)), years.filter(year => not window.has(year)))
}

// Whether each year is weighed from its own fits, in which the window has no say.
spec fn are_weighed(
  ranking: [Candidate],
  comparisons: [Comparison],
  roles: [Role],
  rules: Rules,
) -> Bool {
  roles.size == comparisons.size and every ranked in ranking {
    fits = references.fits_in(comparisons, ranked.year)
    ranked == candidates.weigh(fits, roles, ranked.year, rules.min_t, rules.quorum)
  }
}

// Returns the years best first. A tie keeps their order.
fn rank(years: [Int], comparisons: [Comparison], roles: [Role], rules: Rules) -> List<Candidate> {
  require roles.size == comparisons.size
  claim is_ranked(result) and are_weighed(result, comparisons, roles, rules)
  claim every ranked in result { years.has(ranked.year) }
  claim every year in years {
    any ranked in result { ranked.year == year }
  }

  claim if years.all_distinct(year => year) { result.all_distinct(ranked => ranked.year) }

  var ranking = years.map(year => {
    fits = references.fits_in(comparisons, year)
    candidates.weigh(fits, roles, year, rules.min_t, rules.quorum)
  })

  ranking.sort_with((a, b) => a.score > b.score)
  ranking
}

// Whether each of these references matches the sample in this year, and no two share a tree or
// have the same widths.
spec fn agree_independently(
  comparisons: [Comparison],
  chosen: [Size],
  year: Int,
  min_t: Threshold,
) -> Bool {
  (every at in chosen {
    at < comparisons.size and comparisons[at].fit(year) is some(fit) and fit.t >= min_t
  })
    and every b in 0..chosen.size {
      every a in 0..b {
        not witnesses.share_a_tree(comparisons[chosen[a]].trees, comparisons[chosen[b]].trees)
          and comparisons[chosen[a]].widths != comparisons[chosen[b]].widths
      }
    }
}

// Whether every recount that moves the date scores less than so many hundredths.
spec fn no_recount_reaches(evidence: Evidence, units: Int) -> Bool {
  every change: Change {
    every ring: Size {
      if recounts.is_allowed(evidence.sample, change, ring) {
        recounts.scores_below(
          evidence,
          recounts.fits_of(evidence, :moves_date, change, ring),
          units,
        )
      }
    }
  }
}

fn may_be_miscounted(evidence: Evidence, best: Candidate, min_gain: Threshold) -> Bool {
  claim result or no_recount_reaches(evidence, best.score.units + min_gain.units)

  recounts.strongest(evidence, :moves_date) is some(recount) and recount.gain_over(best) >= min_gain
}

pub fn judge(sample: [Index], comparisons: [Comparison], rules: Rules) -> Finding {
  // No year is left out, and each is on its own side of the window.
  claim is_ranked(result.ranking) and is_ranked(result.outside)
  claim every year: Int {
    if candidates.is_scored(comparisons, result.roles, year) {
      if is_within(rules.window, year) {
        any ranked in result.ranking { ranked.year == year }
      } else {
        any ranked in result.outside { ranked.year == year }
      }
    }
  }

  // Nor is one made up, or ranked twice so that it's its own rival.
  claim every ranked in result.ranking {
    candidates.is_scored(comparisons, result.roles, ranked.year)
      and is_within(rules.window, ranked.year)
  }

  claim every ranked in result.outside {
    candidates.is_scored(comparisons, result.roles, ranked.year)
      and not is_within(rules.window, ranked.year)
  }

  claim result.ranking.all_distinct(ranked => ranked.year)

  claim result.roles == witnesses.assign(comparisons)
  claim are_weighed(result.ranking, comparisons, result.roles, rules)
  claim are_weighed(result.outside, comparisons, result.roles, rules)

  // A year is proposed just when it deserves to be on the sample as given, and isn't withheld.
  claim every at, candidate in result.ranking {
    if deserves_date(result.ranking, result.outside, at, rules) {
      moving = result.strongest_recount(sample, comparisons, rules, :moves_date)
      is_withheld = moving is some(recount)
        and recount.candidate.score.units - candidate.score.units >= rules.min_gain.units
      result.verdict == if is_withheld { :miscounted } else { :dated(candidate.year) }
    }
  }

  claim if result.verdict is :dated(year) {
    result.ranking.size > 0
      and result.ranking[0].year == year
      and deserves_date(result.ranking, result.outside, 0, rules)
  }

  claim if result.verdict is :miscounted {
    result.ranking.size > 0 and deserves_date(result.ranking, result.outside, 0, rules)
  }

  // There's no date while any recount that moves it gains enough.
  claim if result.verdict is :dated(year) {
    evidence = Evidence { sample, comparisons, roles: result.roles, best_year: year, rules }
    no_recount_reaches(evidence, result.ranking[0].score.units + rules.min_gain.units)
  }

  // Whatever the settings are, a date never rests on one set of trees, and never wins a tie.
  claim if result.verdict is :dated(year) {
    support = result.ranking[0].support
    support.size >= 2 and agree_independently(comparisons, support, year, rules.min_t)
  }

  claim if result.verdict is :dated(year) {
    every other in result.ranking { other.year == year or other.score < result.ranking[0].score }
  }

  // A date is never outside the window, and the window never hides a year that fits as well.
  claim if result.verdict is :dated(year) {
    is_within(rules.window, year)
      and every other in result.outside { other.score < result.ranking[0].score }
  }

  roles = witnesses.assign(comparisons)
  years = candidates.scored_years(comparisons, roles)
  (years_within, years_outside) = split_by_window(years, rules.window)
  ranking = rank(years_within, comparisons, roles, rules)
  outside = rank(years_outside, comparisons, roles, rules)

  var verdict = decide(ranking, outside, rules)
  prove if verdict is :dated(year) {
    agree_independently(comparisons, ranking[0].support, year, rules.min_t)
  }

  // Recounts take time, so they're only tried here if there's a date to withhold.
  if verdict is :dated(year) {
    evidence = Evidence { sample, comparisons, roles, best_year: year, rules }
    if may_be_miscounted(evidence, ranking[0], rules.min_gain) { verdict = :miscounted }
  }

  Finding { roles, ranking, outside, verdict }
}

// Takes what was judged. Returns none if there's no best year, or the sample is too short.
pub fn Finding.strongest_recount(
  self,
  sample: [Index],
  comparisons: [Comparison],
  rules: Rules,
  kind: Kind,
) -> Recount? {
  best = try @ranking.first()
  recounts.strongest(
    Evidence { sample, comparisons, roles: @roles, best_year: best.year, rules },
    kind,
  )
}
