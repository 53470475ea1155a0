// Decides whether the best year may be proposed as the date.
import ./candidates { Candidate, Threshold }
import ./growth { Index }
import ./ranking { Ranking }
import ./recounts { Change, Evidence, Kind, Recount }
import ./references { Comparison }
import ./rules { Rules }
import ./witnesses { Role }

pub type Verdict =
  | dated(year: Int)
  | no_overlap
  | too_few_witnesses
  | too_close
  | too_close_outside(to_year: Int)
  | outnumbered(by_year: Int)
  | in_the_future
  | miscounted

// `roles` has each reference's role.
pub data Finding { roles: List<Role>, ranking: Ranking, verdict: Verdict }

spec fn clearly_beats(best: Candidate, rival: Candidate, rules: Rules) -> Bool {
  best.score.units - rival.score.units >= rules.min_lead.units
    and best.support.size >= rival.support.size
}

// Whether the year at this position in the window meets every condition but the recounts'.
spec fn deserves_date(years: Ranking, at: Int, rules: Rules) -> Bool {
  years.within.get(at) is some(best)
    and best.support.size >= rules.quorum
    and best.year <= rules.this_year
    and (every other in years.outside { clearly_beats(best, other, rules) })
    and every other in 0..years.within.size {
      other == at or clearly_beats(best, years.within[other], rules)
    }
}

fn is_too_close(best: Candidate, rival: Candidate, rules: Rules) -> Bool {
  best.score - rival.score < rules.min_lead
}

// The score hears only the best few witnesses, so a year with many weaker ones can rank low.
fn year_with_more_witnesses(best: Candidate, others: [Candidate]) -> Int? {
  others.first_where(other => other.support.size > best.support.size)?.year
}

fn decide(years: Ranking, rules: Rules) -> Verdict {
  proved require ranking.is_ranked(years.within) and ranking.is_ranked(years.outside)
  claim if result is :dated(year) {
    deserves_date(years, 0, rules) and years.within[0].year == year
  }

  Ranking { within, outside } = years
  best = within.first() else return :no_overlap
  if best.support.size < rules.quorum { return :too_few_witnesses }
  if within.get(1) is some(rival) and is_too_close(best, rival, rules) { return :too_close }
  if year_with_more_witnesses(best, within) is some(year) { return :outnumbered(year) }
  if best.year > rules.this_year { return :in_the_future }

  // The window may be wrong, and then its best year is a chance match that only these can expose.
  if outside.first() is some(rival) and is_too_close(best, rival, rules) {
    return :too_close_outside(rival.year)
  }

  if year_with_more_witnesses(best, outside) is some(year) { return :outnumbered(year) }
  :dated(best.year)
}

// Whether each of these references matches the sample in this year, and no two share a tree or
// have the same widths.
spec fn agree_independently(
  comparisons: [Comparison],
  chosen: [Size],
  year: Int,
  min_t: Threshold,
) -> Bool {
  (every at in chosen {
    at < comparisons.size and comparisons[at].fit(year) is some(fit) and fit.t >= min_t
  })
    and every b in 0..chosen.size {
      every a in 0..b {
        not witnesses.share_a_tree(comparisons[chosen[a]].trees, comparisons[chosen[b]].trees)
          and comparisons[chosen[a]].widths != comparisons[chosen[b]].widths
      }
    }
}

// Whether every recount that moves the date scores less than so many hundredths.
spec fn no_recount_reaches(evidence: Evidence, units: Int) -> Bool {
  every change: Change {
    every ring: Size {
      if recounts.is_allowed(evidence.sample, change, ring) {
        recounts.scores_below(
          evidence,
          recounts.fits_of(evidence, :moves_date, change, ring),
          units,
        )
      }
    }
  }
}

fn may_be_miscounted(evidence: Evidence, best: Candidate, min_gain: Threshold) -> Bool {
  claim result or no_recount_reaches(evidence, best.score.units + min_gain.units)

  recounts.strongest(evidence, :moves_date) is some(recount) and recount.gain_over(best) >= min_gain
}

pub fn judge(sample: [Index], comparisons: [Comparison], rules: Rules) -> Finding {
  claim result.roles == witnesses.assign(comparisons)
  claim result.ranking.has_just_the_scored_years(comparisons, result.roles, rules)

  // A year is proposed just when it deserves to be on the sample as given, and isn't withheld.
  claim every at, candidate in result.ranking.within {
    if deserves_date(result.ranking, at, rules) {
      moving = result.strongest_recount(sample, comparisons, rules, :moves_date)
      is_withheld = moving is some(recount)
        and recount.candidate.score.units - candidate.score.units >= rules.min_gain.units
      result.verdict == if is_withheld { :miscounted } else { :dated(candidate.year) }
    }
  }

  claim if result.verdict is :dated(_) | :miscounted { deserves_date(result.ranking, 0, rules) }
  claim if result.verdict is :dated(year) { result.ranking.within.first()?.year == year }

  // There's no date while any recount that moves it gains enough.
  claim if result.verdict is :dated(year) {
    evidence = Evidence { sample, comparisons, roles: result.roles, best_year: year, rules }
    no_recount_reaches(evidence, result.ranking.within[0].score.units + rules.min_gain.units)
  }

  // Whatever the settings are, a date never rests on one set of trees, and never wins a tie.
  claim if result.verdict is :dated(year) {
    support = result.ranking.within[0].support
    support.size >= 2 and agree_independently(comparisons, support, year, rules.min_t)
  }

  // A date is never outside the window, and the window never hides a year that fits as well.
  claim if result.verdict is :dated(year) {
    ranking.is_within(rules.window, year)
      and every other in result.ranking.within + result.ranking.outside {
        other.year == year or other.score < result.ranking.within[0].score
      }
  }

  roles = witnesses.assign(comparisons)
  years = ranking.rank_years(comparisons, roles, rules)
  var verdict = decide(years, rules)
  prove if verdict is :dated(year) {
    agree_independently(comparisons, years.within[0].support, year, rules.min_t)
  }

  // Recounts take time, so they're only tried here if there's a date to withhold.
  if verdict is :dated(year) {
    evidence = Evidence { sample, comparisons, roles, best_year: year, rules }
    if may_be_miscounted(evidence, years.within[0], rules.min_gain) { verdict = :miscounted }
  }

  Finding { roles, ranking: years, verdict }
}

// Takes what was judged. Returns none if there's no best year, or the sample is too short.
pub fn Finding.strongest_recount(
  self,
  sample: [Index],
  comparisons: [Comparison],
  rules: Rules,
  kind: Kind,
) -> Recount? {
  best = try @ranking.within.first()
  recounts.strongest(
    Evidence { sample, comparisons, roles: @roles, best_year: best.year, rules },
    kind,
  )
}
