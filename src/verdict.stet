// Decides whether the best year may be proposed as the date.
import ./candidates { Candidate, Threshold }
import ./growth { Index }
import ./ranking { Ranking }
import ./recounts { Evidence, Kind, Recount }
import ./references { Comparison }
import ./rules { Rules }
import ./witnesses { Role }

pub type Verdict =
  | dated(year: Int)
  | no_overlap
  | too_few_witnesses
  | too_close
  | too_close_outside(to_year: Int)
  | outnumbered(by_year: Int)
  | in_the_future
  | miscounted

pub data Finding {
  roles: List<Role>,  // each reference's
  ranking: Ranking,
  verdict: Verdict,
  moving: Recount?,   // the strongest recount that moves the date
  keeping: Recount?,  // and the strongest that keeps it
}

fn is_too_close(best: Candidate, rival: Candidate, rules: Rules) -> Bool {
  best.score - rival.score < rules.min_lead
}

// The score hears only the best few witnesses, so a year with many weaker ones can rank low.
fn year_with_more_witnesses(best: Candidate, others: [Candidate]) -> Int? {
  others.first_where(other => other.support.size > best.support.size)?.year
}

fn decide(years: Ranking, rules: Rules) -> Verdict {
  proved require ranking.is_ranked(years.within) and ranking.is_ranked(years.outside)
  claim result is not :miscounted
  claim if result is :dated(year) {
    deserves_date(years, 0, rules) and years.within[0].year == year
  }

  Ranking { within, outside } = years
  best = within.first() else return :no_overlap
  if best.support.size < rules.quorum { return :too_few_witnesses }
  if within.get(1) is some(rival) and is_too_close(best, rival, rules) { return :too_close }
  if year_with_more_witnesses(best, within) is some(year) { return :outnumbered(year) }
  if best.year > rules.this_year { return :in_the_future }

  // The window may be wrong, and then its best year is a chance match that only these can expose.
  if outside.first() is some(rival) and is_too_close(best, rival, rules) {
    return :too_close_outside(rival.year)
  }

  if year_with_more_witnesses(best, outside) is some(year) { return :outnumbered(year) }
  :dated(best.year)
}

// Recounts take time, so they're only all tried for a finding that ends the search, which is one
// that gives a date or is for the last circle. Any other may lack them.
pub fn judge(
  sample: [Index],
  comparisons: [Comparison],
  rules: Rules,
  is_last_circle: Bool,
) -> Finding {
  claim result.roles == witnesses.assign(comparisons)
  claim result.ranking.has_just_the_scored_years(comparisons, result.roles, rules)
  claim if is_last_circle or result.verdict is :dated(_) {
    result.has_strongest_recounts(sample, comparisons, rules)
  }

  // A year is proposed just when it deserves to be on the sample as given, and isn't withheld.
  claim if result.verdict is :dated(_) | :miscounted { deserves_date(result.ranking, 0, rules) }
  claim every at, best in result.ranking.within {
    if deserves_date(result.ranking, at, rules) {
      moving = result.strongest_recount(:moves_date, sample, comparisons, rules)
      result.verdict
        == if gains_enough(moving, best, rules) { :miscounted } else { :dated(best.year) }
    }
  }

  claim if result.verdict is :dated(year) { result.is_safe_date(year, sample, comparisons, rules) }

  roles = witnesses.assign(comparisons)
  years = ranking.rank_years(comparisons, roles, rules)
  var verdict = decide(years, rules), moving: Recount? = none, keeping: Recount? = none
  prove if verdict is :dated(year) {
    agree_independently(comparisons, years.within[0].support, year, rules.min_t)
  }

  if years.within.first() is some(best) and (is_last_circle or verdict is :dated(_)) {
    evidence = Evidence { sample, comparisons, roles, best_year: best.year, rules }
    moving = recounts.strongest(evidence, :moves_date)
    if verdict is :dated(_) and moving is some(recount) and recount.withholds(best, rules) {
      verdict = :miscounted
    }

    prove if verdict is :dated(_) {
      recounts.no_recount_reaches(evidence, best.score.units + rules.min_gain.units)
    }

    if is_last_circle or verdict is :dated(_) {
      keeping = recounts.strongest(evidence, :keeps_date)
    }
  }

  Finding { roles, ranking: years, verdict, moving, keeping }
}

// Returns the recounts that the user should hear of: any that withheld the date or is convincing.
pub fn Finding.notable_recounts(self, rules: Rules) -> List<Recount> {
  // A recount casts no doubt on the count unless it clearly beats the sample as it was written.
  claim every recount in result {
    (@verdict is :miscounted and @moving == recount)
      or every year in @ranking.within + @ranking.outside {
        recount.candidate.score.units - year.score.units >= rules.min_lead.units
      }
  }

  var notable = List<Recount>()
  if @moving is some(recount)
      and (@verdict is :miscounted or recount.is_convincing(@ranking, rules)) {
    notable.push(recount)
  }

  if @keeping is some(recount) and recount.is_convincing(@ranking, rules) { notable.push(recount) }
  notable
}

// ## What the claims mean

spec fn clearly_beats(best: Candidate, rival: Candidate, rules: Rules) -> Bool {
  best.score.units - rival.score.units >= rules.min_lead.units
    and best.support.size >= rival.support.size
}

// Whether the year at this position in the window meets every condition but the recounts'.
spec fn deserves_date(years: Ranking, at: Int, rules: Rules) -> Bool {
  years.within.get(at) is some(best)
    and best.support.size >= rules.quorum
    and best.year <= rules.this_year
    and (every other in years.outside { clearly_beats(best, other, rules) })
    and every other in 0..years.within.size {
      other == at or clearly_beats(best, years.within[other], rules)
    }
}

// It's none if there's no best year, or the sample is too short.
spec fn Finding.strongest_recount(
  self,
  kind: Kind,
  sample: [Index],
  comparisons: [Comparison],
  rules: Rules,
) -> Recount? {
  best = try @ranking.within.first()
  recounts.strongest(
    Evidence { sample, comparisons, roles: @roles, best_year: best.year, rules },
    kind,
  )
}

pub spec fn Finding.has_strongest_recounts(
  self,
  sample: [Index],
  comparisons: [Comparison],
  rules: Rules,
) -> Bool {
  @moving == @strongest_recount(:moves_date, sample, comparisons, rules)
    and @keeping == @strongest_recount(:keeps_date, sample, comparisons, rules)
}

// This doesn't call Recount.withholds, so that it checks it.
spec fn gains_enough(moving: Recount?, best: Candidate, rules: Rules) -> Bool {
  moving is some(recount)
    and recount.candidate.score.units - best.score.units >= rules.min_gain.units
}

// Whether each of these references matches the sample in this year, and no two share a tree or
// have the same widths.
spec fn agree_independently(
  comparisons: [Comparison],
  chosen: [Size],
  year: Int,
  min_t: Threshold,
) -> Bool {
  (every at in chosen {
    at < comparisons.size and comparisons[at].fit(year) is some(fit) and fit.t >= min_t
  })
    and every b in 0..chosen.size {
      every a in 0..b {
        not witnesses.share_a_tree(comparisons[chosen[a]].trees, comparisons[chosen[b]].trees)
          and comparisons[chosen[a]].widths != comparisons[chosen[b]].widths
      }
    }
}

// What's true of a date whatever the settings are. It's the best year in the window, never rests on
// one set of trees, and never wins a tie, even with a year that the window hides. Nor does any
// recount that moves it gain enough.
spec fn Finding.is_safe_date(
  self,
  year: Int,
  sample: [Index],
  comparisons: [Comparison],
  rules: Rules,
) -> Bool {
  evidence = Evidence { sample, comparisons, roles: @roles, best_year: year, rules }
  @ranking.within.first() is some(best)
    and best.year == year
    and ranking.is_within(rules.window, year)
    and best.support.size >= 2
    and agree_independently(comparisons, best.support, year, rules.min_t)
    and (every other in @ranking.within + @ranking.outside {
      other.year == year or other.score < best.score
    })
    and recounts.no_recount_reaches(evidence, best.score.units + rules.min_gain.units)
}
