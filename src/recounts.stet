// Tries the sample as it would be if a ring or two had been overlooked, or counted in error.
import ./candidates { Candidate }
import ./growth { Index }
import ./ranking { Ranking }
import ./references { Comparison }
import ./rules { Rules }
import ./sliding { Fit, Score, Split }
import ./witnesses { Role }

const min_usable_on_each_side = 5

// How many unmeasured rings are added after some ring, or how many of the next are taken out.
pub table Change | added: Size | taken_out: Size {
  add_one        | 1           | 0
  take_out_one   | 0           | 1
  add_two        | 2           | 0
  take_out_two   | 0           | 2
}

// The date moves if the innermost ring keeps the year that the best year gives it, and is kept if
// the outermost does.
pub type Kind = moves_date | keeps_date

// Rings are numbered from 1. `fits` has the recounted sample's fit with each reference.
pub data Recount { change: Change, after_ring: Size, fits: List<Fit?>, candidate: Candidate }

pub fn Recount.gain_over(self, best: Candidate) -> Score { @candidate.score - best.score }

// Takes a recount that moves the date.
pub fn Recount.withholds(self, best: Candidate, rules: Rules) -> Bool {
  @gain_over(best) >= rules.min_gain
}

// Whether it's as convincing as a date has to be. Some recount often gains a little by chance.
pub fn Recount.is_convincing(self, years: Ranking, rules: Rules) -> Bool {
  @candidate.support.size >= rules.quorum
    and years.within.all(year => @gain_over(year) >= rules.min_lead)
    and years.outside.all(year => @gain_over(year) >= rules.min_lead)
}

// What the best year was found from, and how it was scored.
pub data Evidence {
  sample: [Index],
  comparisons: [Comparison],
  roles: [Role],
  best_year: Int,
  rules: Rules,
}

fn outermost_year(best_year: Int, kind: Kind, change: Change) -> Int {
  match kind {
    :moves_date => best_year + change.added - change.taken_out
    :keeps_date => best_year
  }
}

// Item n counts the usable rings among the first n.
fn running_usable(sample: [Index]) -> List<Size> {
  claim result.size == sample.size + 1
  claim every size, count in result { count == sample[..size].count(index => index is not none) }

  var counts: List<Size> = [0]
  for at, index in sample {
    counts.push(if index is none { counts[at] } else { counts[at] + 1 })
  }

  counts
}

// Returns the rings after which the change would leave enough usable rings on each side.
fn places_for(sample: [Index], change: Change) -> List<Size> {
  claim every ring: Size { result.has(ring) == is_allowed(sample, change, ring) }

  usable = running_usable(sample)
  var places = List<Size>()
  for ring in 0..usable.size - change.taken_out {
    outer = usable[sample.size] - usable[ring + change.taken_out]
    if min(usable[ring], outer) >= min_usable_on_each_side { places.push(ring) }
  }

  places
}

// Item n is the fit with this reference if the change is after ring n, and the outermost ring grew
// in `year`. It's none if the reference isn't scored in the best year.
fn fits_by_place(
  evidence: Evidence,
  comparison: Comparison,
  change: Change,
  year: Int,
) -> List<Fit?>? {
  if comparison.fit(evidence.best_year) is none { return none }
  outer_shift = year - (evidence.sample.size - 1) - comparison.first_year
  inner_shift = outer_shift - change.added + change.taken_out
  split = Split { inner_shift, outer_shift, skipped: change.taken_out }
  sliding.split_fits(evidence.sample, comparison.indexes, split, evidence.rules.min_overlap)
}

// A tie in score goes to fewer rings changed, then to adding, and then to the outer place.
fn Recount.strength(self) -> (Score, Int, Int, Int) {
  (@candidate.score, -(@change.added + @change.taken_out), @change.added, @after_ring)
}

// A score is a mean of t-values and zeros, so it's never above them all.
fn cannot_reach(fits: [Fit?], score: Score) -> Bool {
  score > 0 and fits.all(found => found is not some(fit) or fit.t < score)
}

// Replaces `best` if this recount is stronger.
fn consider(
  edit best: Recount?,
  evidence: Evidence,
  year: Int,
  change: Change,
  after_ring: Size,
  take fits: List<Fit?>,
) {
  require evidence.roles.size == fits.size
  claim best is some(kept) and holds_against(kept, evidence, old fits, change, after_ring)
  claim best == old best
    or (best is some(kept)
      and kept.change == change
      and kept.after_ring == after_ring
      and kept.fits == old fits
      and kept.candidate.year == year
      and is_weighed(kept, evidence))
  claim if old best is some(earlier) { best is some(kept) and is_as_strong(kept, earlier) }

  // Weighing is the slow part, and most recounts can be ruled out without it.
  if best is some(so_far) and cannot_reach(fits, so_far.candidate.score) { return }

  Rules { min_t, quorum, .. } = evidence.rules
  candidate = candidates.weigh(fits, evidence.roles, year, min_t, quorum)
  recount = Recount { change, after_ring, fits, candidate }
  if best is not some(so_far) or recount.strength() > so_far.strength() { best = recount }
}

fn try_everywhere(edit best: Recount?, evidence: Evidence, kind: Kind, change: Change) {
  require evidence.roles.size == evidence.comparisons.size
  claim best == old best or (best is some(kept) and is_recount(kept, evidence, kind))
  claim if old best is some(earlier) { best is some(kept) and is_as_strong(kept, earlier) }
  claim every ring: Size {
    if is_allowed(evidence.sample, change, ring) {
      best is some(kept)
        and holds_against(kept, evidence, fits_of(evidence, kind, change, ring), change, ring)
    }
  }

  year = outermost_year(evidence.best_year, kind, change)
  by_reference = evidence.comparisons.map(each => fits_by_place(evidence, each, change, year))
  places = places_for(evidence.sample, change)
  for at, ring in places {
    invariant best == old best or (best is some(kept) and is_recount(kept, evidence, kind))
    invariant if old best is some(earlier) { best is some(kept) and is_as_strong(kept, earlier) }
    invariant every done in places[..at] {
      best is some(kept)
        and holds_against(kept, evidence, fits_of(evidence, kind, change, done), change, done)
    }

    fits = by_reference.map(by_place => (try by_place)[ring])
    prove fits == fits_of(evidence, kind, change, ring)
    consider(edit best, evidence, year, change, ring, fits)
  }
}

// Returns none if the sample has too few usable rings for any recount.
pub fn strongest(evidence: Evidence, kind: Kind) -> Recount? {
  require evidence.roles.size == evidence.comparisons.size
  claim if result is some(recount) { is_recount(recount, evidence, kind) }
  claim every change: Change {
    every ring: Size {
      if is_allowed(evidence.sample, change, ring) {
        result is some(recount)
          and holds_against(recount, evidence, fits_of(evidence, kind, change, ring), change, ring)
      }
    }
  }

  var best: Recount? = none
  for change in Change.all { try_everywhere(edit best, evidence, kind, change) }
  best
}

// ## What the claims mean
// These spell out the rules' numbers, so that they check the constant and the table above.

// How many more years the sample spans after the change.
spec fn years_gained(change: Change) -> Int {
  match change {
    :add_one => 1
    :take_out_one => -1
    :add_two => 2
    :take_out_two => -2
  }
}

// The position in the sample as given of the first ring that's kept after the change.
spec fn resumes_at(change: Change, ring: Int) -> Int { ring + max(-years_gained(change), 0) }

spec fn is_allowed(sample: [Index], change: Change, ring: Int) -> Bool {
  0 <= ring <= resumes_at(change, ring) <= sample.size
    and sample[..ring].count(index => index is not none) >= 5
    and sample[resumes_at(change, ring)..].count(index => index is not none) >= 5
}

spec fn innermost_year(evidence: Evidence, kind: Kind, change: Change) -> Int {
  as_given = evidence.best_year - (evidence.sample.size - 1)
  if kind is :moves_date { as_given } else { as_given - years_gained(change) }
}

spec fn year_of(evidence: Evidence, kind: Kind, change: Change) -> Int {
  innermost_year(evidence, kind, change) + evidence.sample.size + years_gained(change) - 1
}

// Each ring that remains is paired with the reference's for the year that the recount gives it.
spec fn fit_of(
  evidence: Evidence,
  comparison: Comparison,
  kind: Kind,
  change: Change,
  ring: Int,
) -> Fit? {
  if comparison.fit(evidence.best_year) is none { return none }
  shift = innermost_year(evidence, kind, change) - comparison.first_year
  sliding.split_fit(
    evidence.sample,
    comparison.indexes,
    ring,
    shift,
    resumes_at(change, ring),
    shift + years_gained(change),
    evidence.rules.min_overlap,
  )
}

spec fn fits_of(evidence: Evidence, kind: Kind, change: Change, ring: Int) -> [Fit?] {
  evidence.comparisons.map(comparison => fit_of(evidence, comparison, kind, change, ring))
}

spec fn is_weighed(recount: Recount, evidence: Evidence) -> Bool {
  roles = evidence.roles
  Rules { min_t, quorum, .. } = evidence.rules
  recount.fits.size == roles.size
    and recount.candidate
      == candidates.weigh(recount.fits, roles, recount.candidate.year, min_t, quorum)
}

// Whether it may be tried, and is scored as a year is.
spec fn is_recount(recount: Recount, evidence: Evidence, kind: Kind) -> Bool {
  is_allowed(evidence.sample, recount.change, recount.after_ring)
    and recount.fits == fits_of(evidence, kind, recount.change, recount.after_ring)
    and recount.candidate.year == year_of(evidence, kind, recount.change)
    and is_weighed(recount, evidence)
}

// Whether these fits score less than so many hundredths, whichever witnesses are heard.
spec fn scores_below(evidence: Evidence, fits: [Fit?], units: Int) -> Bool {
  every panel: List<Size> {
    if candidates.is_panel(panel, evidence.roles, evidence.rules.quorum) {
      candidates.total_t(fits, panel) < units * evidence.rules.quorum
    }
  }
}

// Whether every recount that moves the date scores less than so many hundredths.
pub spec fn no_recount_reaches(evidence: Evidence, units: Int) -> Bool {
  every change: Change {
    every ring: Size {
      if is_allowed(evidence.sample, change, ring) {
        scores_below(evidence, fits_of(evidence, :moves_date, change, ring), units)
      }
    }
  }
}

spec fn wins_tie(recount: Recount, change: Change, ring: Int) -> Bool {
  (ours, theirs) = (years_gained(recount.change), years_gained(change))
  if ours.abs() != theirs.abs() { return ours.abs() < theirs.abs() }
  if ours != theirs { return ours > 0 }
  recount.after_ring >= ring
}

spec fn is_as_strong(recount: Recount, other: Recount) -> Bool {
  recount.candidate.score > other.candidate.score
    or (recount.candidate.score == other.candidate.score
      and wins_tie(recount, other.change, other.after_ring))
}

// Whether the recount is as strong as one with these fits, change and place.
spec fn holds_against(
  recount: Recount,
  evidence: Evidence,
  fits: [Fit?],
  change: Change,
  ring: Int,
) -> Bool {
  units = recount.candidate.score.units
  scores_below(evidence, fits, if wins_tie(recount, change, ring) { units + 1 } else { units })
}
