// Tries the sample as it would be if a ring or two had been overlooked, or counted in error.
import ./candidates { Candidate, Quorum, Threshold }
import ./growth { Index }
import ./references { Comparison }
import ./sliding { Fit, MinOverlap, Score, Split }
import ./witnesses { Witness }

const min_usable_on_each_side = 5

// How many unmeasured rings are added after some ring, or how many of the next are taken out.
pub table Change | added: Size | taken_out: Size {
  add_one        | 1           | 0
  take_out_one   | 0           | 1
  add_two        | 2           | 0
  take_out_two   | 0           | 2
}

// The date moves if the innermost ring keeps the year that the best year gives it, and is kept if
// the outermost does.
pub type Kind = moves_date | keeps_date

// Rings are numbered from 1. `fits` has the recounted sample's fit with each reference.
pub data Recount { change: Change, after_ring: Size, fits: List<Fit?>, candidate: Candidate }

pub fn Recount.gain_over(self, best: Candidate) -> Score { @candidate.score - best.score }

// What the best year was found from, and how it was scored.
pub data Evidence {
  sample: [Index],
  comparisons: [Comparison],
  witnesses: [Witness],
  best_year: Int,
  min_overlap: MinOverlap,
  min_t: Threshold,
  quorum: Quorum,
}

fn outermost_year(best_year: Int, kind: Kind, change: Change) -> Int {
  match kind {
    :moves_date => best_year + change.added - change.taken_out
    :keeps_date => best_year
  }
}

// Item n counts the usable rings among the first n.
fn running_usable(sample: [Index]) -> List<Size> {
  var counts: List<Size> = [0]
  for at, index in sample {
    counts.push(if index is none { counts[at] } else { counts[at] + 1 })
  }

  counts
}

// Returns the rings after which the change would leave enough usable rings on each side.
fn places_for(sample: [Index], change: Change) -> List<Size> {
  usable = running_usable(sample)
  var places = List<Size>()
  for ring in 0..usable.size - change.taken_out {
    outer = usable[sample.size] - usable[ring + change.taken_out]
    if min(usable[ring], outer) >= min_usable_on_each_side { places.push(ring) }
  }

  places
}

// Item n is the fit with this reference if the change is after ring n, and the outermost ring grew
// in `year`. It's none if the reference isn't scored in the best year.
fn fits_by_place(
  evidence: Evidence,
  comparison: Comparison,
  change: Change,
  year: Int,
) -> List<Fit?>? {
  if comparison.fit(evidence.best_year) is none { return none }
  outer_shift = year - (evidence.sample.size - 1) - comparison.first_year
  inner_shift = outer_shift - change.added + change.taken_out
  split = Split { inner_shift, outer_shift, skipped: change.taken_out }
  sliding.split_fits(evidence.sample, comparison.indexes, split, evidence.min_overlap)
}

// A tie in score goes to fewer rings changed, then to adding, and then to the outer place.
fn Recount.strength(self) -> (Score, Int, Int, Int) {
  (@candidate.score, -(@change.added + @change.taken_out), @change.added, @after_ring)
}

// A score is a mean of t-values and zeros, so it's never above them all.
fn cannot_reach(fits: [Fit?], score: Score) -> Bool {
  score > 0 and fits.all(found => found is not some(fit) or fit.t < score)
}

// Returns none if the sample has too few usable rings for any recount.
pub fn strongest(evidence: Evidence, kind: Kind) -> Recount? {
  require evidence.witnesses.size == evidence.comparisons.size

  var best: Recount? = none
  for change in Change.all {
    year = outermost_year(evidence.best_year, kind, change)
    by_reference = evidence.comparisons.map(each => fits_by_place(evidence, each, change, year))
    for after_ring in places_for(evidence.sample, change) {
      fits = by_reference.map(by_place => (try by_place)[after_ring])

      // Weighing is the slow part, and most recounts can be ruled out without it.
      if best is some(so_far) and cannot_reach(fits, so_far.candidate.score) { continue }

      candidate = candidates.weigh(fits, evidence.witnesses, year, evidence.min_t, evidence.quorum)
      recount = Recount { change, after_ring, fits, candidate }
      if best is not some(so_far) or recount.strength() > so_far.strength() { best = recount }
    }
  }

  best
}
