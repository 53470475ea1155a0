// Weighs what the witnesses say about each year in which the outermost ring might have grown.
import ./references { Comparison }
import ./sliding { Fit, Score }
import ./witnesses { Role, Witness }

pub type Threshold = Score where it > 0, "must be above 0"
pub type Quorum = Int where it >= 2, "must be at least 2, since one witness can't agree with itself"

// `support` has one reference, by its position, for each witness that agrees on the year.
pub data Candidate { year: Int, score: Score, support: List<Size> }

data Match { reference: Size, witness: Witness, t: Score }

pub fn supports(found: Fit?, min_t: Threshold) -> Bool { found is some(fit) and fit.t >= min_t }

// Returns the used references that correlate positively with the sample, best first.
fn positive_matches(fits: [Fit?], roles: [Role]) -> List<Match> {
  require roles.size == fits.size
  claim every found in result {
    found.reference < fits.size
      and found.t > 0
      and roles[found.reference] == :in_witness(found.witness)
      and fits[found.reference]?.t == found.t
  }

  claim every at, found in fits {
    if roles[at] is :in_witness(witness) and found is some(fit) and fit.t > 0 {
      result.has(Match { reference: at, witness, t: fit.t })
    }
  }

  claim every b in 0..result.size {
    every a in 0..b { result[a].t >= result[b].t }
  }

  var matches = List<Match>()
  for reference, found in fits {
    if found is some(fit) and fit.t > 0 and roles[reference] is :in_witness(witness) {
      matches.push(Match { reference, witness, t: fit.t })
    }
  }

  matches.sort_with((a, b) => a.t > b.t)
  matches
}

fn first_of_each_witness(matches: [Match]) -> List<Match> {
  proved require every b in 0..matches.size {
    every a in 0..b { matches[a].t >= matches[b].t }
  }

  claim every kept in result { matches.has(kept) }
  claim every b in 0..result.size {
    every a in 0..b { result[a].witness != result[b].witness }
  }

  claim every b in 0..result.size {
    every a in 0..b { result[a].t >= result[b].t }
  }

  claim every found in matches {
    any kept in result { kept.witness == found.witness and kept.t >= found.t }
  }

  var firsts = List<Match>(), heard = Set<Witness>()
  for at, found in matches {
    invariant every kept in firsts { heard.has(kept.witness) and matches[..at].has(kept) }
    invariant every witness in heard {
      any kept in firsts { kept.witness == witness }
    }

    if heard.add(found.witness) { firsts.push(found) }
  }

  firsts
}

// Takes each reference's fit in this year. A witness speaks through its best reference, and the
// score is the mean t of the `quorum` best witnesses, where one that's lacking counts as 0. Matches
// below `min_t` count toward the score too, or a rival that only just missed the threshold would
// look like no rival at all.
pub fn weigh(
  fits: [Fit?],
  roles: [Role],
  year: Int,
  min_t: Threshold,
  quorum: Quorum,
) -> Candidate {
  require roles.size == fits.size
  claim result.year == year
  claim every at in result.support {
    at < fits.size and roles[at] is :in_witness(_) and supports(fits[at], min_t)
  }

  claim every b in 0..result.support.size {
    every a in 0..b { roles[result.support[a]] != roles[result.support[b]] }
  }

  // No witness that agrees is left out.
  claim every at, fit in fits {
    if roles[at] is :in_witness(_) and supports(fit, min_t) {
      any listed in result.support { roles[listed] == roles[at] }
    }
  }

  // The score is the mean t of the best panel, rounded down: no panel does better, and one does as
  // well.
  claim every panel: List<Size> {
    if is_panel(panel, roles, quorum) { total_t(fits, panel) < (result.score.units + 1) * quorum }
  }

  claim any panel: List<Size> {
    is_panel(panel, roles, quorum) and total_t(fits, panel) >= result.score.units * quorum
  }

  voices = first_of_each_witness(positive_matches(fits, roles))
  total = voices.first_items(min(quorum, voices.size)).sum(voice => voice.t)

  // Every positive match has a voice at least as loud, so the first voices make the best panel.
  prove every voice in voices { voice.t > 0 }
  prove every at in 0..fits.size {
    t = t_units(fits, at)
    t <= 0 or roles[at] is not :in_witness(_) or any voice in voices {
      roles[at] == :in_witness(voice.witness) and voice.t.units >= t
    }
  }

  spec best = voices[..min(quorum, voices.size)].map(voice => voice.reference)
  prove total.units == voices[..min(quorum, voices.size)].sum(voice => voice.t.units)
  prove is_panel(best, roles, quorum) and total_t(fits, best) == total.units
  prove every panel: List<Size> {
    if is_panel(panel, roles, quorum) { total_t(fits, panel) <= total.units }
  } by {
    no_panel_beats(voices, fits, roles, panel, quorum)
  }

  support = voices.filter(voice => voice.t >= min_t).map(voice => voice.reference)
  Candidate { year, score: total.div(quorum, :floor), support }
}

// Returns each year that has a long enough overlap with some reference that's used, in order.
pub fn scored_years(comparisons: [Comparison], roles: [Role]) -> List<Int> {
  require roles.size == comparisons.size
  claim every year: Int { result.has(year) == is_scored(comparisons, roles, year) }
  claim result.all_distinct(year => year)

  var years = Set<Int>()
  for at, comparison in comparisons {
    if roles[at] is not :in_witness(_) { continue }
    for offset, fit in comparison.fits {
      invariant every year: Int {
        is_new = year < comparison.first_year + offset and comparison.fit(year) is not none
        years.has(year) == (is_scored(comparisons[..at], roles, year) or is_new)
      }

      if fit is not none { years.add(comparison.first_year + offset) }
    }
  }

  years.keys().sorted()
}

// ## What the claims mean

// Whether these are at most `size` references, each from a different witness.
pub spec fn is_panel(panel: [Size], roles: [Role], size: Int) -> Bool {
  panel.size <= size
    and (every at in panel { at < roles.size and roles[at] is :in_witness(_) })
    and panel.all_distinct(at => roles.get(at))
}

// A reference's t in hundredths, which is 0 if it doesn't overlap.
pub spec fn t_units(fits: [Fit?], at: Int) -> Int {
  if fits.get(at) is some(some(fit)) { fit.t.units } else { 0 }
}

pub spec fn total_t(fits: [Fit?], panel: [Size]) -> Int { panel.sum(at => t_units(fits, at)) }

pub spec fn is_scored(comparisons: [Comparison], roles: [Role], year: Int) -> Bool {
  any at, comparison in comparisons {
    roles.get(at) is some(:in_witness(_)) and comparison.fit(year) is not none
  }
}

// No panel adds up to more than as many of the loudest voices do.
proof fn no_panel_beats(voices: [Match], fits: [Fit?], roles: [Role], panel: [Size], size: Int) {
  require is_panel(panel, roles, size)
  require every voice in voices { voice.t > 0 }
  require every b in 0..voices.size {
    every a in 0..b { voices[a].t >= voices[b].t }
  }

  require every at in panel {
    t = t_units(fits, at)
    t <= 0 or any voice in voices {
      roles[at] == :in_witness(voice.witness) and voice.t.units >= t
    }
  }

  decreases voices.size
  claim total_t(fits, panel) <= voices[..min(size, voices.size)].sum(voice => voice.t.units)

  if voices.size > 0 and panel.size > 0 {
    // Match the loudest voice with its own witness's reference, or else with any.
    matched = panel.find_where(at => roles.get(at) == some(:in_witness(voices[0].witness))) else 0
    no_panel_beats(voices[1..], fits, roles, panel.without(matched), size - 1)
  }
}
