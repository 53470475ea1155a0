// Weighs what the witnesses say about each year in which the outermost ring might have grown.
import ./references { Comparison }
import ./sliding { Score }

pub type Threshold = Score where it > 0, "must be above 0"
pub type Quorum = Int where it >= 2, "must be at least 2, since one witness can't agree with itself"

// `support` has one reference, by its position, for each witness that agrees on the year.
pub data Candidate { year: Int, score: Score, support: List<Size> }

data Match { reference: Size, witness: Size, t: Score }

pub fn supports(comparison: Comparison, year: Int, min_t: Threshold) -> Bool {
  comparison.fit(year) is some(fit) and fit.t >= min_t
}

// Returns the references that correlate positively with the sample in this year, best first.
fn positive_matches(comparisons: [Comparison], witnesses: [Size], year: Int) -> List<Match> {
  require witnesses.size == comparisons.size
  claim every found in result {
    found.reference < comparisons.size
      and found.witness == witnesses[found.reference]
      and comparisons[found.reference].fit(year)?.t == found.t
  }

  claim every at, comparison in comparisons {
    if comparison.fit(year) is some(fit) and fit.t > 0 {
      result.has(Match { reference: at, witness: witnesses[at], t: fit.t })
    }
  }

  claim every b in 0..result.size {
    every a in 0..b { result[a].t >= result[b].t }
  }

  var matches = List<Match>()
  for reference, comparison in comparisons {
    if comparison.fit(year) is some(fit) and fit.t > 0 {
      matches.push(Match { reference, witness: witnesses[reference], t: fit.t })
    }
  }

  matches.sort_with((a, b) => a.t > b.t)
  matches
}

fn first_of_each_witness(matches: [Match]) -> List<Match> {
  proved require every b in 0..matches.size {
    every a in 0..b { matches[a].t >= matches[b].t }
  }

  claim every kept in result { matches.has(kept) }
  claim every b in 0..result.size {
    every a in 0..b { result[a].witness != result[b].witness }
  }

  claim every found in matches {
    any kept in result { kept.witness == found.witness and kept.t >= found.t }
  }

  var firsts = List<Match>(), heard = Set<Size>()
  for at, found in matches {
    invariant every kept in firsts { heard.has(kept.witness) and matches[..at].has(kept) }
    invariant every witness in heard {
      any kept in firsts { kept.witness == witness }
    }

    if heard.add(found.witness) { firsts.push(found) }
  }

  firsts
}

// A witness speaks through its best reference, and a year's score is the mean t of its `quorum`
// best witnesses, where one that's lacking counts as 0. Matches below `min_t` count toward the
// score too, or a rival that only just missed the threshold would look like no rival at all.
pub fn weigh(
  comparisons: [Comparison],
  witnesses: [Size],
  year: Int,
  min_t: Threshold,
  quorum: Quorum,
) -> Candidate {
  require witnesses.size == comparisons.size
  claim result.year == year
  claim every at in result.support {
    at < comparisons.size and supports(comparisons[at], year, min_t)
  }

  claim every b in 0..result.support.size {
    every a in 0..b { witnesses[result.support[a]] != witnesses[result.support[b]] }
  }

  // No witness that agrees is left out.
  claim every at, comparison in comparisons {
    if supports(comparison, year, min_t) {
      any listed in result.support { witnesses[listed] == witnesses[at] }
    }
  }

  voices = first_of_each_witness(positive_matches(comparisons, witnesses, year))
  total = voices.first_items(min(quorum, voices.size)).sum(voice => voice.t)
  support = voices.filter(voice => voice.t >= min_t).map(voice => voice.reference)
  Candidate { year, score: total.div(quorum, :floor), support }
}

pub spec fn is_scored(comparisons: [Comparison], year: Int) -> Bool {
  any comparison in comparisons { comparison.fit(year) is not none }
}

// Returns each year that has a long enough overlap with some reference, in order.
pub fn scored_years(comparisons: [Comparison]) -> List<Int> {
  claim every year: Int { result.has(year) == is_scored(comparisons, year) }

  var years = Set<Int>()
  for at, comparison in comparisons {
    for offset, fit in comparison.fits {
      invariant every year: Int {
        is_new = year < comparison.first_year + offset and comparison.fit(year) is not none
        years.has(year) == (is_scored(comparisons[..at], year) or is_new)
      }

      if fit is not none { years.add(comparison.first_year + offset) }
    }
  }

  years.keys().sorted()
}
