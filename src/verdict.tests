import ./fake_fits { fitting }
import ./forest
import ./growth
import ./rings { Ring, Width }
import ./sliding { Score }
import ./window { Window, Year }

pub const example_rules = Rules {
  min_overlap: 50,
  min_t: 3.5,
  quorum: 3,
  min_lead: 1.5,
  min_gain: 0.3,
  this_year: 2027,
}

// An empty sample has no recounts.
fn judge_years(comparisons: [Comparison], rules: Rules) -> Finding {
  judge([], comparisons, rules, is_last_circle: true)
}

fn verdict_of(comparisons: [Comparison]) -> Verdict {
  judge_years(comparisons, example_rules).verdict
}

// Three independent references that all have the same t-values.
fn unanimous(t_values: [Score]) -> List<Comparison> {
  ["a", "b", "c"].map(trees => fitting(trees, t_values))
}

test "three witnesses are enough at exactly the threshold and the lead" {
  expect verdict_of(unanimous([2, 3.5])) == :dated(1501)
  expect verdict_of(unanimous([2.01, 3.5])) == :too_close
  expect verdict_of(unanimous([0, 3.49])) == :too_few_witnesses
}

test "two witnesses aren't enough, however strong" {
  expect verdict_of([fitting("a", [20]), fitting("b", [20])]) == :too_few_witnesses
}

test "witnesses that are a year apart don't agree" {
  expect verdict_of([fitting("a", [9, 0]), fitting("b", [9, 0]), fitting("c", [0, 9])])
    == :too_few_witnesses
}

test "references from the same trees don't make up the number" {
  shared = [fitting("ab", [9]), fitting("bc", [9]), fitting("ab", [9]), fitting("d", [9])]
  expect verdict_of(shared) == :too_few_witnesses
  expect verdict_of(shared + [fitting("e", [4])]) == :dated(1500)
}

test "a master chronology neither joins its sites nor makes a rival, and its own years aren't ranked" {
  finding = judge_years([fitting("abc", [0, 30, 30])] + unanimous([9, 1]), example_rules)
  expect finding.verdict == :dated(1500)
  expect finding.ranking.within == [
    Candidate { year: 1500, score: 9, support: [1, 2, 3] },
    Candidate { year: 1501, score: 1, support: [] },
  ]
}

test "a master chronology doesn't make up the number" {
  expect verdict_of([fitting("a", [9]), fitting("b", [9]), fitting("abc", [9])])
    == :too_few_witnesses
}

test "a tie is never dated, and the earlier year is listed first" {
  finding = judge_years(unanimous([9, 1, 9]), example_rules)
  expect finding.verdict == :too_close
  expect finding.ranking.within.map(candidate => candidate.year) == [1500, 1502, 1501]
}

test "a rival blocks a date even if it has too few witnesses of its own" {
  expect verdict_of(unanimous([4, 0]) + [fitting("d", [0, 9])]) == :too_close
}

test "a year with more witnesses blocks a date, even if it isn't the strongest rival" {
  expect verdict_of(unanimous([9, 6, 4]) + [fitting("d", [0, 0, 4])]) == :outnumbered(1502)
}

test "a year that hasn't come yet is never proposed" {
  expect judge_years(unanimous([0, 9]), Rules { ..example_rules, this_year: 1501 }).verdict
    == :dated(1501)
  expect judge_years(unanimous([0, 9]), Rules { ..example_rules, this_year: 1500 }).verdict
    == :in_the_future
}

test "with no overlap there's no candidate" {
  expect verdict_of([]) == :no_overlap and verdict_of(unanimous([])) == :no_overlap
}

fn compare_with_forest(sample: [Index]) -> List<Comparison> {
  List.filled_by(5, at => references.compare(sample, forest.site(u64(at), 1300, 1600), 50))
}

fn judge_in_forest(
  beam: [Ring],
  rules: Rules = example_rules,
  is_last_circle: Bool = true,
) -> Finding {
  sample = growth.detrend(beam)
  judge(sample, compare_with_forest(sample), rules, is_last_circle)
}

test "a beam from the forest is dated, and one from before the references isn't" {
  at = each(0..20)
  beam = forest.tree(u64(100 + at), 1300 + 10 * at, 1400 + 10 * at)
  dated = Verdict.dated(1400 + 10 * at)

  // In two of them, a recount of the last few rings gains a little over 0.4 by chance.
  expect judge_in_forest(beam).verdict == if at is 0 | 3 { :miscounted } else { dated }
  expect judge_in_forest(beam, Rules { ..example_rules, min_gain: 0.5 }).verdict == dated

  stranger = forest.tree(u64(100 + at), -1000 + 100 * at, -900 + 100 * at)
  expect judge_in_forest(stranger).verdict is not :dated(_) | :miscounted
}

// A beam from 1400 to 1499 in which one ring was overlooked, or counted twice.
fn miscounted(seed: u64, ring: Int, is_doubled: Bool) -> List<Ring> {
  beam = forest.tree(seed, 1400, 1499)
  if is_doubled { beam[..ring] + beam[ring - 1..] } else { beam[..ring - 1] + beam[ring..] }
}

test "a slip that's 15 rings or more from the bark never gives a wrong date" {
  ring = 5 * each(1..=17)
  verdict = judge_in_forest(miscounted(u64(100 + ring), ring, each(false, true))).verdict
  if verdict is :dated(year) { expect year == 1499 }
}

test "a recount withholds the date at exactly the gain, and never replaces it" {
  beam = miscounted(100, 85, false)
  finding = judge_in_forest(beam)
  recount = finding.moving else panic("the beam is long enough")
  expect finding.verdict == :miscounted
  expect (finding.ranking.within[0].year, recount.candidate.year) == (1498, 1499)

  gain = Threshold(recount.candidate.score - finding.ranking.within[0].score)
  expect judge_in_forest(beam, Rules { ..example_rules, min_gain: gain }).verdict == :miscounted
  expect judge_in_forest(beam, Rules { ..example_rules, min_gain: gain + 0.01 })
    == Finding { ..finding, verdict: :dated(1498) }
}

test "the other reasons for no date come before a miscount" {
  (rules, verdict) = each(
    (Rules { ..example_rules, quorum: 6 }, Verdict.too_few_witnesses),
    (Rules { ..example_rules, min_lead: 20 }, Verdict.too_close),
    (Rules { ..example_rules, this_year: 1497 }, Verdict.in_the_future),
    (Rules { ..example_rules, this_year: 1498 }, Verdict.miscounted),
  )
  expect judge_in_forest(miscounted(100, 85, false), rules).verdict == verdict
}

test "a recount that keeps the date doesn't withhold it" {
  beam = miscounted(100, 15, false)
  finding = judge_in_forest(beam)
  expect finding.verdict == :dated(1499)
  expect finding.keeping is some(recount) and recount.gain_over(finding.ranking.within[0]) >= 1
}

test "an earlier circle gets the same verdict, and only tries the recounts that it needs" {
  (beam, rules, tried) = each(
    (miscounted(100, 15, false), example_rules, (true, true)),
    (miscounted(100, 85, false), example_rules, (true, false)),
    (miscounted(100, 85, false), Rules { ..example_rules, quorum: 6 }, (false, false)),
  )
  last = judge_in_forest(beam, rules)
  earlier = judge_in_forest(beam, rules, is_last_circle: false)
  expect earlier.verdict == last.verdict and last.moving is not none and last.keeping is not none
  expect (earlier.moving is not none, earlier.keeping is not none) == tried
}

fn with_ring_scaled(take series: List<Ring>, at: Int, factor: F64) -> List<Ring> {
  series[at] = series[at].map(width => Width(width * factor))
  series
}

// A ring that's 100 times off can still do so, by bending its neighbors' trends. See README.md.
test "a ring that's up to 20 times off, in a region with such a year, dates no unrelated beam" {
  factor = each(0.05, 0.1, 0.2, 5.0, 10.0, 20.0)
  at = each(0, 17, 39, 70, 87)
  stranger = growth.detrend(with_ring_scaled(forest.tree(u64(at), 5000, 5087), at, factor))
  comparisons = List.filled_by(5, seed => {
    site = forest.site(u64(seed), 1300, 1600)
    rings = with_ring_scaled(site.rings, 150, factor)
    references.compare(stranger, references.Reference { ..site, rings }, 50)
  })

  expect judge(stranger, comparisons, example_rules, is_last_circle: true).verdict is not :dated(_)
    | :miscounted
}

// ## Windows

fn within(first: Int, last: Int) -> Rules {
  window = Window { earliest: Year { number: first }, latest: Year { number: last } }
  Rules { ..example_rules, window }
}

fn years_of(ranking: [Candidate]) -> List<Int> { ranking.map(candidate => candidate.year) }

test "the years in the window are ranked apart from the rest" {
  finding = judge_years(unanimous([1, 2, 9, 2, 3]), within(1501, 1503))
  expect finding.verdict == :dated(1502)
  expect years_of(finding.ranking.within) == [1502, 1501, 1503]
  expect years_of(finding.ranking.outside) == [1504, 1500]
}

test "a year outside the window is never proposed" {
  expect judge_years(unanimous([9, 1]), within(1501, 1600)).verdict == :too_few_witnesses
  expect judge_years(unanimous([9, 1]), within(1400, 1499)).verdict == :no_overlap
}

test "a year outside the window blocks a date unless it's clearly beaten" {
  expect judge_years(unanimous([9, 1, 7.5]), within(1500, 1501)).verdict == :dated(1500)
  expect judge_years(unanimous([9, 1, each(Score(7.51), 9, 20)]), within(1500, 1501)).verdict
    == :too_close_outside(1502)
}

test "a year outside the window blocks a date if it has more witnesses" {
  comparisons = unanimous([9, 6, 4]) + [fitting("d", [0, 0, 4])]
  expect judge_years(comparisons, within(1500, 1500)).verdict == :outnumbered(1502)
}

test "a reason within the window comes before a year outside it" {
  expect judge_years(unanimous([9, 8, 20]), within(1500, 1501)).verdict == :too_close
  expect judge_years(unanimous([9, 20]), Rules { ..within(1500, 1500), this_year: 1499 }).verdict
    == :in_the_future
}

test "a recount withholds the date from outside the window, but a rival there comes first" {
  beam = miscounted(100, 85, false)
  expect judge_in_forest(beam, within(1498, 1498)).verdict == :miscounted
  expect judge_in_forest(beam, Rules { ..within(1498, 1498), min_lead: 20 }).verdict
    is :too_close_outside(_)
}

test "a window changes no year's standing, and gives just the date within it that there was anyway" {
  t_values = List.filled_by(3, _ => each(Score(1), 4, 6))
  comparisons = unanimous(t_values) + [fitting("d", [0, 0, each(Score(0), 4)])]
  first = each(1500..=1502)
  last = each(first..=1502)
  open = judge_years(comparisons, example_rules)
  bounded = judge_years(comparisons, within(first, last))
  expect open.ranking.outside.is_empty() and bounded.roles == open.roles
  expect bounded.ranking.within
    == open.ranking.within.filter(candidate => first <= candidate.year <= last)
  if open.verdict is :dated(year) and first <= year <= last {
    expect bounded.verdict == open.verdict
  } else {
    expect bounded.verdict is not :dated(_)
  }
}
