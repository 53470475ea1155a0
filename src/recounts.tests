import random
import ./candidates { Quorum }
import ./forest
import ./references { Reference }
import ./rings { Ring }
import ./sliding { MinOverlap }
import ./verdict { example_rules }

// Each reference is a witness of its own.
fn strongest_against(sites: [Reference], sample: [Index], best_year: Int, kind: Kind) -> Recount? {
  comparisons = sites.map(site => references.compare(sample, site, 10))
  roles = List<Role>.filled_by(sites.size, at => :in_witness(at))
  rules = Rules { ..example_rules, min_overlap: 10, quorum: 2 }
  strongest(Evidence { sample, comparisons, roles, best_year, rules }, kind)
}

// The sample as it would be written out after the recount.
fn written_out(sample: [Index], after_ring: Int, rings: Int) -> List<Index> {
  sample[..after_ring]
    + List<Index>.filled(max(rings, 0), none)
    + sample[after_ring + max(-rings, 0)..]
}

fn Recount.outline(self) -> (Int, Change, Int) { (@candidate.year, @change, @after_ring) }

test "each kind of slip is found, whichever end of the sample the best year fits" {
  site = forest.site(1, 1400, 1459)
  truth = growth.detrend(site.rings)
  (slip, change) = each(
    (-1, Change.add_one),
    (-2, Change.add_two),
    (1, Change.take_out_one),
    (2, Change.take_out_two),
  )
  sample = truth[..30] + List<Index>.filled(max(slip, 0), 2.0) + truth[30 + max(-slip, 0)..]
  expect strongest_against([site], sample, 1459 + slip, :moves_date)?.outline()
    == (1459, change, 30)
  expect strongest_against([site], sample, 1459, :keeps_date)?.outline() == (1459, change, 30)
}

test "five usable rings have to remain on each side" {
  five: List<Index> = [0.1, 0.2, none, 0.3, 0.4, 0.5]
  expect places_for(five + five, :add_two) == [6]
  expect places_for(five + five, :take_out_one).is_empty()
  expect places_for(five + [none, 0.6] + five, :add_one) == [6, 7, 8]
  expect places_for(five + [none, 0.6] + five, :take_out_one) == [6, 7]
  expect places_for(five + [none, 0.6] + five, :take_out_two) == [6]
  expect strongest_against([], five + five[1..], 1500, each(Kind.all)) is none
  expect strongest_against([], [], 1500, each(Kind.all)) is none
}

test "when all tie, one ring is added as far out as it may be" {
  sample = growth.detrend(forest.tree(1, 1401, 1420))
  expect strongest_against([], sample, 1420, :moves_date)?.outline() == (1421, :add_one, 15)
}

test "a tie goes to fewer rings, and then to adding" {
  // These have just the sample's inner rings, and are out by so many years. Each fits perfectly
  // once the right change is made anywhere after those rings.
  site = forest.site(1, 1400, 1419)
  truth = growth.detrend(site.rings)
  sample = truth + growth.detrend(forest.tree(2, 1420, 1439))
  (out_by, change, after_ring) = each(
    ([1, -1], Change.add_one, 35),
    ([-2, 1], Change.take_out_one, 34),
    ([2, -2], Change.add_two, 35),
  )
  sites = out_by.map(years => Reference { ..site, first_year: i32(1400 + years) })
  expect strongest_against(sites, sample, 1439, :keeps_date)?.outline()
    == (1439, change, after_ring)
}

// Writes out every recount, and scores it as a sample of its own. They're tried in the order that
// wins a tie.
fn model(evidence: Evidence, sites: [Reference], kind: Kind) -> Recount? {
  Evidence { sample, best_year, .. } = evidence
  Rules { min_overlap, min_t, quorum, .. } = evidence.rules
  var best: Recount? = none
  for (rings, change) in [
    (1, Change.add_one),
    (-1, Change.take_out_one),
    (2, Change.add_two),
    (-2, Change.take_out_two),
  ] {
    for after_ring in reverse 0..sample.size - max(-rings, 0) {
      written = written_out(sample, after_ring, rings)
      sides = [written[..after_ring], written[after_ring..]]
      if sides.any(side => side.count(index => index is not none) < 5) { continue }

      innermost_year = best_year - sample.size + 1
      year = if kind is :moves_date { innermost_year + written.size - 1 } else { best_year }
      fits = sites.map(site => {
        _ = try references.compare(sample, site, min_overlap).fit(best_year)
        references.compare(written, site, min_overlap).fit(year)
      })

      candidate = candidates.weigh(fits, evidence.roles, year, min_t, quorum)
      if candidate.score > (best?.candidate.score else -1) {
        best = Recount { change, after_ring, fits, candidate }
      }
    }
  }

  best
}

fn with_gaps(series: [Ring], edit rng: random.Rng) -> List<Ring> {
  series.map(ring => if rng.chance(0.15) { none } else { ring })
}

test "the strongest recount matches a plain model" (seed: u64, kind: Kind) {
  var rng = random.new(seed)
  first_part = forest.tree(seed, 1400, 1403 + rng.below(10))
  second_part = forest.tree(seed, 1398 + first_part.size + rng.below(5), 1424)
  sample = growth.detrend(with_gaps(first_part + second_part, edit rng))
  sites = List.filled_by(rng.below(6), at => {
    site = forest.site(u64(at), i32(1394 + rng.below(16)), i32(1414 + rng.below(16)))
    Reference { ..site, rings: with_gaps(site.rings, edit rng) }
  })

  min_overlap = MinOverlap(6 + rng.below(8))
  comparisons = sites.map(site => references.compare(sample, site, min_overlap))
  roles = List<Role>.filled_by(sites.size, _ => {
    if Size.of(rng.below(5) - 1) is some(witness) { return :in_witness(witness) }
    if rng.chance(0.5) { :own_tree } else { :shared_trees }
  })

  evidence = Evidence {
    sample,
    comparisons,
    roles,
    best_year: 1422 + rng.below(5),
    rules: Rules { ..example_rules, min_overlap, min_t: 2, quorum: Quorum(2 + rng.below(2)) },
  }

  expect strongest(evidence, kind) == model(evidence, sites, kind)
}
