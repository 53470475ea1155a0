// What the command does with a sample that may be miscounted.
import server/scenarios { Peers, set_peer }
import ../fake_archive { FakeArchive }
import ../forest
import ../main { dated_1487, hold_sites, ringdate, sample_text, six_rings, summary, with_beam }
import ../references { Reference }
import ../rings

with scenarios
with Peers = FakeArchive {}

// The beam's last ring grew in 1487, but the ring for 1475 was overlooked.
fn miscounted_beam() -> Text {
  series = forest.tree(99, 1400, 1487)
  sample_text(series[..75] + series[76..])
}

test "a date that's withheld widens the search to its limit, unless the gain is raised" {
  hold_sites([10, 20, 30])
  with_beam(() => {
    expect summary(ringdate("-", miscounted_beam()))
      == (1, "No date: the sample may be miscounted.")
    raised = ringdate("- --min-gain 9.5", miscounted_beam())
    expect summary(raised) == (0, dated_1487.replace("1487", "1486"))
    expect raised.stdout.lines()[5] == "Recounts: a gain of 9.50 withholds the date"
  })

  expect Peers.requests.filter(request => request.contains("within"))
    == [50, 100, 200, 400, 50].map(radius => "archive within {radius}")
}

test "a wider circle is judged afresh, and can give a date that a nearer one withheld" {
  hold_sites([10, 20, 30])
  for seed in 4..=6 {
    // These match the beam as it's written, and better than the near ones match any recount.
    series = forest.tree(99, 1400, 1487)
    rings = forest.tree(u64(seed), 1390, 1399) + series[..75] + series[76..]
    Peers.hold(Reference { ..forest.site(u64(seed), 1390, 1486), rings }, 70)
  }

  with_beam(() => {
    expect summary(ringdate("- --max-radius 50", miscounted_beam()))
      == (1, "No date: the sample may be miscounted.")
    expect summary(ringdate("-", miscounted_beam())) == (0, dated_1487.replace("1487", "1486"))
  })
}

test "an earlier dating of a miscounted beam doesn't vouch for it" {
  hold_sites([10, 20, 30])
  widths = rings.parse_sample(miscounted_beam())
  Peers.hold(Reference { id: "old-beam", trees: ["beam-7"], first_year: 1400, rings: widths }, 0)
  with_beam(() => {
    expect summary(ringdate("-", miscounted_beam()))
      == (1, "No date: the sample may be miscounted.")
  })
}

test "the gain has to be above 0, with at most two places" {
  (gain, exit_code, message) = each(("0", 2, "above"), ("0.305", 2, "decimal"), ("1.5", 3, "list"))
  with_beam(() => {
    set_peer("archive", :drop, optional: true)
    run = ringdate("- --min-overlap 5 --min-gain {gain}", six_rings)
    expect (run.exit_code, run.stdout) == (exit_code, "") and run.stderr.contains(message)
  })
}
