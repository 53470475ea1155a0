// The options --earliest and --latest.
import server/scenarios { Peers, set_peer }
import ../fake_archive { FakeArchive }
import ../forest
import ../main {
  dated_1487, hold_misdated_sites, hold_sites, ringdate, six_rings, summary, too_few, with_beam,
}
import ../references { Reference }

with scenarios
with Peers = FakeArchive {}

test "a window in which no year is scored widens the search, until one is" {
  hold_sites([60, 70, 80])
  for seed in 4..=6 { Peers.hold(forest.site(u64(seed), 1000, 1200), 10) }
  with_beam(() => {
    expect summary(ringdate("beam.txt --earliest 1450")) == (0, dated_1487)
    expect summary(ringdate("beam.txt --latest 50BC"))
      == (1, "No date: no year in the window has a long enough overlap.")
  })

  expect Peers.requests.filter(request => request.contains("within"))
    == [50, 100, 50, 100, 200, 400].map(radius => "archive within {radius}")
}

test "a window includes its ends on either side of 1 BC" {
  for seed in 1..=3 {
    Peers.hold(Reference { ..forest.site(u64(seed), 1350, 1520), first_year: 1350 - 1487 }, 10)
  }

  with_beam(() => {
    expect summary(ringdate("beam.txt --earliest 1BC --latest 1BC"))
      == (0, dated_1487.replace("AD 1487", "1 BC"))
    expect summary(ringdate("beam.txt --earliest 1")) == (1, too_few)
    expect summary(ringdate("beam.txt --latest 2BC")) == (1, too_few)
  })
}

test "a window doesn't date the beam by leaving out its rival" {
  hold_sites([10, 20, 30])
  hold_misdated_sites()
  (option, rival) = each(("--earliest 1488", 1487), ("--latest 1487", 1488))
  with_beam(() => {
    expect summary(ringdate("beam.txt {option}"))
      == (1, "No date: the best year doesn't clearly beat AD {rival}, which is outside the window.")
  })
}

test "the window comes straight after the recounts' line" {
  hold_sites([10, 20, 30, 40])
  with_beam(() => {
    expect ringdate("beam.txt --exclude site-4 --latest 1490").stdout
      .contains(" withholds the date\nWindow:   AD 1490 or earlier\nExcluded: site-4\n")
  })
}

test "a bad year or a backward window is refused before any call is made" {
  (options, message) = each(
    ("--earliest 1500 --latest 1499", "--earliest is after --latest"),
    ("--earliest 50BC --latest 300BC", "--earliest is after --latest"),
    ("--earliest 1 --latest 1BC", "--earliest is after --latest"),
    ("--latest 0", "--latest"),
    ("--latest 10000", "--latest"),
    ("--earliest -50", "--earliest"),
    ("--earliest 50bc", "--earliest"),
  )
  with_beam(() => {
    run = ringdate("- --min-overlap 5 {options}", six_rings)
    expect (run.exit_code, run.stdout) == (2, "") and run.stderr.contains(message)
  })

  expect Peers.requests.is_empty()
}

test "a window from 1 BC to AD 1 is accepted, and the search begins" {
  with_beam(() => {
    set_peer("archive", :drop)
    run = ringdate("- --min-overlap 5 --earliest 1BC --latest 1", six_rings)
    expect summary(run) == (3, "") and run.stderr.contains("can't get the list")
  })
}
