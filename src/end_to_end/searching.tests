// How the circles widen, and what's fetched for each.
import server/scenarios { Peers }
import ../fake_archive { FakeArchive }
import ../main { dated_1487, hold_sites, ringdate, summary, too_few, with_beam }

with scenarios
with Peers = FakeArchive {}

test "the search widens until there's a date, and downloads each reference once" {
  hold_sites([70, 10, 150, 300])
  with_beam(() => expect summary(ringdate("beam.txt")) == (0, dated_1487))
  expect Peers.requests == [
    "archive within 50",
    "archive site-2.json",
    "archive within 100",
    "archive site-1.json",
    "archive within 200",
    "archive site-3.json",
  ]
}

test "each circle takes the references at its very edge, and none beyond it" {
  hold_sites([50, 51, 100, 101])
  if each(false, true) { Peers.ignore_radius() }
  with_beam(() => expect summary(ringdate("beam.txt")) == (0, dated_1487))
  expect Peers.requests == [
    "archive within 50",
    "archive site-1.json",
    "archive within 100",
    "archive site-2.json",
    "archive site-3.json",
  ]
}

test "the search gives up at its limit" {
  hold_sites([10, 30, 150])
  with_beam(() => {
    expect summary(ringdate("beam.txt --first-radius 60 --max-radius 140")) == (1, too_few)
    expect summary(ringdate("beam.txt --max-radius 20")) == (1, too_few)
  })

  expect Peers.requests.filter(request => request.contains("within"))
    == ["archive within 60", "archive within 120", "archive within 140", "archive within 20"]
}

test "an empty archive gives no date" {
  with_beam(() => {
    expect summary(ringdate("beam.txt"))
      == (1, "No date: no reference has a long enough overlap with the sample.")
  })
}
