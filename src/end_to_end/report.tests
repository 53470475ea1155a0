// What the report says about the search and its settings.
import server/scenarios { FakeResponse, Peers }
import ../fake_archive { FakeArchive, Holding }
import ../forest
import ../main { dated_1487, hold_sites, ringdate, summary, with_beam }

with scenarios
with Peers = FakeArchive {}

test "the report gives the default thresholds, all that's excluded, and each one's own distance" {
  hold_sites([30, 70, 10, 20, 40])
  with_beam(() => {
    lines = ringdate("beam.txt --exclude site-4 --exclude site-5").stdout.lines()
    expect lines[2..7].join("\n") == """
      Sample:   88 rings, 85 of them usable
      Searched: 100 km, and found 3 references making 3 witnesses
      Needed:   3 witnesses with t >= 3.50, and a lead of 2.00 over the rival
      Recounts: a gain of 0.30 withholds the date
      Excluded: site-4, site-5
      """
    expect lines[10..13].map(row => row.words().list()[3..].join(" "))
      == ["10 site-3", "30 site-1", "70 site-2"]
  })
}

test "an excluded id is marked each time it's given if no list placed it within its circle" {
  hold_sites([10, 20, 70, 30, 90, 150])
  if each(false, true) { Peers.ignore_radius() }
  ids = ["site-6", "site-4", "Site-1", "site-5", "site-6", "site-4", "site-1,site-2"]
  with_beam(() => {
    run = ringdate("beam.txt --exclude {ids.join(" --exclude ")}")
    expect summary(run) == (0, dated_1487)
    expect run.stdout.lines()[6]
      == "Excluded: site-6 (not found), site-4, Site-1 (not found), site-5, site-6 (not found), site-4, site-1,site-2 (not found)"
  })
}

test "an excluded id that only an earlier list had is found, if it was within that list's circle" {
  hold_sites([10, 20, 70])
  gone = [(8, 40), (9, 60)].map(((seed, kilometers)) => {
    Holding { reference: forest.site(u64(seed), 1350, 1520), kilometers }
  })

  Peers.answer_list("archive", 50, FakeResponse { body: fake_archive.catalog(gone) })
  with_beam(() => {
    expect ringdate("beam.txt --exclude site-8 --exclude site-9").stdout.lines()[6]
      == "Excluded: site-8, site-9 (not found)"
  })
}
