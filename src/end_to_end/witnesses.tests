// How the command groups the references that it finds into witnesses.
import server/scenarios { FakeResponse, Peers }
import ../fake_archive { FakeArchive }
import ../forest
import ../main { dated_1487, hold_sites, ringdate, summary, too_few, with_beam, with_mirror }
import ../references { Reference }

with scenarios
with Peers = FakeArchive {}

test "a reference that's listed twice, or shares a tree, adds no witness" {
  hold_sites([10, 20])
  Peers.hold(forest.site(2, 1350, 1520), 25)
  Peers.hold(Reference { ..forest.site(3, 1350, 1520), trees: ["tree-3", "TREE-1"] }, 30)
  with_beam(() => {
    expect summary(ringdate("beam.txt")) == (1, too_few)
    expect Peers.requests.count(request => request == "archive site-2.json") == 1
    expect summary(ringdate("beam.txt --witnesses 2")) == (0, dated_1487)
  })
}

test "two references that share only the last of many trees are one witness" {
  hold_sites([10])
  for seed in 2..=3 {
    trees = List.filled_by(200, at => "tree-{seed}-{at}") + ["shared"]
    Peers.hold(Reference { ..forest.site(u64(seed), 1350, 1520), trees }, 20)
  }

  with_beam(() => {
    expect summary(ringdate("beam.txt")) == (1, too_few)
    expect summary(ringdate("beam.txt --witnesses 2")) == (0, dated_1487)
  })
}

test "a tree doesn't vouch twice under a Turkish capital or an invisible mark" {
  (first, second) = each(
    ("KIZILÇAM-1", "kızılçam-1"),
    ("\u{feff}oak-1", "oak-1"),
    ("oak-1\u{0}", "oak-1"),
    ("İ\u{323}-1", "i\u{323}-1"),
  )
  hold_sites([10])
  Peers.hold(Reference { ..forest.site(2, 1350, 1520), trees: [first] }, 20)
  Peers.hold(Reference { ..forest.site(3, 1350, 1520), trees: [second] }, 30)
  with_beam(() => expect summary(ringdate("beam.txt")) == (1, too_few))
}

test "a near reference that's only listed for a wider circle is still the first witness" {
  hold_sites([10, 20, 70])
  Peers.answer_list("archive", 50, FakeResponse { body: fake_archive.catalog(Peers.holdings[1..]) })
  with_beam(() => {
    rows = ringdate("beam.txt").stdout.lines()[9..12].map(row => row.words().list())
    expect rows.map(row => "{row[0]} {row[4]}") == ["1 site-1", "2 site-2", "3 site-3"]
  })
}

test "a master chronology is one circle's witness, and is set aside once its sites are found" {
  hold_sites([60, 70, 80, 90])
  trees: List<Text> = ["tree-1", "tree-2", "tree-3"]
  Peers.hold(Reference { ..forest.site(9, 1350, 1520), id: "region", trees }, 5)
  Peers.hold(Reference { ..forest.site(8, 1350, 1520), id: "county", trees: trees[..2] }, 5)
  Peers.withhold("archive", "site-1")
  with_beam(() => {
    near = with_mirror("beam.txt --max-radius 50").stdout
    expect near.contains("found 2 references making 1 witness\n") and not near.contains("Not used")

    run = with_mirror("beam.txt --exclude site-4")
    expect summary(run) == (0, dated_1487)
    expect run.stdout.lines()[3..9].join("\n") == """
      Searched: 100 km, and found 5 references making 3 witnesses
      Needed:   3 witnesses with t >= 3.50, and a lead of 2.00 over the rival
      Recounts: a gain of 0.30 withholds the date
      Excluded: site-4
      Not used: county, region (trees shared with several witnesses)
      Mirror:   supplied 1 reference
      """
  })
}
