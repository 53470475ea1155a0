// What a year needs in order to be proposed.
import server/scenarios { Peers }
import ../fake_archive { FakeArchive }
import ../forest
import ../main {
  dated_1487, hold_misdated_sites, hold_sites, ringdate, sample_text, summary, too_few, with_beam,
}
import ../references { Reference }

with scenarios
with Peers = FakeArchive {}

test "misdated references make a rival, until they're excluded" {
  hold_sites([10, 20, 30])
  hold_misdated_sites()
  with_beam(() => {
    expect summary(ringdate("beam.txt"))
      == (1, "No date: the best year doesn't clearly beat its rival.")
    expect summary(ringdate("beam.txt --exclude site-4 --exclude site-5 --exclude site-6"))
      == (0, dated_1487)
  })
}

test "an unrelated beam that leads by 1.5 through chance isn't dated by default" {
  for seed in 0..5 { Peers.hold(forest.site(u64(seed), 1300, 1600), 10) }
  stranger = sample_text(forest.tree(1057, 10_400, 10_487))
  with_beam(() => {
    expect ringdate("- --min-lead 1.5 --min-gain 1", stranger).exit_code == 0
    expect summary(ringdate("-", stranger))
      == (1, "No date: the best year doesn't clearly beat its rival.")
  })
}

test "each threshold can be changed" {
  hold_sites([10, 20, 30])
  stricter = each("--min-t 20", "--min-lead 20.5", "--witnesses 4")
  with_beam(() => expect ringdate("beam.txt {stricter}").exit_code == 1)
}

test "a short reference is only heard if the minimum overlap allows" {
  hold_sites([10, 20])
  Peers.hold(forest.site(3, 1440, 1479), 30)
  with_beam(() => {
    expect summary(ringdate("beam.txt --min-overlap 41")) == (1, too_few)
    expect summary(ringdate("beam.txt --min-overlap 40")) == (0, dated_1487)
  })
}

test "a sample with just the minimum overlap of usable rings is dated" {
  hold_sites([10, 20, 30])
  with_beam(() => {
    expect summary(ringdate("beam.txt --min-overlap 85")) == (0, dated_1487)
    expect summary(ringdate("-", sample_text(forest.tree(99, 1438, 1487)))) == (0, dated_1487)
    expect summary(ringdate("-", sample_text(forest.tree(99, 1439, 1487)))) == (2, "")
  })
}

test "a ring that grew this year can be dated" {
  for seed in 1..=3 {
    Peers.hold(Reference { ..forest.site(u64(seed), 1350, 1470), first_year: 1890 }, 10)
  }

  with_beam(() => expect summary(ringdate("beam.txt")) == (0, dated_1487.replace("1487", "2027")))
}

test "a match that would put the outermost ring in the future gives no date" {
  for seed in 1..=3 {
    Peers.hold(Reference { ..forest.site(u64(seed), 1350, 1470), first_year: 1891 }, 10)
  }

  with_beam(
    () => expect summary(ringdate("beam.txt")) == (1, "No date: the best year hasn't come yet.")
  )
}
