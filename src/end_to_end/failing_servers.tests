// What the command does when the archive or its mirror fails, or is out of date.
import server/scenarios { CommandResult, FakeResponse, Peers, set_peer }
import ../fake_archive { FakeArchive, Holding, RateLimit }
import ../forest
import ../main {
  beam, dated_1487, hold_misdated_sites, hold_sites, ringdate, six_rings, summary, too_few,
  with_beam, with_mirror,
}

with scenarios
with Peers = FakeArchive {}

test "the mirror stands in for an archive that's down" {
  hold_sites([10, 20, 70])
  with_beam(() => {
    set_peer("archive", :status(503))
    expect summary(with_mirror("beam.txt")) == (0, dated_1487)
    expect summary(ringdate("beam.txt")) == (3, "")
  })
}

test "if the mirror is down too, the message says so" {
  with_beam(() => {
    for peer in ["archive", "mirror"] { set_peer(peer, :drop) }
    run = with_mirror("- --min-overlap 5", six_rings)
    expect (run.exit_code, run.stdout) == (3, "") and run.stderr.contains("from the mirror: ")
  })
}

test "one reference that can't be had stops a date, however good the rest are" {
  hold_sites([10, 20, 30, 40])
  Peers.withhold("archive", "site-4")
  Peers.withhold("mirror", "site-4")
  with_beam(() => {
    expect with_mirror("beam.txt") == CommandResult {
      exit_code: 3,
      stderr: """
        ringdate: can't get the reference site-4, so no date is proposed
          from the archive: the peer refused it: 404
          from the mirror: the peer refused it: 404
        To go on without it, name it with --exclude.

        """,
    }

    expect summary(with_mirror("beam.txt --exclude site-4")) == (0, dated_1487)
  })
}

// Adds references that take a call each to fetch, but are too short to be scored.
fn hold_short_sites(count: Int) {
  for seed in 100..100 + count { Peers.hold(forest.site(u64(seed), 1, 5), 40) }
}

test "an archive that's busy once for each reference is still retried after half a minute" {
  hold_sites([10, 20, 30])
  hold_short_sites(100)
  Peers.slow_down("archive", 600ms)
  Peers.be_busy(1)
  with_beam(() => expect summary(ringdate("beam.txt")) == (0, dated_1487))
}

test "every download gets its three tries at the archive, however long the search has run" {
  busy_tries = each(1, 2)
  hold_short_sites(100)
  Peers.slow_down("archive", each(300ms, 1s, 9s))
  Peers.be_busy(busy_tries)
  with_beam(() => expect with_mirror("beam.txt --max-radius 50").exit_code == 1)
  for holding in Peers.holdings {
    download = "archive {holding.reference.id}.json"
    expect Peers.requests.count(request => request == download) == busy_tries + 1
  }
}

test "an archive that allows a call a second gives the usual report" {
  hold_sites([10, 20, 30, 40, 45])
  with_beam(() => {
    usual = ringdate("beam.txt")
    expect summary(usual) == (0, dated_1487)
    Peers.limit_rate("archive", RateLimit { gap: 1s, retry_after_s: each(some(1), none) })
    expect ringdate("beam.txt") == usual
  })
}

test "the report says what was excluded, and what came from the mirror" {
  hold_sites([10, 20, 30, 40])
  Peers.withhold("archive", "site-2")
  with_beam(() => {
    expect with_mirror("beam.txt --exclude site-4").stdout
      .contains("\nExcluded: site-4\nMirror:   supplied 1 reference\n")
    set_peer("archive", :drop)
    expect with_mirror("beam.txt").stdout
      .contains("\nMirror:   supplied the list and 4 references\n")
  })
}

// The archive has struck site-9 off its list, but has kept the file, and the mirror still lists it.
fn leave_mirror_stale() {
  struck = Holding { reference: forest.site(9, 1350, 1520), kilometers: 20 }
  Peers.answer("archive", "site-9", FakeResponse { body: fake_archive.series(struck.reference) })
  for radius in [50, 100, 200, 400] {
    body = fake_archive.catalog(Peers.holdings + [struck])
    Peers.answer_list("mirror", radius, FakeResponse { body })
  }
}

test "the report names the mirror if a date rests on its list for an earlier circle" {
  hold_sites([10, 70])
  leave_mirror_stale()
  with_beam(() => {
    expect summary(with_mirror("beam.txt")) == (1, too_few)
    Peers.answer_list("archive", 50, FakeResponse { status: 500 })
    run = with_mirror("beam.txt")
    expect summary(run) == (0, dated_1487)
    expect run.stdout.contains("\nMirror:   supplied the list\n")
  })
}

test "whichever calls the archive fails, the report names the mirror just if it was used" {
  hold_sites([10, 70, 150])
  for radius in [50, 100, 200] {
    if each(false, true) {
      Peers.answer_list("archive", radius, FakeResponse { status: 500 })
    }
  }

  for id in ["site-1", "site-3"] {
    if each(false, true) { Peers.withhold("archive", id) }
  }

  with_beam(() => {
    run = with_mirror("beam.txt")
    expect summary(run) == (0, dated_1487)
    expect run.stdout.contains("\nMirror: ")
      == Peers.requests.any(request => request.starts_with("mirror"))
  })
}

fn without_mirror_line(report: Str) -> List<Text> {
  report.lines().filter(line => not line.starts_with("Mirror:")).map(line => Text(line))
}

// The simulation can break standard error too, and then the message is lost.
fn gave_up(run: CommandResult, message: Str) -> Bool {
  run.stdout == "" and (run.stderr.starts_with(message) or run.stderr == "")
}

// Half of these references contradict the other half, so skipping some would give a date.
test "whatever fails, the report is the same or there's none" {
  set_time_limit(120s)
  hold_sites([10, 20, 30])
  hold_misdated_sites()
  with_beam(() => {
    calm = with_mirror("- --max-radius 100", beam())
    expect calm.exit_code == 1

    set_peer("archive", :flaky(50))
    set_peer("mirror", :flaky(20), optional: true)
    run = simulate(() => with_mirror("- --max-radius 100", beam()))
    match run.exit_code {
      1 => expect without_mirror_line(run.stdout) == without_mirror_line(calm.stdout)
      2 => expect gave_up(run, "ringdate: standard input: ")
      3 => expect gave_up(run, "ringdate: can't get ")
      else => expect run.exit_code is 137 | 143 and run.stdout == ""  // It got SIGKILL or SIGTERM.
    }
  })
}
