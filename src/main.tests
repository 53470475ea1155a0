// These run the real main against a fake archive and mirror, in the year 2027.
import server/scenarios { CommandResult, FakeResponse, Peers, peer_address, run_command, set_peer }
import ./fake_archive { FakeArchive, Holding, RateLimit }
import ./forest
import ./references { Reference }

with scenarios
with Peers = FakeArchive {}

const dated_1487 = "Proposed date: the outermost ring grew in AD 1487."
const too_few = "No date: too few independent witnesses agree on the best year."
const six_rings = "1.2\n1.4\n0.9\n1.1\n1.7\n1.3\n"

fn sample_text(series: [rings.Ring]) -> Text {
  series.map(ring => if ring is some(width) { "{width.to_fixed(2)}\n" } else { "?\n" }).join("")
}

// The beam's last ring grew in 1487, and neither that one nor two others were measured.
fn beam() -> Text {
  var series = forest.tree(99, 1400, 1487)
  for at in [20, 21, 87] { series[at] = none }
  sample_text(series)
}

// Adds site-1, site-2 and so on, at these distances.
fn hold_sites(distances: [Int]) {
  for at, kilometers in distances { Peers.hold(forest.site(u64(at + 1), 1350, 1520), kilometers) }
}

// Adds site-4, site-5 and site-6 at 40 km. They're dated a year late, so they put the beam in 1488.
fn hold_misdated_sites() {
  for seed in 4..=6 {
    Peers.hold(Reference { ..forest.site(u64(seed), 1350, 1520), first_year: 1351 }, 40)
  }
}

fn with_beam(scene: fn()) {
  _ = peer_address("archive")
  _ = peer_address("mirror")
  scenarios.run(main, autostart: false, files: [("beam.txt", beam())], scene)
}

fn ringdate(arguments: Str, input: Str = "") -> CommandResult {
  run_command("--latitude 52 --longitude -1 --archive {peer_address("archive")} {arguments}", input)
}

fn with_mirror(arguments: Str, input: Str = "") -> CommandResult {
  ringdate("--mirror {peer_address("mirror")} {arguments}", input)
}

fn summary(run: CommandResult) -> (Int, Text) { (run.exit_code, run.stdout.cut('\n').0) }

// ## Searching

test "the search widens until there's a date, and downloads each reference once" {
  hold_sites([70, 10, 150, 300])
  with_beam(() => expect summary(ringdate("beam.txt")) == (0, dated_1487))
  expect Peers.requests == [
    "archive within 50",
    "archive site-2.json",
    "archive within 100",
    "archive site-1.json",
    "archive within 200",
    "archive site-3.json",
  ]
}

test "each circle takes the references at its very edge, and none beyond it" {
  hold_sites([50, 51, 100, 101])
  if each(false, true) { Peers.ignore_radius() }
  with_beam(() => expect summary(ringdate("beam.txt")) == (0, dated_1487))
  expect Peers.requests == [
    "archive within 50",
    "archive site-1.json",
    "archive within 100",
    "archive site-2.json",
    "archive site-3.json",
  ]
}

test "the search gives up at its limit" {
  hold_sites([10, 30, 150])
  with_beam(() => {
    expect summary(ringdate("beam.txt --first-radius 60 --max-radius 140")) == (1, too_few)
    expect summary(ringdate("beam.txt --max-radius 20")) == (1, too_few)
  })

  expect Peers.requests.filter(request => request.contains("within"))
    == ["archive within 60", "archive within 120", "archive within 140", "archive within 20"]
}

test "an empty archive gives no date" {
  with_beam(() => {
    expect summary(ringdate("beam.txt"))
      == (1, "No date: no reference has a long enough overlap with the sample.")
  })
}

test "a reference that's listed twice, or shares a tree, adds no witness" {
  hold_sites([10, 20])
  Peers.hold(forest.site(2, 1350, 1520), 25)
  Peers.hold(Reference { ..forest.site(3, 1350, 1520), trees: ["tree-3", "TREE-1"] }, 30)
  with_beam(() => {
    expect summary(ringdate("beam.txt")) == (1, too_few)
    expect Peers.requests.count(request => request == "archive site-2.json") == 1
    expect summary(ringdate("beam.txt --witnesses 2")) == (0, dated_1487)
  })
}

test "two references that share only the last of many trees are one witness" {
  hold_sites([10])
  for seed in 2..=3 {
    trees = List.filled_by(200, at => "tree-{seed}-{at}") + ["shared"]
    Peers.hold(Reference { ..forest.site(u64(seed), 1350, 1520), trees }, 20)
  }

  with_beam(() => {
    expect summary(ringdate("beam.txt")) == (1, too_few)
    expect summary(ringdate("beam.txt --witnesses 2")) == (0, dated_1487)
  })
}

test "a tree doesn't vouch twice under a Turkish capital or an invisible mark" {
  (first, second) = each(
    ("KIZILÇAM-1", "kızılçam-1"),
    ("\u{feff}oak-1", "oak-1"),
    ("oak-1\u{0}", "oak-1"),
    ("İ\u{323}-1", "i\u{323}-1"),
  )
  hold_sites([10])
  Peers.hold(Reference { ..forest.site(2, 1350, 1520), trees: [first] }, 20)
  Peers.hold(Reference { ..forest.site(3, 1350, 1520), trees: [second] }, 30)
  with_beam(() => expect summary(ringdate("beam.txt")) == (1, too_few))
}

test "misdated references make a rival, until they're excluded" {
  hold_sites([10, 20, 30])
  hold_misdated_sites()
  with_beam(() => {
    expect summary(ringdate("beam.txt"))
      == (1, "No date: the best year doesn't clearly beat its rival.")
    expect summary(ringdate("beam.txt --exclude site-4 --exclude site-5 --exclude site-6"))
      == (0, dated_1487)
  })
}

test "an unrelated beam that leads by 1.5 through chance isn't dated by default" {
  for seed in 0..5 { Peers.hold(forest.site(u64(seed), 1300, 1600), 10) }
  stranger = sample_text(forest.tree(1057, 10_400, 10_487))
  with_beam(() => {
    expect ringdate("- --min-lead 1.5 --min-gain 1", stranger).exit_code == 0
    expect summary(ringdate("-", stranger))
      == (1, "No date: the best year doesn't clearly beat its rival.")
  })
}

test "each threshold can be changed" {
  hold_sites([10, 20, 30])
  stricter = each("--min-t 20", "--min-lead 20.5", "--witnesses 4")
  with_beam(() => expect ringdate("beam.txt {stricter}").exit_code == 1)
}

test "a short reference is only heard if the minimum overlap allows" {
  hold_sites([10, 20])
  Peers.hold(forest.site(3, 1440, 1479), 30)
  with_beam(() => {
    expect summary(ringdate("beam.txt --min-overlap 41")) == (1, too_few)
    expect summary(ringdate("beam.txt --min-overlap 40")) == (0, dated_1487)
  })
}

test "a sample with just the minimum overlap of usable rings is dated" {
  hold_sites([10, 20, 30])
  with_beam(() => {
    expect summary(ringdate("beam.txt --min-overlap 85")) == (0, dated_1487)
    expect summary(ringdate("-", sample_text(forest.tree(99, 1438, 1487)))) == (0, dated_1487)
    expect summary(ringdate("-", sample_text(forest.tree(99, 1439, 1487)))) == (2, "")
  })
}

test "a ring that grew this year can be dated" {
  for seed in 1..=3 {
    Peers.hold(Reference { ..forest.site(u64(seed), 1350, 1470), first_year: 1890 }, 10)
  }

  with_beam(() => expect summary(ringdate("beam.txt")) == (0, dated_1487.replace("1487", "2027")))
}

test "a match that would put the outermost ring in the future gives no date" {
  for seed in 1..=3 {
    Peers.hold(Reference { ..forest.site(u64(seed), 1350, 1470), first_year: 1891 }, 10)
  }

  with_beam(
    () => expect summary(ringdate("beam.txt")) == (1, "No date: the best year hasn't come yet.")
  )
}

test "the report gives the default thresholds, all that's excluded, and each one's own distance" {
  hold_sites([30, 70, 10, 20, 40])
  with_beam(() => {
    lines = ringdate("beam.txt --exclude site-4 --exclude site-5").stdout.lines()
    expect lines[2..7].join("\n") == """
      Sample:   88 rings, 85 of them usable
      Searched: 100 km, and found 3 references making 3 witnesses
      Needed:   3 witnesses with t >= 3.50, and a lead of 2.00 over the rival
      Recounts: a gain of 0.30 withholds the date
      Excluded: site-4, site-5
      """
    expect lines[10..13].map(row => row.words().list()[3..].join(" "))
      == ["10 site-3", "30 site-1", "70 site-2"]
  })
}

test "an excluded id is marked each time it's given if no list placed it within its circle" {
  hold_sites([10, 20, 70, 30, 90, 150])
  if each(false, true) { Peers.ignore_radius() }
  ids = ["site-6", "site-4", "Site-1", "site-5", "site-6", "site-4", "site-1,site-2"]
  with_beam(() => {
    run = ringdate("beam.txt --exclude {ids.join(" --exclude ")}")
    expect summary(run) == (0, dated_1487)
    expect run.stdout.lines()[6]
      == "Excluded: site-6 (not found), site-4, Site-1 (not found), site-5, site-6 (not found), site-4, site-1,site-2 (not found)"
  })
}

test "an excluded id that only an earlier list had is found, if it was within that list's circle" {
  hold_sites([10, 20, 70])
  gone = [(8, 40), (9, 60)].map(((seed, kilometers)) => {
    Holding { reference: forest.site(u64(seed), 1350, 1520), kilometers }
  })

  Peers.answer_list("archive", 50, FakeResponse { body: fake_archive.catalog(gone) })
  with_beam(() => {
    expect ringdate("beam.txt --exclude site-8 --exclude site-9").stdout.lines()[6]
      == "Excluded: site-8, site-9 (not found)"
  })
}

test "a near reference that's only listed for a wider circle is still the first witness" {
  hold_sites([10, 20, 70])
  Peers.answer_list("archive", 50, FakeResponse { body: fake_archive.catalog(Peers.holdings[1..]) })
  with_beam(() => {
    rows = ringdate("beam.txt").stdout.lines()[9..12].map(row => row.words().list())
    expect rows.map(row => "{row[0]} {row[4]}") == ["1 site-1", "2 site-2", "3 site-3"]
  })
}

test "a master chronology is one circle's witness, and is set aside once its sites are found" {
  hold_sites([60, 70, 80, 90])
  trees: List<Text> = ["tree-1", "tree-2", "tree-3"]
  Peers.hold(Reference { ..forest.site(9, 1350, 1520), id: "region", trees }, 5)
  Peers.hold(Reference { ..forest.site(8, 1350, 1520), id: "county", trees: trees[..2] }, 5)
  Peers.withhold("archive", "site-1")
  with_beam(() => {
    near = with_mirror("beam.txt --max-radius 50").stdout
    expect near.contains("found 2 references making 1 witness\n") and not near.contains("Not used")

    run = with_mirror("beam.txt --exclude site-4")
    expect summary(run) == (0, dated_1487)
    expect run.stdout.lines()[3..9].join("\n") == """
      Searched: 100 km, and found 5 references making 3 witnesses
      Needed:   3 witnesses with t >= 3.50, and a lead of 2.00 over the rival
      Recounts: a gain of 0.30 withholds the date
      Excluded: site-4
      Not used: county, region (trees shared with several witnesses)
      Mirror:   supplied 1 reference
      """
  })
}

// ## Recounts

// The beam's last ring grew in 1487, but the ring for 1475 was overlooked.
fn miscounted_beam() -> Text {
  series = forest.tree(99, 1400, 1487)
  sample_text(series[..75] + series[76..])
}

test "a date that's withheld widens the search to its limit, unless the gain is raised" {
  hold_sites([10, 20, 30])
  with_beam(() => {
    expect summary(ringdate("-", miscounted_beam()))
      == (1, "No date: the sample may be miscounted.")
    raised = ringdate("- --min-gain 9.5", miscounted_beam())
    expect summary(raised) == (0, dated_1487.replace("1487", "1486"))
    expect raised.stdout.lines()[5] == "Recounts: a gain of 9.50 withholds the date"
  })

  expect Peers.requests.filter(request => request.contains("within"))
    == [50, 100, 200, 400, 50].map(radius => "archive within {radius}")
}

test "a wider circle is judged afresh, and can give a date that a nearer one withheld" {
  hold_sites([10, 20, 30])
  for seed in 4..=6 {
    // These match the beam as it's written, and better than the near ones match any recount.
    series = forest.tree(99, 1400, 1487)
    rings = forest.tree(u64(seed), 1390, 1399) + series[..75] + series[76..]
    Peers.hold(Reference { ..forest.site(u64(seed), 1390, 1486), rings }, 70)
  }

  with_beam(() => {
    expect summary(ringdate("- --max-radius 50", miscounted_beam()))
      == (1, "No date: the sample may be miscounted.")
    expect summary(ringdate("-", miscounted_beam())) == (0, dated_1487.replace("1487", "1486"))
  })
}

test "an earlier dating of a miscounted beam doesn't vouch for it" {
  hold_sites([10, 20, 30])
  widths = rings.parse_sample(miscounted_beam())
  Peers.hold(Reference { id: "old-beam", trees: ["beam-7"], first_year: 1400, rings: widths }, 0)
  with_beam(() => {
    expect summary(ringdate("-", miscounted_beam()))
      == (1, "No date: the sample may be miscounted.")
  })
}

test "the gain has to be above 0, with at most two places" {
  (gain, exit_code, message) = each(("0", 2, "above"), ("0.305", 2, "decimal"), ("1.5", 3, "list"))
  with_beam(() => {
    set_peer("archive", :drop, optional: true)
    run = ringdate("- --min-overlap 5 --min-gain {gain}", six_rings)
    expect (run.exit_code, run.stdout) == (exit_code, "") and run.stderr.contains(message)
  })
}

// ## Windows

test "a window in which no year is scored widens the search, until one is" {
  hold_sites([60, 70, 80])
  for seed in 4..=6 { Peers.hold(forest.site(u64(seed), 1000, 1200), 10) }
  with_beam(() => {
    expect summary(ringdate("beam.txt --earliest 1450")) == (0, dated_1487)
    expect summary(ringdate("beam.txt --latest 50BC"))
      == (1, "No date: no year in the window has a long enough overlap.")
  })

  expect Peers.requests.filter(request => request.contains("within"))
    == [50, 100, 50, 100, 200, 400].map(radius => "archive within {radius}")
}

test "a window includes its ends on either side of 1 BC" {
  for seed in 1..=3 {
    Peers.hold(Reference { ..forest.site(u64(seed), 1350, 1520), first_year: 1350 - 1487 }, 10)
  }

  with_beam(() => {
    expect summary(ringdate("beam.txt --earliest 1BC --latest 1BC"))
      == (0, dated_1487.replace("AD 1487", "1 BC"))
    expect summary(ringdate("beam.txt --earliest 1")) == (1, too_few)
    expect summary(ringdate("beam.txt --latest 2BC")) == (1, too_few)
  })
}

test "a window doesn't date the beam by leaving out its rival" {
  hold_sites([10, 20, 30])
  hold_misdated_sites()
  (option, rival) = each(("--earliest 1488", 1487), ("--latest 1487", 1488))
  with_beam(() => {
    expect summary(ringdate("beam.txt {option}"))
      == (1, "No date: the best year doesn't clearly beat AD {rival}, which is outside the window.")
  })
}

test "the window comes straight after the recounts' line" {
  hold_sites([10, 20, 30, 40])
  with_beam(() => {
    expect ringdate("beam.txt --exclude site-4 --latest 1490").stdout
      .contains(" withholds the date\nWindow:   AD 1490 or earlier\nExcluded: site-4\n")
  })
}

test "a bad year or a backward window is refused before any call is made" {
  (options, message) = each(
    ("--earliest 1500 --latest 1499", "--earliest is after --latest"),
    ("--earliest 50BC --latest 300BC", "--earliest is after --latest"),
    ("--earliest 1 --latest 1BC", "--earliest is after --latest"),
    ("--latest 0", "--latest"),
    ("--latest 10000", "--latest"),
    ("--earliest -50", "--earliest"),
    ("--earliest 50bc", "--earliest"),
  )
  with_beam(() => {
    run = ringdate("- --min-overlap 5 {options}", six_rings)
    expect (run.exit_code, run.stdout) == (2, "") and run.stderr.contains(message)
  })

  expect Peers.requests.is_empty()
}

test "a window from 1 BC to AD 1 is accepted, and the search begins" {
  with_beam(() => {
    set_peer("archive", :drop)
    run = ringdate("- --min-overlap 5 --earliest 1BC --latest 1", six_rings)
    expect summary(run) == (3, "") and run.stderr.contains("can't get the list")
  })
}

// ## Failing servers

test "the mirror stands in for an archive that's down" {
  hold_sites([10, 20, 70])
  with_beam(() => {
    set_peer("archive", :status(503))
    expect summary(with_mirror("beam.txt")) == (0, dated_1487)
    expect summary(ringdate("beam.txt")) == (3, "")
  })
}

test "if the mirror is down too, the message says so" {
  with_beam(() => {
    for peer in ["archive", "mirror"] { set_peer(peer, :drop) }
    run = with_mirror("- --min-overlap 5", six_rings)
    expect (run.exit_code, run.stdout) == (3, "") and run.stderr.contains("from the mirror: ")
  })
}

test "one reference that can't be had stops a date, however good the rest are" {
  hold_sites([10, 20, 30, 40])
  Peers.withhold("archive", "site-4")
  Peers.withhold("mirror", "site-4")
  with_beam(() => {
    expect with_mirror("beam.txt") == CommandResult {
      exit_code: 3,
      stderr: """
        ringdate: can't get the reference site-4, so no date is proposed
          from the archive: the peer refused it: 404
          from the mirror: the peer refused it: 404
        To go on without it, name it with --exclude.

        """,
    }

    expect summary(with_mirror("beam.txt --exclude site-4")) == (0, dated_1487)
  })
}

// Adds references that take a call each to fetch, but are too short to be scored.
fn hold_short_sites(count: Int) {
  for seed in 100..100 + count { Peers.hold(forest.site(u64(seed), 1, 5), 40) }
}

test "an archive that's busy once for each reference is still retried after half a minute" {
  hold_sites([10, 20, 30])
  hold_short_sites(100)
  Peers.slow_down("archive", 600ms)
  Peers.be_busy(1)
  with_beam(() => expect summary(ringdate("beam.txt")) == (0, dated_1487))
}

test "every download gets its three tries at the archive, however long the search has run" {
  busy_tries = each(1, 2)
  hold_short_sites(100)
  Peers.slow_down("archive", each(300ms, 1s, 9s))
  Peers.be_busy(busy_tries)
  with_beam(() => expect with_mirror("beam.txt --max-radius 50").exit_code == 1)
  for holding in Peers.holdings {
    download = "archive {holding.reference.id}.json"
    expect Peers.requests.count(request => request == download) == busy_tries + 1
  }
}

test "an archive that allows a call a second gives the usual report" {
  hold_sites([10, 20, 30, 40, 45])
  with_beam(() => {
    usual = ringdate("beam.txt")
    expect summary(usual) == (0, dated_1487)
    Peers.limit_rate("archive", RateLimit { gap: 1s, retry_after_s: each(some(1), none) })
    expect ringdate("beam.txt") == usual
  })
}

test "the report says what was excluded, and what came from the mirror" {
  hold_sites([10, 20, 30, 40])
  Peers.withhold("archive", "site-2")
  with_beam(() => {
    expect with_mirror("beam.txt --exclude site-4").stdout
      .contains("\nExcluded: site-4\nMirror:   supplied 1 reference\n")
    set_peer("archive", :drop)
    expect with_mirror("beam.txt").stdout
      .contains("\nMirror:   supplied the list and 4 references\n")
  })
}

// The archive has struck site-9 off its list, but has kept the file, and the mirror still lists it.
fn leave_mirror_stale() {
  struck = Holding { reference: forest.site(9, 1350, 1520), kilometers: 20 }
  Peers.answer("archive", "site-9", FakeResponse { body: fake_archive.series(struck.reference) })
  for radius in [50, 100, 200, 400] {
    body = fake_archive.catalog(Peers.holdings + [struck])
    Peers.answer_list("mirror", radius, FakeResponse { body })
  }
}

test "the report names the mirror if a date rests on its list for an earlier circle" {
  hold_sites([10, 70])
  leave_mirror_stale()
  with_beam(() => {
    expect summary(with_mirror("beam.txt")) == (1, too_few)
    Peers.answer_list("archive", 50, FakeResponse { status: 500 })
    run = with_mirror("beam.txt")
    expect summary(run) == (0, dated_1487)
    expect run.stdout.contains("\nMirror:   supplied the list\n")
  })
}

test "whichever calls the archive fails, the report names the mirror just if it was used" {
  hold_sites([10, 70, 150])
  for radius in [50, 100, 200] {
    if each(false, true) {
      Peers.answer_list("archive", radius, FakeResponse { status: 500 })
    }
  }

  for id in ["site-1", "site-3"] {
    if each(false, true) { Peers.withhold("archive", id) }
  }

  with_beam(() => {
    run = with_mirror("beam.txt")
    expect summary(run) == (0, dated_1487)
    expect run.stdout.contains("\nMirror: ")
      == Peers.requests.any(request => request.starts_with("mirror"))
  })
}

fn without_mirror_line(report: Str) -> List<Text> {
  report.lines().filter(line => not line.starts_with("Mirror:")).map(line => Text(line))
}

// The simulation can break standard error too, and then the message is lost.
fn gave_up(run: CommandResult, message: Str) -> Bool {
  run.stdout == "" and (run.stderr.starts_with(message) or run.stderr == "")
}

// Half of these references contradict the other half, so skipping some would give a date.
test "whatever fails, the report is the same or there's none" {
  set_time_limit(120s)
  hold_sites([10, 20, 30])
  hold_misdated_sites()
  with_beam(() => {
    calm = with_mirror("- --max-radius 100", beam())
    expect calm.exit_code == 1

    set_peer("archive", :flaky(50))
    set_peer("mirror", :flaky(20), optional: true)
    run = simulate(() => with_mirror("- --max-radius 100", beam()))
    match run.exit_code {
      1 => expect without_mirror_line(run.stdout) == without_mirror_line(calm.stdout)
      2 => expect gave_up(run, "ringdate: standard input: ")
      3 => expect gave_up(run, "ringdate: can't get ")
      else => expect run.exit_code is 137 | 143 and run.stdout == ""  // It got SIGKILL or SIGTERM.
    }
  })
}

// ## Bad input

test "a bad sample is refused before any call is made" {
  with_beam(() => {
    expect ringdate("-", "1.5\n-999\n") == CommandResult {
      exit_code: 2,
      stderr: "ringdate: line 2 of the sample: expected one width of 0 or more, such as 1.25, or ? if it wasn't measured\n",
    }

    expect ringdate("- --min-overlap 86", beam()) == CommandResult {
      exit_code: 2,
      stderr: "ringdate: the sample has 85 usable rings, and --min-overlap is 86\n",
    }

    scenarios.write_file("latin-1.txt", concat(["# Ch", [0xea], "ne\n", beam()]))
    expect ringdate("latin-1.txt")
      == CommandResult { exit_code: 2, stderr: "ringdate: the sample isn't UTF-8 text\n" }

    expect ringdate("lost.txt")
      == CommandResult { exit_code: 2, stderr: "ringdate: lost.txt: no such file or folder\n" }
  })

  expect Peers.requests.is_empty()
}

test "a spreadsheet's #N/A near the bark is refused, and doesn't make the date a year early" {
  hold_sites([10, 20, 30])
  with_gap = sample_text(forest.tree(99, 1400, 1479) + [none] + forest.tree(99, 1481, 1487))
  with_beam(() => {
    expect summary(ringdate("-", with_gap)) == (0, dated_1487)
    run = ringdate("-", with_gap.replace("?", "#N/A"))
    expect summary(run) == (2, "")
    expect run.stderr.starts_with("ringdate: line 81 of the sample: ")
  })
}

test "a ring that's commented out is refused, and doesn't make the date a year early" {
  hold_sites([10, 20, 30])
  text =
    sample_text(forest.tree(99, 1400, 1479)) + "# 0.94\n" + sample_text(forest.tree(99, 1481, 1487))
  with_beam(() => {
    run = ringdate("-", text)
    expect summary(run) == (2, "")
    expect run.stderr.starts_with("ringdate: line 81 of the sample: ")
  })

  expect Peers.requests.is_empty()
}

test "comments above the first ring are accepted, and the search begins" {
  text = "# tie beam\n#\n# widths in mm\n1.2\n1.4\n?\n0.9\n1.1\n1.7\n"
  with_beam(() => {
    set_peer("archive", :drop)
    run = ringdate("- --min-overlap 5", text)
    expect summary(run) == (3, "") and run.stderr.contains("can't get the list")
  })
}

test "two beams in one file are refused, and aren't dated as one" {
  hold_sites([10, 20, 30])
  text = "# beam 1\n{beam()}# beam 2\n{sample_text(forest.tree(98, 1300, 1330))}"
  with_beam(() => {
    run = ringdate("-", text)
    expect summary(run) == (2, "")
    expect run.stderr.starts_with("ringdate: line 90 of the sample: ")
  })
}

test "zeros that pad a sample are refused, and don't make the date late" {
  hold_sites([10, 20, 30])
  with_beam(() => {
    expect ringdate("-", beam() + "0\n0\n") == CommandResult {
      exit_code: 2,
      stderr: "ringdate: line 89 of the sample: zeros at the end would make the date late, so remove any padding, or write ? for a ring that's known to be there\n",
    }
  })

  expect Peers.requests.is_empty()
}

test "only the zeros that close a sample are refused, from the first of them" {
  (text, exit_code, message) = each(
    ("# tie beam\n{six_rings}0\n0.00\n", 2, "line 8 "),
    ("1.2\n1.4\n0\n0.9\n1.1\n1.7\n1.3\n?\n0.0\n", 2, "line 9 "),
    ("0\n{six_rings}0\n?\n", 3, "list"),
  )
  with_beam(() => {
    set_peer("archive", :drop, optional: true)
    run = ringdate("- --min-overlap 5", text)
    expect (run.exit_code, run.stdout) == (exit_code, "") and run.stderr.contains(message)
  })
}

test "a cell that isn't a ring is refused at its line, and so is a sample with too few usable rings" {
  (text, min_overlap, message) = each(
    ("1.2\n1.4\n#N/A\n0.9\n1.1\n1.7\n1.3\n", 5, "line 3 "),
    ("{six_rings}\n", 5, "line 7 "),
    ("{six_rings}?\n?\n?\n?\n1.5\n", 7, "has 6 usable"),
  )
  with_beam(() => {
    scenarios.write_file("short.txt", text)
    run = ringdate("short.txt --min-overlap {min_overlap}")
    expect (run.exit_code, run.stdout) == (2, "") and run.stderr.contains(message)
  })
}

test "a sample from Windows is accepted, and its last ring is usable across three gaps" {
  text = "\u{feff}{six_rings}?\n?\n?\n1.5\n".replace("\n", "\r\n")
  with_beam(() => {
    set_peer("archive", :drop)
    run = ringdate("- --min-overlap 7", text)
    expect (run.exit_code, run.stdout) == (3, "") and run.stderr.contains("can't get the list")
  })
}

test "a setting that makes no sense is refused" {
  option = each(
    "--witnesses 1",
    "--min-lead 0",
    "--min-t -1",
    "--min-overlap 2",
    "--max-radius 0",
    "--mirror ftp://x",
  )
  with_beam(() => {
    run = ringdate("beam.txt {option}")
    expect run.exit_code == 2 and run.stderr.contains(option.cut(' ').0)
  })
}
