// Helpers for the tests in end_to_end/, which run the real main against a fake archive and mirror,
// in the year 2027.
import server/scenarios { CommandResult, Peers, peer_address, run_command }
import ./fake_archive { FakeArchive }
import ./forest
import ./references { Reference }

with scenarios
with Peers = FakeArchive {}

pub const dated_1487 = "Proposed date: the outermost ring grew in AD 1487."
pub const too_few = "No date: too few independent witnesses agree on the best year."
pub const six_rings = "1.2\n1.4\n0.9\n1.1\n1.7\n1.3\n"

pub fn sample_text(series: [rings.Ring]) -> Text {
  series.map(ring => if ring is some(width) { "{width.to_fixed(2)}\n" } else { "?\n" }).join("")
}

// The beam's last ring grew in 1487, and neither that one nor two others were measured.
pub fn beam() -> Text {
  var series = forest.tree(99, 1400, 1487)
  for at in [20, 21, 87] { series[at] = none }
  sample_text(series)
}

// Adds site-1, site-2 and so on, at these distances.
pub fn hold_sites(distances: [Int]) {
  for at, kilometers in distances { Peers.hold(forest.site(u64(at + 1), 1350, 1520), kilometers) }
}

// Adds site-4, site-5 and site-6 at 40 km. They're dated a year late, so they put the beam in 1488.
pub fn hold_misdated_sites() {
  for seed in 4..=6 {
    Peers.hold(Reference { ..forest.site(u64(seed), 1350, 1520), first_year: 1351 }, 40)
  }
}

pub fn with_beam(scene: fn()) {
  _ = peer_address("archive")
  _ = peer_address("mirror")
  scenarios.run(main, autostart: false, files: [("beam.txt", beam())], scene)
}

pub fn ringdate(arguments: Str, input: Str = "") -> CommandResult {
  run_command("--latitude 52 --longitude -1 --archive {peer_address("archive")} {arguments}", input)
}

pub fn with_mirror(arguments: Str, input: Str = "") -> CommandResult {
  ringdate("--mirror {peer_address("mirror")} {arguments}", input)
}

pub fn summary(run: CommandResult) -> (Int, Text) { (run.exit_code, run.stdout.cut('\n').0) }
