// ringdate SAMPLE --latitude DEGREES --longitude DEGREES --archive URL [--mirror URL]
import cli
import client
import io
import settings
import time
import ./archive { Archive, Unavailable }
import ./candidates { Quorum, Threshold }
import ./growth { Index }
import ./places { Latitude, Longitude, Place, Radius }
import ./report
import ./rings
import ./rules { Rules }
import ./search { Outcome, Plan }
import ./server { Server }
import ./sliding { MinOverlap }
import ./window { Window, Year }

// Finds the year in which a timber sample's outermost ring grew.
data Options {
  sample: cli.FileOrDash,        // a ring width on each line, innermost first, or ? if it's missing
  latitude: Latitude,            // of the building, in degrees north
  longitude: Longitude,          // of the building, in degrees east
  archive: cli.Setting,          // the archive of reference series
  mirror: cli.Setting?,          // a copy of the archive, for whatever that can't supply
  first_radius: Radius = 50,     // where the search starts, before it doubles
  max_radius: Radius = 400,      // where the search gives up
  exclude: List<Text>,           // a reference to leave out
  min_overlap: MinOverlap = 50,  // the fewest shared rings that are scored
  min_t: Threshold = 3.5,        // the t-value at which a reference supports a year
  witnesses: Quorum = 3,         // how many independent witnesses have to agree
  min_lead: Threshold = 2,       // how far a date has to score above its rival
  min_gain: Threshold = 0.3,     // the gain at which a recount withholds the date
  earliest: Year?,               // the outermost ring's first possible year, such as 1450 or 50BC
  latest: Year?,                 // the outermost ring's last possible year
} where not Window { earliest, latest }.runs_backward(), "--earliest is after --latest"

Options is cli.Cli {
  sample as "SAMPLE"
  latitude as "--latitude DEGREES"
  longitude as "--longitude DEGREES"
  archive as "--archive URL"
  mirror as "--mirror URL"
  first_radius as "--first-radius KM"
  max_radius as "--max-radius KM"
  exclude as "--exclude ID"
  min_overlap as "--min-overlap RINGS"
  min_t as "--min-t T"
  min_lead as "--min-lead T"
  min_gain as "--min-gain T"
  earliest as "--earliest YEAR"
  latest as "--latest YEAR"
}

table Exit      | code: u8 {
  dated         | 0
  undated       | 1
  bad_input     | 2
  search_failed | 3
}

data BadInput { message: Text }

fn server_at(url: Url?, option: Str) -> Server fails BadInput {
  problem = BadInput { message: "{option} has to be an http or https URL" }
  server.at(url else fail problem) catch _ { fail problem }
}

fn connect(options: Options) -> Archive fails BadInput {
  primary = server_at(settings.parse_url(options.archive.setting()), "--archive")
  mirror = options.mirror else return Archive { primary, mirror: none }
  Archive { primary, mirror: server_at(settings.parse_url(mirror.setting()), "--mirror") }
}

fn prepare_sample(text: Str, min_overlap: MinOverlap) -> List<Index> fails BadInput {
  // A sample that can be read is only refused if no overlap with it could be long enough.
  claim if succeeds {
    rings.parse_sample(text) returns series and identical(result, growth.detrend(series))
  }

  claim if rings.parse_sample(text) returns series {
    succeeds == (growth.detrend(series).count(index => index is not none) >= min_overlap)
  }

  series = rings.parse_sample(text) catch line {
    fail BadInput { message: "line {line.number} of the sample: {line.problem.message}" }
  }

  sample = growth.detrend(series)
  usable = sample.count(index => index is not none)
  if usable < min_overlap {
    fail BadInput {
      message: "the sample has {usable.with_noun("usable ring", "usable rings")}, and --min-overlap is {min_overlap}",
    }
  }

  sample
}

fn read_sample(options: Options) -> List<Index> fails BadInput {
  // A sample that lost its last lines would be dated by the wrong ring.
  claim before prepare_sample(text, _) {
    any io.Reader.read_all returned bytes { text.bytes == bytes }
  }

  bytes = io.reader_or_stdin(options.sample.path()).read_all() catch e {
    fail BadInput { message: e.unquoted() }
  }

  text = bytes.utf8() else fail BadInput { message: "the sample isn't UTF-8 text" }
  prepare_sample(text, options.min_overlap)
}

fn plan_for(options: Options) -> Plan {
  Plan {
    building: Place { latitude: options.latitude, longitude: options.longitude },
    first_radius: options.first_radius,
    max_radius: options.max_radius,
    excluded: options.exclude,
    rules: Rules {
      min_overlap: options.min_overlap,
      min_t: options.min_t,
      quorum: options.witnesses,
      min_lead: options.min_lead,
      min_gain: options.min_gain,
      this_year: time.date(Clock.now()).year,
      window: Window { earliest: options.earliest, latest: options.latest },
    },
  }
}

fn run(options: Options) -> Exit fails BadInput | Unavailable {
  // The search is for the sample that was read, by the user's own thresholds.
  claim before search.search(sample, _, plan) {
    follows_options(plan, options) and any prepare_sample(_, min_overlap) returned prepared {
      min_overlap == options.min_overlap and identical(sample, prepared)
    }
  }

  // A report is printed just when a search ends well, and the exit code says whether it has a date.
  claim before Console.print(text) {
    any search.search(sample, _, plan) returned outcome {
      text == report.findings(sample, plan, outcome)
    }
  }

  claim if succeeds {
    Console.print called and any search.search returned outcome {
      result.code == if outcome.finding.verdict is :dated(_) { 0 } else { 1 }
    }
  }

  from = connect(options)
  sample = read_sample(options)
  plan = plan_for(options)

  // A call that fails only matters if the mirror fails too, and then we say so ourselves.
  outcome = with Http = client.new_pool(quiet: true) { search.search(sample, from, plan) }
  Console.print(report.findings(sample, plan, outcome))
  if outcome.finding.verdict is :dated(_) { :dated } else { :undated }
}

fn give_up(exit: Exit, message: Str) -> Exit {
  io.print_error("ringdate: {message}")
  exit
}

fn main() -> u8 {
  claim run called or cli.read failed _
  claim every run returned exit { result == exit.code }
  claim read_sample never failed or result == 2
  claim search.search never failed or result == 3

  options = cli.read<Options>("ringdate") catch e { return cli.report(e) }
  exit = run(options) catch failure {
    match failure {
      BadInput(bad) => give_up(:bad_input, bad.message)
      Unavailable(missing) => give_up(:search_failed, report.unavailable(missing))
    }
  }

  exit.code
}

// ## What the claims mean

spec fn follows_options(plan: Plan, options: Options) -> Bool {
  identical(plan.building, Place { latitude: options.latitude, longitude: options.longitude })
    and plan.first_radius == options.first_radius
    and plan.max_radius == options.max_radius
    and plan.excluded == options.exclude
    and plan.rules.min_overlap == options.min_overlap
    and plan.rules.min_t == options.min_t
    and plan.rules.quorum == options.witnesses
    and plan.rules.min_lead == options.min_lead
    and plan.rules.min_gain == options.min_gain
    and plan.rules.window.earliest == options.earliest
    and plan.rules.window.latest == options.latest
}
