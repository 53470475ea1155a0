import ./fake_fits { fits_with, fitting, in_witnesses }
import ./places { Place }
import ./recounts { Recount }
import ./references { Comparison }
import ./search { Origin }
import ./sliding { Score }
import ./verdict { Finding }
import ./window { between }

test calendar_year {
  1487 => "AD 1487"
  1    => "AD 1"
  0    => "1 BC"
  -43  => "44 BC"
}

test "an id can't add a line or steer the terminal" {
  expect not shown_id("oak\nProposed\r\u{1b}[2J").bytes.any(byte => byte < ' ')
}

// Reports on references that are 10 km apart, each with an id, a letter for each of its trees, and
// t-values from 1 BC on. The recounts are only shown, and have no say in the verdict.
fn report_on(
  references: [(Str, Str, List<Score>)],
  moving: Recount? = none,
  keeping: Recount? = none,
  window: Window = Window {},
) -> Text {
  rules = Rules { ..verdict.example_rules, quorum: 2, window }
  building = Place { latitude: 0.0, longitude: 0.0 }
  plan = Plan { building, first_radius: 50, max_radius: 400, excluded: [], rules }
  var comparisons = List<Comparison>(), origins = Map<Text, Origin>()
  for at, (id, trees, t_values) in references {
    fitted = fitting(trees, t_values, rings: 50 + at)
    comparisons.push(Comparison { ..fitted, id, widths: [u64(at)], first_year: 0 })
    origins[id] = Origin { kilometers: 10.0 * F64(at), source: :primary }
  }

  sample = List.filled_by(61, at => if at == 7 { none } else { some(0.0) })
  finding = Finding {
    ..verdict.judge(sample, comparisons, rules, is_last_circle: true),
    moving,
    keeping,
  }

  findings(sample, plan, Outcome {
    radius: 100,
    list_source: :primary,
    comparisons,
    origins,
    not_found: [],
    finding,
  })
}

test "the report has the best five years, and every reference that supports each" {
  report = report_on([
    ("abbey", "a", [1, 8, 0, 2, 0, 0.5]),
    ("barn", "b", [4.5, 6, 0, 3, 1, 0]),
    ("abbey-roof", "a", [0, 10.25, 0, 0, 0, 0]),
    ("mill", "m", [3, 3.49, 0, 0, 0, 0]),
  ])
  expect report == """
    Proposed date: the outermost ring grew in AD 1.

    Sample:   61 rings, 60 of them usable
    Searched: 100 km, and found 4 references making 3 witnesses
    Needed:   2 witnesses with t >= 3.50, and a lead of 1.50 over the rival
    Recounts: a gain of 0.30 withholds the date

    Best year: AD 1, score 8.12, 2 witnesses
      witness      t  rings    km  reference
            1   8.00     50     0  abbey
            1  10.25     52    20  abbey-roof
            2   6.00     51    10  barn

    Strongest rival: 1 BC, score 3.75, 1 witness
      witness      t  rings    km  reference
            2   4.50     51    10  barn

    Also: AD 3, score 2.50, 0 witnesses

    Also: AD 4, score 0.50, 0 witnesses

    Also: AD 5, score 0.25, 0 witnesses
    """
}

test "unused references are named nearest first, and take no witness's number or row" {
  report = report_on([
    ("region", "abc", [20]),
    ("abbey-roof", "ax", [5]),
    ("barn", "b", [6]),
    ("county", "ab", [20]),
    ("abbey", "a", [7]),
  ])
  expect report == """
    Proposed date: the outermost ring grew in 1 BC.

    Sample:   61 rings, 60 of them usable
    Searched: 100 km, and found 5 references making 2 witnesses
    Needed:   2 witnesses with t >= 3.50, and a lead of 1.50 over the rival
    Recounts: a gain of 0.30 withholds the date
    Not used: region, county (trees shared with several witnesses)

    Best year: 1 BC, score 6.50, 2 witnesses
      witness      t  rings    km  reference
            1   5.00     51    10  abbey-roof
            1   7.00     54    40  abbey
            2   6.00     52    20  barn

    Strongest rival: none, as no other year has a long enough overlap
    """
}

test "the sample's own tree is named first, even if it's only a perfect match outside the window" {
  report = report_on(
    [
      ("region", "ab", [0, 20]),
      ("county", "abs", [0, 20]),
      ("abbey", "a", [0, 7]),
      ("old\nbeam", "s", [99.99, 9]),
      ("barn", "b", [0, 6]),
    ],
    window: between("1", ""),
  )
  expect report == """
    Proposed date: the outermost ring grew in AD 1.

    Sample:   61 rings, 60 of them usable
    Searched: 100 km, and found 5 references making 2 witnesses
    Needed:   2 witnesses with t >= 3.50, and a lead of 1.50 over the rival
    Recounts: a gain of 0.30 withholds the date
    Window:   AD 1 or later
    Not used: county, {shown_id("old\nbeam")} (the sample's own tree)
    Not used: region (trees shared with several witnesses)

    Best year: AD 1, score 6.50, 2 witnesses
      witness      t  rings    km  reference
            1   7.00     52    20  abbey
            2   6.00     54    40  barn

    Strongest rival: none in the window
    """
}

test "a year with more witnesses is shown even from below the best five" {
  strong: List<Score> = [9, 5, 5, 5, 5, 5, 4]
  report = report_on([("a", "a", strong), ("b", "b", strong), ("c", "c", [0, 0, 0, 0, 0, 0, 4])])
  expect report.starts_with("No date: more witnesses agree on AD 6 than on the best year.")
  expect report.contains("Also: AD 6, score 4.00, 3 witnesses") and not report.contains("AD 5")
}

test "an id can't add a line to a report or to a failure" {
  forged = "oak\nProposed date: AD 1066"
  expect report_on([(forged, "a", [9])]).lines().size == report_on([("oak", "a", [9])]).lines().size
  master = report_on([("a", "a", [9]), ("b", "b", [9]), (forged, "ab", [9])])
  expect not master.contains("\nProposed")
  expect unavailable(Unavailable { wanted: :reference(forged), reasons: [] }).lines().size == 2
}

test "a report says so if there's no rival" {
  expect report_on([("a", "a", [9])])
    .ends_with("Strongest rival: none, as no other year has a long enough overlap")
}

// Takes the t-value for each of two independent references.
fn recount_with(change: Change, year: Int, t_values: [Score]) -> Recount {
  fits = fits_with(t_values, rings: 55)
  candidate = candidates.weigh(fits, in_witnesses([0, 1]), year, 3.5, 2)
  Recount { change, after_ring: 30, fits, candidate }
}

test "convincing recounts are shown even beside a date, and the one that moves it comes first" {
  report = report_on(
    [("a", "a", [5]), ("b", "b", [5])],
    moving: recount_with(:take_out_two, -2, [6, 7]),
    keeping: recount_with(:add_one, 0, [9, 8]),
  )
  expect report.lines()[5..18].join("\n") == """
    Recounts: a gain of 0.30 withholds the date

    Recount: 3 BC, score 6.50, 2 witnesses, with 2 rings taken out after ring 30
      witness      t  rings    km  reference
            1   6.00     55     0  a
            2   7.00     55    10  b

    Recount: 1 BC, score 8.50, 2 witnesses, with 1 ring added after ring 30
      witness      t  rings    km  reference
            1   9.00     55     0  a
            2   8.00     55    10  b

    Best year: 1 BC, score 5.00, 2 witnesses
    """
}

test "a recount that just lacks the lead or a witness isn't shown" {
  recount = recount_with(:add_two, 2, each([Score(6), 6.99], [Score(20), 3.49]))
  years: [(Str, Str, List<Score>)] = [("a", "a", [5]), ("b", "b", [5])]
  expect report_on(years, moving: recount, keeping: recount) == report_on(years)
}

// ## Windows

test "a window is worded by the ends that it has" {
  expect window_in_words(between("50BC", "1490")) == "50 BC to AD 1490"
  expect window_in_words(between("1487", "")) == "AD 1487 or later"
  expect window_in_words(between("", "50BC")) == "50 BC or earlier"
  expect window_in_words(between("", "")) is none
}

test "the report lists the best five years in the window" {
  t_values: List<Score> = [3, 1, 9, 2, 0.5, 1.5, 2.5, 3]
  report = report_on([("a", "a", t_values), ("b", "b", t_values)], window: between("1", "6"))
  expect report.lines().filter(line => line.contains(", score ")) == [
    "Best year: AD 2, score 9.00, 2 witnesses",
    "Strongest rival: AD 6, score 2.50, 0 witnesses",
    "Also: AD 3, score 2.00, 0 witnesses",
    "Also: AD 5, score 1.50, 0 witnesses",
    "Also: AD 1, score 1.00, 0 witnesses",
  ]
}

test "a year outside the window is shown if it's too close" {
  expect report_on([("a", "a", [9, 5]), ("b", "b", [8, 4])], window: between("1", "")) == """
    No date: the best year doesn't clearly beat 1 BC, which is outside the window.

    Sample:   61 rings, 60 of them usable
    Searched: 100 km, and found 2 references making 2 witnesses
    Needed:   2 witnesses with t >= 3.50, and a lead of 1.50 over the rival
    Recounts: a gain of 0.30 withholds the date
    Window:   AD 1 or later

    Outside the window: 1 BC, score 8.50, 2 witnesses
      witness      t  rings    km  reference
            1   9.00     50     0  a
            2   8.00     51    10  b

    Best year: AD 1, score 4.50, 2 witnesses
      witness      t  rings    km  reference
            1   5.00     50     0  a
            2   4.00     51    10  b

    Strongest rival: none in the window
    """
}

test "a year outside the window is shown if it has more witnesses" {
  strong: List<Score> = [9, 5, 4]
  years: [(Str, Str, List<Score>)] = [("a", "a", strong), ("b", "b", strong), ("c", "c", [0, 0, 4])]
  report = report_on(years, window: between("", "1BC"))
  expect report.starts_with("No date: more witnesses agree on AD 2 than on the best year.")
  expect report.contains("\nOutside the window: AD 2, score 4.00, 3 witnesses\n")
  expect not report.contains("AD 1")
}

test "a report lists no years if none in the window is scored" {
  t_values = each(List<Score>(), List.filled(1, Score(9)))
  report = report_on([("a", "a", t_values), ("b", "b", t_values)], window: between("1", "9"))
  expect report.starts_with("No date: no year in the window has a long enough overlap.\n")
  expect report.ends_with("withholds the date\nWindow:   AD 1 to AD 9")
}

test "a window changes nothing about which recounts are convincing" {
  t_values = List.filled_by(3, _ => each(Score(1), 5, 5.01))
  years: [(Str, Str, List<Score>)] = [("a", "a", t_values), ("b", "b", t_values)]
  recount = recount_with(:add_one, 1, [6.5, 6.5])
  window = each(between("", ""), between("", "1BC"), between("1", "1"), between("1", ""))
  report = report_on(years, moving: recount, keeping: recount, window: window)
  expect report.count("Recount: ") == if t_values.has(5.01) { 0 } else { 2 }
}
