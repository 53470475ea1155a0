// Words the results for the person who ran the command.
import printf
import ./archive { Unavailable }
import ./candidates { Candidate }
import ./growth { Index }
import ./recounts { Change }
import ./references
import ./rules { Rules }
import ./search { Outcome, Plan }
import ./sliding { Fit }
import ./verdict { Verdict }
import ./window { Window }
import ./witnesses { Role, Witness }

const candidates_shown = 5

const reasons_not_used: List<(Role, Text)> = [
  (:own_tree, "the sample's own tree"),
  (:shared_trees, "trees shared with several witnesses"),
]

// There's no year 0 in the calendar, so the year that the archive numbers 0 is 1 BC.
fn calendar_year(year: Int) -> Text {
  if year > 0 { "AD {year}" } else { "{1 - year} BC" }
}

// An id comes from the archive, and mustn't be able to add a line or steer the terminal.
fn shown_id(id: Str) -> Text { printf.replace_control_chars(id) }

fn headline(verdict: Verdict, window: Window) -> Text {
  match verdict {
    :dated(year) => "Proposed date: the outermost ring grew in {calendar_year(year)}."
    :no_overlap if window.is_given() => "No date: no year in the window has a long enough overlap."
    :no_overlap => "No date: no reference has a long enough overlap with the sample."
    :too_few_witnesses => "No date: too few independent witnesses agree on the best year."
    :too_close => "No date: the best year doesn't clearly beat its rival."
    :too_close_outside(year) => "No date: the best year doesn't clearly beat {calendar_year(year)}, which is outside the window."
    :outnumbered(year) =>
      "No date: more witnesses agree on {calendar_year(year)} than on the best year."
    :in_the_future => "No date: the best year hasn't come yet."
    :miscounted => "No date: the sample may be miscounted."
  }
}

fn count_witnesses(count: Int) -> Text { count.with_noun("witness", "witnesses") }

fn count_references(count: Int) -> Text { count.with_noun("reference", "references") }

// The witnesses in order of their nearest references, which is how the report numbers them.
fn witnesses_nearest_first(outcome: Outcome) -> List<Witness> {
  Set.of(outcome.finding.roles.filter_map(role => role.witness())).keys()
}

// Names the references that have this role, and gives the reason why they aren't used.
fn unused_line(outcome: Outcome, role: Role, reason: Str) -> Text? {
  var ids = List<Text>()
  for at, comparison in outcome.comparisons {
    if outcome.finding.roles[at] == role { ids.push(shown_id(comparison.id)) }
  }

  if ids.is_empty() { none } else { "Not used: {ids.join(", ")} ({reason})" }
}

fn window_in_words(window: Window) -> Text? {
  earliest = window.earliest.map(year => calendar_year(year.number))
  latest = window.latest.map(year => calendar_year(year.number))
  match (earliest, latest) {
    (some(first), some(last)) => "{first} to {last}"
    (some(first), none) => "{first} or later"
    (none, some(last)) => "{last} or earlier"
    (none, none) => none
  }
}

// What the verdict rests on.
fn basis(sample: [Index], plan: Plan, outcome: Outcome) -> List<Text> {
  usable = sample.count(index => index is not none)
  found = count_references(outcome.comparisons.size)
  witnesses = count_witnesses(witnesses_nearest_first(outcome).size)
  Rules { quorum, min_t, min_lead, min_gain, window, .. } = plan.rules
  var lines: List<Text> = [
    "Sample:   {sample.size} rings, {usable} of them usable",
    "Searched: {outcome.radius} km, and found {found} making {witnesses}",
    "Needed:   {quorum} witnesses with t >= {min_t}, and a lead of {min_lead} over the rival",
    "Recounts: a gain of {min_gain} withholds the date",
  ]
  if window_in_words(window) is some(years) { lines.push("Window:   {years}") }
  if not plan.excluded.is_empty() {
    excluded = plan.excluded.map(id => {
      if outcome.not_found.has(id) { "{shown_id(id)} (not found)" } else { shown_id(id) }
    })

    lines.push("Excluded: {excluded.join(", ")}")
  }

  for (role, reason) in reasons_not_used {
    if unused_line(outcome, role, reason) is some(line) { lines.push(line) }
  }

  // A mirror may be out of date, so the reader should know what came from it.
  var mirrored = List<Text>()
  if outcome.list_source is :mirror { mirrored.push("the list") }
  downloads = outcome.origins.count((_, origin) => origin.source is :mirror)
  if downloads > 0 { mirrored.push(count_references(downloads)) }
  if not mirrored.is_empty() { lines.push("Mirror:   supplied {mirrored.join(" and ")}") }

  lines
}

// A row for each reference that supports the year, with those of one witness together. A witness
// has the same number under every year.
fn supporting_rows(fits: [Fit?], rules: Rules, outcome: Outcome) -> List<Text> {
  roles = outcome.finding.roles
  var rows = List<Text>()
  for position, witness in witnesses_nearest_first(outcome) {
    for at, comparison in outcome.comparisons {
      if roles[at].witness() != witness or not candidates.supports(fits[at], rules.min_t) {
        continue
      }

      fit = fits[at] else panic("a supporting reference overlaps")
      origin = outcome.origins.get(comparison.id) else panic("every reference has an origin")
      rows.push(
        row(
          "{position + 1}",
          "{fit.t}",
          "{fit.rings}",
          origin.kilometers.to_fixed(0),
          shown_id(comparison.id),
        )
      )
    }
  }

  rows
}

fn row(witness: Str, t: Str, rings: Str, kilometers: Str, id: Str) -> Text {
  "  {witness.pad_start(7)} {t.pad_start(6)} {rings.pad_start(6)} {kilometers.pad_start(5)}  {id}"
}

fn support_table(candidate: Candidate, fits: [Fit?], rules: Rules, outcome: Outcome) -> List<Text> {
  if candidate.support.is_empty() { return [] }
  [row("witness", "t", "rings", "km", "reference")] + supporting_rows(fits, rules, outcome)
}

fn standing(candidate: Candidate) -> Text {
  witnesses = count_witnesses(candidate.support.size)
  "{calendar_year(candidate.year)}, score {candidate.score}, {witnesses}"
}

table change_in_words(change: Change) -> Str {
  :add_one      => "1 ring added"
  :take_out_one => "1 ring taken out"
  :add_two      => "2 rings added"
  :take_out_two => "2 rings taken out"
}

table rank_title(rank: Int) -> Str {
  0    => "Best year"
  1    => "Strongest rival"
  else => "Also"
}

fn year_section(title: Str, candidate: Candidate, rules: Rules, outcome: Outcome) -> List<Text> {
  fits = references.fits_in(outcome.comparisons, candidate.year)
  ["", "{title}: {standing(candidate)}"] + support_table(candidate, fits, rules, outcome)
}

// The year that the headline blames is shown however low it ranks, and even outside the window.
fn is_blamed(candidate: Candidate, verdict: Verdict) -> Bool {
  verdict == :outnumbered(candidate.year) or verdict == :too_close_outside(candidate.year)
}

pub fn findings(sample: [Index], plan: Plan, outcome: Outcome) -> Text {
  finding = outcome.finding
  var lines: List<Text> = [headline(finding.verdict, plan.rules.window), ""]
  lines.append(basis(sample, plan, outcome))

  for recount in finding.notable_recounts(plan.rules) {
    change = "{change_in_words(recount.change)} after ring {recount.after_ring}"
    lines.append(["", "Recount: {standing(recount.candidate)}, with {change}"])
    lines.append(support_table(recount.candidate, recount.fits, plan.rules, outcome))
  }

  if finding.ranking.outside.first_where(other => is_blamed(other, finding.verdict))
      is some(blamed) {
    lines.append(year_section("Outside the window", blamed, plan.rules, outcome))
  }

  for rank, candidate in finding.ranking.within {
    if rank < candidates_shown or is_blamed(candidate, finding.verdict) {
      lines.append(year_section(rank_title(rank), candidate, plan.rules, outcome))
    }
  }

  if finding.ranking.within.size == 1 {
    rival = if plan.rules.window.is_given() {
      "none in the window"
    } else {
      "none, as no other year has a long enough overlap"
    }

    lines.append(["", "Strongest rival: {rival}"])
  }

  lines.join("\n")
}

pub fn unavailable(failure: Unavailable) -> Text {
  wanted = match failure.wanted {
    :list => "the list of references"
    :reference(id) => "the reference {shown_id(id)}"
  }

  var lines: List<Text> = ["can't get {wanted}, so no date is proposed"]
  for (source, reason) in failure.reasons { lines.push("  from {source.title}: {reason}") }
  if failure.wanted is :reference(_) { lines.push("To go on without it, name it with --exclude.") }
  lines.join("\n")
}
