// Words the results for the person who ran the command.
import printf
import ./archive { Unavailable }
import ./verdict { Verdict }

// There's no year 0 in the calendar, so the year that the archive numbers 0 is 1 BC.
fn calendar_year(year: Int) -> Text {
  if year > 0 { "AD {year}" } else { "{1 - year} BC" }
}

// An id comes from the archive, and mustn't be able to add a line or steer the terminal.
fn shown_id(id: Str) -> Text { printf.replace_control_chars(id) }

pub fn headline(verdict: Verdict) -> Text {
  match verdict {
    :dated(year) => "Proposed date: the outermost ring grew in {calendar_year(year)}."
    :no_overlap => "No date: no reference has a long enough overlap with the sample."
    :too_few_witnesses => "No date: too few independent witnesses agree on the best year."
    :too_close => "No date: the best year doesn't clearly beat its rival."
    :outnumbered(year) =>
      "No date: more witnesses agree on {calendar_year(year)} than on the best year."
    :in_the_future => "No date: the best year hasn't come yet."
  }
}

pub fn unavailable(failure: Unavailable) -> Text {
  wanted = match failure.wanted {
    :list => "the list of references"
    :reference(id) => "the reference {shown_id(id)}"
  }

  var lines: List<Text> = ["can't get {wanted}, so no date is proposed"]
  for (source, reason) in failure.reasons { lines.push("  from {source.title}: {reason}") }
  if failure.wanted is :reference(_) { lines.push("To go on without it, name it with --exclude.") }
  lines.join("\n")
}
