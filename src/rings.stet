// A series of tree rings, and the text file in which a laboratory lists a sample's.

// Any unit will do, since only the ratios between a series' widths matter.
pub type Width = F64 where 0.0 <= it <= F64.max_value(), "must be a width of 0 or more"

// One year of growth, which is none if it wasn't measured. A series has one for every year, oldest
// first, so a ring's position is its only link to the calendar. Never filter a series.
pub type Ring = Width?

pub table Problem | message: LogLine {
  blank           | "a blank line could hide a ring, so remove it, or write ? if one wasn't measured"
  not_a_width     | "expected one width of 0 or more, such as 1.25, or ? if it wasn't measured"
  attached_mark   | "write ? if this ring wasn't measured, or put a space after the # of a comment, above the first ring"
  late_comment    | "a comment below the first ring could hide a ring, so write the ring's width or ?, move a note to the top, or give each beam its own file"
  lone_return     | "a carriage return could hide a ring, so end each line with LF or CR LF"
  closing_zero    | "zeros at the end would make the date late, so remove any padding, or write ? for a ring that's known to be there"
}

pub data BadLine { number: Int, problem: Problem }

// The space tells a comment from what a spreadsheet writes for a missing value, such as #N/A.
fn is_comment(line: Str) -> Bool {
  text = line.trim()
  text.get(0) == '#' and (text.size == 1 or text[1] is ' ' | '\t') and not text.has('\r')
}

fn why_not_a_number(word: Str) -> Problem {
  if word.is_empty() { return :blank }
  if word.has('\r') { return :lone_return }
  if is_comment(word) { return :late_comment }
  if word.starts_with("#") { :attached_mark } else { :not_a_width }
}

fn parse_ring(line: Str) -> Ring fails Problem {
  claim succeeds == is_ring(line)
  claim if succeeds { is_read_as(line, result) }

  word = line.trim()
  if word == "?" { return none }
  number = word.to_float() else fail why_not_a_number(word)
  width = Width.of(number) else fail Problem.not_a_width
  width
}

fn parse_lines(lines: [Str]) -> List<Ring> fails BadLine {
  claim succeeds == every line in ring_lines(lines) { is_ring(line) }
  claim if succeeds { are_read_as(lines, result) }

  first_ring = lines.find_where(line => not is_comment(line)) else lines.size
  var rings = List<Ring>()
  for index in first_ring..lines.size {
    ring = parse_ring(lines[index]) catch problem { fail BadLine { number: index + 1, problem } }
    rings.push(ring)
  }

  rings
}

fn count_closing_zeros(rings: [Ring]) -> Int {
  claim (result > 0) == (rings.last() is some(some(width)) and width == 0.0)

  last_other = rings.find_last_where(ring => ring != 0.0) else return rings.size
  rings.size - 1 - last_other
}

// Reads a sample, which has any comments, and then a line for each ring from the innermost to the
// outermost.
pub fn parse_sample(text: Str) -> List<Ring> fails BadLine {
  spec lines = text.trim_prefix("\u{feff}").lines()
  claim succeeds == is_sample(lines)
  claim if succeeds { are_read_as(lines, result) }

  // The ring that gets the date is never a 0, which may only be padding.
  claim if succeeds and result.last() is some(some(width)) { width > 0.0 }

  all_lines = text.trim_prefix("\u{feff}").lines()
  rings = parse_lines(all_lines)
  zeros = count_closing_zeros(rings)
  if zeros > 0 {
    fail BadLine { number: all_lines.size - zeros + 1, problem: :closing_zero }
  }

  rings
}

// ## What the claims mean

// This doesn't call is_comment, so that it checks it.
spec fn could_be_ring(line: Str) -> Bool {
  text = line.trim()
  is_attached = text.size > 1 and text[1] != ' ' and text[1] != '\t'
  text.get(0) != '#' or is_attached or text.has('\r')
}

// The lines that stand for a year each: the first that could be a ring, and all that follow it.
spec fn ring_lines(lines: [Str]) -> [Str] {
  first = lines.find_where(line => could_be_ring(line)) else lines.size
  lines[first..]
}

spec fn is_ring(line: Str) -> Bool {
  line.trim() == "?"
    or (line.trim().to_float() is some(number) and 0.0 <= number <= F64.max_value())
}

spec fn is_zero(line: Str) -> Bool {
  line.trim() != "?" and line.trim().to_float() is some(number) and number == 0.0
}

spec fn is_sample(lines: [Str]) -> Bool {
  (every line in ring_lines(lines) { is_ring(line) })
    and (if ring_lines(lines).last() is some(line) { not is_zero(line) })
}

spec fn is_read_as(line: Str, ring: Ring) -> Bool {
  if ring is some(width) {
    line.trim() != "?" and line.trim().to_float() is some(number) and identical(F64(width), number)
  } else {
    line.trim() == "?"
  }
}

// Each of those lines takes one year, which has that line's width, or a gap for a "?".
spec fn are_read_as(lines: [Str], rings: [Ring]) -> Bool {
  rings.size == ring_lines(lines).size
    and every at, line in ring_lines(lines) { is_read_as(line, rings[at]) }
}
