// A series of tree rings, and the text file in which a laboratory lists a sample's.

// Any unit will do, since only the ratios between a series' widths matter.
pub type Width = F64 where 0.0 <= it <= F64.max_value(), "must be a width of 0 or more"

// One year of growth, which is none if it wasn't measured. A series has one for every year, oldest
// first, so a ring's position is its only link to the calendar. Never filter a series.
pub type Ring = Width?

pub table Problem | message: LogLine {
  blank           | "a blank line could hide a ring, so remove it, or write ? if one wasn't measured"
  not_a_width     | "expected one width of 0 or more, such as 1.25, or ? if it wasn't measured"
}

pub data BadLine { number: Int, problem: Problem }

fn is_comment(line: Str) -> Bool { line.trim().starts_with("#") }

fn parse_ring(line: Str) -> Ring fails Problem {
  claim if succeeds { (result is none) == (line.trim() == "?") }

  word = line.trim()
  if word == "?" { return none }
  if word.is_empty() { fail Problem.blank }
  number = word.to_float() else fail Problem.not_a_width
  width = Width.of(number) else fail Problem.not_a_width
  width
}

fn parse_lines(lines: [Str]) -> List<Ring> fails BadLine {
  // Every line but a comment takes one year, and the gaps are just where the file has a "?".
  claim if succeeds {
    result.map(ring => ring is none)
      == lines.filter(line => not is_comment(line)).map(line => line.trim() == "?")
  }

  var rings = List<Ring>()
  for index, line in lines {
    if is_comment(line) { continue }
    ring = parse_ring(line) catch problem { fail BadLine { number: index + 1, problem } }
    rings.push(ring)
  }

  rings
}

// Reads a sample, which has a line for each ring from the innermost to the outermost.
pub fn parse_sample(text: Str) -> List<Ring> fails BadLine {
  parse_lines(text.trim_prefix("\u{feff}").lines())
}
