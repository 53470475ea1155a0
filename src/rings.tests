test "a sample has a ring for each line below its comments" {
  expect parse_sample("# Tie beam\n  # bark edge lost\n1.25\n 0.8 \n2\n") == [1.25, 0.8, 2.0]
  expect parse_sample("").is_empty() and parse_sample("# Tie beam\n").is_empty()
}

test "a comment below the first ring is refused, even after a ? or the last ring" {
  (text, number) = each(
    ("# tie beam\n1.2\n1.4\n# 1.25\n0.9\n1.1\n1.7\n1.3\n", 4),
    ("1.2\n1.4\n0.9\n1.1\n1.7\n1.3\n# 0.8\n", 7),
    ("?\n# worn at the pith\n1.2\n1.4\n0.9\n1.1\n1.7\n1.3\n", 2),
    ("0\r\n  #\r\n1.2\r\n", 2),
  )
  expect parse_sample(text) fails BadLine { number, problem: :late_comment }
}

test "a missing measurement keeps its place, even at either end" {
  expect parse_sample("?\n1.5\n?\n?\n0\n2\n?") == [none, 1.5, none, none, 0.0, 2.0, none]
}

test "a sample of nothing but zeros is refused at its first ring" {
  expect parse_sample("# Beam\n0\n0") fails BadLine { number: 2, problem: :closing_zero }
}

test "a file that was saved on Windows reads the same" {
  expect parse_sample("\u{feff}1.5\r\n?\r\n2\r\n") == [1.5, none, 2.0]
}

test "a blank line is refused, since it may be a spreadsheet's empty cell" {
  expect parse_sample("# Beam\n1.5\n\n2\n") fails BadLine { number: 3, problem: :blank }
  expect parse_sample("1.5\n2\n \n") fails BadLine { number: 3, problem: :blank }
}

test "a line that isn't one width is refused and not skipped" {
  line = each("-999", "1,5", "1.5 2.5", "wide", "nan", "inf", "1e999", "??")
  expect parse_sample("1\n{line}\n2") fails BadLine { number: 2, problem: :not_a_width }
}

test "a comment's # is followed by a space, a tab or nothing, unlike a spreadsheet's errors" {
  expect parse_sample("#\n#\tknot\r\n# \r\r\n1\n2") == [1.0, 2.0]
  cell = each("#N/A", "#DIV/0!", "#¡VALOR!", "####", "#1.25")
  expect parse_sample("1\n{cell}\n2") fails BadLine { number: 2, problem: :attached_mark }
}

test "a file whose lines end in lone carriage returns is refused as such" {
  expect parse_sample(each("1\r2\r", "# Beam\r1\r2\r")) fails BadLine {
    number: 1,
    problem: :lone_return,
  }
}

// Whether the line either takes a year, or has the sample refused at that line, both where a
// comment may stand and between two rings.
fn is_noticed(line: Str) -> Bool {
  ["# Beam\n{line}\n1\n2", "1\n{line}\n2"].all(text => {
    series = parse_sample(text) catch bad { return bad.number == 2 }
    series.size == 3
  })
}

test "no value in a ring's place is skipped, whatever it begins with" (start: u8, rest: Text) {
  mark = each("#", " #", "{Char(start % 94 + 33)}")
  for word in rest.words() { expect is_noticed("{mark}{word}") }
}

test "no comment hides a ring behind a lone carriage return" (comment: Text, width: u16) {
  expect is_noticed("# {comment.replace("\n", "")}\r{width}")
}

test "no line after the first ring is skipped, whatever it says" (rest: Text, later_rings: u8) {
  line = each("", "#", "# ", " #\t") + rest.replace("\n", "")
  after = "2\n".repeat(later_rings % 3)
  first = each("1", "0", "?")
  series = parse_sample("# Beam\n{first}\n{line}\n{after}") catch bad {
    is_all_zeros = first == "0" and line.trim().to_float() == 0.0 and after.is_empty()
    expect bad.number == if is_all_zeros { 2 } else { 3 }
    return
  }

  expect series.size == 2 + later_rings % 3
}

test "what a laboratory writes reads back the same" (widths: List<u16?>) {
  lines = widths.map(width => if width is some(hundredths) { "{hundredths}\n" } else { "?\n" })
  if widths.last() is some(some(0)) {
    expect parse_sample(lines.join("")) fails BadLine { problem: :closing_zero, .. }
  } else {
    expect parse_sample(lines.join("")) == widths.map(width => width.map(each => Width(F64(each))))
  }
}

test "no zeros at the end add a year, however they're written" (widths: List<u8?>, extra: u8) {
  zero = each("0", "0.00", " 0\t", "-0", "+0", "000", "0e5", "1e-999")
  lines = widths.map(width => if width is some(number) { "{number % 3}\n" } else { "?\n" })
  beam = "# Beam\n{lines.join("")}{each("0.001", "?")}\n"
  expect parse_sample(beam).size == widths.size + 1
  expect parse_sample(beam + "{zero}\n".repeat(1 + extra % 12)) fails BadLine {
    number: widths.size + 3,
    problem: :closing_zero,
  }
}
