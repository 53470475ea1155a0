// The years in which the user allows the outermost ring to have grown.

// A year as the user writes it, such as 1487 or 50BC. It's numbered as the archive's years are, so
// 0 is 1 BC.
pub data Year { number: Int }

pub Year is Shown {
  fn text(self) -> Text {
    if @number > 0 { "{@number}" } else { "{1 - @number}BC" }
  }
}

pub Year is FromText {
  misfit = "must be a year from 1 to 9999, such as 1450 or 50BC"

  fn read(text: Str) -> Year? {
    claim if result is some(year) {
      if text.ends_with("BC") {
        -9998 <= year.number <= 0 and text[..text.size - 2].parse_digits(10) == 1 - year.number
      } else {
        1 <= year.number <= 9999 and text.parse_digits(10) == year.number
      }
    }

    before_christ = text.strip_suffix("BC")
    count = try (before_christ else text).parse_digits(10)
    if count is not 1..=9999 { return none }
    Year { number: if before_christ is none { count } else { 1 - count } }
  }
}

// Both ends are included, and one that's left out is open.
pub data Window { earliest: Year? = none, latest: Year? = none }

pub fn Window.has(self, year: Int) -> Bool {
  (@earliest is not some(first) or first.number <= year)
    and (@latest is not some(last) or year <= last.number)
}

pub fn Window.is_given(self) -> Bool { @earliest is not none or @latest is not none }

pub fn Window.runs_backward(self) -> Bool {
  @earliest is some(first) and @latest is some(last) and first.number > last.number
}
