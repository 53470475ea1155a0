fn year_number(text: Str) -> Int? { Year.read(text)?.number }

test year_number {
  "1"      => 1
  "1487"   => 1487
  "9999"   => 9999
  "0050"   => 50
  "1BC"    => 0
  "50BC"   => -49
  "9999BC" => -9998
}

test "anything else isn't a year" {
  out_of_range = ["0", "0BC", "10000", "10000BC", "99999999999999999999"]
  bad_numbers = ["", "BC", "-50", "+50", "-50BC", "14.5", "1e3", "1,450", "1_450", " 50", "５０"]
  bad_eras = ["50 BC", "50bc", "50BCE", "50BCBC", "BC50", "AD50", "50AD"]
  for text in out_of_range[..] + bad_numbers + bad_eras { expect Year.read(text) is none }
}

test "every year is read back from its text" {
  for number in -9998..=9999 { expect year_number("{Year { number }}") == number }
}

// An empty text leaves that end open.
pub fn between(earliest: Str, latest: Str) -> Window {
  Window { earliest: Year.read(earliest), latest: Year.read(latest) }
}

fn years_near_ad_1(window: Window) -> List<Int> {
  List.filled_by(7, at => at - 3).filter(year => window.has(year))
}

test "a window includes both its ends, and either can be open" {
  expect years_near_ad_1(between("2BC", "2")) == [-1, 0, 1, 2]
  expect years_near_ad_1(between("1BC", "1BC")) == [0]
  expect years_near_ad_1(between("1", "")) == [1, 2, 3]
  expect years_near_ad_1(between("", "1BC")) == [-3, -2, -1, 0]
  expect between("1", "").has(10_000) and between("", "1").has(-10_000)
}

test "a window only runs backward if it ends before it begins" {
  expect between("1500", "1499").runs_backward() and between("50BC", "300BC").runs_backward()
  expect between("1", "1BC").runs_backward() and not between("1BC", "1").runs_backward()
  expect not between("1500", "1500").runs_backward() and not between("9999", "").runs_backward()
}
