test calendar_year {
  1487 => "AD 1487"
  1    => "AD 1"
  0    => "1 BC"
  -43  => "44 BC"
}

test "an id can't add a line or steer the terminal" {
  expect not shown_id("oak\nProposed\r\u{1b}[2J").bytes.any(byte => byte < ' ')
}
