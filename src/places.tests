fn kilometers(from: (Latitude, Longitude), to: (Latitude, Longitude)) -> Text {
  start = Place { latitude: from.0, longitude: from.1 }
  start.kilometers_to(Place { latitude: to.0, longitude: to.1 }).to_fixed(0)
}

test kilometers {
  (51.5074, -0.1278), (48.8566, 2.3522) => "344"  // London to Paris
  (0.0, 179.5), (0.0, -179.5)           => "111"  // across the date line
  (90.0, 0.0), (90.0, 120.0)            => "0"
  (12.0, -94.0), (-12.0, 86.0)          => "20015"
}

test "the largest radius reaches any place" (from: Place, to: Place) {
  expect 0.0 <= from.kilometers_to(to) <= 20_016.0
}

test widen {
  50, 400  => 100
  200, 300 => 300
  300, 300 => none
}
