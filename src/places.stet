// Places on the Earth, and the widening circles in which the archive is searched.

pub type Latitude = F64 where -90.0 <= it <= 90.0, "must be from -90 to 90 degrees"
pub type Longitude = F64 where -180.0 <= it <= 180.0, "must be from -180 to 180 degrees"

// In kilometers. The largest reaches the far side of the Earth.
pub type Radius = Int where 1 <= it <= 20_016

pub data Place { latitude: Latitude, longitude: Longitude }

const earth_radius_km = 6371.0

// The great-circle distance, by the haversine formula.
pub fn Place.kilometers_to(self, other: Place) -> F64 {
  north = ((other.latitude - @latitude).to_radians() / 2.0).sin()
  east = ((other.longitude - @longitude).to_radians() / 2.0).sin()
  narrowing = @latitude.to_radians().cos() * other.latitude.to_radians().cos()

  // Rounding can take this just past 1 for opposite places.
  haversine = min(north * north + narrowing * east * east, 1.0)
  2.0 * earth_radius_km * haversine.sqrt().asin()
}

// Returns the radius to try after this one, or none once the limit has been searched.
pub fn widen(radius: Radius, limit: Radius) -> Radius? {
  claim if result is some(wider) { radius < wider <= limit } else { radius >= limit }

  if radius >= limit { none } else { Radius(min(radius * 2, limit)) }
}
