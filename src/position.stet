// Where a station is, in decimal degrees. North and east are positive.

// A millionth of a degree is about 10 cm on the ground.
pub type Degrees = Decimal(6)

pub type Latitude = Degrees where -90 <= it <= 90
pub type Longitude = Degrees where -180 <= it <= 180

pub data Position { latitude: Latitude, longitude: Longitude }

pub Position is Shown {
  fn text(self) -> Text { "{degrees_text(@latitude)}, {degrees_text(@longitude)}" }
}

pub fn degrees_text(degrees: Degrees) -> Text { degrees.text().without_trailing_zeros() }

pub fn read_latitude(typed: Str) -> Latitude? { Latitude.of(try read_degrees(typed)) }

pub fn read_longitude(typed: Str) -> Longitude? { Longitude.of(try read_degrees(typed)) }

// A phone may show more places than a Degrees has, so those are rounded.
fn read_degrees(typed: Str) -> Degrees? {
  Degrees.from_float(try typed.trim().to_float(), :half_even)
}

test "degrees are read up to the poles and the date line, and no further" {
  expect read_latitude("-90") == -90 and read_longitude(" 180.0 ") == 180
  expect read_latitude("58.03351278") == 58.033513
  expect read_latitude(each("90.000001", "-91", "", "58,03", "58N", "nan", "inf", "1e300")) is none
  expect read_longitude(each("180.000001", "-181")) is none
}

test "a position that's opened for editing reads back the same" (position: Position) {
  expect read_latitude(degrees_text(position.latitude)) == position.latitude
  expect read_longitude(degrees_text(position.longitude)) == position.longitude
}
