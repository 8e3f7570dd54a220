// Where a station is, in decimal degrees. North and east are positive.

// A millionth of a degree is about 10 cm on the ground.
pub type Degrees = Decimal(6)

pub type Latitude = Degrees where -90 <= it <= 90
pub type Longitude = Degrees where -180 <= it <= 180

pub data Position { latitude: Latitude, longitude: Longitude }
