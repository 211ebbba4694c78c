// Lengths are exact decimals with nine places, so a length's `units` are billionths.

pub type Length = Decimal(9)

// The arithmetic is sized for this. The equator is about 131 million feet long.
pub const longest: Length = 1_000_000_000

pub type Distance = Length where 0 < it <= longest

// A leg's northing and easting are worked out in much smaller "fine units", of 10^-27, so that
// rounding errors don't add up to anything, however many legs there are.
pub const fine_per_billionth: i128 = 1_000_000_000_000_000_000

pub fn to_fine(length: Length) -> i128 { length.units * fine_per_billionth }
