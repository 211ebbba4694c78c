// Lengths are exact decimals with nine places, so a length's `units` are billionths.

pub type Length = Decimal(9)

// The arithmetic is sized for this. The equator is about 131 million feet long.
pub const longest: Length = 1_000_000_000

pub type Distance = Length where 0 < it <= longest
