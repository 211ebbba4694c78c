// A quadrant bearing, such as N 45°30'15" E.

pub type Seconds = Decimal(9)

pub const right_angle: Seconds = 324_000

// Seconds of arc, turned from north or south toward east or west.
pub type Angle = Seconds where 0 <= it <= right_angle

pub table Meridian | letter: Str | sign: Int {
  north            | "N"         | 1
  south            | "S"         | -1
}

pub table Side | letter: Str | sign: Int {
  east         | "E"         | 1
  west         | "W"         | -1
}

pub data Bearing { meridian: Meridian, angle: Angle, side: Side }

// In billionths of a second.
const half_turn = 180 * 3600 * 1_000_000_000

// Returns the turn from north, in billionths of a second. It's negative toward the west.
pub spec fn azimuth(heading: Bearing) -> Int {
  turn = if heading.meridian is :north {
    heading.angle.units
  } else {
    half_turn - heading.angle.units
  }

  if heading.side is :east { turn } else { -turn }
}

pub spec fn differ_by_half_turn(a: Bearing, b: Bearing) -> Bool {
  azimuth(a) - azimuth(b) == half_turn or azimuth(b) - azimuth(a) == half_turn
}

// Due north and south can end in either letter, and due east and west can begin with either.
pub fn are_opposite(a: Bearing, b: Bearing) -> Bool {
  claim result == differ_by_half_turn(a, b)

  a.angle == b.angle
    and (a.meridian != b.meridian or a.angle == right_angle)
    and (a.side != b.side or a.angle == 0)
}

pub Bearing is Shown {
  fn text(self) -> Text {
    whole = @angle.to_int(:down)
    fraction = (@angle - Seconds(whole)).text().without_trailing_zeros().trim_prefix("0")
    degrees = (whole / 3600).zero_pad(2)
    minutes = (whole / 60 % 60).zero_pad(2)
    seconds = (whole % 60).zero_pad(2)
    "{@meridian.letter} {degrees}°{minutes}'{seconds}{fraction}\" {@side.letter}"
  }
}

expect "{Bearing { meridian: :north, angle: 163_815, side: :east }}" == `N 45°30'15" E`
expect "{Bearing { meridian: :south, angle: 3_599.25, side: :west }}" == `S 00°59'59.25" W`
