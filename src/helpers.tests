// What the tests of several modules share.
import ./bearing { Angle, Bearing, right_angle }
import ./deed { Leg }
import ./geometry { Point }
import ./lengths { Distance, Length }
import ./parcel { Contact }
import ./traverse { Traverse }

// Tests write a short deed on one line, with semicolons between its legs. Returns the deed's text.
pub fn deed_of(legs: Str) -> Text { legs.replace(";", "\n") }

pub fn traverse_of(legs: Str) -> Traverse { Traverse(deed.read_legs(deed_of(legs), :ft)) }

// Builds a traverse of right angles, turned by `angle`. Each leg is some quarter turns from that.
pub fn turned(angle: Angle, legs: [(Int, Distance)]) -> Traverse {
  bearings = [
    Bearing { meridian: :north, angle, side: :east },
    Bearing { meridian: :south, angle: right_angle - angle, side: :east },
    Bearing { meridian: :south, angle, side: :west },
    Bearing { meridian: :north, angle: right_angle - angle, side: :west },
  ]
  Traverse(legs.map(((quarters, distance)) => Leg { bearing: bearings[quarters], distance }))
}

pub fn point(north: Length, east: Length) -> Point {
  Point { north: north.units, east: east.units }
}

// Returns the offending legs, numbered from 1 as they are in a report.
pub fn offenders(contacts: [Contact]) -> List<Int> { contacts.map(contact => contact.leg + 1) }
