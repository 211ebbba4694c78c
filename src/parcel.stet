// A parcel is a boundary that closes, and never crosses or touches itself.
//
// The rule is `touch`: two legs touch if they `are_too_close`, or if they `retrace` each other. A
// boundary `is_simple` if no two of its legs touch. SPEC.md only asks that no two `intersect`, and
// `intersecting_legs_touch` shows that the rule covers that.
import big { Integer }
import ./bearing { Bearing }
import ./geometry { Point, Segment }

// Leg `index` runs from `corners[index]` to the corner after it.
pub type Parcel { pub readonly corners: List<Point> }
  claim @corners.size >= 4 and @corners[0] == @corners[@corners.size - 1]
  claim every i in 0..@corners.size - 1 {
    every j in 0..@corners.size - 1 { not intersect(@corners, i, j) }
  }

// Given the deed's bearing for each leg, neighbors with exactly opposite ones touch wherever their
// corners are. By the corners alone, opposite bearings go unchecked.
pub type JudgedBy = corners_alone | corners_and_bearings(List<Bearing>)

// An offending leg, and the first one that it touches. Both are indexes.
pub data Contact { leg: Size, other: Size, are_neighbors: Bool }

// There's one contact for each offending leg, in order, since the pairs could run to millions.
pub data NotSimple { contacts: List<Contact> }

// Returns whether one leg starts where the other ends.
pub spec fn are_neighbors(corners: [Point], i: Int, j: Int) -> Bool {
  follows(corners, i, j) or follows(corners, j, i)
}

pub spec fn follows(corners: [Point], i: Int, next: Int) -> Bool {
  next == i + 1 or (i == corners.size - 2 and next == 0)
}

// Returns whether two legs touch, as "When legs touch" in NOTES.md defines that.
pub spec fn touch(corners: [Point], judged_by: JudgedBy, i: Int, j: Int) -> Bool {
  are_too_close(corners, i, j) or retrace(corners, judged_by, i, j)
}

// Returns whether two different legs come within two billionths. For neighbors, only the far end of
// each counts.
pub spec fn are_too_close(corners: [Point], i: Int, j: Int) -> Bool {
  if not (0 <= i < corners.size - 1 and 0 <= j < corners.size - 1 and i != j) { return false }
  a = Segment { from: corners[i], to: corners[i + 1] }
  b = Segment { from: corners[j], to: corners[j + 1] }
  if follows(corners, i, j) { return geometry.doubles_back(a, b) }
  if follows(corners, j, i) { return geometry.doubles_back(b, a) }
  geometry.meet(a, b)
}

// Returns whether two legs are neighbors whose deed bearings count, and are exactly opposite.
pub spec fn retrace(corners: [Point], judged_by: JudgedBy, i: Int, j: Int) -> Bool {
  :corners_and_bearings(bearings) = judged_by else return false
  0 <= i < bearings.size
    and 0 <= j < bearings.size
    and are_neighbors(corners, i, j)
    and bearing.differ_by_half_turn(bearings[i], bearings[j])
}

pub spec fn touches_any(corners: [Point], judged_by: JudgedBy, index: Int) -> Bool {
  any other in 0..corners.size - 1 { touch(corners, judged_by, index, other) }
}

pub spec fn is_simple(corners: [Point], judged_by: JudgedBy) -> Bool {
  every index in 0..corners.size - 1 { not touches_any(corners, judged_by, index) }
}

// Returns whether `other` is the first leg that `leg` touches, and is rightly called a neighbor.
pub spec fn is_first_touch(contact: Contact, corners: [Point], judged_by: JudgedBy) -> Bool {
  touch(corners, judged_by, contact.leg, contact.other)
    and (every earlier in 0..contact.other { not touch(corners, judged_by, contact.leg, earlier) })
    and contact.are_neighbors == are_neighbors(corners, contact.leg, contact.other)
}

// Returns whether the contacts name just the legs that touch another, once each and in order.
pub spec fn lists_touches(contacts: [Contact], corners: [Point], judged_by: JudgedBy) -> Bool {
  contacts.map(contact => Int(contact.leg))
      == range_list(0, corners.size - 1).filter(index => touches_any(corners, judged_by, index))
    and (every contact in contacts { is_first_touch(contact, corners, judged_by) })
    and every index in 0..corners.size - 1 {
      if touches_any(corners, judged_by, index) { contacts.any(contact => contact.leg == index) }
    }
}

// Returns whether two different legs meet anywhere but at the corner between neighbors, which is
// what SPEC.md forbids. For legs that aren't neighbors, a miss by two billionths counts too.
pub spec fn intersect(corners: [Point], i: Int, j: Int) -> Bool {
  last = corners.size - 2
  if not (0 <= i <= last and 0 <= j <= last and i != j) { return false }
  a = Segment { from: corners[i], to: corners[i + 1] }
  b = Segment { from: corners[j], to: corners[j + 1] }
  if j == i + 1 or (i == last and j == 0) { return geometry.overlap(a, b) }
  if i == j + 1 or (j == last and i == 0) { return geometry.overlap(b, a) }
  geometry.meet(a, b)
}

// Shows that a boundary that `is_simple` is simple in SPEC.md's sense too, and that `lists_touches`
// names every leg that SPEC.md calls offending.
pub proof fn intersecting_legs_touch(corners: [Point], judged_by: JudgedBy) {
  require corners.size >= 4, corners[0] == corners[corners.size - 1]
  claim every i in 0..corners.size - 1 {
    every j in 0..corners.size - 1 {
      if intersect(corners, i, j) { touch(corners, judged_by, i, j) }
    }
  } by {
    a = Segment { from: corners[i], to: corners[i + 1] }
    b = Segment { from: corners[j], to: corners[j + 1] }
    if follows(corners, i, j) { geometry.overlap_doubles_back(a, b) }
  }
}

pub fn Parcel.new(corners: [Point], judged_by: JudgedBy) -> Parcel {
  require corners.size >= 4, corners[0] == corners[corners.size - 1]
  require if judged_by is :corners_and_bearings(bearings) { bearings.size == corners.size - 1 }
  claim succeeds == is_simple(corners, judged_by)
  claim if succeeds { result.corners == corners }
  claim if fails NotSimple { contacts: named } { lists_touches(named, corners, judged_by) }

  contacts = find_contacts(corners, judged_by)
  if not contacts.is_empty() { fail NotSimple { contacts } }
  proof intersecting_legs_touch(corners, judged_by)
  Parcel { corners }
}

// The shoelace formula, over the first `count` legs.
pub spec fn shoelace(corners: [Point], count: Int) -> Int {
  if not (0 < count < corners.size) { return 0 }
  (from, to) = (corners[count - 1], corners[count])
  shoelace(corners, count - 1) + from.east * to.north - to.east * from.north
}

// Returns twice the area, exactly, in square billionths.
pub fn Parcel.double_area(self) -> Integer {
  claim result.value()
    == max(shoelace(@corners, @corners.size - 1), -shoelace(@corners, @corners.size - 1))

  var total = Integer.from_int(0)
  for at in 0..@corners.size - 1 {
    invariant total.value() == shoelace(@corners, at)

    (from, to) = (@corners[at], @corners[at + 1])
    total = total.add(Integer.from_i128(i128(from.east) * to.north - i128(to.east) * from.north))
  }

  total.abs()
}

fn find_contacts(corners: [Point], judged_by: JudgedBy) -> List<Contact> {
  require corners.size >= 4, corners[0] == corners[corners.size - 1]
  claim lists_touches(result, corners, judged_by)
  claim result.is_empty() == is_simple(corners, judged_by)

  var contacts = List<Contact>()
  for index in 0..corners.size - 1 {
    if first_contact(corners, judged_by, index) is some(contact) { contacts.push(contact) }
  }

  contacts
}

fn first_contact(corners: [Point], judged_by: JudgedBy, index: Size) -> Contact? {
  require corners.size >= 4, corners[0] == corners[corners.size - 1], index < corners.size - 1
  claim if result is some(contact) { contact.leg == index }
  claim (result is not none) == touches_any(corners, judged_by, index)
  claim if result is some(contact) { is_first_touch(contact, corners, judged_by) }

  count = corners.size - 1
  before = if index == 0 { count - 1 } else { index - 1 }
  after = if index == count - 1 { 0 } else { index + 1 }

  // The loop runs for every pair of legs, and is faster with these outside it.
  retraces_before = run_opposite(judged_by, index, before)
  retraces_after = run_opposite(judged_by, index, after)

  leg = Segment { from: corners[index], to: corners[index + 1] }
  for other in 0..count {
    if other == index { continue }
    other_leg = Segment { from: corners[other], to: corners[other + 1] }
    is_clear = if other == after {
      geometry.share_only_corner(leg, other_leg) and not retraces_after
    } else if other == before {
      geometry.share_only_corner(other_leg, leg) and not retraces_before
    } else {
      geometry.are_apart(leg, other_leg)
    }

    if not is_clear {
      return Contact { leg: index, other, are_neighbors: other == before or other == after }
    }
  }

  none
}

fn run_opposite(judged_by: JudgedBy, i: Size, j: Size) -> Bool {
  match judged_by {
    :corners_alone => false
    :corners_and_bearings(bearings) => bearing.are_opposite(bearings[i], bearings[j])
  }
}
