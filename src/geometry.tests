fn segment(from: (Int, Int), to: (Int, Int)) -> Segment {
  Segment { from: Point { north: from.0, east: from.1 }, to: Point { north: to.0, east: to.1 } }
}

test "crossing, touching and overlapping segments aren't apart" {
  diagonal = segment((0, 0), (100, 100))
  expect not are_apart(diagonal, segment((0, 100), (100, 0)))
  expect not are_apart(diagonal, segment((50, 50), (100, 0)))
  expect not are_apart(diagonal, segment((100, 100), (200, 0)))
  expect not are_apart(diagonal, segment((60, 60), (40, 40)))
  expect are_apart(diagonal, segment((110, 110), (200, 200)))
  expect are_apart(diagonal, segment((10, 0), (110, 100)))
}

test "the clearance holds at the edge of the grid" {
  far = 3_000_000_000_000_000_000
  diagonal = segment((-far, -far), (far, far))
  expect not are_apart(diagonal, segment((far, -far), (2, -2)))
  expect are_apart(diagonal, segment((far, -far), (3, -2)))
}

// The model solves for the point where the two lines cross.
fn model_cross(a: Segment, b: Segment) -> Bool {
  (a_north, a_east) = (a.to.north - a.from.north, a.to.east - a.from.east)
  (b_north, b_east) = (b.to.north - b.from.north, b.to.east - b.from.east)
  (north, east) = (b.from.north - a.from.north, b.from.east - a.from.east)
  whole = a_north * b_east - a_east * b_north
  parts = [north * b_east - east * b_north, north * a_east - east * a_north]
  whole != 0 and parts.all(part => 0 <= part * whole.sign() <= whole.abs())
}

// Walks along the line, stopping wherever either coordinate is a whole number.
fn model_is_near(point: Point, line: Segment) -> Bool {
  (rise, run) = (line.to.north - line.from.north, line.to.east - line.from.east)
  for whole in [1, max(rise.abs(), 1), max(run.abs(), 1)] {
    for part in 0..=whole {
      north = (line.from.north - point.north) * whole + rise * part
      east = (line.from.east - point.east) * whole + run * part
      if max(north.abs(), east.abs()) <= 2 * whole { return true }
    }
  }

  false
}

test "every pair of segments on a small grid agrees with a model" {
  var ends = List<(Int, Int)>()
  for north in [-9, -3, 0, 2, 7] {
    for east in [-8, -2, 0, 3, 9] { ends.push((north, east)) }
  }

  segments = ends.flat_map(from => ends.map(to => segment(from, to)))
  for index, a in segments {
    for b in segments[index..] {
      is_near = model_is_near(a.from, b)
        or model_is_near(a.to, b)
        or model_is_near(b.from, a)
        or model_is_near(b.to, a)
      expect are_apart(a, b) == not (is_near or model_cross(a, b))
    }
  }
}
