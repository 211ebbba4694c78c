// The adjusted boundary, with nothing rounded.
part of unrounded

pub spec fn adjusted_scale(traverse: Traverse) -> Int {
  traverse.perimeter.units * fine_per_billionth
}

// Returns where the compass rule puts the corner after `count` legs.
pub spec fn adjusted_corner(traverse: Traverse, start: Start, count: Int) -> ExactPoint {
  steps = traverse.steps[..min(max(count, 0), traverse.steps.size)]
  length = steps.sum(step => step.length.units)
  perimeter = traverse.perimeter.units
  ExactPoint {
    north: start.north.units * adjusted_scale(traverse)
      + steps.sum(step => step.offset.north) * perimeter
      - traverse.gap.north * length,
    east: start.east.units * adjusted_scale(traverse)
      + steps.sum(step => step.offset.east) * perimeter
      - traverse.gap.east * length,
  }
}

pub spec fn adjusted_corners(traverse: Traverse, start: Start) -> [ExactPoint] {
  range_list(0, traverse.steps.size + 1).map(count => adjusted_corner(traverse, start, count))
}

pub proof fn no_adjusted_touch_is_hidden(traverse: Traverse, start: Start, kept: [Point]) {
  require kept.size == traverse.steps.size + 1
  require every count, corner in kept {
    compass.follows_rule(traverse, traverse.steps[..count], start.point(), corner, 1)
  }

  claim hides_no_touch(adjusted_corners(traverse, start), kept)

  // The unrounded boundary closes too, so its last leg joins its first.
  prove adjusted_corner(traverse, start, traverse.steps.size) == adjusted_corner(traverse, start, 0)

  rounding_hides_no_touch(adjusted_corners(traverse, start), kept, adjusted_scale(traverse))
}
