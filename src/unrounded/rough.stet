// The rough boundary, with nothing rounded.
part of unrounded

// Returns where the first `count` calls lead, in fine units. The last leg ends on the start.
pub spec fn rough_corner(traverse: Traverse, count: Int) -> ExactPoint {
  if not (0 < count < traverse.steps.size) { return ExactPoint { north: 0, east: 0 } }
  ExactPoint {
    north: traverse.steps[..count].sum(step => step.offset.north),
    east: traverse.steps[..count].sum(step => step.offset.east),
  }
}

pub spec fn rough_corners(traverse: Traverse) -> [ExactPoint] {
  range_list(0, traverse.steps.size + 1).map(count => rough_corner(traverse, count))
}

pub proof fn no_rough_touch_is_hidden(traverse: Traverse, kept: [Point]) {
  require kept.size == traverse.steps.size + 1
  require every count, corner in kept {
    is_kept_as(rough_corner(traverse, count), corner, fine_per_billionth)
  }

  claim hides_no_touch(rough_corners(traverse), kept)

  rounding_hides_no_touch(rough_corners(traverse), kept, fine_per_billionth)
}
