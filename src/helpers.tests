import ./deed
import ./traverse { Traverse }

// Reads a deed that has semicolons between its legs.
pub fn traverse_of(legs: Str) -> Traverse { Traverse(deed.read_legs(legs.replace(";", "\n"))) }
