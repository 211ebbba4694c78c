// The unit of every distance in a deed. Nothing is ever converted from one to the other.

// `land_size` is how many square units make one `land_unit`. A description's distances have at
// least `call_places` decimal places, and its first line begins with `heading`.
pub table Unit | land_unit: Str | land_size: Int | call_places: Int | heading: Str {
  ft           | "acres"        | 43_560         | 2                | "# Adjusted by the compass rule, in ft,"
  m            | "ha"           | 10_000         | 3                | "# Adjusted by the compass rule, in m,"
}
