// The circuits that a practice board can be wired as.

pub table Circuit | label: Str {
  lighting        | "Lighting circuit"
  ring_final      | "Ring final circuit"
  motor_starter   | "Motor starter"
  test_points     | "Numbered test points"
}
