// Writes the numbers and paths that a sketch is made of.
import ./frame { Spot }

pub fn number(value: F64) -> Text { value.to_fixed(1) }

pub fn path(spots: [Spot]) -> Text {
  var steps = spots.map(spot => "{number(spot.x)} {number(spot.y)}")
  steps.dedup()
  "M" + steps.join("L")
}

// `step` has a length of 1, and points the way that the arrow does.
pub fn arrowhead(tip: Spot, step: Spot) -> Text {
  base = tip - step * 8.0
  across = Spot { x: -step.y, y: step.x } * 4.0
  path([tip, base + across, base - across]) + "Z"
}
