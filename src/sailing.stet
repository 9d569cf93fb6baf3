// How the boat sails a leg, at its speed through the water.
import ./chart
import ./geometry { Segment }

// In tenths of a knot.
pub type Speed = Int where 10 <= it <= 300

pub fn knots(tenths: Int) -> F64 { F64(tenths) / 10.0 }

// Nothing here is rounded.
pub data Run { ground_knots: F64, minutes: F64 }

pub fn run(leg: Segment, speed: Speed) -> Run {
  ground_knots = knots(speed)
  Run { ground_knots, minutes: 60.0 * chart.metres(leg) / chart.metres_per_mile / ground_knots }
}
