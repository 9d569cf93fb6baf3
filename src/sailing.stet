// How the boat holds a leg, at its speed through the water and in the leg's current.
import ./chart
import ./compass { Direction, WholeDegrees }
import ./geometry { Point, Segment }

// These are in tenths of a knot.
pub type Speed = Int where 10 <= it <= 300
pub type Rate = Size

// The water goes toward this true direction.
pub data Current { toward: WholeDegrees, rate: Rate }

fn to_knots(tenths: Int) -> F64 { F64(tenths) / 10.0 }

pub fn Current.knots(self) -> F64 { to_knots(@rate) }

// The boat can hold any leg in such a current, and still make a quarter of its speed.
pub fn Current.can_be_stemmed_at(self, speed: Speed) -> Bool { 4 * @rate <= 3 * speed }

pub data Run {
  heading: Direction,  // from true north
  ground_knots: F64,
  minutes: F64,
  slack_end: Point?,  // That heading and time lead here in slack water, unless it's off the chart.
}

// The boat heads off the leg by just enough to cancel the part of the current that runs across it.
pub fn run(leg: Segment, speed: Speed, current: Current?) -> Run {
  require if current is some(water) { water.can_be_stemmed_at(speed) }

  track = chart.degrees(leg)
  (to_starboard, ahead) = if current is some(water) { water.parts(track) } else { (0.0, 0.0) }
  aim_off = (-to_starboard / to_knots(speed)).asin()
  ground_knots = to_knots(speed) * aim_off.cos() + ahead
  heading = track + aim_off.to_degrees()
  hours = chart.metres(leg) / chart.metres_per_mile / ground_knots
  through_water = to_knots(speed) * hours * chart.metres_per_mile
  Run {
    heading: compass.direction_of(heading),
    ground_knots,
    minutes: 60.0 * hours,
    slack_end: chart.destination(leg.from, heading, through_water),
  }
}

// How many knots it runs to starboard of a track, and how many along it.
fn Current.parts(self, track: F64) -> (F64, F64) {
  angle = F64(@toward) - track

  // A float's sine of 180° isn't quite 0, and would tip a heading that's rounded down.
  across = if angle % 180.0 == 0.0 { 0.0 } else { angle.to_radians().sin() }
  (@knots() * across, @knots() * angle.to_radians().cos())
}
