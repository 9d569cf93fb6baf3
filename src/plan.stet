// What the skipper supplies, plotted on the chart. Distances are in metres.
import ./chart
import ./compass { Compass }
import ./geometry { Point, Segment, Shape }
import ./sailing { Current, Speed }

pub const default_visibility = 12.0 * chart.metres_per_mile

// Just enough for a landmark on the shoreline itself to show from the sea.
pub const default_overlook = 1.0

pub data Waypoint {
  name: Text,
  point: Point,
  leg_current: Current? = none,  // It replaces the plan's, between here and the next waypoint.
  preferred: Size? = none,       // This is the index of the landmark that's wanted as mark A here.
  notes: List<Text> = [],
}

pub data Island { name: Text, outline: Shape }

pub data Landmark {
  name: Text,
  point: Point,
  overlooks: F64 = default_overlook,  // It shows above its own island within this distance.
  range: F64? = none,                 // It can't be seen from further off than this.
  notes: List<Text> = [],
}

pub data Hazard { name: Text, shape: Shape, margin: F64, notes: List<Text> = [] }

pub data Plan {
  title: Text = "Pilotage cards",
  compass: Compass,
  visibility: F64 = default_visibility,
  speed: Speed? = none,
  current: Current? = none,
  waypoints: List<Waypoint>,
  islands: List<Island> = [],
  landmarks: List<Landmark> = [],
  hazards: List<Hazard> = [],
}

// The current between this waypoint and the next, whichever way it's sailed. A rate of 0 is none.
pub fn Plan.current_after(self, stop: Waypoint) -> Current? {
  current = try (stop.leg_current else @current)
  if current.rate == 0 { none } else { current }
}

// Plotting can move a landmark that's on the shore, between two corners, just out to sea.
pub fn Landmark.stands_on(self, island: Island) -> Bool {
  island.outline.is_near(chart.snapping_units, @point)
}
