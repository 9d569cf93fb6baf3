// Builds small plans for tests. Places are given in metres east and north of a spot on the equator,
// where a metre is very nearly nine of the chart's units.
import ./compass { Compass }
import ./geometry { Point, Shape }
import ./plan { Hazard, Island, Landmark, Plan, Waypoint }

pub fn at(east: Int, north: Int) -> Point { Point { x: east * 9, y: north * 9 } }

pub fn shape(corners: [(Int, Int)]) -> Shape {
  Shape { corners: corners.map(((east, north)) => at(east, north)) }
}

pub fn block(west: Int, south: Int, east: Int, north: Int) -> Shape {
  shape([(west, south), (east, south), (east, north), (west, north)])
}

pub fn island(outline: Shape, name: Str = "Cay") -> Island { Island { name, outline } }

pub fn hazard(name: Str, outline: Shape, margin: F64) -> Hazard {
  Hazard { name, shape: outline, margin }
}

pub fn rock(name: Str, east: Int, north: Int, margin: F64) -> Hazard {
  hazard(name, shape([(east, north)]), margin)
}

pub fn mark(name: Str, east: Int, north: Int) -> Landmark {
  Landmark { name, point: at(east, north) }
}

pub fn route(places: [(Int, Int)]) -> Plan {
  waypoints = List.filled_by(places.size, index => Waypoint {
    name: "W{index + 1}",
    point: at(places[index].0, places[index].1),
  })

  Plan { compass: Compass { variation: 0 }, waypoints }
}
