import ./geometry { Shape }
import ./plan { Plan, Waypoint }
import ./scenery { at, block, hazard, rock, route, shape }
import ./wording { words_on }

fn northward() -> Segment { Segment { from: at(0, 0), to: at(0, 2000) } }
fn rock_at(east: Int, north: Int) -> Hazard { rock("Rock", east, north, 100.0) }

fn verdict(danger: Hazard, leg: Segment) -> Str {
  [notice] = notices([danger], leg) else return "nothing"
  if notice.is_warning { "warning" } else { "note" }
}

test "a leg is warned inside the margin, and noted up to half a mile outside it" {
  leg = each(northward(), northward().reversed())
  expect verdict(rock_at(99, 1000), leg) == "warning"
  expect verdict(rock_at(101, 1000), leg) == "note"
  expect verdict(rock_at(0, 2099), leg) == "warning"
  expect verdict(rock_at(80, 2080), leg) == "note"
  expect verdict(rock_at(-1020, 1000), leg) == "note"
  expect verdict(rock_at(-1030, 1000), leg) == "nothing"
}

test "a reef is warned of though none of its corners is near" {
  reef = each(
    block(-9000, 900, 9000, 1000),
    block(-9000, -9000, 9000, 9000),
    shape([(-9000, 2090), (9000, 2090)]),
  )
  expect verdict(hazard("Reef", reef, 100.0), each(northward(), northward().reversed()))
    == "warning"
}

test "a rock on the track is warned of even with no margin" {
  expect verdict(rock("Rock", 0, 700, 0.0), northward()) == "warning"
}

test "a margin may be larger than the world" {
  far = Shape { corners: [chart.plot(-85.0, 179.0)] }
  expect verdict(hazard("Reef", far, 1e300), northward()) == "warning"
}

test "warnings come first, and hazards change sides on the way back" {
  dangers = [rock_at(200, 1500), rock_at(-50, 500), rock_at(0, 1000)]
  expect notices(dangers, northward()) == [
    Notice {
      hazard: 1,
      is_warning: true,
      approach: Approach { along: 501, placement: :off_the_track(50, -9000) },
      beams: [Beam { side: :port, along: 501, off: 50 }],
    },
    Notice {
      hazard: 2,
      is_warning: true,
      approach: Approach { along: 1002, placement: :on_the_track },
    },
    Notice {
      hazard: 0,
      is_warning: false,
      approach: Approach { along: 1503, placement: :off_the_track(200, 9000) },
    },
  ]
  back = notices(dangers, northward().reversed())
  expect back.map(notice => notice.hazard) == [2, 1, 0]
  expect back.map(notice => notice.approach.placement)
    == [:on_the_track, :off_the_track(50, 9000), :off_the_track(200, -9000)]
}

test "notes come in sailing order" {
  dangers = [rock_at(200, 1500), rock_at(300, 500)]
  expect notices(dangers, northward()).map(notice => notice.hazard) == [1, 0]
  expect notices(dangers, northward().reversed()).map(notice => notice.hazard) == [0, 1]
}

test "a rock on a slanting leg is on the track" {
  (start, end) = (chart.plot(12.603333, -61.4), chart.plot(12.6, -61.403333))
  trip = Plan {
    ..route([]),
    waypoints: [Waypoint { name: "A", point: start }, Waypoint { name: "B", point: end }],
    hazards: [hazard("Rock", Shape { corners: [chart.plot(12.601667, -61.401667)] }, 50.0)],
  }

  expect words_on(trip, each(0, 1)).warnings
    == ["WARNING: Rock (1) is on the track after 258 m. You pass inside its 50 m margin."]
}

type HalfLeg = Int where -20_000 <= it <= 20_000
type Nudge = Int where -12 <= it <= 12

// These are in the grid's units, of which a metre has nine.
test "a rock beside a leg is on its own beam, or is on the track if it's too close to tell" (
  east: HalfLeg,
  north: HalfLeg,
  nudge: (Nudge, Nudge),
) {
  leg = Segment { from: Point { x: -east, y: -north }, to: Point { x: east, y: north } }
  length = 2.0 * F64(east).hypot(F64(north))
  if length < 40.0 { return }  // The rock could be beyond its end.

  spot = Point { x: nudge.0, y: nudge.1 }
  trip = Plan {
    ..route([]),
    waypoints: [Waypoint { name: "A", point: leg.from }, Waypoint { name: "B", point: leg.to }],
    hazards: [hazard("Rock", Shape { corners: [spot] }, 50.0)],
  }

  to_port = F64(leg.side(spot)) / length
  line = words_on(trip, 0).warnings[0]
  if line.contains("is on the track") {
    expect to_port.abs() < 6.0
  } else {
    expect to_port.abs() > 3.0
    expect line.contains(
      if to_port > 0.0 { " m on the port beam" } else { " m on the starboard beam" }
    )
  }
}

// It comes inside a 100 m margin about 44 m short of `first`, and is closest at `last`.
fn spit(name: Str, first: Int, last: Int) -> Hazard {
  hazard(name, shape([(90, first), (50, last)]), 100.0)
}

test "a warning has to be more than the margin plus 100 m late to say where to watch" {
  (first, last, ending) = each(
    (200, 349, "after 350 m. You pass inside its 100 m margin."),
    (200, 350, "after 351 m. You pass inside its 100 m margin. Watch for it after 150 m."),
    (92, 900, "margin. Watch for it from the start."),
    (94, 900, "margin. Watch for it after 50 m."),
    (1060, 1900, "margin. Watch for it after 0.54 nm."),
  )
  trip = Plan { ..route([(0, 0), (0, 2000)]), hazards: [spit("Spit", first, last)] }
  expect words_on(trip, 0).warnings[0].ends_with(ending)
}

test "a warning that says where to watch is numbered by that, and ties keep the plan's order" {
  trip = Plan {
    ..route([(0, 0), (0, 2000)]),
    hazards: [
      rock("After", 50, 151, 100.0),
      spit("Long", 230, 1900),
      rock("Level", 50, 150, 100.0),
      spit("Short", 200, 500),
      rock("Before", 50, 149, 100.0),
    ],
  }

  expect words_on(trip, 0).warnings.map(line => copy line.cut_text(" is ").0)
    == ["Before (1)", "Long (2)", "Level (3)", "Short (4)", "After (5)"].map(
      name => "WARNING: {name}"
    )
}

table Danger  | corners_east: List<Int> {
  rock_beside | [50]
  rock_on     | [0]
  bar         | [-300, 300]
}

type Hundreds = Int where 0 <= it <= 10
type Dangers = List<(Danger, Hundreds)> where it.size <= 12

test "warnings are numbered as the leg comes to them, and ties keep the plan's order" (
  dangers: Dangers,
) {
  trip = Plan {
    ..route([(0, 0), (0, 1000)]),
    hazards: List.filled_by(
      dangers.size,
      at => hazard(
        "H{at}",
        shape(dangers[at].0.corners_east.map(east => (east, 100 * dangers[at].1))),
        100.0,
      ),
    ),
  }

  (index, sense) = each((0, 1), (1, -1))
  order = List.filled_by(dangers.size, at => at).sorted_by(at => (sense * dangers[at].1, at))
  lines = words_on(trip, index).warnings
  expect lines.size == order.size
  for place, at in order {
    expect lines[place].starts_with("WARNING: H{at} ({place + 1})")
  }
}
