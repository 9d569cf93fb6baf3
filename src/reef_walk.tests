// Checks what a card says of a reef against a model that walks along the leg and round the outline,
// a step at a time. The model stays apart from src/hazards.stet, so that one slip can't change
// both.
import ./cards
import ./chart
import ./geometry { Point, Segment, Shape }
import ./notation
import ./plan { Plan, Waypoint }
import ./scenery { hazard, route, shape }
import ./wording { words_on }

// A leg is four squares long. A corner is so many squares to starboard of its start, and so
// many ahead. A square has 840 steps, so a walk from corner to corner lands on every line between.
const steps = 840
const leg_steps = 4 * steps

type Across = Int where -4 <= it <= 4
type Ahead = Int where -2 <= it <= 6
type Outline = List<(Across, Ahead)> where 1 <= it.size <= 6
type HalfSquares = Int where 0 <= it <= 8

// One step ahead, in the grid's units.
table Heading | x: Int | y: Int {
  north       | 0      | 5
  east        | 5      | 0
  north_east  | 3      | 4
  south_west  | -4     | -3
}

fn Heading.place(self, across: Int, ahead: Int) -> Point {
  Point { x: ahead * @x + across * @y, y: ahead * @y - across * @x }
}

fn Heading.metres(self, from: (Int, Int), to: (Int, Int)) -> Int {
  chart.whole_metres(Segment { from: @place(from.0, from.1), to: @place(to.0, to.1) })
}

// The leg out and back, past one reef.
fn Heading.trip(self, corners: [(Int, Int)], margin: HalfSquares) -> Plan {
  start = @place(0, 0)
  reef = hazard(
    "Reef",
    Shape { corners: corners.map(((x, y)) => @place(x * steps, y * steps)) },
    chart.metres(Segment { from: start, to: @place(margin * steps / 2, 0) }),
  )

  Plan {
    ..route([]),
    waypoints: [
      Waypoint { name: "A", point: start },
      Waypoint { name: "B", point: @place(0, leg_steps) },
    ],
    hazards: [reef],
  }
}

// Each step of the outline that's level with the leg, as it lies from the boat on this card.
fn walk_beside(corners: [(Int, Int)], is_return: Bool) -> List<(Int, Int)> {
  var found = List<(Int, Int)>()
  for at, from in corners {
    to = corners[(at + 1) % corners.size]
    for step in 0..steps {
      across = from.0 * (steps - step) + to.0 * step
      ahead = from.1 * (steps - step) + to.1 * step
      if 0 <= ahead <= leg_steps {
        found.push(if is_return { (-across, leg_steps - ahead) } else { (across, ahead) })
      }
    }
  }

  found
}

fn Heading.when(self, ahead: Int) -> Text {
  if ahead == 0 { return "at the start" }
  if ahead == leg_steps { return "at the end" }
  "after {notation.distance(F64(@metres((0, 0), (0, ahead))))}"
}

// Most outlines cross the leg. This makes two arms of the corners, and joins them beyond its end.
fn horseshoe(port: Outline, starboard: Outline) -> List<(Int, Int)> {
  left: List<(Int, Int)> = port.map(((x, y)) => (-max(x.abs(), 1), y))
  right: List<(Int, Int)> = starboard.map(((x, y)) => (max(x.abs(), 1), y))
  left + [(-1, 5), (1, 5)] + right + [(4, 6), (-4, 6)]
}

test "a warning names each side that a walk finds the reef abeam on, inside its margin" (
  drawn: (Outline, Outline),
  heading: Heading,
  margin: HalfSquares,
) {
  corners: List<(Int, Int)> = each(drawn.0.map(((x, y)) => (x, y)), horseshoe(drawn.0, drawn.1))
  trip = heading.trip(corners, margin)
  deck = cards.deck(trip)
  for index in 0..2 {
    words = wording.of(trip, deck, index)
    expect not words.nearby.any(line => line.contains("It is also"))

    (first, rest) = (words.warnings.first() else "").cut_text(". ")
    var more = ""
    for (side, sign) in [("port", -1), ("starboard", 1)] {
      if first.contains(side) or first.contains("on the track") { continue }

      inside = walk_beside(corners, index == 1)
        .filter(((across, _)) => 0 < across * sign <= margin * steps / 2)
      (across, ahead) = inside.min_by(((x, y)) => (x.abs(), y)) else continue
      off = notation.distance(F64(heading.metres((0, ahead), (across, ahead))))
      more.add("It is also {off} on the {side} beam {heading.when(ahead)}. ")
    }

    expect (rest else "").cut_text("You pass inside").0 == more
  }
}

test "a reef on the track is given where a walk first finds it" (drawn: Outline, heading: Heading) {
  corners: List<(Int, Int)> = drawn.map(((x, y)) => (x, y))
  trip = heading.trip(corners, 8)
  deck = cards.deck(trip)
  for index, card in deck {
    var met = walk_beside(corners, index == 1).filter(((x, _)) => x == 0).map(((_, y)) => y)
    if trip.hazards[0].shape.encloses(card.from.point) { met.push(0) }

    line = wording.of(trip, deck, index).warnings.first() else ""
    if met.min() is some(first) {
      expect line.starts_with("WARNING: Reef (1) is on the track {heading.when(first)}. You pass")
    } else {
      expect not line.contains("on the track")
    }
  }
}

// How many squares it is from a place on the leg to the nearest edge.
fn squares_off(corners: [(Int, Int)], ahead: F64) -> F64 {
  var least = F64.infinity()
  for at, from in corners {
    to = corners[(at + 1) % corners.size]
    (x, y) = (F64(from.0), F64(from.1) - ahead)
    (run, rise) = (F64(to.0 - from.0), F64(to.1 - from.1))
    share = if from == to { 0.0 } else { -(x * run + y * rise) / (run * run + rise * rise) }
    least = min(least, (x + run * share.clamp(0.0, 1.0)).hypot(y + rise * share.clamp(0.0, 1.0)))
  }

  least
}

test "a warning or a Nearby line gives the first place on the leg that's closest to its reef" (
  drawn: (Outline, Outline),
  heading: Heading,
  margin: HalfSquares,
) {
  corners: List<(Int, Int)> = each(drawn.0.map(((x, y)) => (x, y)), horseshoe(drawn.0, drawn.1))
  trip = heading.trip(corners, margin)
  deck = cards.deck(trip)
  for index in 0..2 {
    words = wording.of(trip, deck, index)
    line = (words.warnings + words.nearby).first() else continue
    if line.contains("on the track") { continue }

    gaps = List.filled_by(9, half => squares_off(corners, F64([half, 8 - half][index]) / 2.0))
    first = gaps.find_where(gap => gaps.all(other => gap < other + 1e-9)) else panic("one is least")
    expect line.cut_text(". ").0.ends_with(heading.when(first * steps / 2))
  }
}

// How many steps the boat takes before it's inside the reef, or within this many steps of it.
fn steps_clear(corners: [(Int, Int)], is_return: Bool, within: Int) -> Int {
  if shape(corners).encloses(scenery.at(0, if is_return { 4 } else { 0 })) { return 0 }

  var done = 0
  while done < leg_steps {
    ahead = if is_return { leg_steps - done } else { done }
    spare = squares_off(corners, F64(ahead) / F64(steps)) * F64(steps) - F64(within)
    if spare <= 0.5 { break }

    done += max(spare.to_int_clamped(0, leg_steps), 1)
  }

  min(done, leg_steps)
}

test "a warning says where a walk first enters the margin, if its first sentence is long after" (
  drawn: (Outline, Outline),
  heading: Heading,
  margin: HalfSquares,
) {
  corners: List<(Int, Int)> = each(drawn.0.map(((x, y)) => (x, y)), horseshoe(drawn.0, drawn.1))
  trip = heading.trip(corners, margin)
  deck = cards.deck(trip)
  for index, card in deck {
    words = wording.of(trip, deck, index)
    expect not words.nearby.any(line => line.contains("Watch"))
    line = words.warnings.first() else continue

    // A margin is rounded outward by under a step, and the walk may be a step out itself.
    endings = [(1, -2), (0, 1)].map(((wider, later)) => {
      clear = steps_clear(corners, index == 1, margin * steps / 2 + wider) + later
      entry = heading.metres((0, 0), (0, max(clear, 0))) / 50 * 50
      is_late = F64(card.notices[0].approach.along - entry) > trip.hazards[0].margin + 100.0
      when = if entry == 0 { "from the start" } else { "after {notation.distance(F64(entry))}" }
      if is_late { "margin. Watch for it {when}." } else { "margin." }
    })

    expect endings.any(ending => line.ends_with(ending))
  }
}

type Wobble = Int where -2 <= it <= 2

// Plotting leaves each end a few centimetres to one side, so the ledge may cross the leg anywhere.
test "a ledge that lies along a leg is met at its near end" (
  wobbles: [Wobble; 4],
  heading: Heading,
) {
  (near, far) = (heading.place(0, steps), heading.place(0, 3 * steps))
  var trip = heading.trip([(0, 1)], 1)
  trip.hazards[0].shape = Shape {
    corners: [
      Point { x: near.x + wobbles[0], y: near.y + wobbles[1] },
      Point { x: far.x + wobbles[2], y: far.y + wobbles[3] },
    ],
  }

  line = words_on(trip, each(0, 1)).warnings[0]
  metres = line.strip_prefix("WARNING: Reef (1) is on the track after ")?.cut(' ').0.to_int()
  expect metres is some(along) and (F64(along) - 467.5).abs() < 1.0
}
