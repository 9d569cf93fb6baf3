// Chooses the landmarks whose bearings check the boat's position at a turn.
import ./chart
import ./compass { Direction, crossing_angle }
import ./geometry { Point, Segment }
import ./plan { Island, Landmark, Plan }

pub const min_crossing_degrees = 30

// Any closer, and a landmark's bearing depends on where you stand on deck.
const min_metres = 50

// `landmark` is an index into the plan's landmarks.
pub data Sight { landmark: Size, direction: Direction, metres: Int }

fn hides(island: Island, landmark: Landmark, eye: Point) -> Bool {
  line = Segment { from: eye, to: landmark.point }
  island.outline.touches(line)
    and (not landmark.stands_on(island)
      or island.outline.touches(chart.shortened(line, landmark.overlooks)))
}

// No island touches the sight line, except that a landmark's own island may touch the last stretch,
// which the landmark overlooks.
spec fn has_clear_view(plan: Plan, eye: Point, landmark: Landmark) -> Bool {
  line = Segment { from: eye, to: landmark.point }
  every island in plan.islands {
    if island.outline.touches(line) {
      landmark.stands_on(island)
        and chart.shortened(line, landmark.overlooks) returns _
        and not island.outline.touches(chart.shortened(line, landmark.overlooks))
    }
  }
}

// Rule 1. The half metre is so that plotting can't hide a landmark that's exactly at its range.
spec fn is_within_own_range(line: Segment, landmark: Landmark) -> Bool {
  range = landmark.range else return true
  chart.metres(line) returns _ and chart.metres(line) < range + 0.5
}

// The direction and distance of a landmark that's in view. These specs say `returns` because the
// prover can't follow the chart's trigonometry far enough to see that it never panics.
spec fn view_of(plan: Plan, eye: Point, landmark: Landmark) -> (Int, Int)? {
  line = Segment { from: eye, to: landmark.point }
  if not (chart.whole_metres(line) returns _ and chart.direction(line) returns _) { return none }

  metres = chart.whole_metres(line)
  is_in_range = not (metres < 50 or F64(metres) > plan.visibility)
  if is_in_range and is_within_own_range(line, landmark) and has_clear_view(plan, eye, landmark) {
    (chart.direction(line), metres)
  } else {
    none
  }
}

// The sight names a landmark that's in view, and has that landmark's direction and distance.
spec fn is_true_sight(plan: Plan, eye: Point, sight: Sight) -> Bool {
  plan.landmarks.get(sight.landmark) is some(landmark)
    and view_of(plan, eye, landmark) == (sight.direction, sight.metres)
}

// A check has fewer than three marks only if the plan's landmarks offer no more.
spec fn leaves_none_out(plan: Plan, eye: Point, check: [Sight]) -> Bool {
  every landmark in plan.landmarks {
    if view_of(plan, eye, landmark) is some((way, _)) {
      match check.size {
        0 => false
        1 => every other in plan.landmarks {
          if view_of(plan, eye, other) is some((other_way, _)) { not cross_well(other_way, way) }
        }
        2 => not (cross_well(check[0].direction, way) and cross_well(check[1].direction, way))
        else => true
      }
    }
  }
}

// Rules 1 and 6, in terms of the plan's own landmarks.
pub spec fn is_sound_check(plan: Plan, eye: Point, check: [Sight]) -> Bool {
  (every sight in check { is_true_sight(plan, eye, sight) })
    and check.size <= 3
    and all_cross_well(check)
    and leaves_none_out(plan, eye, check)
}

// A preferred landmark that's in view is mark A, unless it has no partner and others give a check.
pub spec fn puts_preferred_first(plan: Plan, eye: Point, preferred: Size?, check: [Sight]) -> Bool {
  index = preferred else return true
  landmark = plan.landmarks.get(index) else return true
  (way, _) = view_of(plan, eye, landmark) else return true
  has_no_partner = every other in plan.landmarks {
    if view_of(plan, eye, other) is some((other_way, _)) { not cross_well(way, other_way) }
  }

  check.first()?.landmark == index or (has_no_partner and check.size >= 2)
}

// Returns none if the landmark is hidden, too far off or too close.
fn sight_of(plan: Plan, eye: Point, index: Size) -> Sight? {
  require index < plan.landmarks.size

  claim (result is not none) == (view_of(plan, eye, plan.landmarks[index]) is not none)
  claim if result is some(sight) { sight.landmark == index and is_true_sight(plan, eye, sight) }

  landmark = plan.landmarks[index]
  line = Segment { from: eye, to: landmark.point }
  metres = chart.whole_metres(line)
  if metres < min_metres or F64(metres) > plan.visibility { return none }
  if landmark.range is some(range) and not (chart.metres(line) < range + 0.5) { return none }
  if plan.islands.any(island => hides(island, landmark, eye)) { return none }

  Sight { landmark: index, direction: chart.direction(line), metres }
}

// Returns two or three landmarks whose sight lines cross well. If there are none such, it returns
// one that's in view, if any is. `preferred` is the index of a landmark to put first, if it's in
// view.
pub fn position_check(plan: Plan, eye: Point, preferred: Size? = none) -> List<Sight> {
  claim is_sound_check(plan, eye, result)
  claim puts_preferred_first(plan, eye, preferred, result)

  var in_view = List<Sight>()
  for index in 0..plan.landmarks.size {
    invariant every sight in in_view { is_true_sight(plan, eye, sight) }
    invariant every done in 0..index {
      if view_of(plan, eye, plan.landmarks[done]) is not none {
        any sight in in_view { sight.landmark == done }
      }
    }

    if sight_of(plan, eye, index) is some(sight) { in_view.push(sight) }
  }

  choose(in_view, in_view.first_where(sight => sight.landmark == preferred))
}

// Neither nearly the same way, nor nearly opposite ways, in hundredths of a degree.
spec fn cross_well(a: Int, b: Int) -> Bool {
  apart = (a - b).abs()
  3_000 <= apart <= 15_000 or 21_000 <= apart <= 33_000
}

spec fn all_cross_well(chosen: [Sight]) -> Bool {
  every second in 0..chosen.size {
    every first in 0..second {
      cross_well(chosen[first].direction, chosen[second].direction)
    }
  }
}

fn Sight.crosses(self, other: Sight) -> Bool {
  claim result == cross_well(@direction, other.direction)

  crossing_angle(@direction, other.direction) >= min_crossing_degrees * compass.degree
}

fn choose(in_view: [Sight], preferred: Sight?) -> List<Sight> {
  proved require if preferred is some(sight) { in_view.has(sight) }

  claim every sight in result { in_view.has(sight) }
  claim all_cross_well(result) and result.size <= 3
  claim result.is_empty() == in_view.is_empty()
  claim if result is [a, b] {
    every other in in_view {
      not (cross_well(a.direction, other.direction) and cross_well(b.direction, other.direction))
    }
  }

  claim if result.size < 2 {
    every a in in_view {
      every b in in_view { not cross_well(a.direction, b.direction) }
    }
  }

  claim if preferred is some(sight) and result.first() != sight {
    result.size >= 2 and every other in in_view { not cross_well(sight.direction, other.direction) }
  }

  // By rule 6, a preferred mark that has no partner gives way to two others that cross well.
  preferred_pair = if preferred is some(sight) { with_best_partner(sight, in_view) } else { none }
  (first, second) = preferred_pair else best_pair(in_view) else {
    lone = preferred else in_view.min_by(sight => sight.metres) else return []
    return [lone]
  }

  // Two lines always cross somewhere. A third shows up a mark that was mistaken for another.
  thirds = in_view.filter(sight => first.crosses(sight) and second.crosses(sight))
  third = thirds.min_by(sight => sight.metres) else return [first, second]
  [first, second, third]
}

fn best_pair(in_view: [Sight]) -> (Sight, Sight)? {
  claim if result is some((a, b)) {
    in_view.has(a) and in_view.has(b) and cross_well(a.direction, b.direction)
  }

  claim if result is none {
    every a in in_view {
      every b in in_view { not cross_well(a.direction, b.direction) }
    }
  }

  var best: (Sight, Sight)? = none
  for first in in_view {
    (_, second) = with_best_partner(first, in_view) else continue
    if best is some((a, b)) and uncertainty(a, b) <= uncertainty(first, second) { continue }
    best = (first, second)
  }

  best
}

// Among equal partners, the first in the plan is taken.
fn with_best_partner(first: Sight, in_view: [Sight]) -> (Sight, Sight)? {
  partners = in_view.filter(other => first.crosses(other))
  (first, try partners.min_by(other => uncertainty(first, other)))
}

// How far small errors in two bearings move the fix, in metres for each radian of error. It's least
// for marks that are near, and at right angles.
fn uncertainty(a: Sight, b: Sight) -> F64 {
  degrees = F64(crossing_angle(a.direction, b.direction)) / F64(compass.degree)
  F64(a.metres).hypot(F64(b.metres)) / degrees.to_radians().sin()
}
