// Spots likely slips in a plan that would otherwise spoil the cards without a word.
import ./chart
import ./compass
import ./geometry { Point, Segment }
import ./notation
import ./plan { Plan }

const stray_metres = 300.0 * chart.metres_per_mile
const longest_leg = 300.0 * chart.metres_per_mile
const least_margin = 10.0
const least_view = 100.0
const most_deviation = 15

const unit_hint = "If you meant miles, write 'nm'."

pub fn about(plan: Plan) -> List<Text> {
  var doubts = plan.islands.filter_map(island => stray(plan, island.name, island.outline.corners))
  doubts += plan.hazards.filter_map(hazard => stray(plan, hazard.name, hazard.shape.corners))
  doubts += plan.landmarks.filter_map(landmark => stray(plan, landmark.name, [landmark.point]))
  for landmark in plan.landmarks {
    for island in plan.islands {
      spot = Segment { from: landmark.point, to: landmark.point }
      if not island.outline.touches(spot) { continue }

      inland = chart.metres(chart.closest_approach(spot, island.outline))
      if inland >= landmark.overlooks {
        doubts.push(
          "{landmark.name} is {notation.distance(inland)} inland, so {island.name} always hides it. "
            + "If it shows from the sea, say how much land it 'overlooks'."
        )
      }
    }
  }

  doubts + unlikely_numbers(plan)
}

fn unlikely_numbers(plan: Plan) -> List<Text> {
  var doubts = List<Text>()
  for hazard in plan.hazards {
    if 0.0 < hazard.margin < least_margin {
      doubts.push("{hazard.name} has a margin of under {least_margin} m. {unit_hint}")
    }
  }

  if plan.visibility < least_view {
    doubts.push("The visibility is under {least_view} m. {unit_hint}")
  }

  for landmark in plan.landmarks {
    if landmark.range is some(range) and range < least_view {
      doubts.push("{landmark.name} has a range of under {least_view} m. {unit_hint}")
    }
  }

  for row in plan.compass.deviations {
    if row.error.abs() > most_deviation * compass.degree {
      doubts.push("The deviation on heading {row.heading.zero_pad(3)}° is over {most_deviation}°.")
    }
  }

  for at in 1..plan.waypoints.size {
    (from, to) = (plan.waypoints[at - 1], plan.waypoints[at])
    length = chart.metres(Segment { from: from.point, to: to.point })
    if length > longest_leg {
      doubts.push("The leg from {from.name} to {to.name} is {notation.miles(length)} long.")
    }
  }

  doubts
}

// An E typed for a W would move a reef to another ocean, and take its warning with it.
fn stray(plan: Plan, name: Str, points: [Point]) -> Text? {
  for point in points {
    nearest = plan.waypoints.min_by(stop => geometry.squared_distance(stop.point, point))
      else panic("a plan has waypoints")
    if chart.metres(Segment { from: nearest.point, to: point }) > stray_metres {
      return "{name} has a position that's far from the route: {notation.position(point)}."
    }
  }

  none
}
