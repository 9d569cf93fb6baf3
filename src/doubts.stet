// Spots likely slips in a plan that would otherwise drop something from the cards without a word.
import ./chart
import ./geometry { Point, Segment }
import ./notation
import ./plan { Plan }

const stray_metres = 300.0 * chart.metres_per_mile

pub fn about(plan: Plan) -> List<Text> {
  var doubts = plan.islands.filter_map(island => stray(plan, island.name, island.outline.corners))
  doubts += plan.hazards.filter_map(hazard => stray(plan, hazard.name, hazard.shape.corners))
  doubts += plan.landmarks.filter_map(landmark => stray(plan, landmark.name, [landmark.point]))
  for landmark in plan.landmarks {
    for island in plan.islands {
      spot = Segment { from: landmark.point, to: landmark.point }
      if not island.outline.touches(spot) { continue }

      inland = chart.metres(chart.closest_approach(spot, island.outline))
      if inland >= landmark.overlooks {
        doubts.push(
          "{landmark.name} is {notation.distance(inland)} inland, so {island.name} always hides it. "
            + "If it shows from the sea, say how much land it 'overlooks'."
        )
      }
    }
  }

  doubts
}

// An E typed for a W would move a reef to another ocean, and take its warning with it.
fn stray(plan: Plan, name: Str, points: [Point]) -> Text? {
  for point in points {
    nearest = plan.waypoints.min_by(stop => geometry.squared_distance(stop.point, point))
      else panic("a plan has waypoints")
    if chart.metres(Segment { from: nearest.point, to: point }) > stray_metres {
      return "{name} has a position that's far from the route: {notation.position(point)}."
    }
  }

  none
}
