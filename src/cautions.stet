// Finds what a leg's heading can run into if its current is weaker than the plan says.
import ./chart
import ./geometry { Point, Reach, Segment, Shape, Triangle }
import ./hazards
import ./plan { Plan }

// These are indexes into the plan's lists, in order. What has a warning on the leg is left out.
pub data Cautions { islands: List<Size> = [], hazards: List<Size> = [] }

pub fn about(plan: Plan, leg: Segment, slack_end: Point?) -> Cautions {
  var found = Cautions {}
  for index, island in plan.islands {
    // The slack end is rounded to the grid, which mustn't let an island slip out of the triangle.
    if is_at_risk(island.outline, chart.snapping_units, leg, slack_end)
        and not island.outline.touches(leg) {
      found.islands.push(index)
    }
  }

  for index, hazard in plan.hazards {
    if is_at_risk(hazard.shape, chart.reach_around(hazard.shape, hazard.margin), leg, slack_end)
        and not hazards.comes_within(leg, hazard, hazard.margin) {
      found.hazards.push(index)
    }
  }

  found
}

// If slack water leads off the chart, nothing can be ruled out.
fn is_at_risk(shape: Shape, reach: Reach, leg: Segment, slack_end: Point?) -> Bool {
  end = slack_end else return true
  Triangle { a: leg.from, b: leg.to, c: end }.comes_within(reach, shape)
}
