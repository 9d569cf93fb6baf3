// Finds what a leg's heading can run into if its current is weaker than the plan says.
import ./chart
import ./geometry { Point, Reach, Segment, Shape, Triangle }
import ./hazards
import ./plan { Plan }

// These are indexes into the plan's lists, in order. What has a warning on the leg is left out.
pub data Cautions { islands: List<Size> = [], hazards: List<Size> = [] }

pub spec fn names_all_at_risk(
  plan: Plan,
  leg: Segment,
  slack_end: Point?,
  found: Cautions,
) -> Bool {
  (every index, island in plan.islands {
    if is_at_risk(island.outline, chart.snapping_units, leg, slack_end) {
      island.outline.touches(leg) or found.islands.has(index)
    }
  })
    and (every index, hazard in plan.hazards {
      hazards.has_reach(hazard)
        and if is_at_risk(
          hazard.shape,
          chart.reach_around(hazard.shape, hazard.margin),
          leg,
          slack_end,
        ) {
          hazards.comes_within(leg, hazard, hazard.margin) or found.hazards.has(index)
        }
    })
}

pub spec fn repeats_no_warning(plan: Plan, leg: Segment, found: Cautions) -> Bool {
  (every index in found.islands {
    plan.islands.get(index) is some(island) and not island.outline.touches(leg)
  })
    and (every index in found.hazards {
      plan.hazards.get(index) is some(hazard)
        and hazards.has_reach(hazard)
        and not hazards.comes_within(leg, hazard, hazard.margin)
    })
}

pub fn about(plan: Plan, leg: Segment, slack_end: Point?) -> Cautions {
  claim names_all_at_risk(plan, leg, slack_end, result)
  claim repeats_no_warning(plan, leg, result)

  var found = Cautions {}
  for index, island in plan.islands {
    // The slack end is rounded to the grid, which mustn't let an island slip out of the triangle.
    if is_at_risk(island.outline, chart.snapping_units, leg, slack_end)
        and not island.outline.touches(leg) {
      found.islands.push(index)
    }
  }

  for index, hazard in plan.hazards {
    if is_at_risk(hazard.shape, chart.reach_around(hazard.shape, hazard.margin), leg, slack_end)
        and not hazards.comes_within(leg, hazard, hazard.margin) {
      found.hazards.push(index)
    }
  }

  found
}

// If slack water leads off the chart, nothing can be ruled out.
fn is_at_risk(shape: Shape, reach: Reach, leg: Segment, slack_end: Point?) -> Bool {
  end = slack_end else return true
  Triangle { a: leg.from, b: leg.to, c: end }.comes_within(reach, shape)
}
