// Expands a plan into one card for each leg in each direction.
part cards_proofs

import ./cautions { Cautions }
import ./chart
import ./compass { Direction, WholeDegrees }
import ./geometry { Mix, Reach, Segment, Shape, Triangle }
import ./hazards { Notice }
import ./plan { Plan, Waypoint }
import ./sailing { Current, Run }
import ./sights { Sight }

pub table Way | title: Str {
  outbound    | "Outbound"
  homeward    | "Return"
}

pub data Card {
  way: Way,
  number: Int,  // It counts from 1 in each direction.
  from: Waypoint,
  to: Waypoint,
  course: Direction,  // This is the leg's own direction, over the ground.
  current: Current?,
  heading: Direction,  // This is where the bow points, to hold that course in that current.
  steer: WholeDegrees,
  run: Run?,                  // It's none if the plan has no speed.
  minutes_in_all: F64 = 0.0,  // This is the time to the end of the leg, from this way's start.
  check: List<Sight>,         // These are the marks to sight from the end of the leg.
  notices: List<Notice>,
  islands_crossed: List<Text>,
  cautions: Cautions,
}

pub fn Card.leg(self) -> Segment { Segment { from: @from.point, to: @to.point } }

// The outbound cards and then the return ones, in the order that they're sailed.
pub fn deck(plan: Plan) -> List<Card> {
  require plan.waypoints.size >= 2

  claim result.size == 2 * (plan.waypoints.size - 1)
  claim every leg in 0..plan.waypoints.size - 1 {
    sails(result[leg], :outbound, plan.waypoints[leg], plan.waypoints[leg + 1])
      and sails(
        result[result.size - 1 - leg],
        :homeward,
        plan.waypoints[leg + 1],
        plan.waypoints[leg],
      )
  }

  claim every leg in 0..plan.waypoints.size - 1 {
    result[leg].number == leg + 1 and result[plan.waypoints.size - 1 + leg].number == leg + 1
  }

  claim every made in result { is_sound(plan, made) }

  // Rule 13.
  claim every stop in 1..plan.waypoints.size - 1 {
    result[stop - 1].check == result[result.size - 1 - stop].check
  }

  stops = plan.waypoints
  legs = stops.size - 1
  outbound = List.filled_by(legs, at => card(plan, :outbound, at + 1, stops[at], stops[at + 1]))
  homeward = List.filled_by(
    legs,
    at => card(plan, :homeward, at + 1, stops[legs - at], stops[legs - at - 1]),
  )
  spec untimed = (outbound, homeward)
  (out, back) = (with_running_time(outbound), with_running_time(homeward))
  prove every at in 0..legs { is_sound(plan, out[at]) and is_sound(plan, back[at]) } by {
    timing_keeps_a_card_sound(plan, untimed.0[at], out[at])
    timing_keeps_a_card_sound(plan, untimed.1[at], back[at])
  }

  out + back
}

fn with_running_time(take cards: List<Card>) -> List<Card> {
  claim result.size == (old cards).size
  claim every at, one in result {
    identical(one, Card { ..(old cards)[at], minutes_in_all: one.minutes_in_all })
  }

  var minutes = 0.0
  for edit one in cards {
    if one.run is some(run) { minutes += run.minutes }
    one.minutes_in_all = minutes
  }

  cards
}

spec fn sails(made: Card, way: Way, from: Waypoint, to: Waypoint) -> Bool {
  made.way == way and made.from == from and made.to == to
}

// What the skipper relies on, whichever card she picks up.
spec fn is_sound(plan: Plan, made: Card) -> Bool {
  sights.is_sound_check(plan, made.to.point, made.check)
    and sights.puts_preferred_first(plan, made.to.point, made.to.preferred, made.check)
    and warns_of_every_danger(plan, made)
    and steers_along_its_leg(plan, made)
    and allows_for_its_current(plan, made)
    and cautions_if_the_current_may_fail(plan, made)
}

spec fn warns_of_every_danger(plan: Plan, made: Card) -> Bool {
  (every index, hazard in plan.hazards {
    if hazards.comes_within(made.leg(), hazard, hazard.margin) {
      hazards.warns_of(made.notices, index)
    }
  })
    and (every notice in made.notices { hazards.is_sound_notice(plan.hazards, made.leg(), notice) })
    and (every island in plan.islands {
      if island.outline.touches(made.leg()) { made.islands_crossed.has(island.name) }
    })
}

spec fn steers_along_its_leg(plan: Plan, made: Card) -> Bool {
  made.course == chart.direction(made.leg())
    and (if made.run is some(run) {
      made.heading == run.heading
    } else {
      made.heading == made.course
    })
    and 0 <= made.steer <= 359
    and (every other in 0..360 {
      plan.compass.off_course(made.steer, made.heading)
        <= plan.compass.off_course(other, made.heading)
    })
}

// A leg's own current is written under the waypoint that it starts from on the way out.
spec fn allows_for_its_current(plan: Plan, made: Card) -> Bool {
  first = if made.way is :outbound { made.from } else { made.to }
  given = if first.leg_current is none { plan.current } else { first.leg_current }
  (if given is some(water) and water.rate > 0 {
    made.current == water
  } else {
    made.current is none
  })
    and (if plan.speed is some(speed) {
      (if made.current is some(water) { water.can_be_stemmed_at(speed) })
        and sailing.run(made.leg(), speed, made.current) returns _
        and made.run is some(run)
        and identical(run, sailing.run(made.leg(), speed, made.current))
    } else {
      made.run is none
    })
}

spec fn cautions_if_the_current_may_fail(plan: Plan, made: Card) -> Bool {
  cautions.repeats_no_warning(plan, made.leg(), made.cautions)
    and (made.current is none
      or cautions.names_all_at_risk(plan, made.leg(), made.run?.slack_end, made.cautions))
}

// A return leg is worked out afresh. Deviation differs by heading, so it isn't just 180° round.
fn card(plan: Plan, way: Way, number: Int, from: Waypoint, to: Waypoint) -> Card {
  claim sails(result, way, from, to) and result.number == number
  claim is_sound(plan, result)
  claim result.check == sights.position_check(plan, to.point, to.preferred)

  leg = Segment { from: from.point, to: to.point }
  course = chart.direction(leg)
  current = plan.current_after(if way is :outbound { from } else { to })
  run = plan.speed.map(speed => sailing.run(leg, speed, current))
  heading = run?.heading else course
  Card {
    way,
    number,
    from,
    to,
    course,
    current,
    heading,
    steer: plan.compass.heading_to_steer(heading),
    run,
    check: sights.position_check(plan, to.point, to.preferred),
    notices: hazards.notices(plan.hazards, leg),
    islands_crossed: plan.islands
      .filter(island => island.outline.touches(leg))
      .map(island => island.name),
    cautions: if current is none { Cautions {} } else { cautions.about(plan, leg, run?.slack_end) },
  }
}
