// Proves rule 10 of every card in a deck, since each of them is sound.
part of cards

// Some place that a weaker current can leave the boat in is within reach of some place on an
// outline.
spec fn may_come_within(made: Card, reach: Reach, shape: Shape, corner: Int, mix: Mix) -> Bool {
  end = made.run?.slack_end else return made.current is not none
  made.current is not none
    and 0 <= corner < shape.corners.size
    and mix.is_on_both()
    and mix.is_within(
      reach,
      Triangle { a: made.from.point, b: made.to.point, c: end },
      shape.edge(corner),
    )
}

pub proof fn no_shore_in_the_triangle_goes_unnamed(
  plan: Plan,
  made: Card,
  index: Size,
  corner: Int,
  mix: Mix,
) {
  require index < plan.islands.size, is_sound(plan, made)
  require may_come_within(made, 2, plan.islands[index].outline, corner, mix)
  claim made.islands_crossed.has(plan.islands[index].name) or made.cautions.islands.has(index)

  if made.run?.slack_end is some(end) {
    area = Triangle { a: made.from.point, b: made.to.point, c: end }
    geometry.no_place_in_a_triangle_is_missed(area, plan.islands[index].outline, corner, 2, mix)
  }
}

pub proof fn no_margin_in_the_triangle_goes_unnamed(
  plan: Plan,
  made: Card,
  index: Size,
  corner: Int,
  mix: Mix,
) {
  spec hazard = plan.hazards[index]
  spec reach = chart.reach_around(hazard.shape, hazard.margin)

  require index < plan.hazards.size, is_sound(plan, made)
  require hazards.has_reach(hazard)
  require may_come_within(made, reach, hazard.shape, corner, mix)

  claim hazards.warns_of(made.notices, index) or made.cautions.hazards.has(index)

  if made.run?.slack_end is some(end) {
    area = Triangle { a: made.from.point, b: made.to.point, c: end }
    geometry.no_place_in_a_triangle_is_missed(area, hazard.shape, corner, reach, mix)
  }
}

proof fn timing_keeps_a_card_sound(plan: Plan, made: Card, timed: Card) {
  require is_sound(plan, made)
  require identical(timed, Card { ..made, minutes_in_all: timed.minutes_in_all })
  claim is_sound(plan, timed)
}
