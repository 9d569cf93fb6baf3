import ./geometry { Shape }
import ./scenery { at, block, hazard, rock, shape }

fn northward() -> Segment { Segment { from: at(0, 0), to: at(0, 2000) } }
fn rock_at(east: Int, north: Int) -> Hazard { rock("Rock", east, north, 100.0) }

fn verdict(danger: Hazard, leg: Segment) -> Str {
  [notice] = notices([danger], leg) else return "nothing"
  if notice.is_warning { "warning" } else { "note" }
}

test "a leg is warned inside the margin, and noted up to half a mile outside it" {
  leg = each(northward(), northward().reversed())
  expect verdict(rock_at(99, 1000), leg) == "warning"
  expect verdict(rock_at(101, 1000), leg) == "note"
  expect verdict(rock_at(0, 2099), leg) == "warning"
  expect verdict(rock_at(80, 2080), leg) == "note"
  expect verdict(rock_at(-1020, 1000), leg) == "note"
  expect verdict(rock_at(-1030, 1000), leg) == "nothing"
}

test "a reef is warned of though none of its corners is near" {
  reef = each(
    block(-9000, 900, 9000, 1000),
    block(-9000, -9000, 9000, 9000),
    shape([(-9000, 2090), (9000, 2090)]),
  )
  expect verdict(hazard("Reef", reef, 100.0), each(northward(), northward().reversed()))
    == "warning"
}

test "a rock on the track is warned of even with no margin" {
  expect verdict(rock("Rock", 0, 700, 0.0), northward()) == "warning"
}

test "a margin may be larger than the world" {
  far = Shape { corners: [chart.plot(-85.0, 179.0)] }
  expect verdict(hazard("Reef", far, 1e300), northward()) == "warning"
}

test "warnings come first, and hazards change sides on the way back" {
  dangers = [rock_at(200, 1500), rock_at(-50, 500), rock_at(0, 1000)]
  expect notices(dangers, northward()) == [
    Notice {
      hazard: 1,
      is_warning: true,
      approach: Approach { along: 501, off: 50, from_bow: -9000 },
      beams: [Beam { side: :port, along: 501, off: 50 }],
    },
    Notice { hazard: 2, is_warning: true, approach: Approach { along: 1002, off: 0, from_bow: 0 } },
    Notice {
      hazard: 0,
      is_warning: false,
      approach: Approach { along: 1503, off: 200, from_bow: 9000 },
    },
  ]
  back = notices(dangers, northward().reversed())
  expect back.map(notice => notice.hazard) == [2, 1, 0]
  expect back.map(notice => notice.approach.from_bow) == [0, 9000, -9000]
}

test "notes come in sailing order" {
  dangers = [rock_at(200, 1500), rock_at(300, 500)]
  expect notices(dangers, northward()).map(notice => notice.hazard) == [1, 0]
  expect notices(dangers, northward().reversed()).map(notice => notice.hazard) == [0, 1]
}
