import ./geometry { Shape }
import ./scenery { at, block, shape }

fn northward() -> Segment { Segment { from: at(0, 0), to: at(0, 2000) } }
fn hazard(outline: Shape) -> Hazard { Hazard { name: "Reef", shape: outline, margin: 100.0 } }
fn rock(east: Int, north: Int) -> Hazard { hazard(shape([(east, north)])) }

fn verdict(danger: Hazard, leg: Segment) -> Str {
  [notice] = notices([danger], leg) else return "nothing"
  if notice.is_warning { "warning" } else { "note" }
}

test "a leg is warned inside the margin, and noted up to half a mile outside it" {
  leg = each(northward(), northward().reversed())
  expect verdict(rock(99, 1000), leg) == "warning"
  expect verdict(rock(101, 1000), leg) == "note"
  expect verdict(rock(0, 2099), leg) == "warning"
  expect verdict(rock(80, 2080), leg) == "note"
  expect verdict(rock(-1020, 1000), leg) == "note"
  expect verdict(rock(-1030, 1000), leg) == "nothing"
}

test "a reef is warned of though none of its corners is near" {
  reef = each(
    block(-9000, 900, 9000, 1000),
    block(-9000, -9000, 9000, 9000),
    shape([(-9000, 2090), (9000, 2090)]),
  )
  expect verdict(hazard(reef), each(northward(), northward().reversed())) == "warning"
}

test "a rock on the track is warned of even with no margin" {
  expect verdict(Hazard { ..rock(0, 700), margin: 0.0 }, northward()) == "warning"
}

test "a margin may be larger than the world" {
  far = Shape { corners: [chart.plot(-85.0, 179.0)] }
  expect verdict(Hazard { ..hazard(far), margin: 1e300 }, northward()) == "warning"
}

test "warnings come first, and hazards change sides on the way back" {
  dangers = [rock(200, 1500), rock(-50, 500), rock(0, 1000)]
  expect notices(dangers, northward()) == [
    Notice {
      hazard: 1,
      is_warning: true,
      approach: Approach { along: 501, off: 50, from_bow: -9000 },
      beams: [Beam { side: :port, along: 501, off: 50 }],
    },
    Notice { hazard: 2, is_warning: true, approach: Approach { along: 1002, off: 0, from_bow: 0 } },
    Notice {
      hazard: 0,
      is_warning: false,
      approach: Approach { along: 1503, off: 200, from_bow: 9000 },
    },
  ]
  back = notices(dangers, northward().reversed())
  expect back.map(notice => notice.hazard) == [2, 1, 0]
  expect back.map(notice => notice.approach.from_bow) == [0, 9000, -9000]
}

test "notes come in sailing order" {
  dangers = [rock(200, 1500), rock(300, 500)]
  expect notices(dangers, northward()).map(notice => notice.hazard) == [1, 0]
  expect notices(dangers, northward().reversed()).map(notice => notice.hazard) == [0, 1]
}
