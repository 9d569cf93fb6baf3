import ./painting { first_sketch }
import ./plan { Plan }
import ./scenery { route }

test "the scale bar is as long as it says" {
  shown = first_sketch(route([(0, 0), (0, 1000)]))
  expect shown.svg.contains("M8 310l0 5l84.3 0l0 -5") and shown.svg.contains(">0.2 nm<")
}

test "the north arrow's tip is toward north, whichever way the leg runs" {
  (end, tip) =
    each(((0, 1000), "284.0 303.0"), ((1000, 0), "274.0 313.0"), ((-600, -800), "290.0 321.0"))
  expect first_sketch(route([(0, 0), end])).svg.contains("<path d=\"M{tip}L")
}

test "the current's arrow points where the water goes, and the leg stays upright" {
  (end, toward, tip) = each(
    ((0, 1000), 270, "261.0 345.0"),
    ((0, -1000), 270, "295.0 345.0"),
    ((1000, 0), 270, "278.0 362.0"),
    ((1000, 0), 120, "286.5 330.3"),
  )
  shown =
    first_sketch(Plan { ..route([(0, 0), end]), speed: 60, current: Current { toward, rate: 15 } })

  // Only the heads count, since the shaft of a backwards arrow would also start at this spot.
  expect shown.svg.lines().filter(line => line.ends_with(`fill="#0a6b5c"/>`)) is [heads]
    and heads.starts_with("<path d=\"M{tip}L")
  expect shown.svg.contains(">Current 1.5 kn<")
  expect shown.svg.contains("M150.0 264.0L150.0 36.0") and shown.svg.contains("0 0 300 366")
}

test "the current's arrow has its tail upstream, and both its heads point downstream" {
  (toward, shaft, heads) = each(
    (
      270,
      "M295.0 345.0L269.0 345.0",
      "M261.0 345.0L269.0 341.0L269.0 349.0ZM269.0 345.0L277.0 341.0L277.0 349.0Z",
    ),
    (
      0,
      "M278.0 362.0L278.0 336.0",
      "M278.0 328.0L282.0 336.0L274.0 336.0ZM278.0 336.0L282.0 344.0L274.0 344.0Z",
    ),
  )
  shown = first_sketch(Plan {
    ..route([(0, 0), (0, 1000)]),
    speed: 60,
    current: Current { toward, rate: 15 },
  })

  expect shown.svg.contains("<path d=\"{shaft}\" fill=\"none\" stroke=\"#0a6b5c\"")
  expect shown.svg.contains("<path d=\"{heads}\" fill=\"#0a6b5c\"/>")
}

test "a leg with no current has no arrow for one" {
  still = route([(0, 0), (0, 1000)])
  var trip = Plan { ..still, speed: 60, current: Current { toward: 270, rate: 15 } }
  trip.waypoints[0].leg_current = Current { toward: 90, rate: 0 }
  expect first_sketch(trip).svg == first_sketch(still).svg
}
