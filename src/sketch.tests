import ./scenery { block, mark, route, shape }

fn first_sketch(trip: Plan) -> Text { draw(trip, cards.deck(trip)[0]).into_text() }

test "an island is drawn and named only if it's in the frame" {
  drawn = first_sketch(Plan {
    ..route([(0, 0), (0, 1000)]),
    islands: [
      Island { name: "Near & dear", outline: block(250, 250, 500, 500) },
      Island { name: "Far", outline: block(9000, 0, 9500, 500) },
    ],
  })

  expect drawn.contains("M207.0 207.0L264.0 207.0L264.0 150.0L207.0 150.0Z")
  expect drawn.count("#eadcae") == 1
  expect drawn.contains(">Near &amp; dear<") and not drawn.contains("Far")
  expect drawn.contains(">0.2 nm<")
}

test "a far mark is lettered at the edge, on its bearing" {
  drawn = first_sketch(Plan { ..route([(0, 0), (0, 1000)]), landmarks: [mark("Peak", 9000, 1000)] })
  expect drawn.contains("M150.0 36.0L280.0 36.0") and drawn.contains(">A<")
}

test "a margin is drawn to scale, even if its rock is outside the frame" {
  rock = Hazard { name: "Rock", shape: shape([(4000, 500)]), margin: 4008.0 }
  drawn = first_sketch(Plan { ..route([(0, 0), (0, 1000)]), hazards: [rock] })
  expect drawn.contains("r='912.1'") and drawn.contains(">1<")
}

test "a hazard's number steps aside for a mark's letter" {
  rock = Spot { x: 200.0, y: 100.0 }
  usual = Spot { x: 215.0, y: 100.0 }
  expect beside(rock, 150.0, []) == usual
  expect beside(rock, 150.0, [box(usual, 9.0, 9.0)]) == Spot { x: 200.0, y: 119.0 }
}
