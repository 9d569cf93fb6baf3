import ./compass { Compass, Deviation }
import ./plan { Island }
import ./scenery { block, island, mark, route }

test "each leg has a card each way, even on a round trip" {
  made = deck(route([(0, 0), (0, 1000), (1000, 1000), (0, 0)]))
  expect made.map(one => "{one.way.title} {one.number} {one.from.name}-{one.to.name} {one.steer}")
    == [
      "Outbound 1 W1-W2 0",
      "Outbound 2 W2-W3 90",
      "Outbound 3 W3-W4 225",
      "Return 1 W4-W3 45",
      "Return 2 W3-W2 270",
      "Return 3 W2-W1 180",
    ]
}

test "the return heading has its own deviation" {
  deviations = [Deviation { heading: 105, error: 400 }, Deviation { heading: 285, error: -400 }]
  swung = Plan { ..route([(0, 0), (1000, 0)]), compass: Compass { variation: -1500, deviations } }
  expect deck(swung).map(one => one.steer) == [101, 289]
}

test "marks are sighted from the end of each leg" {
  marked = Plan { ..route([(0, 0), (0, 1000)]), landmarks: [mark("mast", 1000, 1000)] }
  expect deck(marked).map(one => compass.nearest_degree(one.check[0].direction)) == [90, 45]
}

test "a leg over land names the island, both ways" {
  aground = Plan {
    ..route([(0, 0), (0, 1000), (1000, 1000)]),
    islands: [island(block(-50, 400, 50, 500))],
  }

  expect deck(aground).map(one => one.islands_crossed.join("")) == ["Cay", "", "", "Cay"]
}

test "a leg over two islands names both, and no other" {
  islands = [
    Island { name: "South", outline: block(-50, 200, 50, 300) },
    Island { name: "Aside", outline: block(1, 400, 50, 500) },
    Island { name: "North", outline: block(-50, 600, 50, 700) },
  ]

  for made in deck(Plan { ..route([(0, 0), (0, 1000)]), islands }) {
    expect made.islands_crossed.sorted() == ["North", "South"]
  }
}
