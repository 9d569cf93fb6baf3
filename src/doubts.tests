import ./plan { Landmark }
import ./scenery { at, block, island, mark, route, shape }
import ./sights

test "a mark that can never be seen is pointed out" {
  ashore = Plan { ..route([(0, 0), (0, 1000)]), islands: [island(block(1000, -500, 2000, 500))] }
  hut = mark("Hut", 1200, 0)
  expect about(Plan { ..ashore, landmarks: [hut] }) == [
    "Hut is 200 m inland, so Cay always hides it. If it shows from the sea, say how much land it 'overlooks'.",
  ]

  shows = each(Landmark { ..hut, overlooks: 250.0 }, mark("Jetty", 1000, 0), mark("Buoy", 500, 0))
  expect about(Plan { ..ashore, landmarks: [shows] }) == []
}

test "a mark on the shore that overlooks nothing is pointed out" {
  ashore = Plan {
    ..route([(0, 0), (0, 1000)]),
    islands: [island(block(1000, -500, 2000, 500))],
    landmarks: [Landmark { ..mark("Jetty", 1000, 0), overlooks: 0.0 }],
  }

  expect sights.position_check(ashore, at(0, 0)) == []
  expect about(ashore) is [doubt]
    and doubt.starts_with("Jetty is 0 m inland, so Cay always hides it.")
}

test "one stray corner of an outline is pointed out" {
  spike = island(shape([(100, 0), (100, 100), (1_000_000, 0)]))
  expect about(Plan { ..route([(0, 0), (0, 1000)]), islands: [spike] })
    == ["Cay has a position that's far from the route: 00°00.000'N 009°00.000'E."]
}
