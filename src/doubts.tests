import ./plan { Landmark }
import ./plan_file
import ./scenery { at, block, island, mark, route, shape }
import ./sights

test "a mark that can never be seen is pointed out" {
  ashore = Plan { ..route([(0, 0), (0, 1000)]), islands: [island(block(1000, -500, 2000, 500))] }
  hut = mark("Hut", 1200, 0)
  expect about(Plan { ..ashore, landmarks: [hut] }) == [
    "Hut is 200 m inland, so Cay always hides it. If it shows from the sea, say how much land it 'overlooks'.",
  ]

  shows = each(Landmark { ..hut, overlooks: 250.0 }, mark("Jetty", 1000, 0), mark("Buoy", 500, 0))
  expect about(Plan { ..ashore, landmarks: [shows] }) == []
}

test "a mark on the shore that overlooks nothing is pointed out" {
  ashore = Plan {
    ..route([(0, 0), (0, 1000)]),
    islands: [island(block(1000, -500, 2000, 500))],
    landmarks: [Landmark { ..mark("Jetty", 1000, 0), overlooks: 0.0 }],
  }

  expect sights.position_check(ashore, at(0, 0)) == []
  expect about(ashore) is [doubt]
    and doubt.starts_with("Jetty is 0 m inland, so Cay always hides it.")
}

test "one stray corner of an outline is pointed out" {
  spike = island(shape([(100, 0), (100, 100), (1_000_000, 0)]))
  expect about(Plan { ..route([(0, 0), (0, 1000)]), islands: [spike] })
    == ["Cay has a position that's far from the route: 00°00.000'N 009°00.000'E."]
}

fn about_text(lines: Str) -> List<Text> {
  about(plan_file.read("variation 15W\nwaypoint A\n12 36N 61W\nwaypoint B\n12 37N 61W\n{lines}"))
}

const rock = "hazard Rock\n12 36N 61W\n"
const buoy = "landmark Buoy\n12 36N 61W\n"

test "a margin over 0 and under 10 m is pointed out" {
  expect about_text("{rock}margin {each("0.01m", "9.99m", "0.005nm")}")
    == ["Rock has a margin of under 10 m. If you meant miles, write 'nm'."]
  expect about_text("{rock}margin {each("0m", "10m", "0.2nm")}") == []
}

test "a visibility or a range under 100 m is pointed out" {
  short = each("0m", "8m", "99.9m")
  expect about_text("visibility {short}")
    == ["The visibility is under 100 m. If you meant miles, write 'nm'."]
  expect about_text("{buoy}range {short}")
    == ["Buoy has a range of under 100 m. If you meant miles, write 'nm'."]
  expect about_text("visibility 100m\n{buoy}range 100m\n{buoy}") == []
}

test "each deviation over 15° is pointed out" {
  side = each("E", "W")
  expect about_text("deviation 5 15.01{side}\ndeviation 090 15{side}\ndeviation 270 40{side}")
    == ["The deviation on heading 005° is over 15°.", "The deviation on heading 270° is over 15°."]
}

test "each leg over 300 nm is pointed out once" {
  expect about(route([(0, 0), (554_500, 0), (554_500, 1000)])) == []
  expect about(route([(0, 0), (554_700, 0), (555_000, 0), (-555_000, 0)]))
    == ["The leg from W1 to W2 is 300.08 nm long.", "The leg from W3 to W4 is 600.48 nm long."]
}
