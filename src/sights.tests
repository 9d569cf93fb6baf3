import ./geometry { Shape }
import ./scenery { at, block, island, mark, route, shape }

// The names of the marks that are chosen at the origin, in alphabetical order.
fn chosen(landmarks: [Landmark], islands: [Island] = []) -> List<Text> {
  check = position_check(Plan { ..route([]), landmarks, islands }, at(0, 0))
  check.map(sight => landmarks[sight.landmark].name).sorted()
}

test "a mark behind an island gives way to a worse one that's in view" {
  marks = [mark("north", 0, 1000), mark("east", 1000, 0), mark("far west", -5000, 0)]
  expect chosen(marks) == ["east", "north"]
  expect chosen(marks, [island(block(400, -50, 500, 50))]) == ["far west", "north"]
}

test "a sight line that grazes a headland is blocked" {
  marks = [mark("mast", 1000, 1000)]
  expect chosen(marks, [island(block(500, 0, 900, 500))]) == []
  expect chosen(marks, [island(block(500, 0, 900, 499))]) == ["mast"]
}

test "a mark's own island hides it, unless it's on the near shore" {
  cay = [island(block(1000, -500, 2000, 500))]
  expect chosen([mark("near shore", 1000, 70)], cay) == ["near shore"]
  expect chosen([mark("inland", 1002, 70)], cay) == []
  expect chosen([mark("far shore", 2000, 70)], cay) == []
}

test "a mark shows over as much of its own island as it overlooks, and over no other" {
  cay = island(block(1000, -500, 2000, 500))
  peak = mark("peak", 1400, 0)
  expect chosen([Landmark { ..peak, overlooks: 405.0 }], [cay]) == ["peak"]
  expect chosen([Landmark { ..peak, overlooks: 395.0 }], [cay]) == []
  expect chosen([Landmark { ..peak, overlooks: 9000.0 }], [cay, island(block(900, -9, 950, 9))])
    == []
}

test "a mark anywhere along a shore overlooks its island, however its position is rounded" {
  corners = [chart.plot(12.6, -61.4), chart.plot(12.61, -61.393), chart.plot(12.61, -61.4)]
  share = F64(each(0..=10)) / 10.0
  point = chart.plot(12.6 + 0.01 * share, -61.4 + 0.007 * share)
  behind = Plan {
    ..route([]),
    islands: [island(Shape { corners })],
    landmarks: [Landmark { name: "light", point, overlooks: 2000.0 }],
  }

  expect position_check(behind, chart.plot(12.612, -61.41)).size == 1
}

test "a mark that's a metre offshore overlooks nothing" {
  beacon = Landmark { ..mark("beacon", 2001, 0), overlooks: 1500.0 }
  expect chosen([beacon], [island(block(1000, -500, 2000, 500))]) == []
}

test "nothing is in view from inside an island" {
  hut = Landmark { ..mark("hut", 100, 0), overlooks: each(1.0, 500.0) }
  expect chosen([hut], [island(block(-500, -500, 500, 500))]) == []
}

test "a mark that's alongside or out of range isn't used" {
  expect chosen([mark("here", 0, 0), mark("close", 49, 0), mark("far", 0, 22_300)]) == []
  expect chosen([mark("close", 51, 0), mark("far", 0, 22_100)]) == ["close", "far"]
}

test "the plan's visibility sets the range, whether it's under 12 miles or over" {
  (visibility, within, beyond) = each((1000.0, 990, 1010), (40_000.0, 39_600, 40_400))
  landmarks = [mark("beyond", 0, beyond), mark("within", within, 0)]
  hazy = Plan { ..route([]), visibility, landmarks }
  expect position_check(hazy, at(0, 0)).map(sight => sight.landmark) == [1]
}

test "a mark beyond its own range gives way to the rest" {
  others = [mark("east", 1000, 0), mark("far north", 0, 9000)]
  buoy = mark("buoy", 0, 2000)
  expect chosen([Landmark { ..buoy, range: 2010.0 }] + others) == ["buoy", "east"]
  expect chosen([Landmark { ..buoy, range: 1990.0 }] + others) == ["east", "far north"]
}

test "a long range doesn't outdo the plan's visibility" {
  expect chosen([Landmark { ..mark("volcano", 0, 22_300), range: 55_000.0 }]) == []
}

type Afar = Int where 100 <= it <= 15_000

test "a mark is in view exactly at its range, and not a metre beyond" (east: Afar, north: Afar) {
  buoy = mark("buoy", east, north)
  metres = chart.metres(Segment { from: at(0, 0), to: buoy.point })

  // Plotting may have moved it up to 16 cm further off.
  expect chosen([Landmark { ..buoy, range: metres - each(0.0, 0.16) }]) == ["buoy"]
  expect chosen([Landmark { ..buoy, range: metres - 0.6 }]) == []
}

test "the one mark that gives a check is found, wherever it comes in a long list" {
  var marks = List.filled_by(300, index => mark("north {index}", 0, 1000 + index))
  marks.insert(each(0, 40, 150, 300), mark("east", 9000, 0))
  expect chosen(marks) == ["east", "north 0"]
}

test "marks that are nearly in line, or nearly opposite, give only the nearest bearing" {
  ahead = mark("ahead", 0, 900)
  expect chosen([mark("29 degrees", 554, each(1000, -1000)), ahead]) == ["ahead"]
  expect chosen([mark("31 degrees", 601, each(1000, -1000)), ahead]) == ["31 degrees", "ahead"]
}

test "near marks beat far ones, and a third is added if it crosses both" {
  marks = [
    mark("far north", 0, 9000),
    mark("far east", 9000, 0),
    mark("north", 100, 1000),
    mark("east", 1000, 100),
  ]
  expect chosen(marks) == ["east", "north"]
  expect chosen(marks + [mark("far third", -5000, 5000), mark("third", -3000, -3000)])
    == ["east", "north", "third"]
}

test "a square crossing beats a fine one at the same distance" {
  marks = [mark("north", 0, 990), mark("65 degrees", 906, 423), mark("east", 1000, 0)]
  expect chosen(marks) == ["east", "north"]
}

// The names of the marks at the origin in their letters' order, when the last landmark is
// preferred.
fn preferring_last(landmarks: [Landmark], islands: [Island] = []) -> List<Text> {
  check = position_check(Plan { ..route([]), landmarks, islands }, at(0, 0), landmarks.size - 1)
  check.map(sight => landmarks[sight.landmark].name)
}

test "a preferred mark is A, its best partner is B, and C is the nearest that crosses both" {
  marks = [
    mark("north", 0, 500),
    mark("far third", -3000, 3000),
    mark("third", 600, 600),
    mark("square", 2000, 0),
    mark("peak", 0, 9000),
  ]
  expect not chosen(marks).has("peak")
  expect preferring_last(marks) == ["peak", "square", "third"]
}

test "of a preferred mark's equal partners, the first in the plan is B" {
  (east, west, peak) = (mark("east", 1000, 0), mark("west", -1000, 0), mark("peak", 0, 9000))
  expect preferring_last([east, west, peak]) == ["peak", "east"]
  expect preferring_last([west, east, peak]) == ["peak", "west"]
}

test "a preferred mark that's hidden, out of range or alongside isn't used" {
  cay = [island(block(-500, -50, -400, 50))]
  unusable = each(
    mark("hidden", -1000, 0),
    Landmark { ..mark("beyond its range", -1000, 1000), range: 1400.0 },
    mark("beyond the visibility", -20_000, 20_000),
    mark("alongside", -30, 30),
  )
  expect preferring_last([mark("north", 0, 1000), mark("east", 1000, 0), unusable], cay)
    == ["north", "east"]
  expect preferring_last([unusable], cay) == []
}

test "a preferred mark with no partner gives way only to two others that cross well" {
  (left, right) = (mark("left", -360, 1000), mark("right", 360, 1000))
  peak = mark("peak", 0, each(9000, -9000))
  expect preferring_last([left, right, peak]) == ["left", "right"]
  expect preferring_last([left, peak]) == ["peak"]
}

type Cell = Int where -6 <= it <= 6

test "a mark is in view just when a walk to it stays off land" (
  east: Cell,
  north: Cell,
  cays: List<(Cell, Cell)>,
) {
  // 60 is a multiple of every coordinate, so the walk lands on each grid line that it crosses. Its
  // last step is left out, since a mark may stand on the shore.
  var is_clear = east != 0 or north != 0
  for step in 0..120 {
    for (x, y) in cays {
      if x * 120 <= east * step <= (x + 1) * 120 and y * 120 <= north * step <= (y + 1) * 120 {
        is_clear = false
      }
    }
  }

  islands = cays.map(((x, y)) => island(block(x * 100, y * 100, x * 100 + 100, y * 100 + 100)))
  expect (chosen([mark("mark", east * 100, north * 100)], islands).size == 1) == is_clear
}
