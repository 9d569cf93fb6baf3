// In these tests, a 1,000 m leg runs from (150, 264) up to (150, 36), so 250 m is 57 across.
import ./compass { WholeDegrees }
import ./painting { danger_ink, first_sketch, frame_of, land_fill, reef_fill, sketch_of }
import ./plan_file
import ./sailing { Current }
import ./scenery { block, hazard, island, mark, rock, route, shape }

test "an island is drawn and named only if it's in the frame" {
  shown = first_sketch(Plan {
    ..route([(0, 0), (0, 1000)]),
    islands: [
      island(block(250, 250, 500, 500), "Near & dear"),
      island(block(9000, 0, 9500, 500), "Far"),
    ],
  })

  expect shown.svg.contains("M207.0 207.0L264.0 207.0L264.0 150.0L207.0 150.0Z")
  expect shown.svg.count(land_fill) == 1
  expect shown.svg.contains(">Near &amp; dear<") and not shown.svg.contains("Far")
  expect shown.svg.contains(">0.2 nm<")
}

test "a margin is drawn to scale, even if its rock is outside the frame" {
  beyond = rock("Rock", 4000, 500, 4008.0)
  shown = first_sketch(Plan { ..route([(0, 0), (0, 1000)]), hazards: [beyond] })
  expect shown.svg.contains("r='912.1'") and shown.svg.contains(">1<")
}

test "each mark has the letter that the card gives it, and a sight line from the turn" {
  trip = Plan {
    ..route([(0, 0), (0, 1000)]),
    landmarks: [mark("Peak", -500, 0), mark("Hut", 500, 500), mark("Mast", -250, 1000)],
  }

  words = wording.words_on(trip, 0)
  expect words.marks.map(one => "{one.label} {one.name}") == ["A Hut", "B Mast", "C Peak"]

  shown = first_sketch(trip)
  for (label, x, y) in [("A", 264, 150), ("B", 93, 36), ("C", 36, 264)] {
    expect shown.centre_of(label) == Spot { x: F64(x), y: F64(y) }
    expect shown.svg.contains("'M150.0 36.0L{x}.0 {y}.0'")
  }
}

test "a preferred landmark is A on the sketch, as it is on the card" {
  var trip = Plan {
    ..route([(0, 0), (0, 1000)]),
    landmarks: [mark("Peak", -500, 0), mark("Hut", 500, 500), mark("Mast", -250, 1000)],
  }

  trip.waypoints[1].preferred = 0
  words = wording.words_on(trip, 0)
  expect words.marks.map(one => "{one.label} {one.name}") == ["A Peak", "B Mast", "C Hut"]

  shown = first_sketch(trip)
  for (label, x, y) in [("A", 36, 264), ("B", 93, 36), ("C", 264, 150)] {
    expect shown.centre_of(label) == Spot { x: F64(x), y: F64(y) }
  }
}

test "each hazard has the number that the card gives it" {
  trip = Plan {
    ..route([(0, 0), (0, 1000)]),
    hazards: [
      rock("Shoal", 500, 250, 10.0),
      rock("Rock", 250, 500, 300.0),
      rock("Wreck", -500, 750, 600.0),
    ],
  }

  words = wording.words_on(trip, 0)
  shown = first_sketch(trip)
  for (name, label, x, y) in [
    ("Rock", "1", 207, 150),
    ("Wreck", "2", 36, 93),
    ("Shoal", "3", 264, 207),
  ] {
    expect (words.warnings + words.nearby).any(line => line.contains("{name} ({label})"))
    expect shown.svg.contains("'M{x}.0 {y}.0m-4 0l8 0m-4 -4l0 8'")
    expect shown.centre_of(label) == Spot { x: F64(x + 15 * (x - 150).sign()), y: F64(y) }
  }
}

test "a hazard on the track takes its number from where the leg meets it" {
  shown = first_sketch(Plan {
    ..route([(0, 0), (0, 1000)]),
    hazards: [hazard("Bar", shape([(-250, 750), (500, 750)]), 10.0), rock("Rock", 250, 250, 300.0)],
  })

  expect shown.centre_of("1") == Spot { x: 222.0, y: 207.0 }
  expect shown.centre_of("2") == Spot { x: 78.0, y: 93.0 }
}

test "a reef's margin is drawn as wide as a rock's, on every side" {
  (reef, edge) = each(
    (block(250, 250, 500, 500), "M207.0 207.0L264.0 207.0L264.0 150.0L207.0 150.0Z"),
    (shape([(250, 250), (500, 500)]), "M207.0 207.0L264.0 150.0Z"),
  )
  shown = first_sketch(Plan {
    ..route([(0, 0), (0, 1000)]),
    hazards: [rock("Rock", -250, 500, 100.1), hazard("Reef", reef, 100.1)],
  })

  // Only half of a stroke lies outside its path. The reef comes later, so that it's drawn on top.
  expect shown.svg.contains("<circle cx='93.0' cy='150.0' r='22.8' fill='#f3c4bd'/>")
  (_, later) =
    shown.svg.cut_text("<path d='{edge}' fill='#f3c4bd' stroke='#f3c4bd' stroke-width='45.6'/>")
  expect later is some(above) and above.contains("<path d='{edge}' fill='#dd8377'")
  expect shown.svg.contains(`stroke-linejoin="round"`)
}

test "the boat is at the start, and the ring is at the turn" {
  shown = first_sketch(route([(0, 0), (0, 1000)]))
  expect shown.svg.contains("M150.0 264.0L150.0 36.0M150.0 264.0m")
  expect shown.svg.contains(`<circle cx="150.0" cy="36.0" r="4.5"`)
}

test "the frame makes room for a mark, or for the nearest part of a reef" {
  trip = each(
    Plan { ..route([(0, 0), (0, 1000)]), landmarks: [mark("Hut", 1000, 500)] },
    Plan {
      ..route([(0, 0), (0, 1000)]),
      hazards: [hazard("Reef", shape([(2000, 0), (1000, 500)]), 100.0)],
    },
  )
  expect first_sketch(trip).svg.contains("M36.0 264.0L36.0 36.0")
}

test "a cay and a wreck both show inside their reef" {
  trip = plan_file.read("""
    variation 15W
    waypoint South
      12 35N 61 24W
    waypoint North
      12 36N 61 24W
    island Sandy Cay
      12 35.4N 61 23.7W
      12 35.6N 61 23.7W
      12 35.5N 61 23.5W
    hazard Wreck
      margin 370m
      12 35.7N 61 23.85W
    hazard Fringing reef
      margin 50m
      12 35.2N 61 23.9W
      12 35.9N 61 23.88W
      12 35.5N 61 23.3W
    """)
  for card in cards.deck(trip) {
    (shown, view) = (sketch_of(trip, card), frame_of(trip, card))
    expect shown.top_at(view.place(chart.plot(12.5905, -61.3945))).1 == land_fill
    expect shown.top_at(view.place(chart.plot(12.5885, -61.3965))).1 == reef_fill
    expect shown.shows_cross(view.place(trip.hazards[0].shape.corners[0]))
  }
}

// Below, shapes lie on a grid of 125 m squares, to starboard of the leg.
type Column = Int where 1 <= it <= 5
type Row = Int where 0 <= it <= 4
type Patch = ((Column, Row), (Column, Row))
type Patches = List<Patch> where it.size <= 4

fn patch_shape(patch: Patch) -> Shape {
  ((west, south), (east, north)) = patch
  if patch.0 == patch.1 { return shape([(125 * west, 125 * south)]) }
  block(125 * west, 125 * south, 125 * east, 125 * north)
}

test "land shows through reefs, and outlines and crosses show over both, in any order" (
  cays: Patches,
  dangers: Patches,
  rocks: List<(Column, Row)>,
) {
  shapes = (rocks.first_items(3).map(rock => (rock, rock)) + dangers).map(patch_shape)
  trip = Plan {
    ..route([(0, 0), (0, 1000)]),
    islands: cays.map(patch => island(patch_shape(patch), "")),
    hazards: each(shapes, shapes.reversed()).map(one => hazard("", one, 90.0)),
  }

  // With no notices there are no numbers, and the frame is the leg's own.
  card = Card { ..cards.deck(trip)[0], notices: [] }
  (shown, view) = (sketch_of(trip, card), Frame(card.leg(), []))
  for column in 1..5 {
    for row in 0..4 {
      middle = scenery.at(125 * column + 62, 125 * row + 62)
      colour = shown.top_at(view.place(middle)).1
      is_land = trip.islands.any(island => island.outline.encloses(middle))
      expect (colour == land_fill) == is_land
      expect (colour == reef_fill) == (not is_land and shapes.any(one => one.encloses(middle)))
    }
  }

  for one in shapes {
    spots = one.corners.map(corner => view.place(corner))
    if spots is [rock] { expect shown.shows_cross(rock) }
    for at, spot in spots {
      next = spots[(at + 1) % spots.size]
      if spot == next { continue }

      // This is half a square along the edge, and so clear of any cross.
      expect shown.top_at(spot + (next - spot) / (next - spot).length() * 14.0).1 == danger_ink
    }
  }
}

test "a rock that has only a caution is on the sketch, with its name" {
  trip = plan_file.read("""
    variation 15W
    speed 4kn
    current 270 2.5kn
    waypoint South
      12 35N 61 24W
    waypoint North
      12 36N 61 24W
    hazard Whale Rock
      margin 50m
      12 35.95N 61 23.3W
    """)
  deck = cards.deck(trip)
  (out, back) = (sketch_of(trip, deck[0]), sketch_of(trip, deck[1]))
  expect out.shows_cross(Spot { x: 228.4, y: 47.4 })
  expect out.centre_of("Whale Rock") == Spot { x: 268.0, y: 47.4 }  // It starts 8 from the rock.

  // The return has no caution.
  expect back.centre_of("Whale Rock") is none
}

// Each obstacle is a square, with its south-west corner, its size and whether it's land. A size of
// 0 makes a rock.
type Corner = Int where -30 <= it <= 30
type Extent = Int where 0 <= it <= 3
type Obstacles = List<(Corner, Corner, Extent, Bool)> where it.size <= 8

test "a sketch takes in all that its cautions name, and names each hazard that has no number" (
  drawn: Obstacles,
) {
  expect_cautions_shown(drawn, each(100, 150, 180, 220, 270))
}

test "cautioned rocks in one place lose their names only once there's no room" {
  expect_cautions_shown(List.filled(6, (0, 15, 0, false)), 180)
}

fn expect_cautions_shown(drawn: Obstacles, toward: WholeDegrees) {
  var trip = Plan { ..route([(0, 0), (0, 1000)]), speed: 40, current: Current { toward, rate: 30 } }

  // Each one's nearest spot, which is the earliest if a whole side is as near.
  var nearest = Map<Text, (Int, Int)>()
  for at, (column, row, extent, is_land) in drawn {
    (west, south, size) = (50 * column, 1500 + 70 * row, 400 * extent)
    (name, edge) = ("No.{at}", block(west, south, west + size, south + size))
    nearest[name] = (0.clamp(west, west + size), 0.clamp(south, south + size))
    if is_land and size > 0 {
      trip.islands.push(island(edge, name))
    } else {
      trip.hazards.push(hazard(name, if size > 0 { edge } else { shape([(west, south)]) }, 300.0))
    }
  }

  card = cards.deck(trip)[0]
  shown = sketch_of(trip, card)
  (start, end) = shown.elements
      .first_where(one => one.number("stroke-width") == 2.5)
      ?.lines()
      .first()
    else panic("there's a track")
  var spots = Map<Text, Spot>()
  for name, (east, north) in nearest {
    if F64(east).hypot(F64(north - 500)) <= 2500.0 {
      spots[name] = start + Spot { x: F64(east), y: F64(-north) } * (start.y - end.y) / 1000.0
    }
  }

  for at in card.cautions.islands {
    if spots.get(trip.islands[at].name) is some(spot) { expect spot.is_inside(35.0) }
  }

  for at, hazard in trip.hazards {
    written = shown.elements.first_where(one => one.text == hazard.name)
    if card.cautions.hazards.has(at) and spots.get(hazard.name) is some(spot) {
      expect spot.is_inside(35.0)
    }

    if not card.cautions.hazards.has(at) or card.notices.any(one => one.hazard == at) {
      expect written is none
    } else if spots.get(hazard.name) is some(spot) {
      if written is some(name) {
        expect (name.centre() - spot).length() < 27.0 and name.colour_at(spot) is none
      } else {
        expect spots.count((_, other) => (other - spot).length() < 60.0) >= 3  // It has no room.
      }
    }
  }
}
