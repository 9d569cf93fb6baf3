import ./compass { Compass, Deviation }
import ./scenery { block, island, mark, rock, route, shape }
import ./wording { Words, words_on }

test "each leg has a card each way, even on a round trip" {
  made = deck(route([(0, 0), (0, 1000), (1000, 1000), (0, 0)]))
  expect made.map(one => "{one.way.title} {one.number} {one.from.name}-{one.to.name} {one.steer}")
    == [
      "Outbound 1 W1-W2 0",
      "Outbound 2 W2-W3 90",
      "Outbound 3 W3-W4 225",
      "Return 1 W4-W3 45",
      "Return 2 W3-W2 270",
      "Return 3 W2-W1 180",
    ]
}

test "the return heading has its own deviation" {
  deviations = [Deviation { heading: 105, error: 400 }, Deviation { heading: 285, error: -400 }]
  swung = Plan { ..route([(0, 0), (1000, 0)]), compass: Compass { variation: -1500, deviations } }
  expect deck(swung).map(one => one.steer) == [101, 289]
}

test "marks are sighted from the end of each leg" {
  marked = Plan { ..route([(0, 0), (0, 1000)]), landmarks: [mark("mast", 1000, 1000)] }
  expect deck(marked).map(one => compass.nearest_degree(one.check[0].direction)) == [90, 45]
}

test "a leg over land names the island, both ways" {
  aground = Plan {
    ..route([(0, 0), (0, 1000), (1000, 1000)]),
    islands: [island(block(-50, 400, 50, 500))],
  }

  expect deck(aground).map(one => one.islands_crossed.join("")) == ["Cay", "", "", "Cay"]
}

test "a leg over two islands names both, and no other" {
  islands = [
    island(block(-50, 200, 50, 300), "South"),
    island(block(1, 400, 50, 500), "Aside"),
    island(block(-50, 600, 50, 700), "North"),
  ]

  for made in deck(Plan { ..route([(0, 0), (0, 1000)]), islands }) {
    expect made.islands_crossed.sorted() == ["North", "South"]
  }
}

test "a rate of 0 is no current" {
  slack = Plan { ..route([(0, 0), (300, 1000)]), speed: 50 }
  still = Plan { ..slack, current: Current { toward: 270, rate: 0 } }
  expect wording.plain_text(still, deck(still)) == wording.plain_text(slack, deck(slack))
}

type Near = Int where -1500 <= it <= 1500
type Spots = List<(Near, Near)> where it.size <= 8
type Stemmed = Int where 0 <= it <= 45

test "speed and current change no mark, bearing, warning or nearby line" (
  marks: Spots,
  rocks: Spots,
  cay: [(Near, Near); 3],
  toward: WholeDegrees,
  rate: Stemmed,
) {
  still = Plan {
    ..route([(0, 0), (0, 1000), (900, -400)]),
    landmarks: marks.map(((x, y)) => mark("Mark {x} {y}", x, y)),
    hazards: rocks.map(((x, y)) => rock("Rock", x, y, 300.0)),
    islands: [island(shape(cay.map(((x, y)) => (x, y))))],
  }

  var running = Plan { ..still, speed: 60, current: Current { toward, rate } }
  running.waypoints[1].leg_current = Current { toward: 359 - toward, rate: 45 - rate }
  for index in 0..4 {
    (before, after) = (words_on(still, index), words_on(running, index))
    expect after.warnings == before.warnings and after.nearby == before.nearby
    expect after.crossing == before.crossing
    expect after.marks.map(one => (one.label, one.name, one.bearing))
      == before.marks.map(one => (one.label, one.name, one.bearing))
  }
}

test "a preferred landmark changes only its own waypoint's marks, and those alike both ways" (
  marks: Spots,
  rocks: Spots,
  cay: [(Near, Near); 3],
  pick: u8,
) {
  if marks.is_empty() { return }

  // The second and fourth waypoints are one place.
  plain = Plan {
    ..route([(0, 0), (0, 1000), (900, -400), (0, 1000)]),
    speed: 60,
    current: Current { toward: 270, rate: 30 },
    landmarks: marks.map(((x, y)) => mark("Mark {x} {y}", x, y)),
    hazards: rocks.map(((x, y)) => rock("Rock", x, y, 300.0)),
    islands: [island(shape(cay.map(((x, y)) => (x, y))))],
  }

  var lesson = copy plain
  lesson.waypoints[1].preferred = Int(pick) % marks.size
  (plain_deck, lesson_deck) = (deck(plain), deck(lesson))
  for index, card in lesson_deck {
    (before, after) = (wording.of(plain, plain_deck, index), wording.of(lesson, lesson_deck, index))
    if card.to.name == "W2" {
      expect after == Words { ..before, marks: after.marks, crossing: after.crossing }
    } else {
      expect after == before
    }
  }

  (out, back) = (wording.of(lesson, lesson_deck, 0), wording.of(lesson, lesson_deck, 4))
  expect out.marks.map(one => (one.label, one.name, one.bearing))
    == back.marks.map(one => (one.label, one.name, one.bearing))
}
