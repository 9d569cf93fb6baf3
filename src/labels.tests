// In these tests, a 1,000 m leg runs from (150, 264) up to (150, 36), so 250 m is 57 across.
import ./cards { Card }
import ./geometry { Point }
import ./painting { first_sketch, frame_of, margin_fill, nearest_spots, sketch_of }
import ./plan { Plan }
import ./plan_file
import ./sailing { Current }
import ./scenery { block, island, mark, rock, route }
import ./wording

test "a hazard's number steps aside for a mark's letter" {
  danger = Spot { x: 200.0, y: 100.0 }
  usual = Spot { x: 215.0, y: 100.0 }
  var placed = Labels(Spot { x: 150.0, y: 264.0 }, Spot { x: 150.0, y: 36.0 }, [])
  expect placed.beside(danger) == usual

  placed.add_letter("A", usual)
  expect placed.beside(danger) == Spot { x: 200.0, y: 119.0 }
}

test "a far mark is lettered at the edge, on its bearing" {
  shown = first_sketch(Plan { ..route([(0, 0), (0, 1000)]), landmarks: [mark("Peak", 9000, 1000)] })
  expect shown.svg.contains("M150.0 36.0L280.0 36.0") and shown.svg.contains(">A<")

  // An arrowhead points on toward it.
  expect shown.svg.contains("M298.0 36.0L290.0 40.0L290.0 32.0Z")
}

test "marks that are close together on the sketch each keep a letter that can be read" {
  trip = each(
    Plan {
      ..route([(0, 0), (0, 30_000)]),
      landmarks: [mark("Red", 300, 30_300), mark("Green", -300, 30_200)],
    },
    Plan {
      ..route([(0, 0), (0, 1000)]),
      landmarks: [mark("Peak", -1300, 5600), mark("Church", 1300, 5600)],
    },
  )
  shown = first_sketch(trip)
  (some(a), some(b)) = (shown.centre_of("A"), shown.centre_of("B")) else panic("both are drawn")
  expect (a - b).length() >= 18.0
}

type Offset = Int where -900 <= it <= 900
type Crowd = List<(Offset, Offset)> where it.size <= 20

test "every letter and number on a card is on its sketch, clear of the others" (
  marks: Crowd,
  rocks: Crowd,
) {
  turn = each(100, 2000, 30_000)
  trip = Plan {
    ..route([(0, 0), (0, turn)]),
    landmarks: marks.map(((east, north)) => mark("Mark", east, turn + north)),
    hazards: rocks.map(((east, north)) => rock("Rock", east, turn + north, 400.0)),
  }

  labels = wording.words_on(trip, 0).marks.map(one => one.label)
    + List.filled_by(rocks.size, index => "{index + 1}")
  shown = first_sketch(trip)
  centres = labels.filter_map(label => shown.centre_of(label))
  expect centres.size == labels.size
  for index, centre in centres {
    expect centre.is_inside(9.0)
    for other in centres[..index] { expect (centre - other).length() > 17.8 }
  }
}

test "a letter that makes way for another is joined to its mark, by a line beneath both" {
  shown = first_sketch(Plan {
    ..route([(0, 0), (0, 1000)]),
    landmarks: [mark("Red", 50, 1000), mark("Green", 50, 950)],
  })

  expect shown.centre_of("A") == Spot { x: 155.7, y: 36.0 }
  expect shown.centre_of("B") == Spot { x: 160.0, y: 60.0 }
  (_, later) = shown.svg.cut_text("<path d='M155.7 47.4L160.0 60.0' fill='none' stroke='#14508c'/>")
  expect later is some(above) and above.contains(">A<") and above.contains(">B<")
}

test "a sketch that's full keeps its letters and its first numbers" {
  shown = first_sketch(Plan {
    ..route([(0, 0), (0, 1000)]),
    landmarks: [mark("Mast", 100, 900)],
    hazards: List.filled(300, rock("Rock", 100, 900, 10.0)),
  })

  expect ["A", "1", "100"].all(label => shown.centre_of(label) is not none)
  expect shown.centre_of("300") is none
}

test "a number leaves the next rock's cross clear, and so does a beacon's letter" {
  trip = plan_file.read("""
    variation 15W
    waypoint South
      12 35N 61 24W
    waypoint North
      12 38N 61 24W
    hazard Inner rock
      margin 100m
      12 36.5N 61 23.8W
    hazard Outer rock
      margin 100m
      12 36.52N 61 23.6W
    hazard Beacon rock
      margin 100m
      12 37.3N 61 23.97W
    landmark Beacon
      12 37.3N 61 23.97W
    """)
  for card in cards.deck(trip) {
    (shown, view) = (sketch_of(trip, card), frame_of(trip, card))
    rocks = trip.hazards.map(hazard => view.place(hazard.shape.corners[0]))
    expect rocks.filter_map(rock => shown.label_on(rock)) == []
    expect rocks.all(rock => shown.shows_cross(rock))

    inner = if card.way is :outbound { "2" } else { "3" }
    for (label, rock) in [("A", rocks[2]), (inner, rocks[0])] {
      expect shown.centre_of(label) is some(spot)
        and shown.is_joined(rock, spot)
        and (spot - rock).length() > 18.0  // Some of the line shows between them.
    }
  }
}

// These are in steps of 50 m from the turn, so that things often share a place.
type Pace = Int where -24 <= it <= 24
type Scatter = List<(Pace, Pace)> where it.size <= 12

test "every cross shows, clear of the labels, and a label that's moved is joined to its subject" (
  drawn: Scatter,
  marks: Scatter,
) {
  turn = each(400, 2000, 30_000)

  // There's always a rock under the ring at the turn, and one under the boat.
  places = drawn.map(((east, north)) => (50 * east, turn + 50 * north)) + [(0, turn), (0, 0)]
  trip = Plan {
    ..route([(0, 0), (0, turn)]),
    hazards: places.map(((east, north)) => rock("Rock", east, north, 20.0)),
    landmarks: marks.map(((east, north)) => mark("Mark", 50 * east, turn + 50 * north))
      + places.first_items(2).map(((east, north)) => mark("Beacon", east, north)),
    islands: places.last_items(4).map(
      ((east, north)) => island(block(east + 10, north + 10, east + 20, north + 20), "Little Cay")
    ),
  }

  card = cards.deck(trip)[0]
  (shown, view) = (sketch_of(trip, card), frame_of(trip, card))
  for hazard in trip.hazards {
    rock = view.place(hazard.shape.corners[0])
    if rock.is_inside(0.0) {
      expect shown.shows_cross(rock) and shown.label_on(rock) is none
    }
  }

  var labels = List<(Text, Point, F64)>()
  for at, sight in card.check {
    labels.push((wording.mark_labels[at], trip.landmarks[sight.landmark].point, 0.1))
  }

  for at, point in nearest_spots(trip, card) { labels.push(("{at + 1}", point, 19.1)) }
  for (label, point, usual_gap) in labels {
    (subject, some(spot)) = (view.place(point), shown.centre_of(label)) else panic("it's drawn")
    if subject.is_inside(35.9) {
      expect (spot - subject).length() < usual_gap or shown.is_joined(subject, spot)
    }
  }
}

test "with no room between the rocks, labels keep their places, under the crosses" {
  rocks = List.filled_by(14 * 15, at => (90 * (at % 14) - 540, 90 * (at / 14) - 130))
  trip = Plan {
    ..route([(0, 0), (0, 1000)]),
    landmarks: [mark("Beacon", 90, 500)],
    hazards: rocks.map(((east, north)) => rock("Rock", east, north, 1.0)),
    islands: [island(block(-400, 490, -380, 510), "Little Cay")],
  }

  card = Card { ..cards.deck(trip)[0], notices: [] }
  (shown, view) = (sketch_of(trip, card), frame_of(trip, card))
  beacon = view.place(trip.landmarks[0].point)
  expect shown.label_on(beacon) == "A" and shown.centre_of("Little Cay") is not none
  expect trip.hazards.all(hazard => shown.shows_cross(view.place(hazard.shape.corners[0])))

  // A pale edge keeps the cross apart from the dark disc, even in black and white.
  expect shown.top_at(beacon + Spot { x: 1.4, y: 4.0 }).1 == margin_fill
}

test "an island's name steps aside for a cross" {
  trip = Plan {
    ..route([(0, 0), (0, 1000)]),
    hazards: [rock("Rock", -250, 500, 10.0)],
    islands: [island(block(-400, 400, -100, 600), "Little Cay")],
  }

  card = Card { ..cards.deck(trip)[0], notices: [] }
  expect sketch_of(trip, card).centre_of("Little Cay") == Spot { x: 93.0, y: 170.0 }
}

// In slack water, this heading and time lead four times as far as the leg.
fn stemming(name: Str, north: Int) -> Plan {
  Plan {
    ..route([(0, 0), (0, 1000)]),
    speed: 40,
    current: Current { toward: 180, rate: 30 },
    hazards: [rock(name, 0, north, 10.0)],
  }
}

test "a cautioned hazard that's too far off, or a name with no room, is left off" {
  (name, north, is_drawn, is_named) = each(
    ("Rock", 2999, true, true),
    ("Rock", 3001, false, false),
    ("Rock".repeat(11), 2999, true, true),
    ("Rock".repeat(12), 2999, true, false),
  )
  trip = stemming(name, north)
  card = cards.deck(trip)[0]
  shown = sketch_of(trip, card)
  expect card.cautions.hazards == [0]
  expect shown.shows_cross(Spot { x: 150.0, y: 36.0 }) == is_drawn
  expect (shown.centre_of(name) is not none) == is_named
}

test "cautioned rocks that crowd each other keep their names apart, and off their crosses" {
  var trip = stemming("North", 2900)
  trip.hazards.push(rock("Middle", 0, 2850, 10.0))
  trip.hazards.push(rock("South", 0, 2800, 10.0))
  shown = first_sketch(trip)
  rooms = trip.hazards.map(hazard => {
    middle = shown.centre_of(hazard.name) else panic("there's room")
    Bounds.box(middle, 3.2 * F64(hazard.name.size), 6.0)
  })

  for at, room in rooms {
    others = rooms[..at] + [Bounds.box(Spot { x: 150.0, y: 40.0 }, 4.0, 8.0)]
    expect not others.any(other => other.overlaps(room))
  }
}
