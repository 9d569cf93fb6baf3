import ./sailing { Current }
import ./scenery { block, island, rock, route, shape }
import ./wording { words_on }

const opening = "CAUTION: in a weaker current, this heading can take you "

// Northbound, slack water leads to (750, 1000), and southbound to (750, 0).
fn set_to_the_west() -> Plan {
  Plan { ..route([(0, 0), (0, 1000)]), speed: 50, current: Current { toward: 270, rate: 30 } }
}

test "cautions give islands first, each kind in the plan's order, even if names repeat" {
  trip = Plan {
    ..set_to_the_west(),
    hazards: [
      rock("Late", 500, 950, 10.0),
      rock("Rock", 50, 500, 60.0),
      rock("Rock", 100, 300, 10.0),
      rock("Clear", 500, 1020, 19.0),
      rock("Grazed", 500, 1020, 21.0),
    ],
    islands: [
      island(block(-9, 100, 9, 120), "Cay"),
      island(shape([(750, 1000), (900, 1000), (900, 1100)]), "Tip"),
      island(block(-90, 400, -1, 500), "Lee"),
      island(block(200, 800, 220, 820), "Cay"),
    ],
  }

  words = words_on(trip, 0)
  expect words.cautions.map(line => copy line.trim_prefix(opening)) == [
    "onto Tip.",
    "onto Cay.",
    "inside the margin of Late.",
    "inside the margin of Rock.",
    "inside the margin of Grazed.",
  ]
  expect words.warnings.size == 2 and words.nearby.size == 4
}

test "if slack water leads off the chart, everything without a warning has a caution" {
  trip = Plan {
    ..route([(0, 0), (6_000_000, 0)]),
    speed: 40,
    current: Current { toward: 270, rate: 30 },
    islands: [island(block(-900, 100, -800, 200))],
    hazards: [rock("Rock", 500, 0, 50.0)],
  }

  expect words_on(trip, 0).cautions == ["{opening}onto Cay."]
  expect words_on(trip, 1).cautions == []
}
