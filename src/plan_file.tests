const route = "variation 15W\nwaypoint A\n12.6 -61.4\nwaypoint B\n12.7 -61.4\n"

test "every part of a plan is read" {
  text = """
    # A comment
    Title To the cays
    visibility 5nm
    deviation 360 1E
    deviation 090 2.5W
    island Cay
      12.60 -61.30
      12.61 -61.30
      12.61 -61.31
    landmark Mast #2
      12 36.5N 61 18.1W
      overlooks 200m
      range 2nm
      note Red and white
    hazard Rock
      margin 0.5nm
      12.65 -61.41
      note Awash
      note Breaks in a swell
    """
  found = read(("\u{feff}" + route + text).replace("\n", each("\n", "\r\n", "\n\n\t")))
  expect found.title == "To the cays" and found.visibility == 9260.0
  expect found.compass == Compass {
    variation: -1500,
    deviations: [Deviation { heading: 0, error: 100 }, Deviation { heading: 90, error: -250 }],
  }

  expect found.waypoints == [
    Waypoint { name: "A", point: chart.plot(12.6, -61.4) },
    Waypoint { name: "B", point: chart.plot(12.7, -61.4) },
  ]
  expect found.islands.map(island => (island.name, island.outline.corners.size)) == [("Cay", 3)]
  expect found.landmarks == [
    Landmark {
      name: "Mast #2",
      point: chart.plot(12.60833333, -61.30166667),
      overlooks: 200.0,
      range: 3704.0,
      notes: ["Red and white"],
    },
  ]
  expect found.hazards == [
    Hazard {
      name: "Rock",
      shape: Shape { corners: [chart.plot(12.65, -61.41)] },
      margin: 926.0,
      notes: ["Awash", "Breaks in a swell"],
    },
  ]
}

test "a mistake is refused, with its line" {
  (text, line, message) = each(
    ("hazzard Rock", 6, "didn't expect 'hazzard' here"),
    ("margin 5m", 6, "didn't expect 'margin' here"),
    ("title T\n12 61", 7, "didn't expect '12' here"),
    ("hazard", 6, "'hazard' needs something after it"),
    ("hazard Rock\n12 -61", 6, "Rock needs a line such as 'margin 150m'"),
    ("hazard Rock\nmargin 5m", 6, "Rock needs a position below it"),
    ("hazard Rock\n12 -61\nmargin 5", 8, "expected a distance such as 150m or 0.2nm"),
    ("hazard Rock\n12 -61\nmargin 5m\nmargin 6m", 9, "'margin' is given twice"),
    ("island Cay\n12 -61\n13 -61", 6, "Cay needs at least three positions below it"),
    ("landmark Mast\n12 -61\n13 -61", 6, "Mast needs exactly one position below it"),
    ("landmark Buoy\n12 -61\nrange 2", 8, "expected a distance such as 150m or 0.2nm"),
    ("landmark Buoy\nrange 2nm\n12 -61\nrange 3nm", 9, "'range' is given twice"),
    ("range 2nm", 6, "didn't expect 'range' here"),
    ("hazard Rock\n12 -61\nmargin 5m\nrange 2nm", 9, "didn't expect 'range' here"),
    ("waypoint C\n12.7 -61.4", 6, "C is in the same place as the waypoint before it"),
    ("waypoint C\n12 35N", 7, "expected a position such as 12 35.6N 61 24.8W"),
    ("waypoint C\n86 0", 7, "latitude can't be over 85°, or longitude over 180°"),
    ("waypoint C\n0 -181", 7, "latitude can't be over 85°, or longitude over 180°"),
    ("variation 14W", 6, "'variation' is given twice"),
    ("deviation 361 2E", 6, "expected a compass heading and its deviation, such as 090 2E"),
    ("deviation 0 2E\ndeviation 360 1E", 7, "that heading already has a deviation"),
    ("title \u{1b}[2J", 6, "there's a character here that can't be printed"),
  )
  expect read(route + text) fails Mistake { line, message }
}

test "of two mistakes, the one that's checked first is reported, even if it's on a later line" {
  (text, line, message) = each(
    // Every line is read before any entry is.
    ("speed fast\nhazzard Rock", 7, "didn't expect 'hazzard' here"),
    ("waypoint C\n86 0\ntitle \u{1b}", 7, "latitude can't be over 85°, or longitude over 180°"),
    ("  hazard", 6, "'hazard' needs something after it"),
    // Within an entry, the order depends on its kind.
    ("waypoint C\nleg current x", 6, "C needs exactly one position below it"),
    ("landmark Mast\noverlooks x", 7, "expected a distance such as 150m or 0.2nm"),
    ("landmark Mast\nrange x", 6, "Mast needs exactly one position below it"),
    ("hazard Rock\nmargin x", 6, "Rock needs a position below it"),
    // Currents are checked after every entry is read, and each `prefer` after those.
    ("current 270 1kn\nisland Cay", 7, "Cay needs at least three positions below it"),
    ("leg current 270 1kn\ncurrent 270 1kn", 6, "there's no leg after the last waypoint"),
    ("prefer A\nprefer A\nleg current 270 1kn", 8, "there's no leg after the last waypoint"),
  )
  expect read(route + text) fails Mistake { line, message }
}

test "a comment can't swallow a hazard that was pasted in with other line endings" {
  pasted = "# Rocks\nhazard Rock\nmargin 50m\n12.65 -61.4\n".replace("\n", each("\r", "\u{2028}"))
  expect read(route + pasted) fails Mistake {
    line: 6,
    message: "there's a character here that can't be printed",
  }
}

// Each way of ending a line that Unicode knows.
table Ending          | text: Str {
  line_feed           | "\n"
  windows             | "\r\n"
  carriage_return     | "\r"
  vertical_tab        | "\u{b}"
  form_feed           | "\u{c}"
  next_line           | "\u{85}"
  line_separator      | "\u{2028}"
  paragraph_separator | "\u{2029}"
}

test "however a line ends, the plan is read in full or refused" (ending: Ending, is_twice: Bool) {
  lines = (
    route + """
      # Land
      island Cay
      12.60 -61.30
      12.61 -61.30
      # The north shore
      12.62 -61.31
      12.61 -61.32
      hazard Rock
      margin 50m
      note Awash
      # Surveyed
      12.65 -61.4
      """
  ).lines()
  at = each(1..lines.size)
  text = lines[..at].join("\n") + ending.text.repeat(1 + Int(is_twice)) + lines[at..].join("\n")
  found = read(text) catch _ {
    expect ending is not (:line_feed | :windows)
    return
  }

  expect found == read(lines.join("\n"))
}

test "a plan needs a variation and a leg" {
  expect read(each("", route.replace("variation 15W", ""))) fails Mistake {
    line: none,
    message: "the plan needs a line such as 'variation 15W'",
  }

  expect read("variation 0\nwaypoint A\n12 -61") fails Mistake {
    line: none,
    message: "the plan needs at least two waypoints",
  }
}

test "a leg across the 180th meridian goes the short way" {
  found = read("variation 12E\nwaypoint A\n16S 179 57E\nwaypoint B\n16S 179 57W")
  expect found.waypoints[1].point.x - found.waypoints[0].point.x == 100_000
  expect notation.position(found.waypoints[1].point) == "16°00.000'S 179°57.000'W"
}

test "a plan that's too wide for one chart is refused" {
  text = """
    variation 0
    landmark Home
    12 36N 61 24W
    waypoint A
    8 20S 118 35E
    waypoint B
    8 20S 118 38E
    """
  expect read(text) fails Mistake {
    line: 7,
    message: "with this position, the plan spans 180° of longitude or more",
  }
}

type Longitude = Int where -180 <= it <= 180

test "any two places are plotted the short way apart, if half the world holds the plan" (
  east: [Longitude; 5],
) {
  text = """
    variation 0
    landmark Mast
    0 {east[0]}
    waypoint A
    1 {east[1]}
    waypoint B
    2 {east[2]}
    hazard Reef
    margin 5m
    3 {east[3]}
    4 {east[4]}
    """
  found = read(text) catch _ {
    expect not east.any(edge => east.all(other => (other - edge).floor_mod(360) < 180))
    return
  }

  points = [found.landmarks[0].point, found.waypoints[0].point, found.waypoints[1].point]
    + found.hazards[0].shape.corners
  for from, start in points {
    for to, end in points {
      expect (end.x - start.x).abs() <= 180_000_000
      expect (end.x - start.x - (east[to] - east[from]) * 1_000_000) % 360_000_000 == 0
    }
  }
}

test "an outline keeps all its corners, in order" {
  places = List.filled_by(200, at => (12.0 + F64(at) / 1024.0, -61.0 - F64(at % 7) / 1024.0))
  lines = places.map(((north, east)) => "{north} {east}\n").join("")
  found = read("{route}island Cay\n{lines}hazard Reef\nmargin 5m\n{lines}")
  corners = places.map(((north, east)) => chart.plot(north, east))
  expect found.islands[0].outline.corners == corners and found.hazards[0].shape.corners == corners
}

test "a variation with no side is refused" {
  expect read(route.replace("15W", each("15", "-15"))) fails Mistake {
    line: 1,
    message: "expected a variation such as 15W",
  }
}

type UnderSixty = Int where 0 <= it < 60

test "wherever an angle goes, a number after a minutes mark needs a seconds mark" (
  minutes: UnderSixty,
  last: UnderSixty,
  is_spaced: (Bool, Bool),
) {
  (template, line) = each(
    ("variation @W\nwaypoint A\n12 -61\nwaypoint B\n13 -61", 1),
    (route + "deviation 090 @E", 6),
    (route + "waypoint C\n@N 61W", 7),
    (route + "hazard Rock\nmargin 50m\n12N @W", 8),
  )
  degrees = if is_spaced.0 { "12 " } else { "12°" }
  gap = if is_spaced.1 { " " } else { "" }
  angle = "{degrees}{minutes}{each("'", "′", "’")}{gap}{last}"
  expect read(template.replace("@", angle)) fails Mistake { line: at, message }
    and at == line
    and message.contains("mark it as seconds")
    and message.contains("use a decimal point")

  expect read(template.replace("@", angle + "\""))
    == read(template.replace("@", "12 {minutes} {last}"))
}

test "a speed is from 1 to 30 kn, and is given once" {
  expect read(route).speed is none
  expect read("speed 1kn\n" + route).speed == 10 and read(route + "Speed 30.0 kn").speed == 300
  expect read(route + "speed " + each("0.9kn", "30.1kn", "6.25kn", "6", "fast")) fails Mistake {
    line: 6,
    message: "expected a speed from 1 to 30 kn, such as 6kn or 5.5kn",
  }

  expect read(route + "speed 6kn\nspeed 6kn") fails Mistake {
    line: 7,
    message: "'speed' is given twice",
  }
}

test "a current goes toward a whole degree from 0 to 360" {
  (text, toward, rate) = each(("270 1.5kn", 270, 15), ("360°  2 kn", 0, 20), ("005 0kn", 5, 0))
  expect read("{route}current {text}\nspeed 6kn").current == Current { toward, rate }
}

test "a current that can't be read is refused" {
  text = each(
    "270",
    "1.5kn",
    "361 1kn",
    "-90 1kn",
    "270.5 1kn",
    "W 1kn",
    "270 1",
    "270 1.25kn",
    "270 -1kn",
    "270 1kn 2kn",
  )
  expect read("{route}speed 6kn\ncurrent {text}") fails Mistake {
    line: 7,
    message: "expected where the current goes and its rate, such as 270 1.5kn",
  }
}

test "a current needs a speed, and is given once" {
  expect read(route + "current 270 " + each("1kn", "0kn")) fails Mistake {
    line: 6,
    message: "a current needs a line such as 'speed 6kn' in the plan",
  }

  expect read(route + "speed 6kn\ncurrent 270 1kn\ncurrent 270 1kn") fails Mistake {
    line: 8,
    message: "'current' is given twice",
  }
}

test "at every speed, a current may be three quarters of it, and no more" {
  for speed in 10..=300 {
    most = speed * 3 / 4
    start = "{route}speed {speed / 10}.{speed % 10}kn\ncurrent 090"
    expect read("{start} {most / 10}.{most % 10}kn").current?.rate == most
    expect read("{start} {(most + 1) / 10}.{(most + 1) % 10}kn") fails Mistake {
      line: 7,
      message: "a current can't be over three quarters of your speed",
    }
  }
}

const next_stop = "waypoint C\n12.8 -61.4\nspeed 6kn\n"

test "a leg current belongs to the waypoint above it, whatever comes before the next" {
  line = each("leg current 300 2kn", "Leg \t CURRENT  300 2kn")
  found = read("{route}{line}\nlandmark Mast\n12 -61\n{next_stop}")
  expect found.waypoints.map(stop => stop.leg_current)
    == [none, Current { toward: 300, rate: 20 }, none]
  expect found.current is none
}

test "a mistake in a leg current is refused, with its line" {
  (text, line, message) = each(
    ("leg current", 6, "expected where the current goes and its rate, such as 270 1.5kn"),
    ("leg current 361 1kn", 6, "expected where the current goes and its rate, such as 270 1.5kn"),
    ("leg current 300 4.6kn", 6, "a current can't be over three quarters of your speed"),
    ("leg current 300 1kn\nleg current 300 0kn", 7, "'leg current' is given twice"),
    ("leg speed 5kn", 6, "didn't expect 'leg' here"),
    ("current 270 1kn\nleg current 300 1kn", 7, "didn't expect 'leg current' here"),
    ("landmark Mast\n12 -61\nleg current 300 1kn", 8, "didn't expect 'leg current' here"),
  )
  expect read("{route}{text}\n{next_stop}") fails Mistake { line, message }
}

test "the last waypoint has no leg, even if other entries follow it" {
  expect read(route + "leg current 300 0kn\nspeed 6kn") fails Mistake {
    line: 6,
    message: "there's no leg after the last waypoint",
  }
}

const church = "landmark Stone church\n12.8 -61.3\n"

test "a preferred landmark may come earlier or later, and be preferred at several waypoints" {
  line = each("prefer Stone church\n", "\tPREFER \t Stone church \r\n")
  found =
    read("landmark Stone church spire\n12 -61\n{route}{line}{church}waypoint C\n{line}12.8 -61.4")
  expect found.waypoints.map(stop => stop.preferred) == [none, 1, 1]
}

test "if a place is listed twice, a prefer belongs only to the entry that it's under" {
  found = read("{route}waypoint A\n12.6 -61.4\nprefer Stone church\n{church}")
  expect found.waypoints.map(stop => stop.preferred) == [none, none, 0]
}

test "landmarks that aren't preferred may share a name" {
  expect read("{route}prefer Mast\n{church}{church}landmark Mast\n12 -61").waypoints[1].preferred
    == 2
}

test "a prefer needs a landmark's whole name, exactly as it's written" {
  name = each("Stone", "church", "Stone church spire", "stone church", "Stone  church", "A")
  expect read("{route}prefer {name}\n{church}") fails Mistake { line: 6, message }
    and message == "no landmark is named '{name}'"
}

test "a mistake in a prefer is refused, with its line" {
  (text, line, message) = each(
    ("prefer", 6, "'prefer' needs something after it"),
    (
      "prefer Stone church\nlandmark Stone church\n12 -61",
      6,
      "more than one landmark is named 'Stone church'",
    ),
    ("prefer Stone church\nprefer Stone church", 7, "'prefer' is given twice"),
    ("title T\nprefer Stone church", 7, "didn't expect 'prefer' here"),
    ("island Cay\nprefer Stone church", 7, "didn't expect 'prefer' here"),
    ("landmark Mast\nprefer Stone church", 7, "didn't expect 'prefer' here"),
    ("hazard Rock\nprefer Stone church", 7, "didn't expect 'prefer' here"),
  )
  expect read("{route}{text}\n{church}") fails Mistake { line, message }
}

type Indent = List<Bool> where it.size <= 4  // Each is a tab if it's true, or else a space.

fn indented(indent: Indent, line: Str) -> Text {
  indent.map(is_tab => if is_tab { "\t" } else { " " }).join("") + line + "\n"
}

// A sound entry of each kind.
fn entry_of(kind: Kind) -> Str {
  match kind {
    :title => "Title deeds"
    :variation => "variation 15W"
    :deviation => "deviation 090 2E"
    :visibility => "Visibility 2nm"
    :speed => "speed 5kn"
    :current => "current 270 1kn"
    :waypoint => "Waypoint C\n12.9 -61.4"
    :island => "Island side.\n12 -61\n13 -61\n13 -62"
    :landmark => "Landmark ahead.\n12 -61"
    :hazard => "Hazard to port.\nmargin 5m\n12 -61"
  }
}

test "no entry starts indented under a waypoint or a hazard, and other indents change nothing" (
  head: Indent,
  body: Indent,
  next: Indent,
) {
  (above, below) = (each(Kind.all), each(Kind.all))
  if above == below and not above.may_repeat { return }

  // The plan needs these, and may have only one of each.
  var rest = "waypoint A\n12.6 -61.4\nwaypoint B\n12.7 -61.4\n"
  for needed in [Kind.variation, :speed] {
    if above != needed and below != needed { rest.add(entry_of(needed) + "\n") }
  }

  first = entry_of(above).replace("090", "180").replace("12.9", "12.8").lines().map(one => copy one)
  text = indented(head, first[0])
    + (first[1..] + ["", "# island"]).map(line => indented(body, line)).join("")
    + indented(next, entry_of(below))
    + rest
  if above is :waypoint | :hazard and next.size > head.size {
    expect read(text) fails Mistake { line, .. } and line == first.size + 3
  } else {
    expect read(text) == read(text.lines().map(line => line.trim()).join("\n"))
  }
}
