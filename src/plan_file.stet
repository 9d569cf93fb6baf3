// Reads a plan from text. README.md describes the format. Anything that isn't understood is
// refused, since a skipped line could be a reef.
import ./chart
import ./compass { Compass, Deviation, WholeDegrees }
import ./geometry { Point, Shape }
import ./notation
import ./plan { Hazard, Island, Landmark, Plan, Waypoint, default_overlook }
import ./sailing { Current, Speed }

pub data Mistake { line: Int?, message: Text }

// What may begin an entry, and what may come on the lines below it.
table Kind   | is_place: Bool | details: List<Text>               | may_repeat: Bool {
  title      | false          | []                                | false
  variation  | false          | []                                | false
  deviation  | false          | []                                | true
  visibility | false          | []                                | false
  speed      | false          | []                                | false
  current    | false          | []                                | false
  waypoint   | true           | ["note", "leg current", "prefer"] | true
  island     | true           | []                                | true
  landmark   | true           | ["note", "overlooks", "range"]    | true
  hazard     | true           | ["note", "margin"]                | true
}

type Line { number: Int, keyword: Text, value: Text }

type Entry {
  kind: Kind,
  head: Line,
  indent: Int,  // This is how many spaces and tabs come before its first line.
  points: List<Point> = [],
  details: List<Line> = [],
}

const blanks = ascii_set(" \t")

// The least and greatest longitudes so far. They may run on past 180°.
type Span { west: F64, east: F64 }

pub fn read(text: Str) -> Plan {
  var result = Plan { compass: Compass { variation: 0 }, waypoints: [] }
  var seen = Set<Kind>()
  all = entries(text)
  for entry in all {
    if not seen.add(entry.kind) and not entry.kind.may_repeat { fail entry.head.repeated() }
    add_entry(edit result, entry) catch notation.UnmarkedSeconds(_) {
      fail entry.head.unmarked_seconds()
    }
  }

  check_currents(all, result.speed)
  add_preferences(edit result, all)
  if not seen.has(:variation) {
    fail Mistake { line: none, message: "the plan needs a line such as 'variation 15W'" }
  }

  if result.waypoints.size < 2 {
    fail Mistake { line: none, message: "the plan needs at least two waypoints" }
  }

  result
}

fn entries(text: Str) -> List<Entry> {
  var found = List<Entry>(), span: Span? = none
  for index, raw in text.trim_prefix("\u{feff}").lines() {
    content = raw.trim().replace("\t", " ")
    line = Line.of(index + 1, content)

    // Comments are checked too, since an odd line ending in one would hide the lines after it.
    if content.chars.any(char => char.is_unsafe_to_print()) {
      fail line.mistake("there's a character here that can't be printed")
    }

    if content.is_empty() or content.starts_with("#") { continue }

    if Kind.from_name(line.keyword) is some(kind) {
      if line.value.is_empty() { fail line.unfinished() }

      // This may be a note that has run on, or a `leg current` without its first word.
      indent = raw.bytes.skip(0, blanks)
      if found.last() is some(above)
          and above.kind is :waypoint | :hazard
          and indent > above.indent {
        fail line.indented_under(above.head)
      }

      found.push(Entry { kind, head: line, indent })
      continue
    }

    edit entry = found.last() else fail line.unexpected()
    if entry.kind.details.has(line.keyword) {
      entry.details.push(line)
    } else if entry.kind.is_place and not content[0].is_letter() {
      entry.points.push(read_point(line, content, edit span))
    } else {
      fail line.unexpected()
    }
  }

  found
}

// A keyword is one word, except for "leg current".
fn Line.of(number: Int, content: Str) -> Line {
  (keyword, value) = cut_word(content)
  (second, rest) = cut_word(value)
  if keyword == "leg" and second == "current" {
    return Line { number, keyword: "leg current", value: rest }
  }

  Line { number, keyword, value }
}

fn cut_word(text: Str) -> (Text, Str) {
  (word, rest) = text.cut(' ')
  (word.lower_ascii(), (rest else "").trim())
}

// Each position is plotted the short way round from the others, so that a plan can cross 180°.
fn read_point(line: Line, text: Str, edit span: Span?) -> Point {
  found = notation.read_position(text) catch _ { fail line.unmarked_seconds() }
  position = found else fail line.mistake("expected a position such as 12 35.6N 61 24.8W")
  if position.latitude.abs() > chart.max_latitude or position.longitude.abs() > 180.0 {
    fail line.mistake("latitude can't be over {chart.max_latitude}°, or longitude over 180°")
  }

  so_far = span else Span { west: position.longitude, east: position.longitude }
  laps = ((position.longitude - so_far.west) / 360.0).round()
  longitude = position.longitude - laps * 360.0
  (west, east) = (min(so_far.west, longitude), max(so_far.east, longitude))

  // On a wider chart, two places could be neighbours and yet lie at its opposite edges.
  if east - west >= 180.0 {
    fail line.mistake("with this position, the plan spans 180° of longitude or more")
  }

  span = Span { west, east }
  chart.plot(position.latitude, longitude)
}

fn add_entry(edit plan: Plan, entry: Entry) {
  head = entry.head
  name = head.value
  match entry.kind {
    :title => plan.title = name
    :visibility => plan.visibility = head.distance()
    :speed => plan.speed = read_speed(head.value)
      else fail head.mistake("expected a speed from 1 to 30 kn, such as 6kn or 5.5kn")
    :current => plan.current = head.current()
    :variation => plan.compass.variation = notation.read_correction(head.value)
      else fail head.mistake("expected a variation such as 15W")
    :deviation => {
      row = read_deviation(head.value)
        else fail head.mistake("expected a compass heading and its deviation, such as 090 2E")
      if plan.compass.deviations.any(other => other.heading == row.heading) {
        fail head.mistake("that heading already has a deviation")
      }

      plan.compass.deviations.push(row)
    }
    :waypoint => {
      point = entry.only_point()
      if plan.waypoints.last()?.point == point {
        fail head.mistake("{name} is in the same place as the waypoint before it")
      }

      leg_current = entry.detail("leg current").map(line => line.current())
      plan.waypoints.push(Waypoint { name, point, leg_current, notes: entry.notes() })
    }
    :island => {
      if entry.points.size < 3 {
        fail head.mistake("{name} needs at least three positions below it")
      }

      plan.islands.push(Island { name, outline: Shape { corners: entry.points } })
    }
    :landmark => {
      overlooks = entry.distance("overlooks") else default_overlook
      plan.landmarks.push(Landmark {
        name,
        point: entry.only_point(),
        overlooks,
        range: entry.distance("range"),
        notes: entry.notes(),
      })
    }
    :hazard => {
      if entry.points.is_empty() { fail head.mistake("{name} needs a position below it") }
      margin =
        entry.distance("margin") else fail head.mistake("{name} needs a line such as 'margin 150m'")
      plan.hazards.push(Hazard {
        name,
        shape: Shape { corners: entry.points },
        margin,
        notes: entry.notes(),
      })
    }
  }
}

// This waits for the whole plan, since the speed may come after a current.
fn check_currents(all: [Entry], given: Speed?) {
  last_waypoint = all.find_last_where(entry => entry.kind is :waypoint)
  for at, entry in all {
    found = if entry.kind is :current { entry.head } else { entry.detail("leg current") }
    line = found else continue
    if at == last_waypoint { fail line.mistake("there's no leg after the last waypoint") }

    speed = given else fail line.mistake("a current needs a line such as 'speed 6kn' in the plan")
    if not line.current().can_be_stemmed_at(speed) {
      fail line.mistake("a current can't be over three quarters of your speed")
    }
  }
}

// This waits too, since a landmark may come after the waypoint that prefers it.
fn add_preferences(edit plan: Plan, all: [Entry]) {
  for at, entry in all.filter(one => one.kind is :waypoint) {
    line = entry.detail("prefer") else continue
    plan.waypoints[at].preferred = line.landmark_among(plan.landmarks)
  }
}

fn read_deviation(text: Str) -> Deviation? {
  (digits, error) = text.cut(' ')
  heading = try digits.trim_suffix("°").to_int()
  if not 0 <= heading <= 360 { return none }

  // Many deviation cards write north as 360.
  Deviation { heading: heading % 360, error: try notation.read_correction(try error) }
}

fn read_speed(text: Str) -> Speed? { Speed.of(try notation.read_knots(text)) }

fn read_current(text: Str) -> Current? {
  (digits, rate) = text.cut(' ')
  toward = try digits.trim_suffix("°").parse_digits(10)
  if toward > 360 { return none }

  Current { toward: WholeDegrees(toward % 360), rate: try notation.read_knots(try rate) }
}

fn Entry.only_point(self) -> Point {
  [point] = @points else fail @head.mistake("{@head.value} needs exactly one position below it")
  point
}

fn Entry.notes(self) -> List<Text> {
  @details.filter(line => line.keyword == "note").map(line => line.value)
}

// The line for a detail that may be given only once.
fn Entry.detail(self, keyword: Str) -> Line? {
  match @details.filter(line => line.keyword == keyword) {
    [] => none
    [line] => line
    [_, second, ..] => fail second.repeated()
  }
}

fn Entry.distance(self, keyword: Str) -> F64? { (try @detail(keyword)).distance() }

fn Line.distance(self) -> F64 {
  notation.read_distance(@value) else fail @mistake("expected a distance such as 150m or 0.2nm")
}

fn Line.current(self) -> Current {
  read_current(@value)
    else fail @mistake("expected where the current goes and its rate, such as 270 1.5kn")
}

fn Line.landmark_among(self, landmarks: [Landmark]) -> Size {
  if @value.is_empty() { fail @unfinished() }
  if landmarks.count(landmark => landmark.name == @value) > 1 {
    fail @mistake("more than one landmark is named '{@value}'")
  }

  landmarks.find_where(landmark => landmark.name == @value)
    else fail @mistake("no landmark is named '{@value}'")
}

fn Line.mistake(self, message: Str) -> Mistake { Mistake { line: @number, message } }
fn Line.repeated(self) -> Mistake { @mistake("'{@keyword}' is given twice") }
fn Line.unfinished(self) -> Mistake { @mistake("'{@keyword}' needs something after it") }
fn Line.unexpected(self) -> Mistake { @mistake("didn't expect '{@keyword}' here") }

fn Line.indented_under(self, head: Line) -> Mistake {
  @mistake("'{@keyword}' starts a new entry, but is indented under {head.value}")
}

fn Line.unmarked_seconds(self) -> Mistake {
  @mistake(
    "a number follows the minutes mark: mark it as seconds, as in 36'50\", "
      + "or use a decimal point, as in 36.50'"
  )
}
