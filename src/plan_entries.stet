// Groups a plan's lines into entries, and plots their positions.
part of plan_file

// What may come on a line of its own below an entry's first line, besides a position.
table Detail  | keyword: Str {
  note        | "note"
  leg_current | "leg current"
  prefer      | "prefer"
  overlooks   | "overlooks"
  range       | "range"
  margin      | "margin"
}

// What may begin an entry, and what may come on the lines below it.
table Kind   | is_place: Bool | details: List<Detail>          | may_repeat: Bool {
  title      | false          | []                             | false
  variation  | false          | []                             | false
  deviation  | false          | []                             | true
  visibility | false          | []                             | false
  speed      | false          | []                             | false
  current    | false          | []                             | false
  waypoint   | true           | [:note, :leg_current, :prefer] | true
  island     | true           | []                             | true
  landmark   | true           | [:note, :overlooks, :range]    | true
  hazard     | true           | [:note, :margin]               | true
}

type Line { number: Int, keyword: Text, value: Text }

type Entry {
  kind: Kind,
  head: Line,
  indent: Int,  // This is how many spaces and tabs come before its first line.
  points: List<Point> = [],
  details: List<(Detail, Line)> = [],
}

// The least and greatest longitudes so far. They may run on past 180°.
type Span { west: F64, east: F64 }

const blanks = ascii_set(" \t")

fn entries(text: Str) -> List<Entry> {
  var found = List<Entry>(), span: Span? = none
  for index, raw in text.trim_prefix("\u{feff}").lines() {
    content = content_of(index + 1, raw) else continue
    line = Line.of(index + 1, content)
    if Kind.from_name(line.keyword) is some(kind) {
      entry = Entry { kind, head: line, indent: raw.bytes.skip(0, blanks) }
      entry.check_start(found)
      found.push(entry)
    } else {
      edit entry = found.last() else fail line.unexpected()
      entry.add(line, content, edit span)
    }
  }

  found
}

// The line without its indent. It's none for a blank line or a comment.
fn content_of(number: Int, raw: Str) -> Text? {
  content = raw.trim().replace("\t", " ")

  // Comments are checked too, since an odd line ending in one would hide the lines after it.
  if content.chars.any(char => char.is_unsafe_to_print()) {
    fail Mistake { line: number, message: "there's a character here that can't be printed" }
  }

  if content.is_empty() or content.starts_with("#") { none } else { content }
}

// A keyword is one word, except for "leg current".
fn Line.of(number: Int, content: Str) -> Line {
  (keyword, value) = cut_word(content)
  (second, rest) = cut_word(value)
  if keyword == "leg" and second == "current" {
    return Line { number, keyword: Detail.leg_current.keyword, value: rest }
  }

  Line { number, keyword, value }
}

fn cut_word(text: Str) -> (Text, Str) {
  (word, rest) = text.cut(' ')
  (word.lower_ascii(), (rest else "").trim())
}

// Checks that the entry may start where it does, after those that have been found.
fn Entry.check_start(self, found: [Entry]) {
  if @head.value.is_empty() { fail @head.unfinished() }

  // This may be a note that has run on, or a `leg current` without its first word.
  above = found.last() else return
  if above.kind is :waypoint | :hazard and @indent > above.indent {
    fail @head.indented_under(above.head)
  }
}

// Takes in a line below the entry's first, as one of its details or its positions.
fn Entry.add(edit self, take line: Line, content: Str, edit span: Span?) {
  if @kind.details.first_where(one => one.keyword == line.keyword) is some(detail) {
    @details.push((detail, line))
  } else if @kind.is_place and not content[0].is_letter() {
    @points.push(read_point(line, content, edit span))
  } else {
    fail line.unexpected()
  }
}

// Each position is plotted the short way round from the others, so that a plan can cross 180°.
fn read_point(line: Line, text: Str, edit span: Span?) -> Point {
  found = notation.read_position(text) catch _ { fail line.unmarked_seconds() }
  position = found else fail line.mistake("expected a position such as 12 35.6N 61 24.8W")
  if position.latitude.abs() > chart.max_latitude or position.longitude.abs() > 180.0 {
    fail line.mistake("latitude can't be over {chart.max_latitude}°, or longitude over 180°")
  }

  so_far = span else Span { west: position.longitude, east: position.longitude }
  laps = ((position.longitude - so_far.west) / 360.0).round()
  longitude = position.longitude - laps * 360.0
  (west, east) = (min(so_far.west, longitude), max(so_far.east, longitude))

  // On a wider chart, two places could be neighbours and yet lie at its opposite edges.
  if east - west >= 180.0 {
    fail line.mistake("with this position, the plan spans 180° of longitude or more")
  }

  span = Span { west, east }
  chart.plot(position.latitude, longitude)
}

fn Entry.only_point(self) -> Point {
  [point] = @points else fail @head.mistake("{@head.value} needs exactly one position below it")
  point
}

fn Entry.lines_of(self, detail: Detail) -> List<Line> {
  @details.filter_map(((one, line)) => if one == detail { line } else { none })
}

fn Entry.notes(self) -> List<Text> { @lines_of(:note).map(line => line.value) }

// The line for a detail that may be given only once.
fn Entry.detail(self, detail: Detail) -> Line? {
  match @lines_of(detail) {
    [] => none
    [line] => line
    [_, second, ..] => fail second.repeated()
  }
}

fn Line.mistake(self, message: Str) -> Mistake { Mistake { line: @number, message } }
fn Line.repeated(self) -> Mistake { @mistake("'{@keyword}' is given twice") }
fn Line.unfinished(self) -> Mistake { @mistake("'{@keyword}' needs something after it") }
fn Line.unexpected(self) -> Mistake { @mistake("didn't expect '{@keyword}' here") }

fn Line.indented_under(self, head: Line) -> Mistake {
  @mistake("'{@keyword}' starts a new entry, but is indented under {head.value}")
}

fn Line.unmarked_seconds(self) -> Mistake {
  @mistake(
    "a number follows the minutes mark: mark it as seconds, as in 36'50\", "
      + "or use a decimal point, as in 36.50'"
  )
}
