import ./doubts
import ./plan_file

const sample: [u8] = embed "../examples/tobago-cays.plan"

const westerly = "speed 6kn\ncurrent 270 3kn\n"

fn page_for(source: Str) -> Text {
  trip = plan_file.read(source)
  _ = doubts.about(trip)  // A crash while looking for slips would lose the cards too.
  html(trip, cards.deck(trip)).into_text()
}

// The runs of text between the tags, in order.
fn texts_in(source: Str) -> List<Text> {
  runs: List<Text> = source.split('>').map(piece => copy piece.cut('<').0.trim())
  runs.filter(run => not run.is_empty())
}

fn escaped(line: Str) -> Text {
  safe: Html = "{line}"
  safe.into_text()
}

// With these, the sample's last leg crosses two islands, enters two margins and is near three.
const obstacles = """
  island First
  12.650 -61.39
  12.650 -61.37
  12.649 -61.38
  island Second
  12.645 -61.38
  12.645 -61.36
  12.644 -61.37
  hazard Wide
  margin 1nm
  12.65 -61.37
  hazard Wider
  margin 2nm
  12.66 -61.37
  hazard Narrow
  margin 5m
  12.652 -61.38
  hazard Narrower
  margin 1m
  12.653 -61.38
  """

test "each printed card has its own sketch, and all its words in order" {
  source = each("", "speed 6kn\n", westerly) + sample.utf8_lossy() + each("", obstacles)
  trip = plan_file.read(source)
  deck = cards.deck(trip)
  expect deck.any(card => card.check.size == 3)

  articles = page_for(source).split_text("<article>").map(one => copy one)
  expect articles.size == 1 + 8
  for index, shown in articles[1..] {
    words = wording.of(trip, deck, index)
    var lines: List<Text> = [words.place_in_deck, words.leg]
    lines += words.warnings + words.cautions
    lines.extend(["Steer", words.steer, "for", words.distance, words.course])
    if words.time is some(line) { lines.push(line) }
    if words.current is some(line) { lines.push(line) }
    lines.push(words.arrival)
    for mark in words.marks {
      lines.extend([mark.label, mark.bearing, mark.name, mark.hint])
    }

    lines.extend([words.crossing, words.onward])
    lines += words.nearby
    lines.push("{trip.title}. {wording.legend(trip)}")

    drawing = sketch.draw(trip, deck[index]).into_text()
    expect shown.contains(drawing) and shown.count("<svg") == 1
    expect texts_in(shown.replace(drawing, "")) == lines.map(line => escaped(line))
    expect shown.count("<p class='warning'>WARNING") == words.warnings.size
    expect shown.count("<p class='caution'>CAUTION") == words.cautions.size
  }

  expect articles.any(shown => shown.contains("CAUTION")) == (trip.current is not none)
  if source.ends_with(obstacles) {
    expect articles[4].count("WARNING") == 4 and articles[4].count("Nearby") == 3
  }
}

test "The Pinnacle can be mark A on both of the sample's cards for Palm Channel" {
  source = sample.utf8_lossy().replace("Palm Channel\n", "Palm Channel\nprefer The Pinnacle\n")
  articles = page_for(source).split_text("<article>").map(one => texts_in(one).join("|"))
  for index, shown in articles {
    expect shown.contains("|A|275°M|The Pinnacle|") == (index is 1 | 7)
  }
}

test "the skipper's words are never taken as markup" {
  var source = westerly + sample.utf8_lossy()
  for keyword in ["title", "waypoint", "island", "landmark", "hazard", "note"] {
    source = source.replace("{keyword} ", "{keyword} <x> ")
  }

  expect not page_for(source).contains("<x>")
}

test "a damaged plan is refused or makes cards, and never crashes" (place: u16, byte: u8?) {
  var damaged = concat([each("", westerly), sample])
  at = Int(place) * 7 % damaged.size
  if byte is some(other) { damaged[at] = other } else { damaged.truncate(at) }
  printed = page_for(damaged.utf8_lossy()) catch _ { return }
  expect printed.ends_with("</html>\n")
}

// The corners of the widest chart, east or west of Greenwich, and places one step of its grid
// apart.
table Extreme    | east: Str       | west: Str {
  equator        | "0 0"           | "0 -0.000001"
  beside_equator | "0 0.000001"    | "0 -0.000002"
  north          | "85 179.999999" | "85 180"
  beside_north   | "85 179.999998" | "85 -179.999999"
  south          | "-85 0"         | "-85 -180"
  tropics        | "12.6 61.4"     | "12.6 -61.4"
}

test "a plan of extremes makes both cards" (drawn: [Extreme; 7], is_west: Bool, is_vast: Bool) {
  if drawn[0] == drawn[1] { return }  // A leg with no length is refused.

  places = drawn.map(place => if is_west { place.west } else { place.east })
  distance = if is_vast { "9".repeat(308) + "m" } else { "0m" }
  sailing = each("", "speed 1kn\ncurrent 270 0.7kn", "speed 30kn\ncurrent 180 22.5kn")
  printed = page_for("""
    variation 180W
    {sailing}
    visibility {distance}
    waypoint A
    {places[0]}
    waypoint B
    {places[1]}
    island I
    {places[2]}
    {places[3]}
    {places[4]}
    landmark L
    overlooks {distance}
    range {distance}
    {places[5]}
    hazard H
    margin {distance}
    {places[6]}
    """)
  expect printed.count("<article>") == 2
  if is_vast { expect printed.count("WARNING: H") == 2 }
}
