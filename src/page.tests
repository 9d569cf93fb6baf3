import ./plan_file

const sample: [u8] = embed "../examples/tobago-cays.plan"

fn page_for(source: Str) -> Text {
  trip = plan_file.read(source)
  html(trip, cards.deck(trip)).into_text()
}

test "each printed card has its sketch and all its words" {
  trip = plan_file.read(sample.utf8_lossy())
  deck = cards.deck(trip)
  printed = page_for(sample.utf8_lossy())
  articles = printed.split_text("<article>").list()
  expect articles.size == 1 + 8
  for index, shown in articles[1..] {
    words = wording.of(trip, deck, index)
    var lines: List<Text> = [
      words.place_in_deck,
      words.leg,
      words.steer,
      words.course,
      words.distance,
      words.arrival,
      words.crossing,
      words.onward,
    ]
    lines += words.warnings + words.nearby
    for mark in words.marks { lines.extend([mark.name, mark.bearing, mark.hint]) }
    for line in lines {
      escaped: Html = "{line}"
      expect shown.contains(escaped.text())
    }

    expect shown.count("<svg") == 1
  }
}

test "the skipper's words are never taken as markup" {
  var source = sample.utf8_lossy()
  for keyword in ["title", "waypoint", "island", "landmark", "hazard", "note"] {
    source = source.replace("{keyword} ", "{keyword} <x> ")
  }

  expect not page_for(source).contains("<x>")
}

test "a damaged plan is refused or makes cards, and never crashes" (place: u16, byte: u8?) {
  var damaged = copy sample
  at = Int(place) * 7 % damaged.size
  if byte is some(other) { damaged[at] = other } else { damaged.truncate(at) }
  printed = page_for(damaged.utf8_lossy()) catch _ { return }
  expect printed.ends_with("</html>\n")
}

// The chart's corners, and places that are one step of its grid apart.
table Extreme       | position: Str {
  origin            | "0 0"
  beside_origin     | "0 0.000001"
  north_east        | "85 180"
  beside_north_east | "85 179.999999"
  south_west        | "-85 -180"
  grenadines        | "12.6 -61.4"
}

test "a plan of extremes makes both cards" (places: [Extreme; 7], is_vast: Bool) {
  if places[0] == places[1] { return }  // A leg with no length is refused.

  distance = if is_vast { "9".repeat(308) + "m" } else { "0m" }
  printed = page_for("""
    variation 180W
    visibility {distance}
    waypoint A
    {places[0].position}
    waypoint B
    {places[1].position}
    island I
    {places[2].position}
    {places[3].position}
    {places[4].position}
    landmark L
    overlooks {distance}
    {places[5].position}
    hazard H
    margin {distance}
    {places[6].position}
    """)
  expect printed.count("<article>") == 2
  if is_vast { expect printed.count("WARNING: H") == 2 }
}
