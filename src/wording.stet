// What each card says. The plain text and the printable page both use these words.
import ./cards { Card }
import ./chart
import ./compass { Angle, WholeDegrees }
import ./hazards { Beam, Notice }
import ./notation
import ./plan { Plan }
import ./sights { Sight }

// A card and its sketch both label the marks with these letters, and the hazards with numbers.
pub const mark_labels: List<Text> = ["A", "B", "C"]

pub fn legend(plan: Plan) -> Text {
  allowance = if plan.speed is none {
    "No allowance for current or leeway."
  } else {
    "Current only where stated. No allowance for leeway."
  }

  "°C steering compass, °M hand-bearing compass, °T true. {allowance}"
}

pub data Mark { label: Text, name: Text, bearing: Text, hint: Text }

pub data Words {
  place_in_deck: Text,
  leg: Text,
  steer: Text,
  course: Text,
  distance: Text,
  time: Text?,
  current: Text?,
  warnings: List<Text>,
  cautions: List<Text>,
  nearby: List<Text>,
  arrival: Text,
  marks: List<Mark>,
  crossing: Text,
  onward: Text,
}

pub fn of(plan: Plan, deck: [Card], index: Int) -> Words {
  require 0 <= index < deck.size

  claim result.steer == degrees(deck[index].steer, "C")
  claim every name in deck[index].islands_crossed { result.warnings.has(land_line(name)) }
  claim every at, notice in deck[index].notices {
    if notice.is_warning {
      result.warnings.has(hazard_line(plan, deck[index], notice, at + 1))
    }
  }

  claim every at in deck[index].cautions.islands {
    result.cautions.has(island_caution(plan.islands[at].name))
  }

  claim every at in deck[index].cautions.hazards {
    result.cautions.has(hazard_caution(plan.hazards[at].name))
  }

  claim result.marks.size == deck[index].check.size
  claim every at, sight in deck[index].check { describes(plan, result.marks[at], at, sight) }
  claim result.crossing.starts_with("No position check") == (result.marks.size < 2)

  card = deck[index]
  var warnings = card.islands_crossed.map(name => land_line(name))
  var nearby = List<Text>()
  for at, notice in card.notices {
    line = hazard_line(plan, card, notice, at + 1)
    if notice.is_warning { warnings.push(line) } else { nearby.push(line) }
  }

  magnetic = degrees(plan.compass.magnetic(card.heading), "M")
  Words {
    place_in_deck: "{card.way.title} {card.number} of {plan.waypoints.size - 1}",
    leg: "{card.from.name} to {card.to.name}",
    steer: degrees(card.steer, "C"),
    course: "{magnetic}, {degrees(compass.nearest_degree(card.heading), "T")}",
    distance: notation.miles(chart.metres(card.leg())),
    time: time_line(card),
    current: current_line(plan, card),
    warnings,
    cautions: card.cautions.islands.map(at => island_caution(plan.islands[at].name))
      + card.cautions.hazards.map(at => hazard_caution(plan.hazards[at].name)),
    nearby,
    arrival: with_notes("At {card.to.name}, {notation.position(card.to.point)}.", card.to.notes),
    marks: List.filled_by(card.check.size, at => mark(plan, card, at)),
    crossing: crossing(plan, card.check),
    onward: onward(deck, index),
  }
}

fn degrees(whole: WholeDegrees, north: Str) -> Text { "{whole.zero_pad(3)}°{north}" }

fn with_notes(sentence: Str, notes: [Text]) -> Text {
  if notes.is_empty() { sentence } else { "{sentence} {notes.join(" ")}" }
}

fn time_line(card: Card) -> Text? {
  run = try card.run
  (time, in_all) = (notation.duration(run.minutes), notation.duration(card.minutes_in_all))
  "Time: {time} at {notation.speed(run.ground_knots)} over the ground, {in_all} in all."
}

fn current_line(plan: Plan, card: Card) -> Text? {
  current = try card.current
  "Current: {notation.speed(current.knots())} toward {degrees(current.toward, "T")}. "
    + "Your track is {degrees(compass.nearest_degree(card.course), "T")}. "
    + "In slack water, steer {degrees(plan.compass.heading_to_steer(card.course), "C")}."
}

fn when_passed(card: Card, along: Int) -> Text {
  if along == 0 { return "at the start" }
  if along == chart.whole_metres(card.leg()) { return "at the end" }
  "after {notation.distance(F64(along))}"
}

fn land_line(island: Str) -> Text { "WARNING: this leg crosses land at {island}." }

const caution = "CAUTION: in a weaker current, this heading can take you"

fn island_caution(name: Str) -> Text { "{caution} onto {name}." }
fn hazard_caution(name: Str) -> Text { "{caution} inside the margin of {name}." }

fn hazard_line(plan: Plan, card: Card, notice: Notice, label: Int) -> Text {
  claim if notice.is_warning {
    result.starts_with("WARNING: {plan.hazards[notice.hazard].name}")
  }

  claim result.contains(passing(card, notice))
  claim if notice.watch_after is some(metres) { result.contains(watch(metres)) }

  hazard = plan.hazards[notice.hazard]
  (heading, side) = if notice.is_warning { ("WARNING", "inside") } else { ("Nearby", "outside") }
  margin = notation.distance(hazard.margin)
  var line = "{heading}: {hazard.name} ({label}) {passing(card, notice)} You pass {side} its {margin} margin."
  if notice.watch_after is some(metres) { line.add(watch(metres)) }
  with_notes(line, hazard.notes)
}

fn watch(metres: Int) -> Text {
  when = if metres == 0 { "from the start" } else { "after {notation.distance(F64(metres))}" }
  " Watch for it {when}."
}

// Where the hazard is closest, and then each other side that it's abeam on.
fn passing(card: Card, notice: Notice) -> Text {
  claim if notice.approach.placement is :on_the_track { result.starts_with("is on the track") }
  claim if notice.approach.placement is not :on_the_track {
    every beam in notice.beams { result.contains(beam.side.name) }
  }

  when = when_passed(card, notice.approach.along)
  :off_the_track(metres, from_ahead) =
    notice.approach.placement else return "is on the track {when}."

  look = by_eye(from_ahead)
  var text = "is {notation.distance(F64(metres))} {look} {when}."
  for beam in notice.beams {
    if not look.contains(beam.side.name) { text.add(also_abeam(card, beam)) }
  }

  text
}

fn also_abeam(card: Card, beam: Beam) -> Text {
  claim result.contains(beam.side.name)

  off = notation.distance(F64(beam.off))
  " It is also {off} on the {beam.side.name} beam {when_passed(card, beam.along)}."
}

spec fn describes(plan: Plan, shown: Mark, at: Int, sight: Sight) -> Bool {
  mark_labels.get(at) == shown.label
    and plan.landmarks.get(sight.landmark)?.name == shown.name
    and shown.bearing == degrees(plan.compass.magnetic(sight.direction), "M")
}

fn mark(plan: Plan, card: Card, at: Int) -> Mark {
  claim describes(plan, result, at, card.check[at])

  sight = card.check[at]
  landmark = plan.landmarks[sight.landmark]
  look = by_eye(compass.turn(card.heading, sight.direction))
  Mark {
    label: mark_labels[at],
    name: landmark.name,
    bearing: degrees(plan.compass.magnetic(sight.direction), "M"),
    hint: with_notes("{notation.distance(F64(sight.metres))} off, {look}.", landmark.notes),
  }
}

fn side_of(angle: Angle) -> Str {
  if angle < 0 { "port" } else { "starboard" }
}

// Where a guest should look, relative to the boat.
fn by_eye(from_bow: Angle) -> Text {
  match from_bow.abs() / compass.degree {
    0..=9 => "ahead"
    10..=69 => "on the {side_of(from_bow)} bow"
    70..=109 => "on the {side_of(from_bow)} beam"
    110..=169 => "on the {side_of(from_bow)} quarter"
    else => "astern"
  }
}

// The angles come from the bearings as they're printed, so that a guest's own sums agree.
fn crossing(plan: Plan, check: [Sight]) -> Text {
  claim result.starts_with("No position check") == (check.size < 2)

  bearings = check.map(sight => plan.compass.magnetic(sight.direction) * compass.degree)
  var angles = List<Text>()
  for second in 0..check.size {
    for first in 0..second {
      angle = compass.crossing_angle(bearings[first], bearings[second]) / compass.degree
      angles.push("{mark_labels[first]} and {mark_labels[second]} at {angle}°")
    }
  }

  match check.size {
    0 => "No position check: no landmark is in clear view at a usable distance."
    1 => "No position check: no two marks in view cross at {sights.min_crossing_degrees}° or more."
    else => "Sight lines cross: {angles.join(", ")}."
  }
}

fn onward(deck: [Card], index: Int) -> Text {
  card = deck[index]
  if deck.get(index + 1) is some(next) and next.way == card.way {
    heading = degrees(next.steer, "C")
    if next.steer == card.steer { return "Then hold {heading}." }
    return "Then turn to {side_of(compass.turn(card.heading, next.heading))}, onto {heading}."
  }

  "The passage ends here."
}

// The cards without their sketches, for a quick look in a terminal.
pub fn plain_text(plan: Plan, deck: [Card]) -> Text {
  var text = "{plan.title}\n{legend(plan)}\n"
  for index in 0..deck.size {
    words = of(plan, deck, index)
    text.add("\n{words.place_in_deck}: {words.leg}\n")
    text.add("  Steer {words.steer} ({words.course}) for {words.distance}.\n")
    if words.time is some(line) { text.add("  {line}\n") }
    if words.current is some(line) { text.add("  {line}\n") }
    for line in words.warnings + words.cautions + words.nearby { text.add("  {line}\n") }
    text.add("  {words.arrival}\n")
    for one in words.marks {
      text.add("    {one.label}  {one.bearing}  {one.name}, {one.hint}\n")
    }

    text.add("  {words.crossing}\n  {words.onward}\n")
  }

  text
}
