// Reads a sketch back, so that a test can ask what shows at a spot. Dashes count as solid lines,
// and text as a solid box.
import ./cards { Card }
import ./chart
import ./frame { Frame, Spot }
import ./geometry { Point }
import ./plan { Plan }
import ./sketch

// These are written out again here, so that a test notices if the sketch's own change.
pub const land_fill = "#eadcae"
pub const reef_fill = "#dd8377"
pub const margin_fill = "#f3c4bd"
pub const danger_ink = "#a01c10"

// The elements are in the order that they're painted.
pub data Painting { svg: Text, elements: List<Element> }

pub data Element { tag: Text, attributes: Map<Text, Text>, text: Text }

pub fn sketch_of(trip: Plan, card: Card) -> Painting {
  svg = sketch.draw(trip, card).into_text()
  Painting { svg, elements: elements(svg) }
}

pub fn first_sketch(trip: Plan) -> Painting { sketch_of(trip, cards.deck(trip)[0]) }

// Where each of a card's numbered hazards is nearest to its leg.
pub fn nearest_spots(trip: Plan, card: Card) -> List<Point> {
  card.notices.map(one => chart.closest_approach(card.leg(), trip.hazards[one.hazard].shape).to)
}

// The frame of a card that has no cautions.
pub fn frame_of(trip: Plan, card: Card) -> Frame {
  marks = card.check.map(sight => trip.landmarks[sight.landmark].point)
  Frame(card.leg(), marks + nearest_spots(trip, card))
}

// The last element that paints this spot, and the colour that it gives it.
pub fn Painting.top_at(self, spot: Spot) -> (Element, Text) {
  for _, element in reverse @elements {
    if element.colour_at(spot) is some(colour) { return (element, colour) }
  }

  panic("the sea is under everything")
}

// The centre of a letter, a number or a name, or none if it's left off.
pub fn Painting.centre_of(self, label: Str) -> Spot? {
  written = @elements.filter(one => one.text == label)
  expect written.size <= 1
  written.first()?.centre()
}

// Whether a solid line joins a label to its subject.
pub fn Painting.is_joined(self, subject: Spot, label: Spot) -> Bool {
  @elements.any(
    one => one.lines() is [(from, to)]
      and not one.attributes.has("stroke-dasharray")
      and (from - subject).length() < 0.1
      and (to - label).length() < 0.1
  )
}

fn cross_spots(rock: Spot) -> List<Spot> {
  [(0.0, 0.0), (-4.0, 0.0), (4.0, 0.0), (0.0, -4.0), (0.0, 4.0)].map(
    ((x, y)) => rock + Spot { x, y }
  )
}

// Other things are drawn in a cross's colour, so this goes by the shape of what's on top.
pub fn Painting.shows_cross(self, rock: Spot) -> Bool {
  cross_spots(rock).all(spot => {
    (top, colour) = @top_at(spot)
    colour == danger_ink
      and top.lines().map(((from, to)) => (to - from).length().round()) == [8.0, 8.0]
  })
}

// The letter or number whose disc is on any part of this cross.
pub fn Painting.label_on(self, rock: Spot) -> Text? {
  for at, one in @elements {
    if one.number("r") == 9.0
        and one.attributes.has("stroke")
        and cross_spots(rock).any(spot => one.colour_at(spot) is not none) {
      return @elements[at + 1].text
    }
  }

  none
}

fn elements(svg: Str) -> List<Element> {
  var found = List<Element>()
  for piece in svg.replace("'", "\"").split('<') {
    (inside, text) = piece.cut('>')
    (tag, some(rest)) = inside.cut(' ') else continue
    pairs = rest.split('"').list()
    var attributes = Map<Text, Text>()
    for at in 1..pairs.size by 2 {
      attributes[pairs[at - 1].trim().trim_suffix("=")] = pairs[at]
    }

    found.push(Element { tag, attributes, text: (text else "").trim() })
  }

  found
}

pub fn Element.number(self, name: Str) -> F64? { @attributes.get(name)?.to_float() }

pub fn Element.centre(self) -> Spot {
  (x, y) = if @tag == "text" { ("x", "y") } else { ("cx", "cy") }
  drop = if @tag == "text" { 4.0 } else { 0.0 }
  Spot { x: @number(x) else 0.0, y: (@number(y) else 0.0) - drop }
}

// A path's straight pieces.
pub fn Element.lines(self) -> List<(Spot, Spot)> {
  var steps = copy (@attributes.get("d") else "")
  for letter in ["M", "m", "L", "l", "Z"] { steps = steps.replace(letter, ";{letter} ") }

  var found = List<(Spot, Spot)>(), pen = Spot { x: 0.0, y: 0.0 }, start = pen
  for step in steps.split(';') {
    [letter, ..] = step.words().list() else continue
    given = match step.words().filter_map(word => word.to_float()) {
      [x, y] => Spot { x, y }
      else => start
    }

    to = if letter is "m" | "l" { pen + given } else { given }
    if letter is "M" | "m" { start = to } else { found.push((pen, to)) }
    pen = to
  }

  found
}

fn gap(spot: Spot, from: Spot, to: Spot) -> F64 {
  (run, way) = (to - from, spot - from)
  share = if from == to { 0.0 } else { (way.x * run.x + way.y * run.y) / run.length().powi(2) }
  (way - run * share.clamp(0.0, 1.0)).length()
}

fn turn(from: Spot, to: Spot) -> F64 {
  (from.x * to.y - from.y * to.x).atan2(from.x * to.x + from.y * to.y)
}

// How far the spot is from the element's edge, and whether it's inside.
fn Element.measure(self, spot: Spot) -> (F64, Bool) {
  way = spot - @centre()
  match @tag {
    "circle" => {
      beyond = way.length() - (@number("r") else 0.0)
      (beyond.abs(), beyond <= 0.0)
    }
    "path" => {
      pieces = @lines()
      least = pieces.map(((from, to)) => gap(spot, from, to)).min_by(one => one) else F64.infinity()
      (least, pieces.sum(((from, to)) => turn(from - spot, to - spot)).abs() > 4.0)
    }
    "rect" =>
      (F64.infinity(), 0.0 <= spot.y - (@number("y") else 0.0) <= (@number("height") else 0.0))
    "text" => (F64.infinity(), way.x.abs() < 3.2 * F64(@text.char_count()) and way.y.abs() < 6.0)
    else => (F64.infinity(), false)
  }
}

pub fn Element.colour_at(self, spot: Spot) -> Text? {
  (to_edge, is_inside) = @measure(spot)
  if @attributes.get("stroke") is some(ink)
      and 2.0 * to_edge <= (@number("stroke-width") else 1.0) {
    return ink
  }

  fill = @attributes.get("fill") else "#000"
  if is_inside and fill != "none" { fill } else { none }
}
