// Draws a card's sketch as SVG.
import markup
import ./cards { Card }
import ./chart
import ./colours
import ./frame { Bounds, Frame, Spot }
import ./geometry { Point, Shape }
import ./labels { Labels }
import ./plan { Hazard, Island, Plan }
import ./strips
import ./svg { number, path }
import ./wording

// What a card speaks of, and so what its sketch has to take in. An island or a hazard counts by its
// nearest spot.
type Subjects {
  marks: List<Point>,
  numbered: List<Point>,       // These hazards have a warning or a Nearby line.
  named: List<(Size, Point)>,  // These have only a caution. Each has its index in the plan.
  shores: List<Point>,         // These islands have a caution.
}

pub fn draw(plan: Plan, card: Card) -> Html {
  subjects = Subjects(plan, card)
  view = Frame(card.leg(), subjects.points())
  (start, turn) = (view.place(card.from.point), view.place(card.to.point))
  rocks = plan.hazards.filter_map(hazard => rock_spot(view, hazard))

  var layers = land_and_hazards(view, plan)
  layers.append(subjects.marks.map(mark => sight_line(turn, view.place(mark))))
  layers.push(track(start, turn))
  layers.append(with_every_label(Labels(start, turn, rocks), view, plan, subjects).layers())
  """
    <svg viewBox="0 0 {frame.side} {strips.bottom(card.current)}" font-family="sans-serif" font-size="11" text-anchor="middle" stroke-linejoin="round" stroke-linecap="round">
    <rect width="{frame.side}" height="{frame.side}" fill="{colours.sea}"/>
    {layers}
    {strips.draw(view, card.current)}
    {crosses(rocks)}
    </svg>
    """
}

fn Subjects.new(plan: Plan, card: Card) -> Subjects {
  Subjects {
    marks: card.check.map(sight => plan.landmarks[sight.landmark].point),
    numbered: card.notices.map(notice => nearest_spot(card, plan.hazards[notice.hazard].shape)),
    named: card.cautions.hazards
      .filter(at => not card.notices.any(notice => notice.hazard == at))
      .map(at => (at, nearest_spot(card, plan.hazards[at].shape))),
    shores: card.cautions.islands.map(at => nearest_spot(card, plan.islands[at].outline)),
  }
}

fn Subjects.points(self) -> List<Point> {
  @marks + @numbered + @shores + @named.map(((_, point)) => point)
}

fn nearest_spot(card: Card, shape: Shape) -> Point { chart.closest_approach(card.leg(), shape).to }

// Each kind is painted over all of the kind before, so that the plan's order hides nothing.
fn land_and_hazards(view: Frame, plan: Plan) -> List<Html> {
  reefs = plan.hazards.filter_map(hazard => reef_edge(view, hazard))
  var layers = plan.hazards.filter_map(hazard => margin(view, hazard))
  layers.append(reefs.map(edge => reef(edge)))
  layers.append(plan.islands.filter_map(island => land(view, island)))
  layers.append(reefs.map(edge => reef_outline(edge)))
  layers
}

// Letters have the first choice of room, and islands' names have the last.
fn with_every_label(take placed: Labels, view: Frame, plan: Plan, subjects: Subjects) -> Labels {
  for at, mark in subjects.marks { placed.add_letter(wording.mark_labels[at], view.place(mark)) }
  for at, point in subjects.numbered { placed.add_number("{at + 1}", view.place(point)) }
  for (at, point) in subjects.named {
    placed.add_hazard_name(plan.hazards[at].name, view.place(point))
  }

  for island in plan.islands {
    placed.add_island_name(island.name, island.outline.corners.map(corner => view.place(corner)))
  }

  placed
}

// The shape as a closed path, or none if it's more than `beyond` outside the sketch.
fn outline(view: Frame, shape: Shape, beyond: F64) -> Text? {
  spots = shape.corners.map(corner => view.place(corner))
  half = frame.side / 2.0
  shown = Bounds.box(Spot { x: half, y: half }, half + beyond, half + beyond)
  if Bounds.around(spots).overlaps(shown) { path(spots) + "Z" } else { none }
}

fn land(view: Frame, island: Island) -> Html? {
  shore = try outline(view, island.outline, 0.0)
  "<path d='{shore}' fill='{colours.land}' stroke='{colours.shore}'/>"
}

// A stroke with round corners covers just the places that are within half its width of the shape.
fn margin(view: Frame, hazard: Hazard) -> Html? {
  width = view.scaled(hazard.margin)
  edge = try outline(view, hazard.shape, width)
  if hazard.shape.corners is [rock] {
    spot = view.place(rock)
    return "<circle cx='{number(spot.x)}' cy='{number(spot.y)}' r='{number(width)}' fill='{colours.margin}'/>"
  }

  "<path d='{edge}' fill='{colours.margin}' stroke='{colours.margin}' stroke-width='{number(2.0 * width)}'/>"
}

fn reef_edge(view: Frame, hazard: Hazard) -> Text? {
  if hazard.shape.corners.size == 1 { none } else { outline(view, hazard.shape, 0.0) }
}

fn reef(edge: Str) -> Html { "<path d='{edge}' fill='{colours.reef}'/>" }

fn reef_outline(edge: Str) -> Html {
  "<path d='{edge}' fill='none' stroke='{colours.danger}' stroke-width='1.5' stroke-dasharray='1 3'/>"
}

// It's none for a reef, or for a rock that's beyond the sketch.
fn rock_spot(view: Frame, hazard: Hazard) -> Spot? {
  [rock] = hazard.shape.corners else return none
  spot = view.place(rock)
  if spot.is_inside(0.0) { spot } else { none }
}

// These are painted last, so that nothing can hide one. A pale edge sets each off from whatever
// dark thing is beneath it.
fn crosses(rocks: [Spot]) -> List<Html> {
  arms = rocks.map(rock => path([rock]) + "m-4 0l8 0m-4 -4l0 8")
  edges: List<Html> =
    arms.map(one => "<path d='{one}' fill='none' stroke='{colours.margin}' stroke-width='3'/>")
  edges
    + arms.map(one => "<path d='{one}' fill='none' stroke='{colours.danger}' stroke-width='1.5'/>")
}

fn sight_line(eye: Spot, mark: Spot) -> Html {
  line = path([eye, frame.toward(eye, mark, labels.badge_inset)])
  "<path d='{line}' fill='none' stroke='{colours.mark}' stroke-width='1.2' stroke-dasharray='5 4'/>"
}

// A catamaran at the start, and a ring at the turn.
fn track(start: Spot, turn: Spot) -> Html {
  boat = path([start]) + "m-4 -7l0 14m8 0l0 -14m0 7l-8 0m0 3l8 0"
  """
    <path d="{path([start, turn])}{boat}" fill="none" stroke="{colours.ink}" stroke-width="2.5"/>
    <circle cx="{number(turn.x)}" cy="{number(turn.y)}" r="4.5" fill="{colours.paper}" stroke="{colours.ink}" stroke-width="2"/>
    """
}
