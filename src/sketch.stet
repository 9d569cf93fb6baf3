// Draws a card's sketch as SVG.
import markup
import ./cards { Card }
import ./chart
import ./colours
import ./frame { Bounds, Frame, Spot }
import ./geometry { Point, Shape }
import ./plan { Hazard, Island, Plan }
import ./strips
import ./svg { arrowhead, number, path }
import ./wording

const badge_radius = 9.0

// A cross reaches this far from its rock, with its pale edge.
const cross_radius = 5.5

// A badge that has moved keeps this much further from any cross, so that its line shows.
const leader_gap = 5.0

// A badge for something that's beyond the sketch sits this far inside its edge.
const badge_inset = 20.0

// Where a badge may go if its usual spot is taken: a grid of 27 by 27, within that inset.
const spare_spots: List<Spot> = List.filled_by(27 * 27, at => Spot {
  x: badge_inset + 10.0 * F64(at % 27),
  y: badge_inset + 10.0 * F64(at / 27),
})

pub fn draw(plan: Plan, card: Card) -> Html {
  marks = card.check.map(sight => plan.landmarks[sight.landmark].point)
  dangers = card.notices.map(notice => nearest_spot(card, plan.hazards[notice.hazard].shape))
  shores = card.cautions.islands.map(at => nearest_spot(card, plan.islands[at].outline))

  // These have a caution and no Nearby line, so they go by their names.
  unnumbered = card.cautions.hazards
    .filter(at => not card.notices.any(notice => notice.hazard == at))
    .map(at => (at, nearest_spot(card, plan.hazards[at].shape)))
  view = Frame(card.leg(), marks + dangers + shores + unnumbered.map(((_, point)) => point))
  (start, end) = (view.place(card.from.point), view.place(card.to.point))

  reefs = plan.hazards.filter_map(hazard => reef_edge(view, hazard))
  rocks = plan.hazards.filter_map(hazard => rock_spot(view, hazard))

  // Each kind is painted over all of the kind before, so that the plan's order hides nothing.
  var layers = plan.hazards.filter_map(hazard => margin(view, hazard))
  layers.append(reefs.map(edge => reef(edge)))
  layers.append(plan.islands.filter_map(island => land(view, island)))
  layers.append(reefs.map(edge => reef_outline(edge)))
  layers.append(marks.map(mark => sight_line(end, view.place(mark))))
  layers.push(track(start, end))

  middle = (start + end) / 2.0
  var labels = Labels(box(middle, 6.0, (start.y - end.y) / 2.0 + 10.0), rocks)
  for at, mark in marks {
    spot = view.place(mark)
    labels.add(wording.mark_labels[at], :mark, from: end, subject: spot, target: spot)
  }

  for at, point in dangers {
    subject = view.place(point)
    target = beside(subject, end.x, labels.taken())
    labels.add("{at + 1}", :hazard, from: middle, subject, target)
  }

  layers += labels.pointers + labels.badges
  var taken = labels.taken()
  for (at, point) in unnumbered {
    name = hazard_name(plan.hazards[at].name, view.place(point), end.x, labels.crosses, edit taken)
    if name is some(text) { layers.push(text) }
  }

  for island in plan.islands {
    if island_name(view, island, labels.crosses, edit taken) is some(name) { layers.push(name) }
  }

  """
    <svg viewBox="0 0 {frame.side} {strips.bottom(card.current)}" font-family="sans-serif" font-size="11" text-anchor="middle" stroke-linejoin="round" stroke-linecap="round">
    <rect width="{frame.side}" height="{frame.side}" fill="{colours.sea}"/>
    {layers}
    {strips.draw(view, card.current)}
    {crosses(rocks)}
    </svg>
    """
}

fn nearest_spot(card: Card, shape: Shape) -> Point { chart.closest_approach(card.leg(), shape).to }

fn box(centre: Spot, half_width: F64, half_height: F64) -> Bounds {
  half = Spot { x: half_width, y: half_height }
  Bounds { low: centre - half, high: centre + half }
}

// The shape as a closed path, or none if it's more than `beyond` outside the sketch.
fn outline(view: Frame, shape: Shape, beyond: F64) -> Text? {
  spots = shape.corners.map(corner => view.place(corner))
  half = frame.side / 2.0
  shown = box(Spot { x: half, y: half }, half + beyond, half + beyond)
  if Bounds.around(spots).overlaps(shown) { path(spots) + "Z" } else { none }
}

fn land(view: Frame, island: Island) -> Html? {
  shore = try outline(view, island.outline, 0.0)
  "<path d='{shore}' fill='{colours.land}' stroke='{colours.shore}'/>"
}

// A stroke with round corners covers just the places that are within half its width of the shape.
fn margin(view: Frame, hazard: Hazard) -> Html? {
  width = view.scaled(hazard.margin)
  edge = try outline(view, hazard.shape, width)
  if hazard.shape.corners is [rock] {
    spot = view.place(rock)
    return "<circle cx='{number(spot.x)}' cy='{number(spot.y)}' r='{number(width)}' fill='{colours.margin}'/>"
  }

  "<path d='{edge}' fill='{colours.margin}' stroke='{colours.margin}' stroke-width='{number(2.0 * width)}'/>"
}

fn reef_edge(view: Frame, hazard: Hazard) -> Text? {
  if hazard.shape.corners.size == 1 { none } else { outline(view, hazard.shape, 0.0) }
}

fn reef(edge: Str) -> Html { "<path d='{edge}' fill='{colours.reef}'/>" }

fn reef_outline(edge: Str) -> Html {
  "<path d='{edge}' fill='none' stroke='{colours.danger}' stroke-width='1.5' stroke-dasharray='1 3'/>"
}

// It's none for a reef, or for a rock that's beyond the sketch.
fn rock_spot(view: Frame, hazard: Hazard) -> Spot? {
  [rock] = hazard.shape.corners else return none
  spot = view.place(rock)
  if spot.is_inside(0.0) { spot } else { none }
}

// These are painted last, so that nothing can hide one. A pale edge sets each off from whatever
// dark thing is beneath it.
fn crosses(rocks: [Spot]) -> List<Html> {
  arms = rocks.map(rock => path([rock]) + "m-4 0l8 0m-4 -4l0 8")
  edges: List<Html> =
    arms.map(one => "<path d='{one}' fill='none' stroke='{colours.margin}' stroke-width='3'/>")
  edges
    + arms.map(one => "<path d='{one}' fill='none' stroke='{colours.danger}' stroke-width='1.5'/>")
}

fn sight_line(eye: Spot, mark: Spot) -> Html {
  line = path([eye, frame.toward(eye, mark, badge_inset)])
  "<path d='{line}' fill='none' stroke='{colours.mark}' stroke-width='1.2' stroke-dasharray='5 4'/>"
}

// A catamaran at the start, and a ring at the turn.
fn track(start: Spot, end: Spot) -> Html {
  boat = path([start]) + "m-4 -7l0 14m8 0l0 -14m0 7l-8 0m0 3l8 0"
  """
    <path d="{path([start, end])}{boat}" fill="none" stroke="{colours.ink}" stroke-width="2.5"/>
    <circle cx="{number(end.x)}" cy="{number(end.y)}" r="4.5" fill="{colours.paper}" stroke="{colours.ink}" stroke-width="2"/>
    """
}

// The spots beside, below and above a hazard. The side away from the track is best, so it's first.
fn sides_of(hazard: Spot, track_x: F64, across: F64, down: F64) -> List<Spot> {
  away = if hazard.x < track_x { -across } else { across }
  [(away, 0.0), (0.0, down), (0.0, -down), (-away, 0.0)].map(((x, y)) => hazard + Spot { x, y })
}

// Where a hazard's number goes, so that the hazard itself still shows. The best side is also used
// when every side is taken.
fn beside(hazard: Spot, track_x: F64, taken: [Bounds]) -> Spot {
  spots = sides_of(hazard, track_x, 15.0, 19.0)
  spots.first_where(spot => is_free(badge_room(spot), taken)) else spots[0]
}

fn is_free(room: Bounds, taken: [Bounds]) -> Bool { not taken.any(other => other.overlaps(room)) }

table Badge | edge: Str      | fill: Str     | ink: Str {
  mark      | colours.mark   | colours.mark  | colours.paper
  hazard    | colours.danger | colours.paper | colours.danger
}

fn badge_room(spot: Spot) -> Bounds { box(spot, badge_radius, badge_radius) }

fn cross_room(spot: Spot) -> Bounds { box(spot, cross_radius, cross_radius) }

// Pointers are kept apart from badges, so that they can be drawn beneath them all.
type Labels {
  track: Bounds,
  crosses: List<Bounds>,
  clear_spots: List<Spot>,  // These are the spare spots that are well clear of every cross.
  rooms: List<Bounds> = [],
  pointers: List<Html> = [],
  badges: List<Html> = [],
}

fn Labels.new(track: Bounds, rocks: [Spot]) -> Labels {
  rooms = rocks.map(cross_room)
  wide = badge_radius + leader_gap
  clear_spots = spare_spots.filter(spot => is_free(box(spot, wide, wide), rooms))
  Labels { track, crosses: rooms, clear_spots }
}

fn Labels.taken(self) -> List<Bounds> { @rooms + [@track] }

// The usual spot, unless a cross or another badge is in the way. With no room between the crosses,
// it goes beneath one. It's none only if the sketch is full of badges.
fn Labels.spot_near(self, usual: Spot) -> Spot? {
  is_vacant = is_free(badge_room(usual), @rooms)
  if is_vacant and is_free(badge_room(usual), @crosses) { return usual }
  if @nearest_free(@clear_spots, usual) is some(spot) { return spot }
  if is_vacant { usual } else { @nearest_free(spare_spots, usual) }
}

fn Labels.nearest_free(self, spots: [Spot], usual: Spot) -> Spot? {
  taken = @taken()
  spots.filter(spot => is_free(badge_room(spot), taken)).min_by(spot => (spot - usual).length())
}

// A badge goes at its target. If that's beyond the sketch, it stops at the edge, and points on
// toward it. If it has to make way, a line joins it to its subject.
fn Labels.add(edit self, label: Str, kind: Badge, from: Spot, subject: Spot, target: Spot) {
  usual = frame.toward(from, target, badge_inset)
  spot = @spot_near(usual) else return
  @rooms.push(badge_room(spot))
  @badges.push(badge(label, kind, spot))
  if spot != usual {
    tip = if subject.is_inside(0.0) { subject } else { frame.toward(from, subject, badge_inset) }
    leader = path([tip, spot])
    @pointers.push("<path d='{leader}' fill='none' stroke='{kind.edge}'/>")
  }

  if not target.is_inside(badge_inset) {
    step = (target - from) / (target - from).length()
    @pointers.push("<path d='{arrowhead(spot + step * 18.0, step)}' fill='{kind.edge}'/>")
  }
}

fn badge(label: Str, kind: Badge, spot: Spot) -> Html {
  """
    <circle cx="{number(spot.x)}" cy="{number(spot.y)}" r="{number(badge_radius)}" fill="{kind.fill}" stroke="{kind.edge}"/>
    <text x="{number(spot.x)}" y="{number(spot.y + 4.0)}" font-weight="bold" fill="{kind.ink}">{label}</text>
    """
}

fn half_width_of(name: Str) -> F64 { 3.2 * F64(name.char_count()) }

// The room that a name would take at each spot where it's free, moved across to fit on the sketch.
fn name_rooms(name: Str, spots: [Spot], taken: [Bounds]) -> List<Bounds> {
  half_width = half_width_of(name)
  if 2.0 * half_width > frame.side { return [] }

  spots
    .map(spot => Spot { x: spot.x.clamp(half_width, frame.side - half_width), y: spot.y })
    .filter(spot => spot.is_inside(6.0))
    .map(spot => box(spot, half_width, 6.0))
    .filter(room => is_free(room, taken))
}

fn write_name(name: Str, ink: Str, room: Bounds, edit taken: List<Bounds>) -> Html {
  taken.push(room)
  spot = room.centre()
  "<text x='{number(spot.x)}' y='{number(spot.y + 4.0)}' font-style='italic' fill='{ink}'>{name}</text>"
}

// Tries the side away from the track first, as a number does. It's left out if no side is free.
fn hazard_name(
  name: Str,
  hazard: Spot,
  track_x: F64,
  rocks: [Bounds],
  edit taken: List<Bounds>,
) -> Html? {
  if not hazard.is_inside(0.0) { return none }

  spots = sides_of(hazard, track_x, half_width_of(name) + 8.0, 13.0)
  room = try name_rooms(name, spots, taken)
    .first_where(one => is_free(one, rocks) and not one.overlaps(cross_room(hazard)))
  write_name(name, colours.danger, room, edit taken)
}

// Tries a few heights near the middle of what shows of the island, and is left out if none is free.
// It goes beneath a cross only if no height is clear of them.
fn island_name(view: Frame, island: Island, rocks: [Bounds], edit taken: List<Bounds>) -> Html? {
  showing =
    island.outline.corners.map(corner => view.place(corner)).filter(spot => spot.is_inside(0.0))
  if showing.is_empty() { return none }

  middle = Bounds.around(showing).centre()
  spots = [0.0, 10.0, -10.0, 20.0, -20.0].map(drop => Spot { x: middle.x, y: middle.y + drop })
  free = name_rooms(island.name, spots, taken)
  room = try (free.first_where(one => is_free(one, rocks)) else free.first())
  write_name(island.name, colours.island_name, room, edit taken)
}
