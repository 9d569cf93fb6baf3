// Places a sketch's letters, numbers and names. Each keeps clear of the ones before it, so the
// labels that matter most should be added first.
import markup
import ./colours
import ./frame { Bounds, Spot }
import ./svg { arrowhead, number, path }

// A badge is the disc that a mark's letter or a hazard's number is written on.
const badge_radius = 9.0

// A cross reaches this far from its rock, with its pale edge.
const cross_radius = 5.5

// A badge that has moved keeps this much further from any cross, so that its line shows.
const leader_gap = 5.0

// A badge for something that's beyond the sketch sits this far inside its edge.
pub const badge_inset = 20.0

// Where a badge may go if its usual spot is taken: a grid of 27 by 27, within that inset.
const spare_spots: List<Spot> = List.filled_by(27 * 27, at => Spot {
  x: badge_inset + 10.0 * F64(at % 27),
  y: badge_inset + 10.0 * F64(at / 27),
})

table Badge | edge: Str      | fill: Str     | ink: Str {
  mark      | colours.mark   | colours.mark  | colours.paper
  hazard    | colours.danger | colours.paper | colours.danger
}

// A room is the box that something takes up on the sketch.
pub type Labels {
  turn: Spot,
  middle: Spot,  // This is half way along the track.
  track_room: Bounds,
  cross_rooms: List<Bounds>,
  label_rooms: List<Bounds> = [],
  clear_spots: List<Spot>,  // These are the spare spots that are well clear of every cross.
  // These are kept apart, so that they can be drawn beneath every label.
  pointers: List<Html> = [],
  written: List<Html> = [],
}

// The track runs up the sketch, from `start` to `turn`.
pub fn Labels.new(start: Spot, turn: Spot, rocks: [Spot]) -> Labels {
  middle = (start + turn) / 2.0
  cross_rooms = rocks.map(cross_room)
  wide = badge_radius + leader_gap
  Labels {
    turn,
    middle,
    track_room: Bounds.box(middle, 6.0, (start.y - turn.y) / 2.0 + 10.0),
    cross_rooms,
    clear_spots: spare_spots.filter(spot => is_clear(Bounds.box(spot, wide, wide), cross_rooms)),
  }
}

// A letter goes on its mark.
pub fn Labels.add_letter(edit self, letter: Str, mark: Spot) {
  @add_badge(letter, :mark, from: @turn, subject: mark, target: mark)
}

// A number goes beside its hazard, so that the hazard itself still shows.
pub fn Labels.add_number(edit self, digits: Str, hazard: Spot) {
  @add_badge(digits, :hazard, from: @middle, subject: hazard, target: @beside(hazard))
}

// Tries the side away from the track first, as a number does. It's left out if no side is free.
pub fn Labels.add_hazard_name(edit self, name: Str, hazard: Spot) {
  if not hazard.is_inside(0.0) { return }

  free = @name_rooms(name, @sides_of(hazard, half_width_of(name) + 8.0, 13.0))
  room = free.first_where(one => @spares_crosses(one) and not one.overlaps(cross_room(hazard)))
    else return
  @add_name(name, colours.danger, room)
}

// Tries a few heights near the middle of what shows of the island, and is left out if none is free.
// It goes beneath a cross only if no height is clear of them.
pub fn Labels.add_island_name(edit self, name: Str, corners: [Spot]) {
  showing = corners.filter(spot => spot.is_inside(0.0))
  if showing.is_empty() { return }

  centre = Bounds.around(showing).centre()
  spots = [0.0, 10.0, -10.0, 20.0, -20.0].map(drop => Spot { x: centre.x, y: centre.y + drop })
  free = @name_rooms(name, spots)
  room = free.first_where(one => @spares_crosses(one)) else free.first() else return
  @add_name(name, colours.island_name, room)
}

// These are in the order to paint them.
pub fn Labels.layers(self) -> List<Html> { @pointers + @written }

fn is_clear(room: Bounds, others: [Bounds]) -> Bool {
  not others.any(other => other.overlaps(room))
}

// Whether it's clear of the track and of every label so far.
fn Labels.is_free(self, room: Bounds) -> Bool {
  is_clear(room, @label_rooms) and not @track_room.overlaps(room)
}

fn Labels.spares_crosses(self, room: Bounds) -> Bool { is_clear(room, @cross_rooms) }

fn Labels.write(edit self, take label: Html, room: Bounds) {
  @label_rooms.push(room)
  @written.push(label)
}

fn badge_room(spot: Spot) -> Bounds { Bounds.box(spot, badge_radius, badge_radius) }
fn cross_room(spot: Spot) -> Bounds { Bounds.box(spot, cross_radius, cross_radius) }

// The spots beside, below and above a hazard. The side away from the track is best, so it's first.
fn Labels.sides_of(self, hazard: Spot, across: F64, down: F64) -> List<Spot> {
  away = if hazard.x < @turn.x { -across } else { across }
  [(away, 0.0), (0.0, down), (0.0, -down), (-away, 0.0)].map(((x, y)) => hazard + Spot { x, y })
}

// The best side that's free for a number, or the best of all if every side is taken.
fn Labels.beside(self, hazard: Spot) -> Spot {
  spots = @sides_of(hazard, 15.0, 19.0)
  spots.first_where(spot => @is_free(badge_room(spot))) else spots[0]
}

// A badge goes at its target. If that's beyond the sketch, it stops at the edge, and points on
// toward it. If it has to make way, a line joins it to its subject.
fn Labels.add_badge(edit self, label: Str, kind: Badge, from: Spot, subject: Spot, target: Spot) {
  usual = frame.toward(from, target, badge_inset)
  spot = @spot_near(usual) else return
  @write(badge(label, kind, spot), badge_room(spot))
  if spot != usual {
    tip = if subject.is_inside(0.0) { subject } else { frame.toward(from, subject, badge_inset) }
    leader = path([tip, spot])
    @pointers.push("<path d='{leader}' fill='none' stroke='{kind.edge}'/>")
  }

  if not target.is_inside(badge_inset) {
    step = (target - from) / (target - from).length()
    @pointers.push("<path d='{arrowhead(spot + step * 18.0, step)}' fill='{kind.edge}'/>")
  }
}

// The usual spot, even on the track, unless a cross or another badge is in the way. With no room
// between the crosses, it goes beneath one. It's none only if the sketch is full of badges.
fn Labels.spot_near(self, usual: Spot) -> Spot? {
  is_vacant = is_clear(badge_room(usual), @label_rooms)
  if is_vacant and @spares_crosses(badge_room(usual)) { return usual }
  if @nearest_free(@clear_spots, usual) is some(spot) { return spot }
  if is_vacant { usual } else { @nearest_free(spare_spots, usual) }
}

fn Labels.nearest_free(self, spots: [Spot], usual: Spot) -> Spot? {
  spots.filter(spot => @is_free(badge_room(spot))).min_by(spot => (spot - usual).length())
}

fn badge(label: Str, kind: Badge, spot: Spot) -> Html {
  """
    <circle cx="{number(spot.x)}" cy="{number(spot.y)}" r="{number(badge_radius)}" fill="{kind.fill}" stroke="{kind.edge}"/>
    <text x="{number(spot.x)}" y="{number(spot.y + 4.0)}" font-weight="bold" fill="{kind.ink}">{label}</text>
    """
}

fn half_width_of(name: Str) -> F64 { 3.2 * F64(name.char_count()) }

// The room that a name would take at each spot where it's free, moved across to fit on the sketch.
fn Labels.name_rooms(self, name: Str, spots: [Spot]) -> List<Bounds> {
  half_width = half_width_of(name)
  if 2.0 * half_width > frame.side { return [] }

  spots
    .map(spot => Spot { x: spot.x.clamp(half_width, frame.side - half_width), y: spot.y })
    .filter(spot => spot.is_inside(6.0))
    .map(spot => Bounds.box(spot, half_width, 6.0))
    .filter(room => @is_free(room))
}

fn Labels.add_name(edit self, name: Str, ink: Str, room: Bounds) {
  spot = room.centre()
  @write(
    "<text x='{number(spot.x)}' y='{number(spot.y + 4.0)}' font-style='italic' fill='{ink}'>{name}</text>",
    room,
  )
}
