// Reads a plan from text. README.md describes the format. Anything that isn't understood is
// refused, since a skipped line could be a reef.
part plan_entries

import ./chart
import ./compass { Angle, Compass, Deviation, WholeDegrees }
import ./geometry { Point, Shape }
import ./notation
import ./plan { Hazard, Island, Landmark, Plan, Waypoint, default_overlook }
import ./sailing { Current, Speed }

pub data Mistake { line: Int?, message: Text }

// The plan so far. Its currents are kept with their lines, to be checked once all of it is read.
type Draft { plan: Plan, currents: List<StatedCurrent> = [] }

// `waypoint` is the index of the one that a `leg current` is under, and is none for the plan's own.
type StatedCurrent { line: Line, current: Current, waypoint: Size? }

pub fn read(text: Str) -> Plan {
  var draft = Draft { plan: Plan { compass: Compass { variation: 0 }, waypoints: [] } }
  var seen = Set<Kind>()
  all = entries(text)
  for entry in all {
    if not seen.add(entry.kind) and not entry.kind.may_repeat { fail entry.head.repeated() }
    draft.add(entry) catch notation.UnmarkedSeconds(_) { fail entry.head.unmarked_seconds() }
  }

  draft.check_currents()
  draft.add_preferences(all)
  if not seen.has(:variation) {
    fail Mistake { line: none, message: "the plan needs a line such as 'variation 15W'" }
  }

  if draft.plan.waypoints.size < 2 {
    fail Mistake { line: none, message: "the plan needs at least two waypoints" }
  }

  take draft.plan
}

fn Draft.add(edit self, entry: Entry) {
  head = entry.head
  match entry.kind {
    :title => @plan.title = head.value
    :variation => @plan.compass.variation = head.variation()
    :deviation => @add_deviation(head)
    :visibility => @plan.visibility = head.distance()
    :speed => @plan.speed = head.speed()
    :current => @plan.current = @record_current(head, waypoint: none)
    :waypoint => @add_waypoint(entry)
    :island => @plan.islands.push(entry.island())
    :landmark => @plan.landmarks.push(entry.landmark())
    :hazard => @plan.hazards.push(entry.hazard())
  }
}

fn Draft.add_deviation(edit self, line: Line) {
  row = line.deviation()
  if @plan.compass.deviations.any(other => other.heading == row.heading) {
    fail line.mistake("that heading already has a deviation")
  }

  @plan.compass.deviations.push(row)
}

fn Draft.add_waypoint(edit self, entry: Entry) {
  (name, point) = (entry.head.value, entry.only_point())
  if @plan.waypoints.last()?.point == point {
    fail entry.head.mistake("{name} is in the same place as the waypoint before it")
  }

  index = @plan.waypoints.size
  leg_current = entry.detail(:leg_current).map(line => @record_current(line, waypoint: index))
  @plan.waypoints.push(Waypoint { name, point, leg_current, notes: entry.notes() })
}

// Reads the line's current, and keeps it for `check_currents`.
fn Draft.record_current(edit self, line: Line, waypoint: Size?) -> Current {
  current = line.current()
  @currents.push(StatedCurrent { line, current, waypoint })
  current
}

// This waits for the whole plan, since the speed may come after a current.
fn Draft.check_currents(self) {
  for stated in @currents {
    line = stated.line
    if stated.waypoint is some(index) and index + 1 == @plan.waypoints.size {
      fail line.mistake("there's no leg after the last waypoint")
    }

    speed =
      @plan.speed else fail line.mistake("a current needs a line such as 'speed 6kn' in the plan")
    if not stated.current.can_be_stemmed_at(speed) {
      fail line.mistake("a current can't be over three quarters of your speed")
    }
  }
}

// This waits too, since a landmark may come after the waypoint that prefers it.
fn Draft.add_preferences(edit self, all: [Entry]) {
  for at, entry in all.filter(one => one.kind is :waypoint) {
    line = entry.detail(:prefer) else continue
    @plan.waypoints[at].preferred = line.landmark_among(@plan.landmarks)
  }
}

fn Entry.island(self) -> Island {
  name = @head.value
  if @points.size < 3 {
    fail @head.mistake("{name} needs at least three positions below it")
  }

  Island { name, outline: Shape { corners: @points } }
}

fn Entry.landmark(self) -> Landmark {
  overlooks = @distance(:overlooks) else default_overlook
  point = @only_point()
  Landmark { name: @head.value, point, overlooks, range: @distance(:range), notes: @notes() }
}

fn Entry.hazard(self) -> Hazard {
  name = @head.value
  if @points.is_empty() { fail @head.mistake("{name} needs a position below it") }
  margin = @distance(:margin) else fail @head.mistake("{name} needs a line such as 'margin 150m'")
  Hazard { name, shape: Shape { corners: @points }, margin, notes: @notes() }
}

fn Entry.distance(self, detail: Detail) -> F64? { (try @detail(detail)).distance() }

fn Line.distance(self) -> F64 {
  notation.read_distance(@value) else fail @mistake("expected a distance such as 150m or 0.2nm")
}

fn Line.variation(self) -> Angle {
  notation.read_correction(@value) else fail @mistake("expected a variation such as 15W")
}

fn Line.deviation(self) -> Deviation {
  read_deviation(@value)
    else fail @mistake("expected a compass heading and its deviation, such as 090 2E")
}

fn Line.speed(self) -> Speed {
  read_speed(@value) else fail @mistake("expected a speed from 1 to 30 kn, such as 6kn or 5.5kn")
}

fn Line.current(self) -> Current {
  read_current(@value)
    else fail @mistake("expected where the current goes and its rate, such as 270 1.5kn")
}

fn Line.landmark_among(self, landmarks: [Landmark]) -> Size {
  if @value.is_empty() { fail @unfinished() }
  if landmarks.count(landmark => landmark.name == @value) > 1 {
    fail @mistake("more than one landmark is named '{@value}'")
  }

  landmarks.find_where(landmark => landmark.name == @value)
    else fail @mistake("no landmark is named '{@value}'")
}

fn read_deviation(text: Str) -> Deviation? {
  (digits, error) = text.cut(' ')
  heading = try digits.trim_suffix("°").to_int()
  if not 0 <= heading <= 360 { return none }

  // Many deviation cards write north as 360.
  Deviation { heading: heading % 360, error: try notation.read_correction(try error) }
}

fn read_speed(text: Str) -> Speed? { Speed.of(try notation.read_knots(text)) }

fn read_current(text: Str) -> Current? {
  (digits, rate) = text.cut(' ')
  toward = try digits.trim_suffix("°").parse_digits(10)
  if toward > 360 { return none }

  Current { toward: WholeDegrees(toward % 360), rate: try notation.read_knots(try rate) }
}
