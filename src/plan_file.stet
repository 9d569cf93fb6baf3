// Reads a plan from text. README.md describes the format. Anything that isn't understood is
// refused, since a skipped line could be a reef.
part plan_entries

import ./chart
import ./compass { Compass, Deviation, WholeDegrees }
import ./geometry { Point, Shape }
import ./notation
import ./plan { Hazard, Island, Landmark, Plan, Waypoint, default_overlook }
import ./sailing { Current, Speed }

pub data Mistake { line: Int?, message: Text }

pub fn read(text: Str) -> Plan {
  var result = Plan { compass: Compass { variation: 0 }, waypoints: [] }
  var seen = Set<Kind>()
  all = entries(text)
  for entry in all {
    if not seen.add(entry.kind) and not entry.kind.may_repeat { fail entry.head.repeated() }
    add_entry(edit result, entry) catch notation.UnmarkedSeconds(_) {
      fail entry.head.unmarked_seconds()
    }
  }

  check_currents(all, result.speed)
  add_preferences(edit result, all)
  if not seen.has(:variation) {
    fail Mistake { line: none, message: "the plan needs a line such as 'variation 15W'" }
  }

  if result.waypoints.size < 2 {
    fail Mistake { line: none, message: "the plan needs at least two waypoints" }
  }

  result
}

fn add_entry(edit plan: Plan, entry: Entry) {
  head = entry.head
  name = head.value
  match entry.kind {
    :title => plan.title = name
    :visibility => plan.visibility = head.distance()
    :speed => plan.speed = read_speed(head.value)
      else fail head.mistake("expected a speed from 1 to 30 kn, such as 6kn or 5.5kn")
    :current => plan.current = head.current()
    :variation => plan.compass.variation = notation.read_correction(head.value)
      else fail head.mistake("expected a variation such as 15W")
    :deviation => {
      row = read_deviation(head.value)
        else fail head.mistake("expected a compass heading and its deviation, such as 090 2E")
      if plan.compass.deviations.any(other => other.heading == row.heading) {
        fail head.mistake("that heading already has a deviation")
      }

      plan.compass.deviations.push(row)
    }
    :waypoint => {
      point = entry.only_point()
      if plan.waypoints.last()?.point == point {
        fail head.mistake("{name} is in the same place as the waypoint before it")
      }

      leg_current = entry.detail(:leg_current).map(line => line.current())
      plan.waypoints.push(Waypoint { name, point, leg_current, notes: entry.notes() })
    }
    :island => {
      if entry.points.size < 3 {
        fail head.mistake("{name} needs at least three positions below it")
      }

      plan.islands.push(Island { name, outline: Shape { corners: entry.points } })
    }
    :landmark => {
      overlooks = entry.distance(:overlooks) else default_overlook
      plan.landmarks.push(Landmark {
        name,
        point: entry.only_point(),
        overlooks,
        range: entry.distance(:range),
        notes: entry.notes(),
      })
    }
    :hazard => {
      if entry.points.is_empty() { fail head.mistake("{name} needs a position below it") }
      margin =
        entry.distance(:margin) else fail head.mistake("{name} needs a line such as 'margin 150m'")
      plan.hazards.push(Hazard {
        name,
        shape: Shape { corners: entry.points },
        margin,
        notes: entry.notes(),
      })
    }
  }
}

// This waits for the whole plan, since the speed may come after a current.
fn check_currents(all: [Entry], given: Speed?) {
  last_waypoint = all.find_last_where(entry => entry.kind is :waypoint)
  for at, entry in all {
    found = if entry.kind is :current { entry.head } else { entry.detail(:leg_current) }
    line = found else continue
    if at == last_waypoint { fail line.mistake("there's no leg after the last waypoint") }

    speed = given else fail line.mistake("a current needs a line such as 'speed 6kn' in the plan")
    if not line.current().can_be_stemmed_at(speed) {
      fail line.mistake("a current can't be over three quarters of your speed")
    }
  }
}

// This waits too, since a landmark may come after the waypoint that prefers it.
fn add_preferences(edit plan: Plan, all: [Entry]) {
  for at, entry in all.filter(one => one.kind is :waypoint) {
    line = entry.detail(:prefer) else continue
    plan.waypoints[at].preferred = line.landmark_among(plan.landmarks)
  }
}

fn read_deviation(text: Str) -> Deviation? {
  (digits, error) = text.cut(' ')
  heading = try digits.trim_suffix("°").to_int()
  if not 0 <= heading <= 360 { return none }

  // Many deviation cards write north as 360.
  Deviation { heading: heading % 360, error: try notation.read_correction(try error) }
}

fn read_speed(text: Str) -> Speed? { Speed.of(try notation.read_knots(text)) }

fn read_current(text: Str) -> Current? {
  (digits, rate) = text.cut(' ')
  toward = try digits.trim_suffix("°").parse_digits(10)
  if toward > 360 { return none }

  Current { toward: WholeDegrees(toward % 360), rate: try notation.read_knots(try rate) }
}

fn Entry.distance(self, detail: Detail) -> F64? { (try @detail(detail)).distance() }

fn Line.distance(self) -> F64 {
  notation.read_distance(@value) else fail @mistake("expected a distance such as 150m or 0.2nm")
}

fn Line.current(self) -> Current {
  read_current(@value)
    else fail @mistake("expected where the current goes and its rate, such as 270 1.5kn")
}

fn Line.landmark_among(self, landmarks: [Landmark]) -> Size {
  if @value.is_empty() { fail @unfinished() }
  if landmarks.count(landmark => landmark.name == @value) > 1 {
    fail @mistake("more than one landmark is named '{@value}'")
  }

  landmarks.find_where(landmark => landmark.name == @value)
    else fail @mistake("no landmark is named '{@value}'")
}
