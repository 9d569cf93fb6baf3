// Directions, and the corrections between true north and what the skipper's compasses read. Angles
// are kept in hundredths of a degree, and are only rounded to whole degrees for a card.

pub const degree = 100
pub const half_turn = 180 * degree
pub const full_turn = 360 * degree

// Clockwise from north.
pub type Direction = Int where 0 <= it < full_turn

// Clockwise, or east, is positive.
pub type Angle = Int where -half_turn <= it <= half_turn

// A heading or a bearing, as a card shows it.
pub type WholeDegrees = Int where 0 <= it <= 359

// It's rounded down, so that rounding it again to a degree adds no error.
pub fn direction_of(degrees: F64) -> Direction {
  hundredths = (degrees * F64(degree)).floor().to_int() else panic("an angle is finite")
  hundredths.floor_mod(full_turn)
}

pub fn nearest_degree(direction: Direction) -> WholeDegrees {
  claim never panics
  claim turn(direction, result * degree).abs() <= 50

  (direction + degree / 2) / degree % 360
}

// The shorter way round from one direction to another.
pub fn turn(from: Direction, to: Direction) -> Angle {
  claim (from + result).floor_mod(full_turn) == to

  (to - from + half_turn).floor_mod(full_turn) - half_turn
}

// The smaller angle between two lines. Opposite directions lie on one line, so theirs is 0.
pub fn crossing_angle(a: Direction, b: Direction) -> Int {
  apart = (a - b).abs() % half_turn
  min(apart, half_turn - apart)
}

// A row of the deviation card: the steering compass's error while it reads `heading`.
pub data Deviation { heading: WholeDegrees, error: Angle }

pub data Compass { variation: Angle, deviations: List<Deviation> = [] }

// What a compass with no deviation reads.
pub fn Compass.magnetic(self, direction: Direction) -> WholeDegrees {
  claim (result * 100 + @variation - direction + 50).floor_mod(36_000) <= 100

  nearest_degree((direction - @variation).floor_mod(full_turn))
}

// Sight lines that cross well still do when their bearings are rounded for a card.
pub proof fn rounding_keeps_a_crossing(hand: Compass, a: Direction, b: Direction) {
  require crossing_angle(a, b) >= 3_000
  claim crossing_angle(hand.magnetic(a) * 100, hand.magnetic(b) * 100) >= 3_000
}

spec fn clockwise(from: Int, to: Int) -> Int { (to - from).floor_mod(360) }

// Every other row is further from the heading, each way round.
spec fn Compass.brackets(self, before: Deviation, heading: Int, after: Deviation) -> Bool {
  every row in @deviations {
    (row == before or clockwise(row.heading, heading) > clockwise(before.heading, heading))
      and (row == after or clockwise(heading, row.heading) > clockwise(heading, after.heading))
  }
}

// The error is the mean of the rows', each weighted by its nearness, to a hundredth of a degree.
spec fn is_interpolated(error: Int, before: Deviation, heading: Int, after: Deviation) -> Bool {
  (past, short) = (clockwise(before.heading, heading), clockwise(heading, after.heading))
  if past == 0 { return error == before.error }
  (error * (past + short) - before.error * short - after.error * past).abs() < past + short
}

// Interpolates between the rows on either side, round through north if need be.
fn Compass.deviation(self, heading: WholeDegrees) -> Int {
  claim if @deviations.is_empty() { result == 0 }
  claim every before in @deviations {
    every after in @deviations {
      if @brackets(before, heading, after) { is_interpolated(result, before, heading, after) }
    }
  }

  before = @deviations.min_by(row => (heading - row.heading).floor_mod(360)) else return 0
  after = @deviations.min_by(row => (row.heading - heading).floor_mod(360))
    else panic("a card with a row before the heading has one after it")
  span = (after.heading - before.heading).floor_mod(360)
  if span == 0 { return before.error }

  before.error + (after.error - before.error) * (heading - before.heading).floor_mod(360) / span
}

// How far the bow points from a true course while the steering compass reads `heading`.
pub fn Compass.off_course(self, heading: WholeDegrees, course: Direction) -> Int {
  spec error = heading * 100 + @deviation(heading) + @variation - course
  claim result == min(error.floor_mod(36_000), (-error).floor_mod(36_000))

  bow = (heading * degree + @deviation(heading) + @variation).floor_mod(full_turn)
  turn(bow, course).abs()
}

// Deviation depends on the very heading that we're looking for, so this tries them all.
pub fn Compass.heading_to_steer(self, course: Direction) -> WholeDegrees {
  claim every other in 0..360 { @off_course(result, course) <= @off_course(other, course) }

  var best = @magnetic(course)  // So on a tie, the card's compass and magnetic headings agree.
  for heading in 0..360 {
    if @off_course(heading, course) < @off_course(best, course) { best = heading }
  }

  best
}
