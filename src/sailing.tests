import ./scenery { at }

type Metres = Int where -20_000 <= it <= 20_000
type Share = Int where 0 <= it <= 75

fn velocity(degrees: F64, tenths: Int) -> (F64, F64) {
  (to_knots(tenths) * degrees.to_radians().sin(), to_knots(tenths) * degrees.to_radians().cos())
}

test "the heading and the current together take the boat to the waypoint, on time" (
  end: (Metres, Metres),
  speed: Speed,
  toward: WholeDegrees,
  percent: Share,
) {
  if end == (0, 0) { return }  // A leg with no length is refused.

  leg = Segment { from: at(0, 0), to: at(end.0, end.1) }
  rate = speed * percent / 100
  made = run(leg, speed, Current { toward, rate })
  (boat, water) = (velocity(F64(made.heading) / 100.0, speed), velocity(F64(toward), rate))
  (east, north) = (boat.0 + water.0, boat.1 + water.1)

  // The heading is rounded to a hundredth of a degree, which is 1 part in 5,700.
  slack = to_knots(speed) / 5_700.0
  needed = chart.metres(leg) / 1852.0 / (made.minutes / 60.0)
  length = F64(end.0).hypot(F64(end.1))
  expect (east - needed * F64(end.0) / length).hypot(north - needed * F64(end.1) / length) < slack
  expect (made.ground_knots - needed).abs() < 1e-9

  // Slack water leaves the boat short of the waypoint by all that the current would have carried
  // it.
  place = made.slack_end else panic("it's on the chart")
  units = 9.0 * length / needed
  missed =
    (F64(leg.to.x - place.x) - water.0 * units).hypot(F64(leg.to.y - place.y) - water.1 * units)
  expect missed < 2.0 + length * 0.001
}

test "a current that's dead ahead or astern leaves the heading alone" {
  (end, track) = each((at(0, 900), 0), (at(900, 0), 90), (at(0, -900), 180), (at(-900, 0), 270))
  (turn, ground_knots) = each((0, 7.0), (180, 1.0))
  current = Current { toward: (track + turn) % 360, rate: 30 }
  made = run(Segment { from: at(0, 0), to: end }, 40, current)
  expect made.heading == track * 100 and made.ground_knots == ground_knots
}
