test "a direction just short of north is 0, and never 360" {
  expect nearest_degree(35_949) == 359
  expect nearest_degree(35_950) == 0
  expect Compass { variation: -1500 }.magnetic(34_470) == 0
  expect Compass { variation: -1500 }.heading_to_steer(34_470) == 0
}

test "westerly errors are added, and easterly ones subtracted" {
  expect Compass { variation: -1500 }.magnetic(9000) == 105
  expect Compass { variation: 1500 }.magnetic(1000) == 355

  swung = Compass { variation: -1500, deviations: [Deviation { heading: 0, error: 300 }] }
  expect swung.heading_to_steer(9000) == 102
  expect swung.magnetic(9000) == 105
}

test "deviation is interpolated through north, from rows in any order" {
  rows = [(330, -600), (180, 0), (30, 600)]
  swung = Compass {
    variation: 0,
    deviations: rows.map(((heading, error)) => Deviation { heading, error }),
  }

  expect [330, 345, 0, 15, 30, 105].map(heading => swung.deviation(heading))
    == [-600, -300, 0, 300, 600, 300]

  // The card is read by compass heading: 020°C has 4°E, which makes 024°M.
  expect swung.heading_to_steer(2400) == 20
}

test "with no deviation, the heading is within half a degree" (
  variation: Angle,
  course: Direction,
) {
  heading = Compass { variation }.heading_to_steer(course)
  expect (heading * 100 + variation - course + 50).floor_mod(36_000) <= 100
}

test "lines cross at the angle that trigonometry gives" (a: Direction, b: Direction) {
  expected = (F64(a - b) / 100.0).to_radians().sin().abs().asin().to_degrees() * 100.0
  expect (F64(crossing_angle(a, b)) - expected).abs() < 0.01
}

test "with no deviation, a half degree rounds the same way on both compasses" {
  expect Compass { variation: 0 }.magnetic(1250) == 13
  expect Compass { variation: 0 }.heading_to_steer(1250) == 13
}
