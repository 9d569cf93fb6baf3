import ./scenery { at }

test "any leg fits, points up and is long enough to see" (leg: Segment, points: List<Point>) {
  if leg.from == leg.to { return }  // A plan with such a leg is refused.

  view = Frame(leg, points)
  (start, end) = (view.place(leg.from), view.place(leg.to))
  expect start.is_inside(35.9) and end.is_inside(35.9)
  expect (start.x - end.x).abs() < 1e-6 and start.y - end.y > 45.0
}

test "on an eastward leg, north is to port" {
  view = Frame(Segment { from: at(0, 0), to: at(1000, 0) }, [at(1000, 1000)])
  expect view.place(at(0, 0)) == Spot { x: 264.0, y: 264.0 }
  expect view.place(at(1000, 1000)) == Spot { x: 36.0, y: 36.0 }
  expect view.north() == Spot { x: -1.0, y: 0.0 }
  expect view.scaled(501.0).round() == 114.0
}

test "the way to a far spot stops at the edge, and keeps its direction" {
  from = Spot { x: 150.0, y: 150.0 }
  expect toward(from, Spot { x: 550.0, y: -50.0 }, 50.0) == Spot { x: 250.0, y: 100.0 }
  expect toward(from, Spot { x: 60.0, y: 70.0 }, 50.0) == Spot { x: 60.0, y: 70.0 }
}
