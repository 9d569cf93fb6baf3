test "a hazard's number steps aside for a mark's letter" {
  danger = Spot { x: 200.0, y: 100.0 }
  usual = Spot { x: 215.0, y: 100.0 }
  var placed = Labels(Spot { x: 150.0, y: 264.0 }, Spot { x: 150.0, y: 36.0 }, [])
  expect placed.beside(danger) == usual

  placed.add_letter("A", usual)
  expect placed.beside(danger) == Spot { x: 200.0, y: 119.0 }
}
