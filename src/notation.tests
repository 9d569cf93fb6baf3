test "a position may be written in any usual way" {
  text = each(
    "12 37.5N 61 22.5W",
    "12°37.5'N, 061°22.5'W",
    "12° 37′ 30\u{2033} n 61° 22′ 30\u{2033} w",
    "12.625N 61.375W",
    "12.625, -61.375",
    "12.625 -61.375",
  )
  found = read_position(text) else panic("it's a position")
  expect found.latitude.is_near(12.625, 1e-9) and found.longitude.is_near(-61.375, 1e-9)
}

test "a position that could be misread is refused" {
  text = each(
    "",
    "12.6",
    "12 37.5N",
    "12 37.5N 61 22.5",
    "61 22.5W 12 37.5N",
    "12 60N 61 22W",
    "12 35,30N 61 22,30W",
    "12,6 -61,4",
    "12.5 30N 61W",
    "12N -61W",
    "nan, inf",
    "1e1, 5",
  )
  expect read_position(text) is none
}

test "a fraction may follow its mark, as it does on a chart" {
  expect read_position("12°37'.20N 61°24'.55W") == read_position("12 37.20N 61 24.55W")
  expect read_correction("14°.8W") == -1480
}

test "seconds are read if they're marked, or if the minutes aren't" {
  found = read_position(each("12°36'50\"N 61W", "12 36 50N 61W", "12°36 50N 61W"))
  expect found is some(position) and position.latitude.is_near(12.0 + 2210.0 / 3600.0, 1e-9)
}

test "a number isn't taken for a unit that it wasn't meant as" {
  expect read_correction("30'E") is none
  expect read_position(each("13°30\"N 61W", "12 37 .2N 61W")) is none
  expect read_position("12°37'050N 61W") fails UnmarkedSeconds {}
}

test "a correction needs its side, unless it's zero" {
  expect read_correction("15W") == -1500
  expect read_correction("14°45' W") == -1475
  expect read_correction("1.5e") == 150
  expect read_correction("0") == 0
  expect read_correction(each("", "15", "-15", "15N", "181E", "W")) is none
}

test "a distance needs its unit" {
  expect read_distance("150m") == 150.0
  expect read_distance("0.5 NM") == 926.0
  expect read_distance(each("150", "-5m", "2M", "2km", "m", "infm")) is none
  expect read_distance("9".repeat(307) + "nm") is none
}

test "minutes carry into degrees when they're rounded" {
  expect position(chart.plot(12.999997, -0.000001)) == "13°00.000'N 000°00.000'E"
}

test "distances change to miles at a kilometre" {
  expect distance(999.4) == "999 m"
  expect distance(999.6) == "0.54 nm"
}

type Degrees = Int where 1 <= it <= 84
type Thousandths = Int where 0 <= it < 60_000

test "a position is printed as it was typed" (degrees: Degrees, part: Thousandths, is_south: Bool) {
  minutes = (F64(part) / 1000.0).to_fixed(3).pad_start(6, '0')
  (first, second) = if is_south { ("S", "E") } else { ("N", "W") }
  typed = "{degrees.zero_pad(2)}°{minutes}'{first} {(degrees * 2).zero_pad(3)}°{minutes}'{second}"
  found = read_position(typed) else panic("it's a position")
  expect position(chart.plot(found.latitude, found.longitude)) == typed
}

table Unit | per_degree: F64 | spellings: List<Text> {
  degrees  | 1.0             | ["°", "º"]
  minutes  | 60.0            | ["'", "′", "’"]
  seconds  | 3600.0          | ["\"", "\u{2033}", "”", "''", "′′", "’’"]
}

type UnderSixty = Int where 0 <= it < 60
type Hundredths = Int where 0 <= it < 100
type Style = plain | spaced | mark_before_fraction

// One number of an angle, as someone might write it. It needn't have a mark.
type Part { whole: UnderSixty, fraction: Hundredths?, mark: Unit?, spelling: u8, style: Style }

fn Part.written(self) -> Text {
  decimals = if @fraction is some(digits) { ".{digits.zero_pad(2)}" } else { "" }
  unit = @mark else return "{@whole}{decimals} "
  mark = unit.spellings[Int(@spelling) % unit.spellings.size]
  match @style {
    :plain => "{@whole}{decimals}{mark}"
    :spaced => "{@whole.zero_pad(2)}{decimals} {mark} "
    :mark_before_fraction => "{@whole}{mark}{decimals} "
  }
}

test "an angle means what its marks say, and is refused if its parts are out of order" (
  drawn: [Part; 3],
) {
  parts = drawn[..each(1..=3)]
  var meant = 0.0, is_in_order = true
  for place, part in parts {
    unit = part.mark else Unit.all[place]
    meant += (F64(part.whole) + F64(part.fraction else 0) / 100.0) / unit.per_degree
    if Int(unit) != place or (part.fraction is not none and place < parts.size - 1) {
      is_in_order = false
    }
  }

  text = parts.map(part => part.written()).join("")
  if parts is [a, b, c]
      and a.mark is (none | some(:degrees))
      and b.mark == Unit.minutes
      and c.mark != Unit.seconds
      and (a.fraction, b.fraction) == (none, none) {
    expect read_position("{text}N {text}W") fails UnmarkedSeconds {}
    expect read_correction("{text}E") fails UnmarkedSeconds {}
    return
  }

  position = read_position("{text}N {text}W")
  correction = read_correction("{text}E")
  expect (position is not none) == is_in_order and (correction is not none) == is_in_order
  if position is some(found) {
    expect found.latitude.is_near(meant, 1e-9) and found.longitude.is_near(-meant, 1e-9)
  }

  if correction is some(angle) { expect (F64(angle) - meant * 100.0).abs() < 0.501 }
}

test read_knots {
  "6kn"                    => 60
  "4.4 kn"                 => 44
  "12.3KN"                 => 123
  "0kn"                    => 0
  "6"                      => none
  "kn"                     => none
  "6kt"                    => none
  "-1kn"                   => none
  "1e1kn"                  => none
  "1,5kn"                  => none
  "1.25kn"                 => none
  "1.50kn"                 => none
  "99999999999999999999kn" => none
}

test "every tenth of a knot reads back as it's written" {
  for tenths in 0..=300 { expect read_knots(speed(F64(tenths) / 10.0)) == tenths }
}

test duration {
  0.01   => "1 min"
  1.49   => "1 min"
  1.5    => "2 min"
  59.49  => "59 min"
  59.5   => "1 h 00 min"
  63.0   => "1 h 03 min"
  1559.7 => "26 h 00 min"
}
