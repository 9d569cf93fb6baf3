// Reads and writes positions, angles and distances the way that a navigator does.
import ./chart
import ./compass { Angle }
import ./geometry { Point }

const north_or_south = ascii_set("NSns")
const number_characters = ascii_set("0123456789.")

// The marks for degrees, minutes and seconds.
const marks_by_place: List<List<Text>> = [
  ["°", "º"],
  ["'", "′", "’"],
  ["\"", "\u{2033}", "”", "''", "′′", "’’"],
]

// In degrees, with north and east positive.
pub data Position { latitude: F64, longitude: F64 }

// The 50 in 36'50 could be seconds or the decimals of the minutes, which are 600 m apart.
pub data UnmarkedSeconds {}

// Takes only digits and a point, so no sign, exponent or "nan".
fn read_unsigned(text: Str) -> F64? {
  if not text.bytes.all(byte => number_characters.has(byte)) { return none }
  number = try text.to_float()
  if number.is_finite() { number } else { none }
}

fn read_signed(text: Str) -> F64? {
  if text.strip_prefix("-") is some(digits) {
    -(try read_unsigned(digits))
  } else {
    read_unsigned(text)
  }
}

// Splits the text after the digits and points that it starts with.
fn cut_number(text: Str) -> (Str, Str) {
  end = text.bytes.skip(0, number_characters)
  (text[..end], text[end..])
}

// Splits off a number and its mark, and says whether it has one of these. A chart may print the
// mark ahead of the fraction, as in 37'.20.
fn cut_part(text: Str, marks: [Text]) -> (Text, Bool, Str) {
  (number, after) = cut_number(text)
  mark = marks.first_where(one => after.trim().starts_with(one)) else return (number, false, after)
  rest = after.trim().trim_prefix(mark)
  if not rest.starts_with(".") { return (number, true, rest) }

  (fraction, beyond) = cut_number(rest)
  (number + fraction, true, beyond)
}

// Reads degrees, and then any minutes and seconds. Only the last part may have a fraction.
fn read_degrees(text: Str) -> F64? {
  var rest = text.trim(), degrees = 0.0, follows_mark = false
  for place, marks in marks_by_place {
    (part, is_marked, after) = cut_part(rest, marks)
    number = try read_unsigned(part)
    if place == 2 and follows_mark and not is_marked { fail UnmarkedSeconds {} }
    follows_mark = is_marked

    // A part such as .5 or 050 is more likely the decimals of the one before it.
    (whole, fraction) = part.cut('.')
    if place > 0 and not (number < 60.0 and 1 <= whole.size <= 2) { return none }

    degrees += number / 60.0.powi(place)
    rest = after.trim()
    if rest.is_empty() { return degrees }
    if fraction is not none { return none }
  }

  none
}

// Reads an angle that ends in the letter of its side, such as "61 24.5W".
fn read_sided(text: Str, positive: Str, negative: Str) -> F64? {
  capitals = text.upper_ascii()
  if capitals.strip_suffix(positive) is some(size) { return read_degrees(size) }
  -(try read_degrees(try capitals.strip_suffix(negative)))
}

// Reads "12 35.6N 61 24.8W" or "12.5933, -61.4133". A comma may only separate the two halves, since
// "12 35,30N" would otherwise be misread as minutes and seconds.
pub fn read_position(text: Str) -> Position? {
  if text.find_in(north_or_south) is some(letter) {
    return Position {
      latitude: try read_sided(text[..letter + 1], "N", "S"),
      longitude: try read_sided(text[letter + 1..].trim().trim_prefix(","), "E", "W"),
    }
  }

  (north, east) = if text.has(',') { text.cut(',') } else { text.cut(' ') }
  Position {
    latitude: try read_signed(north.trim()),
    longitude: try read_signed((try east).trim()),
  }
}

// Reads a variation or a deviation, such as "15W", "14 50W" or "0". A bare sign isn't accepted,
// since navigators disagree on what it means.
pub fn read_correction(text: Str) -> Angle? {
  if read_degrees(text) == 0.0 { return 0 }
  degrees = try read_sided(text, "E", "W")
  (degrees * F64(compass.degree)).round().to_int(-compass.half_turn, compass.half_turn)
}

// Reads "150m" or "0.2 nm", and returns metres. A capital M is refused, since it means miles on a
// chart.
pub fn read_distance(text: Str) -> F64? {
  miles = text.strip_suffix("nm") else text.strip_suffix("NM")
  metres = if miles is some(number) {
    (try read_unsigned(number.trim())) * chart.metres_per_mile
  } else {
    try read_unsigned((try text.strip_suffix("m")).trim())
  }

  if metres.is_finite() { metres } else { none }
}

// Reads "6kn" or "1.5 kn", with one decimal place at most, and returns tenths of a knot.
pub fn read_knots(text: Str) -> Size? {
  number = (try (text.strip_suffix("kn") else text.strip_suffix("KN"))).trim()
  if number.cut('.').1 is some(fraction) and fraction.size > 1 { return none }
  Size.of(try ((try read_unsigned(number)) * 10.0).round().to_int())
}

pub fn speed(knots: F64) -> Text { "{knots.to_fixed(1)} kn" }

pub fn duration(minutes: F64) -> Text {
  whole = max(minutes.round().to_int() else panic("a leg takes a finite time"), 1)
  if whole < 60 { "{whole} min" } else { "{whole / 60} h {(whole % 60).zero_pad(2)} min" }
}

pub fn miles(metres: F64) -> Text { "{(metres / chart.metres_per_mile).to_fixed(2)} nm" }

// Short distances are easier to judge in metres.
pub fn distance(metres: F64) -> Text {
  if metres.round() < 1000.0 { "{metres.to_fixed(0)} m" } else { miles(metres) }
}

fn degrees_and_minutes(degrees: F64, digits: Size, positive: Str, negative: Str) -> Text {
  // Rounding comes first, so that 59.9999 minutes carry into the degrees.
  signed = (degrees * 60_000.0).round().to_int() else panic("a position is finite")
  thousandths = signed.abs()
  minutes = "{(thousandths / 1000 % 60).zero_pad(2)}.{(thousandths % 1000).zero_pad(3)}"
  "{(thousandths / 60_000).zero_pad(digits)}°{minutes}'{if signed < 0 { negative } else { positive }}"
}

pub fn position(point: Point) -> Text {
  north = degrees_and_minutes(chart.latitude_of(point), 2, "N", "S")
  east = degrees_and_minutes(chart.longitude_of(point), 3, "E", "W")
  "{north} {east}"
}
