// Draws the strips below a sketch. One has its scale and a north arrow, and a second has any
// current.
import markup
import ./chart
import ./colours
import ./frame { Frame, Spot, side }
import ./notation
import ./sailing { Current }
import ./svg { arrowhead, number, path }

const key_top = side
const key_height = 26.0
const current_top = key_top + key_height
const current_height = 40.0

pub fn draw(view: Frame, current: Current?) -> List<Html> {
  water = current else return [key(view)]
  [key(view), current_key(view, water)]
}

// Where the last strip ends, which is the height of the whole picture.
pub fn bottom(current: Current?) -> F64 {
  if current is none { key_top + key_height } else { current_top + current_height }
}

fn key(view: Frame) -> Html {
  (miles, length) = scale_bar(view)
  bar = "M8 {key_top + 10.0}l0 5l{number(length)} 0l0 -5"
  pivot = Spot { x: side - 16.0, y: key_top + key_height / 2.0 }
  (tail, tip) = (pivot - view.north() * 10.0, pivot + view.north() * 10.0)
  baseline = pivot.y + 4.0
  """
    {blank(key_top, key_height)}
    <path d="{bar}{path([tail, tip])}" fill="none" stroke="{colours.ink}"/>
    <path d="{arrowhead(tip, view.north())}" fill="{colours.ink}"/>
    <text x="{number(length + 14.0)}" y="{baseline}" text-anchor="start">{miles}</text>
    <text x="{pivot.x - 16.0}" y="{baseline}" text-anchor="end">True north</text>
    """
}

// The longest of 1, 2 or 5 times a power of ten that takes no more than a third of the sketch.
fn scale_bar(view: Frame) -> (Text, F64) {
  mile = view.scaled(chart.metres_per_mile)
  most = side / 3.0 / mile
  power = most.log10().floor().to_int() else panic("a leg has a length")
  digit = [5, 2].first_where(choice => F64.from_decimal(choice, power) <= most) else 1
  miles = F64.from_decimal(digit, power)
  ("{miles.without_exponent()} nm", miles * mile)
}

// In a strip of its own, the current's arrow can't cover a hazard. It's turned with the sketch.
fn current_key(view: Frame, current: Current) -> Html {
  step = view.step_toward(F64(current.toward))
  pivot = Spot { x: side - 22.0, y: current_top + 19.0 }
  (tail, tip) = (pivot - step * 17.0, pivot + step * 17.0)
  rate = notation.speed(current.knots())
  """
    {blank(current_top, current_height)}
    <path d="{path([tail, tip - step * 8.0])}" fill="none" stroke="{colours.current}" stroke-width="2.5"/>
    <path d="{arrowhead(tip, step)}{arrowhead(tip - step * 8.0, step)}" fill="{colours.current}"/>
    <text x="{pivot.x - 24.0}" y="{pivot.y + 4.0}" text-anchor="end" font-weight="bold" fill="{colours.current}">Current {rate}</text>
    """
}

// This hides whatever runs off the bottom of the sketch.
fn blank(top: F64, height: F64) -> Html {
  "<rect y=\"{top}\" width=\"{side}\" height=\"{height}\" fill=\"{colours.paper}\"/>"
}
