// The height axis of a drawing.
import ./evidence { Bracket }
import ./heights { Height, Length, Units, centimeter, foot, max_height, max_margin }

pub data Scale { low: Int, high: Int, tick: Int } where low < high and tick > 0

// A scale that holds every height with some room on either side, and ends at round figures.
pub fn around(lengths: [Int], units: Units) -> Scale {
  (least, most) = (lengths.min() else (14 * foot), lengths.max() else (16 * foot))
  finest = if units == :feet { foot } else { 25 * centimeter }
  tick = finest * ((most - least) / (6 * finest) + 1)
  low = max(0, (least - tick / 2) / tick * tick)
  Scale { low, high: (most + tick / 2).ceil_div(tick) * tick, tick }
}

// The heights that a lane's column is drawn to.
pub fn heights_in(bracket: Bracket, fresh_floor: Height?) -> List<Int> {
  [bracket.floor?.height, bracket.ceiling?.height, fresh_floor].filter_map(
    it => it.map(n => Int(n))
  )
}

// How far up the drawing a height is, as a percentage.
pub fn Scale.percent(self, length: Int) -> F64 {
  (F64(length - @low) * 100.0 / F64(@high - @low)).round_to(1)
}

// The round figures between the two ends.
pub fn Scale.ticks(self) -> List<Length> {
  var ticks = List<Length>()
  for length in @low + @tick..@high by @tick {
    if Length.of(length) is some(tick) { ticks.push(tick) }
  }

  ticks
}

test "a scale ends at round figures, clear of what it holds" {
  scale = around([15 * foot, 17 * foot + 254], :feet)
  expect (scale.low, scale.high) == (14 * foot, 18 * foot)
  expect scale.ticks() == [15 * foot, 16 * foot, 17 * foot]
  expect scale.percent(15 * foot) == 25.0
}

test "any heights fit inside their scale, with few ticks" (lengths: List<Length>, units: Units) {
  scale = around(lengths.map(length => Int(length)), units)
  expect lengths.all(length => 0.0 <= scale.percent(length) < 100.0)
  expect scale.ticks().size <= 8
}
