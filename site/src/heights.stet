// Heights, and how people write them.
//
// A length is a whole number of tenths of a millimeter. Inches and centimeters are both exact in
// that unit, so changing the notebook's units never changes a comparison.
import json { Json }

pub const inch = 254
pub const foot = 12 * inch
pub const centimeter = 100
pub const meter = 100 * centimeter

pub const min_height = 150 * centimeter
pub const max_height = 12 * meter
pub const max_margin = meter

pub type Length = Int where 0 <= it <= max_height + max_margin
pub type Height = Int where min_height <= it <= max_height
pub type Margin = Int where 0 <= it <= max_margin

// `step` is the smallest difference that's written in those units.
pub table Units | label: Str        | step: Int {
  feet          | "Feet and inches" | inch
  meters        | "Meters"          | centimeter
}

pub Units is Json

// Evidence is rounded down, so that the page never shows more room than was found.
pub fn Units.steps_down(self, length: Length) -> Int {
  claim result * @step <= length < (result + 1) * @step

  length / @step
}

// What a load needs is rounded up, so that a pole that's set to the figure shown is high enough.
pub fn Units.steps_up(self, length: Length) -> Int {
  claim (result - 1) * @step < length <= result * @step

  (length + @step - 1) / @step
}

pub fn Units.show(self, length: Length) -> Text { @write(@steps_down(length)) }

pub fn Units.show_rounded_up(self, length: Length) -> Text { @write(@steps_up(length)) }

pub fn Units.show_margin(self, margin: Margin) -> Text {
  match @exact_for(margin) {
    :feet => "{margin / inch}\""
    :meters => "{margin / centimeter} cm"
  }
}

fn Units.write(self, steps: Int) -> Text {
  match self {
    :feet => "{steps / 12}' {steps % 12}\""
    :meters => "{steps / 100}.{(steps % 100).zero_pad(2)} m"
  }
}

// These units, or else the others if only they can write the length exactly. A field is filled in
// that way, so that saving it untouched doesn't round what was logged.
fn Units.exact_for(self, length: Length) -> Units {
  if length % @step == 0 { return self }
  Units.all.first_where(units => length % units.step == 0) else self
}

// A backup that was made elsewhere can have a height that's whole in neither, such as 472.45 cm.
pub fn Units.show_exactly(self, length: Length) -> Text {
  units = @exact_for(length)
  if length % units.step == 0 { return units.show(length) }
  "{length / centimeter}.{(length % centimeter).zero_pad(2)} cm"
}

// Reads a height such as 15' 6", 15 6, 15-6, 15 ft or 4.72 m. `units` is for one that names none.
pub fn read_height(text: Str, units: Units) -> Height? {
  claim never panics

  if text.strip_suffix(" cm") is some(number) and read_hundredths(number) is some(length) {
    return Height.of(length)
  }

  Height.of(try read_length(text, units, if units == :feet { "'" } else { "m" }))
}

// Reads a margin. A bare number is in inches or centimeters.
pub fn read_margin(text: Str, units: Units) -> Margin? {
  claim never panics

  Margin.of(try read_length(text, units, if units == :feet { "\"" } else { "cm" }))
}

// Longer spellings come before the shorter ones that they contain.
const spellings: [(Str, Str)] = [
  ("feet", "'"), ("foot", "'"), ("ft", "'"), ("′", "'"), ("’", "'"), ("‘", "'"),
  ("inches", "\""), ("inch", "\""), ("in", "\""), ("\u{2033}", "\""), ("”", "\""), ("“", "\""),
  ("''", "\""), (",", "."),
]

fn read_length(typed: Str, units: Units, usual_unit: Str) -> Int? {
  var text = typed.trim().lower_ascii()
  for (spelling, mark) in spellings { text = text.replace(spelling, mark) }
  if text.bytes.all(byte => byte is '0'..='9' | '.') { text.add(usual_unit) }

  if text.strip_suffix("cm") is some(number) { return (try read_count(number)) * centimeter }
  if text.strip_suffix("m") is some(number) { return (try read_hundredths(number)) * centimeter }
  length = try read_feet_and_inches(text)

  // Someone who works in meters may mean 5.10 m by "5 10", but can't mean 15.06 m by "15 6".
  is_unmarked = not text.has('\'') and not text.has('"')
  if units == :meters and is_unmarked and length / foot <= max_height / meter { return none }
  length
}

// Reads 4.7 as 470.
fn read_hundredths(text: Str) -> Int? {
  (whole, fraction) = text.trim().cut('.')
  digits = fraction else "0"
  if digits.size is not 1..=2 { return none }
  Int(try read_count(whole)) * 100 + (try read_count(digits.pad_end(2, fill: '0')))
}

// Decimal feet are refused, since 15.6 could mean 15' 6" or a little over 15' 7".
fn read_feet_and_inches(text: Str) -> Int? {
  inches_marked = text.strip_suffix("\"")
  numbers = (inches_marked else text).trim().replace("'-", "'")
  separator = "'- ".bytes.first_where(mark => numbers.has(mark))
  mark = separator else return (try read_count(try inches_marked)) * inch

  (feet, some(rest)) = numbers.cut(mark) else return none
  inches = if rest.is_blank() and text.ends_with("'") { 0 } else { try read_count(rest) }
  if inches >= 12 { return none }
  (try read_count(feet)) * foot + inches * inch
}

type Count = Int where 0 <= it <= 9999

fn read_count(text: Str) -> Count? {
  digits = text.trim()
  if digits.size > 4 { return none }
  Count.of(try digits.parse_digits(10))
}
