// Loads and damage are whole numbers of very small units, so that they add up exactly.

const units_per_load = 1_000_000
pub const max_load = 1_000_000_000_000 * units_per_load

// A load in millionths of whatever unit the logs and the engineers' tables share.
pub type Load = Int where -max_load <= it <= max_load

// The distance between two loads, such as a peak and a valley.
pub type Range = Int where 0 <= it <= 2 * max_load

// The damage at which a part is expected to fail, by Miner's rule.
pub const whole_life = 1_000_000_000_000_000_000

// Reads a number such as -12.5 or 1.25e3, to the nearest millionth.
pub fn parse_load(text: Str) -> Load? {
  number = try text.to_float()
  Load.of(try (number * F64(units_per_load)).round().to_int())
}

pub fn format_range(range: Range) -> Text { Decimal6.units(range).text().without_trailing_zeros() }

type Decimal6 = Decimal(6)

pub fn format_half_cycles(halves: Int) -> Text { "{halves / 2}.{halves % 2 * 5}" }

// Writes damage as a percentage of a life, with two decimal places, or as many as it takes to show
// three digits. It rounds down, so that 100% is only shown for a life that's used up.
pub fn format_percent(damage: i128) -> Text {
  require damage >= 0

  var places = 2, step = whole_life / 10_000
  while damage > 0 and damage / step < 100 and step > 1 {
    places += 1
    step /= 10
  }

  digits = "{damage / step}".pad_start(places + 1, '0')
  "{digits[..digits.size - places]}.{digits[digits.size - places..]}%"
}
