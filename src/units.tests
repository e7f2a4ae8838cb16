test "a load is read to the nearest millionth" {
  expect parse_load("-12.5") == -12_500_000
  expect parse_load("1.25e3") == 1_250_000_000
  expect parse_load("0.0000017") == 2
  expect parse_load("1e12") == max_load
}

test "what a broken sensor writes isn't a load" {
  expect parse_load(each("", "NaN", "nan", "inf", "-inf", "1,5", "12 N", "1.1e12", "-1e300"))
    is none
}

test "a range prints as it was written" {
  text = each("0", "100", "0.000001", "12.5", "999999.999999")
  range = Range.of(parse_load(text) else panic("that's a load")) else panic("it isn't negative")
  expect format_range(range) == text
}

test "a percentage is rounded down, and small ones keep three digits" {
  expect format_percent(0) == "0.00%"
  expect format_percent(1) == "0.0000000000000001%"
  expect format_percent(whole_life / 81_000) == "0.00123%"
  expect format_percent(whole_life / 100) == "1.00%"
  expect format_percent(whole_life - 1) == "99.99%"
  expect format_percent(i128(whole_life) * 1000) == "100000.00%"
}

fn shown(damage: Int) -> F64 {
  format_percent(damage).trim_suffix("%").to_float() else panic("that's a number")
}

type Step = Int where 0 <= it < 1000
type Power = Int where 0 <= it <= 15

test "more damage never prints as less" (digits: Step, power: Power, below: Step, above: Step) {
  // A round number is where a digit or the number of places changes.
  round = digits * 10.pow(power)
  expect shown(max(round - below, 0)) <= shown(round) <= shown(round + above)
}
