// Numbers as they're written on a label or in a table, and the intervals that they stand for.
import unicode
import ./inputs { name_key }

// One place more than anyone may write, so that half of the last written digit is exact.
pub type Number = Decimal(7)

// The bounds keep every product of two amounts inside an i128.
pub type Amount = Number where 0 <= it <= 2_000_000_000
pub type Written = Number where 0 <= it <= 1_000_000_000 and it.units % 10 == 0

const max_places = 6

// Both ends are included.
pub data Interval { low: Amount, high: Amount } where low <= high

pub Interval is Shown {
  fn text(self) -> Text { "{shortest(@low)} to {shortest(@high)}" }
}

pub fn shortest(amount: Amount) -> Text { amount.text().without_trailing_zeros() }

pub table Problem | message: Str {
  not_a_number    | "expected a number such as 30.9, with no sign or comma"
  too_precise     | "a number can have at most 6 decimal places"
  too_large       | "a number can be at most 1000000000"
  backward_range  | "a range has to give its lower end first"
  zero_step       | "a figure can't be rounded to the nearest 0"
  off_step        | "the figure isn't a multiple of what it's rounded to"
  needless_step   | "a range or a figure with < isn't rounded to anything"
  step_unit       | "a figure and what it's rounded to have to be in the same unit"
  not_percent     | "expected a percentage, such as 13%"
  over_hundred    | "a share can't be more than 100%"
}

// Returns all the amounts that could have been printed as `figure`, by rounding to the nearest
// multiple of `step`.
pub fn rounding_interval(figure: Written, step: Written) -> Interval {
  // It has exactly the amounts that are within half a step of the figure.
  claim every amount: Amount {
    (result.low <= amount <= result.high)
      == (-step.units <= 2 * (amount.units - figure.units) <= step.units)
  }

  // An honest label is never doubted: the true amount is inside if no other step is nearer to it.
  claim every amount: Amount {
    spec distance = (amount.units - figure.units).abs()
    if step > 0
        and distance <= (amount.units - (figure.units + step.units)).abs()
        and distance <= (amount.units - (figure.units - step.units)).abs() {
      result.low <= amount <= result.high
    }
  }

  half = step.units / 2
  Interval {
    low: Number.units(max(figure.units - half, 0)),  // No food has less than none of anything.
    high: Number.units(figure.units + half),
  }
}

fn is_digits(text: Str) -> Bool {
  not text.is_empty() and text.bytes.all(byte => byte.is_digit())
}

fn places(number: Str) -> Int {
  (_, some(decimals)) = number.cut('.') else return 0
  decimals.size
}

pub fn read_number(text: Str) -> Written {
  (whole, decimals) = text.cut('.')
  if not is_digits(whole) { fail Problem.not_a_number }
  if decimals is some(digits) and not is_digits(digits) { fail Problem.not_a_number }
  if places(text) > max_places { fail Problem.too_precise }
  number = Number.read(text) else fail Problem.too_large
  Written.of(number) else fail Problem.too_large
}

// Reads the forms that spell out their interval, `<0.5` and `58..64`. Returns none for any other.
fn read_bounds(text: Str) -> Interval? {
  if text.strip_prefix("<") is some(limit) {
    return Interval { low: 0, high: read_number(limit.trim()) }
  }

  (first, some(last)) = text.cut_text("..") else return none
  low = read_number(first.trim())
  high = read_number(last.trim())
  if low > high { fail Problem.backward_range }
  Interval { low, high }
}

// Reads a cell of the buyer's table, where a plain number is exact.
pub fn read_exact(text: Str) -> Interval {
  if read_bounds(text) is some(bounds) { return bounds }
  number = read_number(text)
  Interval { low: number, high: number }
}

// Reads a label's figure, where a plain number was rounded to `step`, or else to its last digit.
pub fn read_rounded(text: Str, step: Written? = none) -> Interval {
  if read_bounds(text) is some(bounds) {
    if step is not none { fail Problem.needless_step }
    return bounds
  }

  figure = read_number(text)
  nearest: Written = step else Number.units(10.pow(Number.places - places(text)))
  if nearest == 0 { fail Problem.zero_step }
  if figure.units % nearest.units != 0 { fail Problem.off_step }
  rounding_interval(figure, nearest)
}

const number_chars = ascii_set("0123456789.,<+- \t")

// Splits "30.9 g" into its number and its unit. Signs and commas stay with the number, which is
// then refused, so that "30,9 g" can't be read as 30.
pub fn split_unit(text: Str) -> (Str, Str) {
  unit_start = text.skip(0, number_chars)
  (text[..unit_start].trim(), unicode.trim(text[unit_start..]))
}

pub data Measure { interval: Interval, unit: Text }

// Reads a figure with its unit, as in "30.9 g", "<0.5 g" or "140 mg to the nearest 5".
pub fn read_measure(text: Str) -> Measure {
  (figure, rounding) = text.cut_text(" to the nearest ")
  (number, unit) = split_unit(figure)
  step = rounding else return Measure { interval: read_rounded(number), unit }
  (step_number, step_unit) = split_unit(step)
  if not step_unit.is_empty() and name_key(step_unit) != name_key(unit) { fail Problem.step_unit }
  Measure { interval: read_rounded(number, read_number(step_number)), unit }
}

// Reads a share that may have been rounded, such as "13%".
pub fn read_percent(text: Str) -> Interval {
  measure = read_measure(text)
  if measure.unit != "%" { fail Problem.not_percent }
  if measure.interval.low > 100 { fail Problem.over_hundred }
  Interval { low: measure.interval.low, high: min(measure.interval.high, 100) }
}
