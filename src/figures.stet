// Numbers as they're written on a label or in a table, and the intervals that they stand for.
import unicode
import ./inputs { name_key }

// One place more than anyone may write, so that half of the last written digit is exact.
pub type Number = Decimal(7)

const max_places = 6

// Exact arithmetic is done on a Number's `units`. It has `scale` of them in 1, and `finest_step` in
// the last decimal place that may be written.
pub const scale: Int = 10.pow(Number.places)
pub const finest_step: Int = 10.pow(Number.places - max_places)

// The bounds keep every product of two amounts inside an i128.
pub type Amount = Number where 0 <= it <= 2_000_000_000
pub type Written = Number where 0 <= it <= 1_000_000_000 and it.units % finest_step == 0

// Both ends are included.
pub data Interval { low: Amount, high: Amount } where low <= high

pub Interval is Shown {
  fn text(self) -> Text { "{shortest(@low)} to {shortest(@high)}" }
}

pub fn shortest(amount: Amount) -> Text { amount.text().without_trailing_zeros() }

pub table Problem | message: Str {
  not_a_number    | "expected a number such as 30.9, with no sign or comma"
  too_precise     | "a number can have at most 6 decimal places"
  too_large       | "a number can be at most 1000000000"
  backward_range  | "a range has to give its lower end first"
  zero_step       | "a figure can't be rounded to the nearest 0"
  off_step        | "the figure isn't a multiple of what it's rounded to"
  needless_step   | "a range or a figure with < isn't rounded to anything"
  step_unit       | "a figure and what it's rounded to have to be in the same unit"
  not_percent     | "expected a percentage, such as 13%"
  over_hundred    | "a share can't be more than 100%"
  not_grams       | "nutrition has to be per some weight in grams, such as 100 g"
  zero_weight     | "this weight could be zero, so give one such as 14 g or 13..16 g"
}

// Returns all the amounts that could have been printed as `figure`, by rounding to the nearest
// multiple of `step`.
pub fn rounding_interval(figure: Written, step: Written) -> Interval {
  // It has exactly the amounts that are within half a step of the figure.
  claim every amount: Amount {
    (result.low <= amount <= result.high)
      == (-step.units <= 2 * (amount.units - figure.units) <= step.units)
  }

  // An honest label is never doubted: the true amount is inside if no other step is nearer to it.
  claim every amount: Amount {
    spec distance = (amount.units - figure.units).abs()
    if step > 0
        and distance <= (amount.units - (figure.units + step.units)).abs()
        and distance <= (amount.units - (figure.units - step.units)).abs() {
      result.low <= amount <= result.high
    }
  }

  half = step.units / 2
  Interval {
    low: Number.units(max(figure.units - half, 0)),  // No food has less than none of anything.
    high: Number.units(figure.units + half),
  }
}

// Whether the text is digits, with perhaps a point and up to six more.
pub spec fn is_numeral(text: [u8]) -> Bool {
  match text.cut('.') {
    (whole, some(decimals)) => are_digits(whole) and are_digits(decimals) and decimals.size <= 6
    (whole, none) => are_digits(whole)
  }
}

pub spec fn are_digits(text: [u8]) -> Bool {
  text.size > 0 and every byte in text { '0' <= byte <= '9' }
}

// What a 1 in the numeral's last place is worth, in the units of an Amount.
spec fn last_place(numeral: [u8]) -> Int {
  (_, some(decimals)) = numeral.cut('.') else return scale
  match decimals.size {
    1 => scale / 10
    2 => scale / 100
    3 => scale / 1000
    4 => scale / 10_000
    5 => scale / 100_000
    else => scale / 1_000_000
  }
}

// The number that a numeral spells, in the units of an Amount.
pub spec fn spelled(numeral: [u8]) -> Int {
  (whole, decimals) = numeral.cut('.')
  value_of_digits(whole, 10) * scale + value_of_digits(decimals else [], 10) * last_place(numeral)
}

spec fn is_readable(text: [u8]) -> Bool {
  is_numeral(text) and spelled(text) <= 1_000_000_000 * scale
}

fn is_digits(text: Str) -> Bool {
  not text.is_empty() and text.bytes.all(byte => byte.is_digit())
}

fn places(number: Str) -> Int {
  (_, some(decimals)) = number.cut('.') else return 0
  decimals.size
}

// Returns 0.1 for "30.9", and 1 for "540".
fn last_digit_step(numeral: Str) -> Written {
  claim if is_numeral(numeral) { result.units == last_place(numeral) }

  Number.units(10.pow(Number.places - places(numeral)))
}

pub fn read_number(text: Str) -> Written {
  claim succeeds == is_readable(text)
  claim if succeeds { result.units == spelled(text) }

  (whole, decimals) = text.cut('.')
  if not is_digits(whole) { fail Problem.not_a_number }
  if decimals is some(digits) and not is_digits(digits) { fail Problem.not_a_number }
  if places(text) > max_places { fail Problem.too_precise }
  ones = whole.parse_digits_max(10, 1_000_000_000) else fail Problem.too_large
  steps = (decimals else "0").parse_digits(10) else panic("six digits fit in an Int")
  Written.of(Number.units(ones * scale + steps * last_digit_step(text).units))
    else fail Problem.too_large
}

// The ends of a figure that spells out its interval, or none for a plain number.
pub spec fn spelled_ends(text: Str) -> (Int, Int)? {
  if text.strip_prefix("<") is some(limit) { return (0, spelled(limit.trim())) }
  (first, some(last)) = text.cut_text("..") else return none
  (spelled(first.trim()), spelled(last.trim()))
}

// Whether a label's figure stands for this amount. README.md has the same as a table.
spec fn stands_for(figure: Str, step: Int?, amount: Amount) -> Bool {
  if spelled_ends(figure) is some((low, high)) { return low <= amount.units <= high }
  2 * (amount.units - spelled(figure)).abs() <= (step else last_place(figure))
}

// Reads the forms that spell out their interval, `<0.5` and `58..64`. Returns none for any other.
fn read_bounds(text: Str) -> Interval? {
  claim if succeeds {
    match result {
      some(bounds) => spelled_ends(text) == (bounds.low.units, bounds.high.units)
      none => spelled_ends(text) is none
    }
  }

  if text.strip_prefix("<") is some(limit) {
    return Interval { low: 0, high: read_number(limit.trim()) }
  }

  (first, some(last)) = text.cut_text("..") else return none
  low = read_number(first.trim())
  high = read_number(last.trim())
  if low > high { fail Problem.backward_range }
  Interval { low, high }
}

// Reads a cell of the buyer's table, where a plain number is exact.
pub fn read_exact(text: Str) -> Interval {
  claim if succeeds {
    (result.low.units, result.high.units)
      == (spelled_ends(text) else (spelled(text), spelled(text)))
  }

  // A blank cell or a word is never taken as zero.
  claim if spelled_ends(text) is none { succeeds == is_readable(text) }

  if read_bounds(text) is some(bounds) { return bounds }
  number = read_number(text)
  Interval { low: number, high: number }
}

// How a label's figure was written, with the number that it printed.
pub type Form =
  | bounds            // <0.5 or 58..64
  | plain(Written)    // 30.9
  | stepped(Written)  // 140 to the nearest 5

pub data Measure { interval: Interval, form: Form, unit: Text = "" }

spec fn is_form_of(form: Form, figure: Str, has_step: Bool) -> Bool {
  if spelled_ends(figure) is not none { return form is :bounds }
  form is :plain(printed) | :stepped(printed)
    and (form is :stepped(_)) == has_step
    and is_numeral(figure)
    and printed.units == spelled(figure)
}

// Reads a label's figure without its unit. A number was rounded to `step`, or else to its last
// digit.
pub fn read_rounded(text: Str, step: Written? = none) -> Measure {
  claim if succeeds {
    every amount: Amount {
      (result.interval.low <= amount <= result.interval.high)
        == stands_for(text, step?.units, amount)
    }
  }

  claim if succeeds { is_form_of(result.form, text, step is not none) }
  claim if spelled_ends(text) is none and step is none { succeeds == is_readable(text) }

  if read_bounds(text) is some(bounds) {
    if step is not none { fail Problem.needless_step }
    return Measure { interval: bounds, form: :bounds }
  }

  figure = read_number(text)
  nearest: Written = step else last_digit_step(text)
  if nearest == 0 { fail Problem.zero_step }
  if figure.units % nearest.units != 0 { fail Problem.off_step }
  Measure {
    interval: rounding_interval(figure, nearest),
    form: if step is none { :plain(figure) } else { :stepped(figure) },
  }
}

const number_chars = ascii_set("0123456789.,<+- \t")

// All that comes before the unit.
pub spec fn number_in(text: Str) -> Str { text[..text.skip(0, number_chars)].trim() }

// Splits "30.9 g" into its number and its unit. Signs and commas stay with the number, which is
// then refused, so that "30,9 g" can't be read as 30.
pub fn split_unit(text: Str) -> (Str, Str) {
  claim result.0 == number_in(text)
  claim result.1 == unicode.trim(text[text.skip(0, number_chars)..])

  unit_start = text.skip(0, number_chars)
  (text[..unit_start].trim(), unicode.trim(text[unit_start..]))
}

// Whether a figure with its unit, and perhaps its step, stands for this amount.
pub spec fn measure_stands_for(text: Str, amount: Amount) -> Bool {
  match text.cut_text(" to the nearest ") {
    (figure, some(step)) => stands_for(number_in(figure), spelled(number_in(step)), amount)
    (figure, none) => stands_for(number_in(figure), none, amount)
  }
}

// Reads a figure with its unit, as in "30.9 g", "<0.5 g" or "140 mg to the nearest 5".
pub fn read_measure(text: Str) -> Measure {
  claim if succeeds {
    every amount: Amount {
      (result.interval.low <= amount <= result.interval.high) == measure_stands_for(text, amount)
    }
  }

  // The unit picks the table's column, so it's the one that was typed, and a step has no other.
  claim if succeeds {
    (typed, typed_step) = text.cut_text(" to the nearest ")
    other = split_unit(typed_step else "").1
    result.unit == split_unit(typed).1
      and (other.is_empty() or name_key(other) == name_key(result.unit))
  }

  claim if succeeds {
    (typed, typed_step) = text.cut_text(" to the nearest ")
    is_form_of(result.form, number_in(typed), typed_step is not none)
  }

  (figure, rounding) = text.cut_text(" to the nearest ")
  (number, unit) = split_unit(figure)
  step = rounding else return Measure { ..read_rounded(number), unit }
  (step_number, step_unit) = split_unit(step)
  if not step_unit.is_empty() and name_key(step_unit) != name_key(unit) { fail Problem.step_unit }
  Measure { ..read_rounded(number, read_number(step_number)), unit }
}

// Reads a share that may have been rounded, such as "13%".
pub fn read_percent(text: Str) -> Interval {
  // It loses only the part of its interval that's above 100%.
  claim if succeeds {
    every amount: Amount {
      (result.low <= amount <= result.high) == (measure_stands_for(text, amount) and amount <= 100)
    }
  }

  claim succeeds
    == (read_measure(text) returns measure and measure.unit == "%" and measure.interval.low <= 100)

  measure = read_measure(text)
  if measure.unit != "%" { fail Problem.not_percent }
  if measure.interval.low > 100 { fail Problem.over_hundred }
  Interval { low: measure.interval.low, high: min(measure.interval.high, 100) }
}

// A heading's weight is a figure like any other, except that a plain 100 g is exact. One with a
// step, as in "100 g to the nearest 1", says itself that it was rounded.
pub spec fn weight_stands_for(text: Str, grams: Amount) -> Bool {
  (figure, step) = text.cut_text(" to the nearest ")
  number = number_in(figure)
  is_plain_hundred = step is none and is_numeral(number) and spelled(number) == 100 * scale
  if is_plain_hundred { grams == 100 } else { measure_stands_for(text, grams) }
}

// Reads the weight in a heading, such as "14 g".
pub fn read_weight(text: Str) -> Interval {
  claim if succeeds {
    every grams: Amount {
      (result.low <= grams <= result.high) == weight_stands_for(text, grams)
    }
  }

  claim if succeeds { result.low > 0 and read_measure(text).unit == "g" }

  measure = read_measure(text)
  if measure.unit != "g" { fail Problem.not_grams }
  if measure.interval.low == 0 { fail Problem.zero_weight }
  if measure.form == :plain(100) { Interval { low: 100, high: 100 } } else { measure.interval }
}
