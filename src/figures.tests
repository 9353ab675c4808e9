fn meaning(figure: Str) -> Text { "{read_rounded(figure)}" }

test meaning {
  "31"         => "30.5 to 31.5"
  "31.0"       => "30.95 to 31.05"
  "540"        => "539.5 to 540.5"
  "0"          => "0 to 0.5"
  "0.00"       => "0 to 0.005"
  "0.000001"   => "0.0000005 to 0.0000015"
  "1000000000" => "999999999.5 to 1000000000.5"
  "<0.5"       => "0 to 0.5"
  "< 1"        => "0 to 1"
  "28 .. 33.5" => "28 to 33.5"
}

test "a figure may be rounded to a step of its own" {
  expect read_rounded("140", 5) == Interval { low: 137.5, high: 142.5 }
  expect read_rounded("2.5", 0.5) == Interval { low: 2.25, high: 2.75 }
  expect read_rounded("0", 10) == Interval { low: 0, high: 5 }
  expect read_rounded("141", 5) fails :off_step
  expect read_rounded("140", 0) fails :zero_step
  expect read_rounded("<5", 5) fails :needless_step
}

test "a number in the table is exact" {
  expect read_exact("61") == Interval { low: 61, high: 61 }
  expect read_exact("58..64") == Interval { low: 58, high: 64 }
  expect read_exact("<0.1") == Interval { low: 0, high: 0.1 }
}

test "what isn't plainly a number is refused" {
  text =
    each("", "-1", "+1", "30,9", "2,252", "1e3", ".5", "5.", "1.2.3", "trace", "<", "1..", "1 2")
  expect read_rounded(text) fails :not_a_number
  expect read_exact(text) fails :not_a_number
}

test "a number that's out of range is refused" {
  expect read_rounded("0.1234567") fails :too_precise
  expect read_rounded("1000000000.1") fails :too_large
  expect read_rounded("99999999999999999999999") fails :too_large
  expect read_rounded("5..4") fails :backward_range
}

type Places = Int where 0 <= it <= 6
type Tie = half_up | half_down | half_even

test "a printed figure's interval has the amount that it was rounded from" (
  units: u32,
  kept_places: Places,
  tie: Tie,
) {
  amount = Number.units(units)
  rounding = Round.read(tie.name) else panic("each tie is a way to round")
  rounded = amount.round(kept_places, rounding) else panic("the amount is small")
  digits = "{rounded}"
  printed = digits[..digits.size - (7 - kept_places)].trim_suffix(".")
  interval = read_rounded(printed)
  expect interval.low <= amount <= interval.high
}
