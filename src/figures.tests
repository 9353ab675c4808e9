import ./samples { DecimalPlaces, written }

expect Number.units(scale) == 1 and Number.units(finest_step) == 0.000001

fn meaning(figure: Str) -> Text { "{read_rounded(figure).interval}" }

test meaning {
  "31"                        => "30.5 to 31.5"
  "31.0"                      => "30.95 to 31.05"
  "540"                       => "539.5 to 540.5"
  "0"                         => "0 to 0.5"
  "0.00"                      => "0 to 0.005"
  "0.000001"                  => "0.0000005 to 0.0000015"
  "1000000000"                => "999999999.5 to 1000000000.5"
  "0000000000000000000007.50" => "7.495 to 7.505"
  "<0.5"                      => "0 to 0.5"
  "< 1"                       => "0 to 1"
  "28 .. 33.5"                => "28 to 33.5"
}

test "a figure may be rounded to a step of its own" {
  expect read_rounded("140", 5).interval == Interval { low: 137.5, high: 142.5 }
  expect read_rounded("2.5", 0.5).interval == Interval { low: 2.25, high: 2.75 }
  expect read_rounded("0", 10).interval == Interval { low: 0, high: 5 }
  expect read_rounded("141", 5) fails :off_step
  expect read_rounded("140", 0) fails :zero_step
  expect read_rounded("<5", 5) fails :needless_step
}

test "a number in the table is exact" {
  expect read_exact("61") == Interval { low: 61, high: 61 }
  expect read_exact("58..64") == Interval { low: 58, high: 64 }
  expect read_exact("<0.1") == Interval { low: 0, high: 0.1 }
}

test "what isn't plainly a number is refused" {
  text =
    each("", "-1", "+1", "30,9", "2,252", "1e3", ".5", "5.", "1.2.3", "trace", "<", "1..", "1 2")
  expect read_rounded(text) fails :not_a_number
  expect read_exact(text) fails :not_a_number
}

test "a number that's out of range is refused" {
  expect read_rounded("0.1234567") fails :too_precise
  expect read_rounded("1000000000.1") fails :too_large
  expect read_rounded("99999999999999999999999") fails :too_large
  expect read_rounded("5..4") fails :backward_range
}

type Tie = half_up | half_down | half_even

test "a printed figure's interval has the amount that it was rounded from" (
  units: u32,
  kept_places: DecimalPlaces,
  tie: Tie,
) {
  amount = Number.units(units)
  rounding = Round.read(tie.name) else panic("each tie is a way to round")
  rounded = amount.round(kept_places, rounding) else panic("the amount is small")
  interval = read_rounded(written(rounded, kept_places)).interval
  expect interval.low <= amount <= interval.high
}

test "a measure has a figure, a unit and perhaps a step" {
  expect read_measure("30.9g") == Measure { ..read_rounded("30.9"), unit: "g" }
  expect read_measure(" < 0.5 µg") == Measure { ..read_rounded("<0.5"), unit: "µg" }
  expect read_measure(each("140 mg to the nearest 5", "140mg to the nearest 5 mg"))
    == Measure { ..read_rounded("140", 5), unit: "mg" }
  expect read_measure("140 mg to the nearest 5 g") fails :step_unit
  expect read_measure(each("30,9 g", "2 252 kJ", "trace")) fails :not_a_number
}

test "a measure remembers how it was written" {
  expect read_measure("100.0 g").form == :plain(100)
  expect read_measure("100 g to the nearest 1").form == :stepped(100)
  expect read_measure(each("<100 g", "100..100 g")).form == :bounds
}

test "a percentage stops at 100" {
  expect read_percent("13 %") == Interval { low: 12.5, high: 13.5 }
  expect read_percent("100%") == Interval { low: 99.5, high: 100 }
  expect read_percent("101%") fails :over_hundred
  expect read_percent(each("13", "13 g")) fails :not_percent
}

fn weight(text: Str) -> Text { "{read_weight(text)}" }

test weight {
  "14 g"                   => "13.5 to 14.5"
  "14.4g"                  => "14.35 to 14.45"
  "13..16 g"               => "13 to 16"
  "14..14 g"               => "14 to 14"
  "30 g to the nearest 5"  => "27.5 to 32.5"
  "100 g"                  => "100 to 100"
  "100.0 g"                => "100 to 100"
  "100 g to the nearest 1" => "99.5 to 100.5"
  "100 g to the nearest 5" => "97.5 to 102.5"
  "0.000001 g"             => "0.0000005 to 0.0000015"
}
