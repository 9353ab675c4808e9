import ./samples { DecimalPlaces, written }

test "a tolerance is a whole number from 1 to 100, and then %" {
  percent = each(1..=100)
  expect Tolerance.read("{each("", "0")}{percent}%") == Tolerance { percent }
  expect "{Tolerance { percent }}" == "{percent}%"
}

test "nothing else is a tolerance" {
  text = each(
    each("", "%", "10", "0%", "101%", "99999999999999999999%", "10%%", "%10", "ten%"),
    each("10 %", " 10%", "10% ", "+10%", "-10%", "10.0%", "2.5%", "1e1%", "1_0%", "\u{ff15}%"),
  )
  expect Tolerance.read(text) is none
}

fn meaning(figure: Str, percent: WholePercent) -> Text {
  "{read_figure(figure, Tolerance { percent }).interval}"
}

test meaning {
  "24 g", 10                      => "21.6 to 26.4"
  "24.000 mg", 10                 => "21.6 to 26.4"
  "24%", 10                       => "21.6 to 26.4"
  "2000 kJ to the nearest 10", 10 => "1800 to 2200"
  "24 g", 100                     => "0 to 48"
  "1000000000 g", 100             => "0 to 2000000000"
  "0.123457 g", 10                => "0.111111 to 0.135803"
  "0.000199 g", 1                 => "0.000197 to 0.000201"
  "<23 g", 10                     => "0 to 23"
  "17..30 g", 10                  => "17 to 30"
  "24..24 g", 10                  => "24 to 24"
}

test "a figure keeps its rounding where that's wider than the tolerance" {
  expect meaning("0.1 g", 10) == "0.05 to 0.15"
  expect meaning("24 g", 2) == "23.5 to 24.5"
  expect meaning("0 g", each(1, 100)) == "0 to 0.5"
  expect meaning("10 mg to the nearest 5", 20) == "7.5 to 12.5"
  expect meaning("0.000000 g", 10) == "0 to 0.000001"
  expect meaning("0.000003 g to the nearest 0.000003", 10) == "0.000001 to 0.000005"
}

test "a larger tolerance never rules out an amount, and nor does giving one" (
  digits: u16,
  places: DecimalPlaces,
  first: WholePercent,
  second: WholePercent,
) {
  figure = "{written(Number.units(digits * 10.pow(Number.places - places)), places)} g"
  plain = read_figure(figure, none).interval
  narrow = read_figure(figure, Tolerance { percent: min(first, second) }).interval
  wide = read_figure(figure, Tolerance { percent: max(first, second) }).interval
  expect plain == figures.read_measure(figure).interval
  expect wide.low <= narrow.low <= plain.low and plain.high <= narrow.high <= wide.high
}
