// The tolerance that the buyer may allow a label's nutrition figures.
import ./figures { Interval, Measure, Number, Written, finest_step, scale }

pub type WholePercent = Int where 1 <= it <= 100

pub data Tolerance { percent: WholePercent }

pub Tolerance is Shown {
  fn text(self) -> Text { "{@percent}%" }
}

spec fn spelled_percent(text: [u8]) -> Int? {
  digits = text.strip_suffix("%") else return none
  if not figures.are_digits(digits) { return none }
  number = value_of_digits(digits, 10)
  if 1 <= number <= 100 { number } else { none }
}

pub Tolerance is FromText {
  misfit = "must be a whole number from 1 to 100 and then %, such as 10%"

  fn read(text: Str) -> Tolerance? {
    claim result?.percent == spelled_percent(text)

    digits = try text.strip_suffix("%")
    Tolerance { percent: try WholePercent.of(try digits.parse_digits(10)) }
  }
}

// Whether each end is as far from the printed number as the tolerance or the rounding reaches,
// whichever is further, and no further than six decimal places then need.
spec fn is_widened(wide: Interval, rounded: Interval, printed: Int, percent: Int) -> Bool {
  (low, high) = (wide.low.units, wide.high.units)
  lowest = min(100 * printed - percent * printed, 100 * rounded.low.units)
  highest = max(100 * printed + percent * printed, 100 * rounded.high.units)
  sixth_place = scale / 1_000_000
  low % sixth_place == 0
    and high % sixth_place == 0
    and 100 * low <= lowest < 100 * (low + sixth_place)
    and 100 * (high - sixth_place) < highest <= 100 * high
}

// 10% of 0.1 g is less than its rounding, and the figure still has to stand for all of that.
fn Tolerance.widen(self, rounded: Interval, printed: Written) -> Interval {
  claim is_widened(result, rounded, printed.units, @percent)

  margin = (printed.units * @percent).ceil_div(100)
  low = min(printed.units - margin, rounded.low.units)
  high = max(printed.units + margin, rounded.high.units)
  Interval {
    low: Number.units(low - low % finest_step),
    high: Number.units(high.round_up(finest_step)),
  }
}

// Whether `allowed` is what a nutrition figure stands for, if it's `plain` without a tolerance.
pub spec fn is_allowed(
  allowed: Interval,
  plain: Interval,
  text: Str,
  tolerance: Tolerance?,
) -> Bool {
  number = figures.number_in(text.cut_text(" to the nearest ").0)
  if tolerance is some(given) and figures.spelled_ends(number) is none {
    is_widened(allowed, plain, figures.spelled(number), given.percent)
  } else {
    allowed == plain
  }
}

// Reads a nutrition figure with its unit. One that spells out its interval stays as it's written.
pub fn read_figure(text: Str, tolerance: Tolerance?) -> Measure {
  claim succeeds == (figures.read_measure(text) returns _)
  claim if succeeds {
    figures.read_measure(text) returns plain
      and result.unit == plain.unit
      and is_allowed(result.interval, plain.interval, text, tolerance)
  }

  // An honest label is never doubted: a tolerance rules out no amount that rounds to the figure.
  claim if succeeds {
    every amount: figures.Amount {
      if figures.measure_stands_for(text, amount) {
        result.interval.low <= amount <= result.interval.high
      }
    }
  }

  measure = figures.read_measure(text)
  given = tolerance else return measure
  match measure.form {
    :bounds => measure
    :plain(printed) | :stepped(printed) => Measure {
      ..measure,
      interval: given.widen(measure.interval, printed),
    }
  }
}
