// Reads a supplier's claim, such as "hazelnuts + almonds at least 20%".
import ./figures { Interval, Written }
import ./inputs { Mistake, name_key }
import ./labels { Label }
import ./recipes { Group }
import ./verdicts { Condition, SupplierClaim }

table Comparison | words: Str {
  at_least       | " at least "
  at_most        | " at most "
  more_than      | " more than "
  less_than      | " less than "
}

fn Comparison.condition(self, percent: Written) -> Condition {
  require percent <= 100

  match self {
    :at_least => :within(Interval { low: percent, high: 100 })
    :at_most => :within(Interval { low: 0, high: percent })
    :more_than => :above(percent)
    :less_than => :below(percent)
  }
}

fn read_threshold(text: Str) -> Written {
  (number, unit) = figures.split_unit(text)
  if unit != "%" { fail figures.Problem.not_percent }
  percent = figures.read_number(number)
  if percent > 100 { fail figures.Problem.over_hundred }
  percent
}

type Unreadable { message: Text }

fn position_of(name: Str, label: Label) -> Size? {
  label.ingredients.find_where(listed => name_key(listed) == name_key(name))
}

// An ingredient's own name may have a plus sign in it, so the whole text is tried first.
fn read_group(text: Str, label: Label) -> Group {
  if position_of(text, label) is some(position) { return [position] }
  var group: Group = []
  for name in text.split('+') {
    position = position_of(name, label)
      else fail Unreadable { message: "the label doesn't list \"{name.trim()}\"" }
    if group.has(position) {
      fail Unreadable { message: "it counts \"{name.trim()}\" twice" }
    }

    group.push(position)
  }

  group
}

// `text` is in lower case, with single spaces.
fn parse(text: Str, label: Label) -> SupplierClaim {
  for comparison in Comparison.all {
    (names, some(threshold)) = text.cut_text(comparison.words) else continue
    condition = comparison.condition(read_threshold(threshold))
    return SupplierClaim { group: read_group(names.trim_suffix(":"), label), condition }
  }

  (names, some(figure)) = text.cut_last(':') else fail Unreadable {
    message: `expected something like "hazelnuts at least 13%" or "hazelnuts: 13%"`,
  }

  SupplierClaim {
    group: read_group(names, label),
    condition: :within(figures.read_percent(figure)),
  }
}

pub fn read_claim(text: Str, label: Label) -> SupplierClaim {
  parse(name_key(text), label) catch e {
    message: Text = match e {
      Unreadable(unreadable) => unreadable.message
      figures.Problem(problem) => problem.message
    }

    fail Mistake { place: :claim_text(text), message }
  }
}
