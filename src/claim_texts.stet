// Reads a supplier's claim, such as "hazelnuts + almonds at least 20%".
import ./figures { Interval, Written, number_in, scale, spelled }
import ./inputs { Mistake, Unreadable, folded, name_key, without_invisibles }
import ./labels { Label, versus }
import ./recipes { Group, Recipe }
import ./verdicts { Condition, SupplierClaim, meets }

table Comparison | words: Str {
  at_least       | " at least "
  at_most        | " at most "
  more_than      | " more than "
  less_than      | " less than "
}

fn Comparison.condition(self, percent: Written) -> Condition {
  require percent <= 100
  claim every recipe: Recipe {
    every group: Group {
      meets(recipe, group, result) == match self {
        :at_least => versus(recipe, group, percent) >= 0
        :at_most => versus(recipe, group, percent) <= 0
        :more_than => versus(recipe, group, percent) > 0
        :less_than => versus(recipe, group, percent) < 0
      }
    }
  }

  match self {
    :at_least => :within(Interval { low: percent, high: 100 })
    :at_most => :within(Interval { low: 0, high: percent })
    :more_than => :above(percent)
    :less_than => :below(percent)
  }
}

fn read_threshold(text: Str) -> Written {
  claim if succeeds { result.units == spelled(number_in(text)) }
  claim if succeeds { figures.split_unit(text).1 == "%" }

  (number, unit) = figures.split_unit(text)
  if unit != "%" { fail figures.Problem.not_percent }
  percent = figures.read_number(number)
  if percent > 100 { fail figures.Problem.over_hundred }
  percent
}

// Each name is given by the position of its first place on the label.
type Names = List<Size>

fn position_of(name: Str, label: Label) -> Size? { label.ingredients.first_called(name) }

// Whether the text is just these names, with a plus sign between each two.
spec fn is_named_by(named: [Size], text: Str, label: Label) -> Bool {
  decreases named.size

  if named.size == 0 { return false }
  if named.size == 1 { return position_of(text, label) == named[0] }
  any at in 0..text.size {
    text[at] == '+'
      and position_of(text[..at], label) == named[0]
      and is_named_by(named[1..], text[at + 1..], label)
  }
}

spec fn has_repeat(named: [Size]) -> Bool {
  any at, position in named { named[..at].has(position) }
}

spec fn is_only_reading(named: [Size], text: Str, label: Label) -> Bool {
  opaque
  is_named_by(named, text, label) and every other: Names {
    if is_named_by(other, text, label) { other == named }
  }
}

// Returns each list of names that the text could be, since a name may have a plus sign of its own.
fn readings(text: Str, label: Label) -> List<Names> {
  claim every named: Names { result.has(named) == is_named_by(named, text, label) }

  var found = List<Names>()
  if position_of(text, label) is some(only) { found.push([only]) }
  for at in 0..text.size {
    invariant every named in found { is_named_by(named, text, label) }
    invariant every done in 0..at {
      every rest: Names {
        if text[done] == '+'
            and position_of(text[..done], label) is some(head)
            and is_named_by(rest, text[done + 1..], label) {
          found.has([head] + rest)
        }
      }
    }

    if text[at] != '+' { continue }
    first = position_of(text[..at], label) else continue
    found.append(readings(text[at + 1..], label).map(rest => [first] + rest))
  }

  // A reading with several names was found at the plus sign after its first.
  prove every named: Names {
    if named.size > 1 and is_named_by(named, text, label) { found.has(named) }
  }

  found
}

// Returns what to blame when the text has no reading: a piece that's in no name, or else all of it.
fn unknown_name(text: Str, label: Label) -> Str {
  known =
    label.ingredients.places.flat_map(place => place.name.split('+').map(piece => name_key(piece)))
  (text.split('+').first_where(piece => not known.has(name_key(piece))) else text).trim()
}

fn read_names(text: Str, label: Label) -> Names {
  // A claim is never judged for other ingredients than the buyer could have meant.
  claim if succeeds { is_only_reading(result, text, label) }

  // Names that can mean only one thing are accepted, unless one is given twice.
  claim every named: Names {
    if is_only_reading(named, text, label) and not has_repeat(named) { succeeds }
  }

  candidates = readings(text, label)
  named = candidates.first()
    else fail Unreadable { message: "the label doesn't list \"{unknown_name(text, label)}\"" }
  if candidates.any(other => other != named) {
    fail Unreadable {
      message: "a + here could be a sum or part of a name, so rename the ingredient that has one",
    }
  }

  for at, position in named {
    if named[..at].has(position) {
      fail Unreadable { message: "it counts \"{label.ingredients.places[position].name}\" twice" }
    }
  }

  named
}

spec fn is_about(claimed: SupplierClaim, names: Str, label: Label) -> Bool {
  is_only_reading(claimed.named, names, label)
    and label.ingredients.is_total(claimed.group, claimed.named)
}

// Whether the claim is about the named ingredients, and is met by just the shares whose side of the
// threshold is among `sides`: -1 for below it, 0 for at it and 1 for above it.
spec fn compares(
  claimed: SupplierClaim,
  names: Str,
  threshold: Str,
  sides: [Int],
  label: Label,
) -> Bool {
  is_about(claimed, names.trim_suffix(":"), label) and every recipe: Recipe {
    excess = 100 * scale * recipe.parts_in(claimed.group)
      - spelled(number_in(threshold)) * recipe.whole.value()
    meets(recipe, claimed.group, claimed.condition) == sides.has(excess.sign())
  }
}

// What comes before and after these words, if the text ends with them and a percentage.
spec fn around(text: Str, words: Str) -> (Str, Str)? {
  (names, some(threshold)) = text.cut_last_text(words) else return none
  if figures.split_unit(threshold).1 == "%" { (names, threshold) } else { none }
}

// This spells out the words itself, so that a slip in Comparison can't change both.
spec fn is_meant_by(claimed: SupplierClaim, text: Str, label: Label) -> Bool {
  if around(text, " at least ") is some((names, threshold)) {
    compares(claimed, names, threshold, [0, 1], label)
  } else if around(text, " at most ") is some((names, threshold)) {
    compares(claimed, names, threshold, [-1, 0], label)
  } else if around(text, " more than ") is some((names, threshold)) {
    compares(claimed, names, threshold, [1], label)
  } else if around(text, " less than ") is some((names, threshold)) {
    compares(claimed, names, threshold, [-1], label)
  } else {
    text.cut_last(':') is (names, some(figure))
      and is_about(claimed, names, label)
      and figures.read_percent(figure) returns percent
      and claimed.condition == :within(percent)
  }
}

// `text` is in lower case, with single spaces.
fn parse(text: Str, label: Label) -> SupplierClaim {
  claim if succeeds { is_meant_by(result, text, label) }

  for comparison in Comparison.all {
    (names, some(threshold)) = text.cut_last_text(comparison.words) else continue

    // If more than a percentage follows, the words are part of a name.
    if figures.split_unit(threshold).1 is not "%" | "" { continue }
    condition = comparison.condition(read_threshold(threshold))
    named = read_names(names.trim_suffix(":"), label)
    return SupplierClaim { named, group: label.ingredients.total_of(named), condition }
  }

  (names, some(figure)) = text.cut_last(':') else fail Unreadable {
    message: `expected something like "hazelnuts at least 13%" or "hazelnuts: 13%"`,
  }

  named = read_names(names, label)
  SupplierClaim {
    named,
    group: label.ingredients.total_of(named),
    condition: :within(figures.read_percent(figure)),
  }
}

pub fn read_claim(text: Str, label: Label) -> SupplierClaim {
  claim if succeeds { is_meant_by(result, folded(without_invisibles(text)), label) }

  visible = without_invisibles(text)
  parse(folded(visible), label) catch e {
    message: Text = match e {
      Unreadable(unreadable) => unreadable.message
      figures.Problem(problem) => problem.message
    }

    fail Mistake { location: :claim_text(visible), message }
  }
}
