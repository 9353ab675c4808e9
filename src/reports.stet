// Words the answers for the buyer.
import big
import printf
import unicode
import ./figures { Interval, shortest }
import ./labels { Label, Line }
import ./ranges { End, Range }
import ./recipes { Recipe }
import ./verdicts { SupplierClaim }

type Percent = Decimal(2)

// A group's share of a recipe. Rounded down it's never too high, and rounded up never too low.
fn percent(recipe: Recipe, group: [Size], rounding: Round) -> Percent {
  claim big.is_rounded_quotient(
    result.units,
    10_000 * recipe.parts_in(group),
    recipe.whole.value(),
    rounding,
  )

  rounded = recipe.add_up(group).mul_int(10_000).div_rounded(recipe.whole, rounding)
    else panic("a recipe's whole is positive")
  Percent.units(rounded.to_int() else panic("a share is at most 100%"))
}

// Rounds outward, so that the printed range has every share that the exact one has.
fn printed_range(range: Range, group: [Size]) -> (Percent, Percent) {
  claim result.0.units * range.lowest.recipe.whole.value()
    <= 10_000 * range.lowest.recipe.parts_in(group)
  claim result.1.units * range.highest.recipe.whole.value()
    >= 10_000 * range.highest.recipe.parts_in(group)

  (percent(range.lowest.recipe, group, :floor), percent(range.highest.recipe, group, :ceiling))
}

// Lists line numbers in rising order, as in "4-6, 12".
fn line_numbers(lines: [Line]) -> Text {
  var runs = List<(Size, Size)>()
  for number in lines.map(line => line.number).sorted() {
    if edit runs.last() is some(run) and number <= run.1 + 1 {
      run.1 = number
    } else {
      runs.push((number, number))
    }
  }

  if runs.is_empty() { return "none" }
  runs.map(((first, last)) => if first == last { "{first}" } else { "{first}-{last}" }).join(", ")
}

fn quoted_lines(lines: [Line]) -> List<Text> {
  lines.map(line => "  line {line.number}: {line.meaning}")
}

// The recipes that a report refers to. One that serves several purposes is printed once.
type Cookbook { recipes: List<Recipe> = [] }

fn Cookbook.number_of(edit self, recipe: Recipe) -> Int {
  claim 1 <= result <= @recipes.size and @recipes[result - 1] == recipe
  claim (old @recipes).is_prefix_of(@recipes)

  if @recipes.find(recipe) is some(at) { return at + 1 }
  @recipes.push(recipe)
  @recipes.size
}

fn range_section(label: Label, found: [Range], edit cookbook: Cookbook) -> List<Text> {
  var rows: List<List<Text>> = [
    ["Ingredient", "Lowest", "Recipe", "Set by lines", "Highest", "Recipe", "Set by lines"],
  ]
  for at, range in found {
    (lowest, highest) = printed_range(range, [at])
    rows.push(
      [label.ingredients[at]]
        + end_cells(lowest, range.lowest, edit cookbook)
        + end_cells(highest, range.highest, edit cookbook)
    )
  }

  ["Possible shares, rounded outward:"]
    + indented_table(rows, [:left, :right, :right, :left, :right, :right, :left])
}

fn end_cells(share: Percent, end: End, edit cookbook: Cookbook) -> List<Text> {
  ["{share}%", "{cookbook.number_of(end.recipe)}", line_numbers(end.reasons)]
}

// Says how the claim was understood, as in "at least 13% hazelnuts".
fn wording(label: Label, claimed: SupplierClaim) -> Text {
  share = match claimed.condition {
    :within(Interval { low, high }) if high == 100 => "at least {shortest(low)}"
    :within(Interval { low, high }) if low == 0 => "at most {shortest(high)}"
    :within(interval) => "{interval}"
    :below(limit) => "less than {shortest(limit)}"
    :above(limit) => "more than {shortest(limit)}"
  }

  "{share}% {claimed.group.map(at => label.ingredients[at]).join(" + ")}"
}

// A verdict can turn on less than the last printed digit, so this says when an end isn't exact.
fn range_in_words(range: Range, group: [Size]) -> Text {
  (lowest, highest) = printed_range(range, group)
  over = if percent(range.lowest.recipe, group, :ceiling) == lowest { "" } else { "just over " }
  under = if percent(range.highest.recipe, group, :floor) == highest { "" } else { "just under " }
  "The label allows from {over}{lowest}% to {under}{highest}%."
}

// `introduction` ends with a verb, as in "The claim is ruled out".
fn responsible_lines(introduction: Str, lines: [Line]) -> List<Text> {
  if lines.is_empty() { return ["{introduction} by arithmetic alone."] }
  ["{introduction} by:"] + quoted_lines(lines)
}

fn claim_section(label: Label, claimed: SupplierClaim, edit cookbook: Cookbook) -> List<Text> {
  range = ranges.range_of(label, claimed.group) else panic("the label has a recipe")
  (verdict, evidence) = match verdicts.judge(label, claimed) {
    :certain(reasons) => ("CERTAIN", responsible_lines("The claim is guaranteed", reasons))
    :impossible(reasons) => ("IMPOSSIBLE", responsible_lines("The claim is ruled out", reasons))
    :possible(meeting, breaking) => {
      for_claim = cookbook.number_of(meeting)
      against = cookbook.number_of(breaking)
      (
        "POSSIBLE",
        [
          "Recipe {for_claim} satisfies the claim, and recipe {against} doesn't. Both fit the label.",
        ]
          + responsible_lines("The lowest share is set", range.lowest.reasons)
          + responsible_lines("The highest share is set", range.highest.reasons),
      )
    }
  }

  lowest = cookbook.number_of(range.lowest.recipe)
  highest = cookbook.number_of(range.highest.recipe)
  summary = "{range_in_words(range, claimed.group)} See recipes {lowest} and {highest}."
  ["{verdict}: {wording(label, claimed)}"] + ([summary] + evidence).map(line => "  {line}")
}

// The parts are exact. The percentages are only there to be easy to read.
fn recipe_section(label: Label, number: Int, recipe: Recipe) -> List<Text> {
  rows: List<List<Text>> = List.filled_by(label.ingredients.size, at => [
    label.ingredients[at],
    "{percent(recipe, [at], :half_up)}%",
    "{recipe.parts[at]}/{recipe.whole}",
  ])
  ["Recipe {number}:"] + indented_table(rows, [:left, :right, :right])
}

fn indented_table(rows: [List<Text>], alignments: [unicode.Align]) -> List<Text> {
  unicode.format_table(rows, alignments).lines().map(line => "  {line}")
}

// Names come from files, so any control characters in them are made harmless here.
fn page(sections: [List<Text>]) -> Text {
  sections
    .map(section => section.map(line => "{printf.replace_control_chars(line)}\n").join(""))
    .join("\n")
}

pub data Report { text: Text, label_fits: Bool }

fn clash_report(label: Label) -> Report {
  clash = verdicts.clashing_lines(label) else panic("a label with no range has no recipe")
  section = ["No recipe fits this label. With your table, these lines can't all be true:"]
    + quoted_lines(clash)
  Report { text: page([section]), label_fits: false }
}

// No claim is judged against a label that nothing fits, since the fault may be in the table.
pub fn report(label: Label, claims: [SupplierClaim]) -> Report {
  var found = List<Range>()
  for at in 0..label.ingredients.size {
    found.push(ranges.range_of(label, [at]) else return clash_report(label))
  }

  var cookbook = Cookbook {}
  range_table = range_section(label, found, edit cookbook)
  var sections = List<List<Text>>()
  for claimed in claims { sections.push(claim_section(label, claimed, edit cookbook)) }
  sections.push(range_table)
  for at, recipe in cookbook.recipes { sections.push(recipe_section(label, at + 1, recipe)) }
  Report { text: page(sections), label_fits: true }
}
