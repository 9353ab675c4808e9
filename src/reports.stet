// Words the answers for the buyer.
import big
import ./cookbooks { Cookbook }
import ./figures { Interval, shortest }
import ./findings { Answer, Findings, Judgment }
import ./labels { Label, Line, fits }
import ./pages { Section }
import ./ranges { End, Range }
import ./recipes { Recipe, have_same_shares }
import ./subjects { Subject, subjects_of }
import ./tolerances { Tolerance }
import ./verdicts { SupplierClaim, Verdict, meets }

part report_spec

type PrintedShare = Decimal(2)

// A group's share of a recipe. Rounded down it's never too high, and rounded up never too low.
fn percent(recipe: Recipe, group: [Size], rounding: Round) -> PrintedShare {
  claim big.is_rounded_quotient(
    result.units,
    10_000 * recipe.parts_in(group),
    recipe.whole.value(),
    rounding,
  )

  rounded = recipe.add_up(group).mul_int(10_000).div_rounded(recipe.whole, rounding)
    else panic("a recipe's whole is positive")
  PrintedShare.units(rounded.to_int() else panic("a share is at most 100%"))
}

// Rounds outward, so that the printed range has every share that the exact one has.
fn printed_range(range: Range, group: [Size]) -> (PrintedShare, PrintedShare) {
  claim result.0.units * range.lowest.recipe.whole.value()
    <= 10_000 * range.lowest.recipe.parts_in(group)
  claim result.1.units * range.highest.recipe.whole.value()
    >= 10_000 * range.highest.recipe.parts_in(group)

  (percent(range.lowest.recipe, group, :floor), percent(range.highest.recipe, group, :ceiling))
}

spec fn is_in_a_run(number: Int, runs: [(Size, Size)]) -> Bool {
  any run in runs { run.0 <= number <= run.1 }
}

// Returns the first and last of each run of line numbers.
fn runs_of(lines: [Line]) -> List<(Size, Size)> {
  claim every number: Size {
    is_in_a_run(number, result) == any line in lines { line.number == number }
  }

  var runs = List<(Size, Size)>()
  numbers = lines.map(line => line.number).sorted()
  for at, number in numbers {
    invariant if runs.last() is some(last) {
      at > 0 and last.0 <= last.1 and last.1 == numbers[at - 1]
    }

    invariant every other: Size { is_in_a_run(other, runs) == numbers[..at].has(other) }

    if edit runs.last() is some(run) and number <= run.1 + 1 {
      run.1 = number
    } else {
      runs.push((number, number))
    }
  }

  runs
}

// Lists line numbers in rising order, as in "4-6, 12".
fn line_numbers(lines: [Line]) -> Text {
  runs = runs_of(lines)
  if runs.is_empty() { return "none" }
  runs.map(((first, last)) => if first == last { "{first}" } else { "{first}-{last}" }).join(", ")
}

fn quoted_lines(lines: [Line], indent: Str) -> List<Text> {
  claim are_quoted(result, lines, indent)

  lines.map(line => "{indent}line {line.number}: {line.meaning}")
}

fn end_cells(share: PrintedShare, end: End, cookbook: Cookbook) -> List<Text> {
  ["{share}%", "{cookbook.number_of(end.recipe)}", line_numbers(end.reasons)]
}

fn range_row(subject: Subject, range: Range, cookbook: Cookbook) -> List<Text> {
  claim shows_range(result, subject, range, cookbook)

  (lowest, highest) = printed_range(range, subject.group)
  [subject.name]
    + end_cells(lowest, range.lowest, cookbook)
    + end_cells(highest, range.highest, cookbook)
}

fn range_section(label: Label, answer: Answer, cookbook: Cookbook) -> Section {
  claim shows_ranges(result, label, answer, cookbook)

  var rows: List<List<Text>> = [
    ["Ingredient", "Lowest", "Recipe", "Set by lines", "Highest", "Recipe", "Set by lines"],
  ]
  subjects = subjects_of(label.ingredients)
  for at, range in answer.ranges { rows.push(range_row(subjects[at], range, cookbook)) }
  Section {
    heading: "Possible shares, rounded outward:",
    body: :grid(rows, [:left, :right, :right, :left, :right, :right, :left]),
  }
}

// Says how the claim was understood, as in "at least 13% hazelnuts".
fn wording(label: Label, claimed: SupplierClaim) -> Text {
  share = match claimed.condition {
    :within(Interval { low, high }) if high == 100 => "at least {shortest(low)}"
    :within(Interval { low, high }) if low == 0 => "at most {shortest(high)}"
    :within(interval) => "{interval}"
    :below(limit) => "less than {shortest(limit)}"
    :above(limit) => "more than {shortest(limit)}"
  }

  "{share}% {claimed.named.map(at => label.ingredients.total_name(at)).join(" + ")}"
}

// A verdict can turn on less than the last printed digit, so this says when an end isn't exact.
fn range_in_words(range: Range, group: [Size], cookbook: Cookbook) -> Text {
  claim sums_up(result, range, group, cookbook)

  (lowest, highest) = printed_range(range, group)

  // An end is exact just if rounding it the other way gives the same.
  prove (percent(range.lowest.recipe, group, :ceiling) == lowest)
    == is_exactly(lowest, range.lowest.recipe, group)
  prove (percent(range.highest.recipe, group, :floor) == highest)
    == is_exactly(highest, range.highest.recipe, group)
  over = if percent(range.lowest.recipe, group, :ceiling) == lowest { "" } else { "just over " }
  under = if percent(range.highest.recipe, group, :floor) == highest { "" } else { "just under " }
  first = cookbook.number_of(range.lowest.recipe)
  second = cookbook.number_of(range.highest.recipe)
  "The label allows from {over}{lowest}% to {under}{highest}%. See recipes {first} and {second}."
}

// `introduction` ends with a verb, as in "The claim is ruled out".
fn responsible_lines(introduction: Str, lines: [Line]) -> List<Text> {
  claim result.size > 0 and result[0].starts_with(introduction)
  claim are_quoted(result[1..], lines, "  ")

  if lines.is_empty() { return ["{introduction} by arithmetic alone."] }
  ["{introduction} by:"] + quoted_lines(lines, "  ")
}

fn evidence(judgment: Judgment, cookbook: Cookbook) -> List<Text> {
  match judgment.verdict {
    :certain(reasons) => responsible_lines("The claim is guaranteed", reasons)
    :impossible(reasons) => responsible_lines("The claim is ruled out", reasons)
    :possible(meeting, breaking) => {
      for_claim = cookbook.number_of(meeting)
      against = cookbook.number_of(breaking)
      ["Recipe {for_claim} satisfies the claim, and recipe {against} doesn't. Both fit the label."]
        + responsible_lines("The lowest share is set", judgment.range.lowest.reasons)
        + responsible_lines("The highest share is set", judgment.range.highest.reasons)
    }
  }
}

fn claim_section(label: Label, judgment: Judgment, cookbook: Cookbook) -> Section {
  claim shows_judgment(result, label, judgment, cookbook)

  verdict = match judgment.verdict {
    :certain(_) => "CERTAIN"
    :possible(_, _) => "POSSIBLE"
    :impossible(_) => "IMPOSSIBLE"
  }

  summary = range_in_words(judgment.range, judgment.claimed.group, cookbook)
  Section {
    heading: "{verdict}: {wording(label, judgment.claimed)}",
    body: :lines([summary] + evidence(judgment, cookbook)),
  }
}

// The parts are exact. The percentages are only there to be easy to read.
fn recipe_section(label: Label, number: Int, recipe: Recipe) -> Section {
  claim shows_recipe(result, label, number, recipe)

  rows: List<List<Text>> = List.filled_by(label.ingredients.plain_count(), at => [
    label.ingredients.full_name(label.ingredients.plain[at]),
    "{percent(recipe, [at], :half_up)}%",
    "{recipe.parts[at]}/{recipe.whole}",
  ])
  Section { heading: "Recipe {number}:", body: :grid(rows, [:left, :right, :right]) }
}

fn answer_sections(label: Label, answer: Answer, cookbook: Cookbook) -> List<Section> {
  claim shows_answer(result, label, answer, cookbook)

  answer.judgments.map(judgment => claim_section(label, judgment, cookbook))
    + [range_section(label, answer, cookbook)]
    + List.filled_by(
      cookbook.recipes.size,
      at => recipe_section(label, at + 1, cookbook.recipes[at]),
    )
}

fn clash_section(clash: [Line]) -> Section {
  Section {
    heading: "No recipe fits this label. With your table, these lines can't all be true:",
    body: :lines(quoted_lines(clash, "")),
  }
}

fn sections_of(label: Label, found: Findings) -> List<Section> {
  claim shows_findings(result, label, found)

  match found {
    :answer(answer) => answer_sections(label, answer, Cookbook.of(answer))
    :clash(lines) => [clash_section(lines)]
  }
}

fn preface(tolerance: Tolerance?) -> List<Section> {
  claim shows_tolerance(result, tolerance)

  given = tolerance else return []
  [Section { heading: "Nutrition figures are allowed a tolerance of {given}.", body: :lines([]) }]
}

pub data Report { sections: List<Section>, label_fits: Bool }

// `tolerance` is the one that the label was read with.
pub fn report(label: Label, claims: [SupplierClaim], tolerance: Tolerance? = none) -> Report {
  spec start = if tolerance is none { 0 } else { 1 }
  claim result.sections.size > start and shows_tolerance(result.sections[..start], tolerance)
  claim any found: Findings {
    findings.are_right(found, label, claims)
      and shows_findings(result.sections[start..], label, found)
  }

  claim result.label_fits
    == any recipe: Recipe { fits(recipe, label.ingredients.plain_count(), label.lines) }

  // The buyer never reads IMPOSSIBLE over a claim that's true, or CERTAIN over one that's false.
  claim every real: Recipe {
    if fits(real, label.ingredients.plain_count(), label.lines) {
      result.sections.size > start + claims.size and every at, claimed in claims {
        if meets(real, claimed.group, claimed.condition) {
          not result.sections[start + at].heading.starts_with("IMPOSSIBLE")
        } else {
          not result.sections[start + at].heading.starts_with("CERTAIN")
        }
      }
    }
  }

  found = Findings.of(label, claims)
  Report {
    sections: preface(tolerance) + sections_of(label, found),
    label_fits: found is :answer(_),
  }
}
