// What a reader takes each line and cell of a report to say, for the claims on the code that words
// it.
part of reports

// Whether the text is the number that this recipe is printed under.
spec fn is_number_of(text: Str, recipe: Recipe, cookbook: Cookbook) -> Bool {
  any at, printed in cookbook.recipes { have_same_shares(printed, recipe) and text == "{at + 1}" }
}

spec fn are_quoted(printed: [Text], lines: [Line], indent: Str) -> Bool {
  printed.size == lines.size
    and every at, line in lines { printed[at] == "{indent}line {line.number}: {line.meaning}" }
}

spec fn shows_end(
  cells: [Text],
  end: End,
  group: [Size],
  outward: Round,
  cookbook: Cookbook,
) -> Bool {
  cells is [share, recipe, lines]
    and share == "{percent(end.recipe, group, outward)}%"
    and is_number_of(recipe, end.recipe, cookbook)
    and lines == line_numbers(end.reasons)
}

spec fn shows_range(row: [Text], subject: Subject, range: Range, cookbook: Cookbook) -> Bool {
  row.size == 7
    and row[0] == subject.name
    and shows_end(row[1..4], range.lowest, subject.group, :floor, cookbook)
    and shows_end(row[4..7], range.highest, subject.group, :ceiling, cookbook)
}

spec fn shows_ranges(section: Section, label: Label, answer: Answer, cookbook: Cookbook) -> Bool {
  opaque
  subjects = subjects_of(label.ingredients)
  section.body is :grid(rows, _)
    and answer.ranges.size <= subjects.size
    and rows.size == 1 + answer.ranges.size
    and rows[0] is [_, "Lowest", _, _, "Highest", _, _]
    and every at, range in answer.ranges {
      shows_range(rows[at + 1], subjects[at], range, cookbook)
    }
}

spec fn shows_verdict(
  section: Section,
  verdict: Verdict,
  claimed: Str,
  cookbook: Cookbook,
) -> Bool {
  section.body is :lines(lines) and lines.size >= 2 and match verdict {
    :certain(reasons) =>
      section.heading == "CERTAIN: {claimed}" and are_quoted(lines[2..], reasons, "  ")
    :impossible(reasons) =>
      section.heading == "IMPOSSIBLE: {claimed}" and are_quoted(lines[2..], reasons, "  ")
    :possible(meeting, breaking) => {
      (yes, no) = (cookbook.number_of(meeting), cookbook.number_of(breaking))
      section.heading == "POSSIBLE: {claimed}"
        and lines[1]
          == "Recipe {yes} satisfies the claim, and recipe {no} doesn't. Both fit the label."
    }
  }
}

spec fn sums_up(line: Str, range: Range, group: [Size], cookbook: Cookbook) -> Bool {
  opaque
  (lowest, highest) = (range.lowest.recipe, range.highest.recipe)
  (low, high) = (percent(lowest, group, :floor), percent(highest, group, :ceiling))
  (first, second) = (cookbook.number_of(lowest), cookbook.number_of(highest))
  over = if is_exactly(low, lowest, group) { "" } else { "just over " }
  under = if is_exactly(high, highest, group) { "" } else { "just under " }
  line == "The label allows from {over}{low}% to {under}{high}%. See recipes {first} and {second}."
}

spec fn is_exactly(share: PrintedShare, recipe: Recipe, group: [Size]) -> Bool {
  share.units * recipe.whole.value() == 10_000 * recipe.parts_in(group)
}

spec fn explains_ends(lines: [Text], range: Range) -> Bool {
  opaque
  second = 1 + range.lowest.reasons.size
  lines.size > second
    and lines[0].starts_with("The lowest")
    and are_quoted(lines[1..second], range.lowest.reasons, "  ")
    and lines[second].starts_with("The highest")
    and are_quoted(lines[second + 1..], range.highest.reasons, "  ")
}

spec fn shows_judgment(
  section: Section,
  label: Label,
  judgment: Judgment,
  cookbook: Cookbook,
) -> Bool {
  shows_verdict(section, judgment.verdict, wording(label, judgment.claimed), cookbook)
    and section.body is :lines(lines)
    and sums_up(lines[0], judgment.range, judgment.claimed.group, cookbook)
    and (judgment.verdict is not :possible(_, _) or explains_ends(lines[2..], judgment.range))
}

spec fn shows_recipe(section: Section, label: Label, number: Int, recipe: Recipe) -> Bool {
  opaque
  section.heading == "Recipe {number}:"
    and section.body is :grid(rows, _)
    and rows.size == label.ingredients.plain_count()
    and rows.size <= recipe.parts.size
    and every at, row in rows {
      row is [name, _, share]
        and name == label.ingredients.full_name(label.ingredients.plain[at])
        and share == "{recipe.parts[at]}/{recipe.whole}"
    }
}

// The claims come first and in order, then the ranges, and then the recipes.
spec fn shows_answer(
  sections: [Section],
  label: Label,
  answer: Answer,
  cookbook: Cookbook,
) -> Bool {
  judged = answer.judgments.size
  sections.size == judged + 1 + cookbook.recipes.size
    and (every at, judgment in answer.judgments {
      shows_judgment(sections[at], label, judgment, cookbook)
    })
    and shows_ranges(sections[judged], label, answer, cookbook)
    and every at, recipe in cookbook.recipes {
      shows_recipe(sections[judged + 1 + at], label, at + 1, recipe)
    }
}

spec fn shows_findings(sections: [Section], label: Label, found: Findings) -> Bool {
  match found {
    :answer(answer) => shows_answer(sections, label, answer, Cookbook.of(answer))
    :clash(clash) =>
      sections is [only] and only.body is :lines(lines) and are_quoted(lines, clash, "")
  }
}

spec fn shows_tolerance(sections: [Section], tolerance: Tolerance?) -> Bool {
  given = tolerance else return sections.size == 0
  sections is [only]
    and only.heading == "Nutrition figures are allowed a tolerance of {given}."
    and only.body is :lines([])
}
