// All that a report says, before it's put into words.
import ./labels { Label, Line, fits }
import ./line_systems { are_among }
import ./ranges { Range, is_range }
import ./recipes { Recipe }
import ./subjects { subjects_of }
import ./verdicts { SupplierClaim, Verdict, is_justified }

// `range` is that of the claim's ingredients together.
pub data Judgment { claimed: SupplierClaim, verdict: Verdict, range: Range }

pub data Answer { ranges: List<Range>, judgments: List<Judgment> }

pub type Findings = answer(Answer) | clash(List<Line>)

// Each subject has its own range and each claim its own verdict, unless the label's lines clash.
pub spec fn are_right(found: Findings, label: Label, claims: [SupplierClaim]) -> Bool {
  match found {
    :answer(answer) => answer.ranges.size == subjects_of(label.ingredients).size
      and answer.judgments.size == claims.size
      and (every at, range in answer.ranges {
        is_range(range, label, subjects_of(label.ingredients)[at].group)
      })
      and every at, judgment in answer.judgments { is_judgment_of(judgment, label, claims[at]) }
    :clash(lines) => are_among(lines, label.lines)
      and every recipe: Recipe { not fits(recipe, label.ingredients.plain_count(), lines) }
  }
}

pub spec fn is_judgment_of(judgment: Judgment, label: Label, claimed: SupplierClaim) -> Bool {
  judgment.claimed == claimed
    and is_justified(judgment.verdict, label, claimed)
    and is_range(judgment.range, label, claimed.group)
}

fn judgment_of(label: Label, claimed: SupplierClaim) -> Judgment {
  claim is_judgment_of(result, label, claimed)

  range = ranges.range_of(label, claimed.group) else panic("the label has a recipe")
  Judgment { claimed, verdict: verdicts.judge(label, claimed), range }
}

// No claim is judged against a label that nothing fits, since the fault may be in the table.
pub fn Findings.of(label: Label, claims: [SupplierClaim]) -> Findings {
  claim are_right(result, label, claims)
  claim (result is :clash(_)) == every recipe: Recipe {
    not fits(recipe, label.ingredients.plain_count(), label.lines)
  }

  var found = List<Range>()
  for subject in subjects_of(label.ingredients) {
    range = ranges.range_of(label, subject.group) else return :clash(
      verdicts.clashing_lines(label) else panic("a label with no range has no recipe")
    )

    found.push(range)
  }

  :answer(Answer { ranges: found, judgments: claims.map(claimed => judgment_of(label, claimed)) })
}
