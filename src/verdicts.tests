import ./samples { Sample, amount, label_of, line_numbers, small_parts }

// By order alone, the second of three ingredients is from 0% to 50%.
fn verdict_by_order(group: Group, condition: Condition) -> Text {
  label = label_of(["a", "b", "c"], [:order([0], [1]), :order([1], [2])])
  match judge(label, SupplierClaim { named: group, group, condition }) {
    :certain(reasons) => "certain {line_numbers(reasons)}"
    :possible(_, _) => "possible"
    :impossible(reasons) => "impossible {line_numbers(reasons)}"
  }
}

test verdict_by_order {
  [1], :within(Interval { low: 50, high: 100 })         => "possible"
  [1], :within(Interval { low: 50.0000001, high: 100 }) => "impossible [0]"
  [1], :above(50)                                       => "impossible [0]"
  [1], :above(49.9999999)                               => "possible"
  [1], :within(Interval { low: 0, high: 50 })           => "certain [0]"
  [1], :below(50)                                       => "possible"
  [1], :below(50.0000001)                               => "certain [0]"
  [1], :within(Interval { low: 20, high: 20 })          => "possible"
  [1], :below(0)                                        => "impossible []"
  [1], :within(Interval { low: 0, high: 100 })          => "certain []"
  [0, 1], :above(66.6666666)                            => "certain [0, 1]"
  [0, 1], :above(66.6666667)                            => "possible"
  [0, 1, 2], :below(100)                                => "impossible []"
}

test "a clash leaves out the lines that have no part in it" {
  too_much = labels.Rule.share([1], Interval { low: 60, high: 70 })
  label = label_of(["a", "b", "c"], [:order([0], [1]), :order([1], [2]), too_much])
  expect clashing_lines(label).map(clash => line_numbers(clash)) == [0, 2]
  expect clashing_lines(label_of(["a", "b"], [:order([0], [1])])) is none
}

type Threshold = Int where 0 <= it <= 100
type Wording = at_least | at_most | more_than | less_than

fn condition_of(wording: Wording, percent: Threshold) -> Condition {
  match wording {
    :at_least => :within(Interval { low: amount(percent), high: 100 })
    :at_most => :within(Interval { low: 0, high: amount(percent) })
    :more_than => :above(amount(percent))
    :less_than => :below(amount(percent))
  }
}

fn is_true_of_second(parts: [Int], wording: Wording, percent: Threshold) -> Bool {
  match wording {
    :at_least => 100 * parts[1] >= percent * parts.sum()
    :at_most => 100 * parts[1] <= percent * parts.sum()
    :more_than => 100 * parts[1] > percent * parts.sum()
    :less_than => 100 * parts[1] < percent * parts.sum()
  }
}

fn label_without(lines: [Line], dropped: Line) -> Label {
  Label { ..label_of(["a", "b", "c"], []), lines: lines.filter(line => line != dropped) }
}

test "a verdict agrees with trying every recipe on a grid, and needs each of its lines" (
  sample: Sample,
  wording: Wording,
  percent: Threshold,
) {
  label = sample.label()
  claimed = SupplierClaim { named: [1], group: [1], condition: condition_of(wording, percent) }
  match judge(label, claimed) {
    :certain(reasons) => {
      expect sample.grid(reasons).all(parts => is_true_of_second(parts, wording, percent))
      expect reasons.all(line => judge(label_without(reasons, line), claimed) is :possible(_, _))
    }
    :possible(meeting, breaking) => {
      expect sample.allows(label.lines, small_parts(meeting))
      expect sample.allows(label.lines, small_parts(breaking))
      expect is_true_of_second(small_parts(meeting), wording, percent)
      expect not is_true_of_second(small_parts(breaking), wording, percent)
    }
    :impossible(reasons) => {
      expect not sample.grid(reasons).any(parts => is_true_of_second(parts, wording, percent))
      expect reasons.all(line => judge(label_without(reasons, line), claimed) is not :impossible(_))
    }
  }
}

test "a clash needs each of its lines" (sample: Sample) {
  clash = clashing_lines(sample.label()) else return
  expect sample.grid(clash).is_empty()
  expect clash.all(line => clashing_lines(label_without(clash, line)) is none)
}
