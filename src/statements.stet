// Turns what each line of a label says into its rules. That has to wait until the whole list is
// read, since a compound's rules are about the parts that come after it.
import ./figures { Interval }
import ./ingredients { Ingredients }
import ./labels { Line, Nutrient, Rule }

// A declared percentage. Outside compounds it's `outright`, which means the same as `of_food`.
pub type Share = outright(Interval) | of_food(Interval) | of_compound(Interval)

pub type Statement =
  | nothing
  | listing(position: Size, share: Share?)
  | in_varying_proportions(compound: Size)
  | figure(meaning: Text, nutrient: Nutrient)

spec fn is_order_rule(rule: Rule, listed: Ingredients, previous: Size, at: Size) -> Bool {
  opaque
  rule is :order(earlier, later)
    and listed.is_group(earlier, previous)
    and listed.is_group(later, at)
}

fn order_line(number: Size, listed: Ingredients, previous: Size, at: Size) -> Line {
  claim result.number == number and is_order_rule(result.rule, listed, previous, at)

  Line {
    number,
    meaning: "no more {listed.full_name(at)} than {listed.full_name(previous)}",
    rule: :order(listed.group_of([previous]), listed.group_of([at])),
  }
}

spec fn is_share_rule(rule: Rule, listed: Ingredients, at: Size, share: Share) -> Bool {
  opaque
  match share {
    :outright(declared) | :of_food(declared) =>
      rule is :share(group, percent) and listed.is_group(group, at) and percent == declared
    :of_compound(declared) => rule is :share_of(group, compound, percent)
      and listed.is_group(group, at)
      and percent == declared
      and at < listed.places.size
      and listed.places[at].around.last() is some(outer)
      and listed.is_group(compound, outer)
  }
}

// Whether the words that a report cites start with the percentage that the rule has.
spec fn cites_its_percent(line: Line) -> Bool {
  opaque
  line.rule is :share(_, percent) | :share_of(_, _, percent)
    and line.meaning.starts_with("{percent}% ")
}

fn share_line(number: Size, listed: Ingredients, at: Size, share: Share) -> Line {
  claim result.number == number and is_share_rule(result.rule, listed, at, share)
  claim cites_its_percent(result)

  (name, group) = (listed.full_name(at), listed.group_of([at]))
  match share {
    :outright(percent) => Line {
      number,
      meaning: "{percent}% {name}",
      rule: :share(group, percent),
    }
    :of_food(percent) => Line {
      number,
      meaning: "{percent}% of the food is {name}",
      rule: :share(group, percent),
    }
    :of_compound(percent) => {
      outer = listed.places[at].around.last() else panic("only a part has a share of a compound")
      Line {
        number,
        meaning: "{percent}% of {listed.full_name(outer)} is {listed.places[at].name}",
        rule: :share_of(group, listed.group_of([outer]), percent),
      }
    }
  }
}

// Returns the place that this one may not outweigh, if there is one.
fn heavier_neighbor(at: Size, said: [Statement], listed: Ingredients) -> Size? {
  claim result
    == if any statement in said {
      statement is :in_varying_proportions(compound) and listed.places[at].around.last() == compound
    } {
      none
    } else {
      listed.previous(at)
    }

  if listed.places[at].around.last() is some(outer) and said.has(:in_varying_proportions(outer)) {
    return none
  }

  listed.previous(at)
}

// Whether `lines` is all that the statement says, and no more. An ingredient is kept to its
// heavier neighbor, and any percentage has its rule.
spec fn are_rules_of(
  lines: [Line],
  statement: Statement,
  said: [Statement],
  listed: Ingredients,
) -> Bool {
  opaque
  match statement {
    :nothing | :in_varying_proportions(_) => lines.size == 0
    :figure(meaning, nutrient) =>
      lines is [only] and only.meaning == meaning and only.rule == :nutrient(nutrient)
    :listing(at, share) => {
      previous = heavier_neighbor(at, said, listed)
      orders = if previous is none { 0 } else { 1 }
      lines.size == orders + (if share is none { 0 } else { 1 })
        and (if previous is some(earlier) {
          is_order_rule(lines[0].rule, listed, earlier, at)
        } else {
          true
        })
        and if share is some(declared) {
          is_share_rule(lines[orders].rule, listed, at, declared)
            and cites_its_percent(lines[orders])
        } else {
          true
        }
    }
  }
}

fn Statement.lines(self, number: Size, said: [Statement], listed: Ingredients) -> List<Line> {
  claim are_rules_of(result, self, said, listed)
  claim every line in result { line.number == number }

  match self {
    :nothing | :in_varying_proportions(_) => []
    :figure(meaning, nutrient) => [Line { number, meaning, rule: :nutrient(nutrient) }]
    :listing(at, share) => {
      var lines = List<Line>()
      if heavier_neighbor(at, said, listed) is some(previous) {
        lines.push(order_line(number, listed, previous, at))
      }

      if share is some(declared) { lines.push(share_line(number, listed, at, declared)) }
      lines
    }
  }
}

spec fn numbered(lines: [Line], number: Int) -> [Line] {
  lines.filter(line => line.number == number)
}

// No rule is lost, made up or given the wrong line's number.
pub spec fn are_lines_of(lines: [Line], said: [Statement], listed: Ingredients) -> Bool {
  (every line in lines { 1 <= line.number <= said.size }) and every at, statement in said {
    are_rules_of(numbered(lines, at + 1), statement, said, listed)
  }
}

// `said` has a statement for each line of the file.
pub fn lines_of(said: [Statement], listed: Ingredients) -> List<Line> {
  claim are_lines_of(result, said, listed)

  var lines = List<Line>()
  for at, statement in said {
    invariant every line in lines { 1 <= line.number <= at }
    invariant every done in 0..at {
      are_rules_of(numbered(lines, done + 1), said[done], said, listed)
    }

    added = statement.lines(at + 1, said, listed)
    lines.append(added)
  }

  lines
}
