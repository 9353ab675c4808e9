// Reads a label line by line, and keeps track of its headings and open compounds. README.md
// describes the format. What one line may say is in ingredient_lines and nutrient_lines.
import ./figures { Amount, Interval }
import ./ingredient_lines { IngredientLine, opens, states_ingredient }
import ./ingredients { Ingredients }
import ./inputs { Mistake, Unreadable, name_key, without_invisibles }
import ./labels { Label }
import ./nutrient_lines { states_nutrient }
import ./nutrient_tables { NutrientTable }
import ./servings { Serving }
import ./statements { Statement }
import ./tolerances { Tolerance }
import ./typed_lines { single_spaced_lines }

part label_spec

type Stage = start | ingredients | nutrition(Serving)

// `open` has the positions of the compounds that aren't closed yet, outermost first.
type Draft { stage: Stage = :start, ingredients: Ingredients, open: List<Size> = [] }

// Whether the draft has taken in just the lines above `at`.
spec fn Draft.is_at(self, typed: [Text], at: Int) -> Bool {
  @ingredients.places.size == listed_above(typed, at)
    and @open == open_above(typed, at)
    and @ingredients.has_list(@open)
    and match @stage {
      :start => heading_above(typed, at) < 0 and @ingredients.places.is_empty()
      :ingredients => is_under_first_heading(typed, at)
      :nutrition(serving) => heading_above(typed, at) >= 0
        and not is_under_first_heading(typed, at)
        and is_weight_in(serving.grams, typed[heading_above(typed, at)])
        and serving.heading == headings_above(typed, at) - 2
    }
}

// Whether the earlier places are all still there, and as they were.
spec fn extends(later: Ingredients, earlier: Ingredients) -> Bool {
  earlier.places.size <= later.places.size and every at, place in earlier.places {
    later.places[at] == place and later.plain.has(at) == earlier.plain.has(at)
  }
}

// A compound that's empty or isn't closed. That shows later, but its opening line is blamed.
type UnfinishedCompound { position: Size, message: Text }

fn Draft.refuse_open_compound(self) {
  innermost = @open.last() else return
  name = @ingredients.places[innermost].name
  fail UnfinishedCompound {
    position: innermost,
    message: "\"{name}\" needs a line \")\" after its parts",
  }
}

fn Draft.add_heading(edit self, heading: Str) {
  if heading == "ingredients" {
    @refuse_open_compound()
    if @stage != :start {
      fail Unreadable { message: "a label has only one list of ingredients" }
    }

    @stage = :ingredients
    return
  }

  weight = heading.strip_prefix("nutrition per ")
    else fail Unreadable { message: `expected "Ingredients:" or "Nutrition per 100 g:"` }
  @refuse_open_compound()
  if @ingredients.places.is_empty() {
    fail Unreadable { message: "the ingredients have to come first" }
  }

  position = if @stage is :nutrition(previous) { previous.heading + 1 } else { 0 }
  @stage = :nutrition(Serving { heading: position, grams: figures.read_weight(weight) })
}

fn Draft.add_ingredient(edit self, text: Str, nutrients: NutrientTable) -> Statement {
  proved require @ingredients.has_list(@open)
  spec position = (old @ingredients).places.size
  claim if succeeds {
    @ingredients.places.size == position + 1
      and extends(@ingredients, old @ingredients)
      and @open == if opens(text) { old @open + [position] } else { old @open }
  }

  claim if succeeds {
    result is :listing(at, share)
      and at == position
      and @ingredients.places[at].around == old @open
      and states_ingredient(
        @ingredients.places[at],
        @ingredients.plain.has(at),
        share,
        text,
        nutrients,
      )
  }

  line = IngredientLine.read(text, @ingredients, @open, nutrients)
  at = @ingredients.places.size
  @ingredients.add(line.place, line.kind)
  if line.kind == :compound { @open.push(at) }
  :listing(at, line.share)
}

fn Draft.close_compound(edit self, text: Str) -> Statement {
  is_varying = text != ")"
  if is_varying and name_key(text) != ") in varying proportions" {
    fail Unreadable { message: `expected ")" or ") in varying proportions"` }
  }

  compound = @open.pop() else fail Unreadable { message: "there's no compound to close" }
  if compound == @ingredients.places.size - 1 {
    name = @ingredients.places[compound].name
    fail UnfinishedCompound { position: compound, message: "\"{name}\" has no parts" }
  }

  if is_varying { :in_varying_proportions(compound) } else { :nothing }
}

// Returns what line `at` says.
fn Draft.add_line(
  edit self,
  typed: [Text],
  at: Size,
  nutrients: NutrientTable,
  tolerance: Tolerance?,
) -> Statement {
  require at < typed.size
  proved require @is_at(typed, at)
  claim if succeeds { @is_at(typed, at + 1) }
  claim if succeeds {
    is_reading(result, typed, at, @ingredients, nutrients, tolerance)
  }

  // The ingredients are complete before the first nutrient is looked up.
  claim if succeeds { extends(@ingredients, old @ingredients) }
  claim if succeeds and (old @stage) is :nutrition(_) {
    @stage is :nutrition(_) and @ingredients == old @ingredients
  }

  claim if succeeds and is_entry(typed[at]) {
    @stage is :nutrition(_) or is_under_first_heading(typed, at)
  }

  text = typed[at]
  if text.is_empty() { return :nothing }
  if text.starts_with("#") and text.get(1) is not some('0'..='9') { return :nothing }
  if text.strip_suffix(":") is some(heading) {
    @add_heading(name_key(heading))
    return :nothing
  }

  match @stage {
    :start => fail Unreadable { message: `expected "Ingredients:", and then one on each line` }
    :ingredients if text.starts_with(")") => @close_compound(text)
    :ingredients => @add_ingredient(text, nutrients)
    :nutrition(serving) => nutrient_lines.read(text, serving, @ingredients, nutrients, tolerance)
  }
}

fn opening_line(said: [Statement], compound: Size) -> Size {
  said.find_where(statement => statement is :listing(position, _) and position == compound)
    else panic("a line listed each compound")
}

pub fn read_label(text: Str, nutrients: NutrientTable, tolerance: Tolerance? = none) -> Label {
  claim if succeeds {
    is_label_of(result, single_spaced_lines(without_invisibles(text)), nutrients, tolerance)
  }

  typed = typed_lines.read(text)
  var draft = Draft { ingredients: Ingredients.new() }, said = List<Statement>()
  {
    for at in 0..typed.size {
      invariant draft.is_at(typed, at) and said.size == at
      invariant every done in 0..at {
        is_reading(said[done], typed, done, draft.ingredients, nutrients, tolerance)
      }

      invariant draft.stage is :nutrition(_) or every done in 0..at {
        not is_entry(typed[done]) or is_under_first_heading(typed, done)
      }

      said.push(draft.add_line(typed, at, nutrients, tolerance))
    }

    draft.refuse_open_compound()
  } catch refusal {
    // `said` has a statement for each line before the one that was being read.
    (at, message): (Size, Text) = match refusal {
      Unreadable(line) => (said.size, line.message)
      figures.Problem(problem) => (said.size, problem.message)
      UnfinishedCompound(compound) => (opening_line(said, compound.position), compound.message)
      Mistake(in_table) => fail in_table
    }

    fail Mistake { location: :label_line(at + 1), message }
  }

  if draft.ingredients.plain_count() == 0 {
    fail Mistake { location: :label, message: "there are no ingredients" }
  }

  Label { ingredients: draft.ingredients, lines: statements.lines_of(said, draft.ingredients) }
}
