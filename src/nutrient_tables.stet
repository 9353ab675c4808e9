// The buyer's table, as CSV: a row for each ingredient, and a column such as "fat (g)" for what
// 100 g of it holds. Only the cells that a label needs are read, so the rest may be blank or notes.
import csv
import ./figures { Amount, Interval }
import ./inputs { Mistake, name_key, single_spaced, without_invisibles }

data Row { line: Int, cells: List<Text> }

pub type NutrientTable { headings: List<Text>, rows: Map<Text, List<Row>> }
  claim are_filed_by_name(@rows)

spec fn are_filed_by_name(rows: Map<Text, List<Row>>) -> Bool {
  every key, filed in rows {
    every row in filed { row.cells.size > 0 and name_key(row.cells[0]) == key }
  }
}

pub fn NutrientTable.read(text: Str) -> NutrientTable {
  parse_csv(without_invisibles(text)) catch e {
    fail Mistake { location: :nutrients_line(e.line), message: "{e.kind.message()}" }
  }
}

// This reads the headings itself, since csv.named_reader refuses any that's repeated.
fn parse_csv(text: Str) -> NutrientTable {
  var reader = csv.reader(text, ',')
  headings: List<Text> = if reader.next() { copy reader.row } else { [] }
  var rows = Map<Text, List<Row>>()
  while reader.next() {
    if reader.row.size != headings.size {
      fail csv.ParseError { line: reader.line, kind: :wrong_cell_count }
    }

    name = reader.row.first() else panic("a row has at least one cell")
    rows.get_or_insert(name_key(name), []).push(Row { line: reader.line, cells: reader.row })
  }

  NutrientTable { headings, rows }
}

// Whether this column, and no other, is headed by the nutrient and its unit.
pub spec fn NutrientTable.is_column(self, column: Int, nutrient: Str, unit: Str) -> Bool {
  0 < column < @headings.size and every at in 1..@headings.size {
    is_heading_of(@headings[at], nutrient, unit) == (at == column)
  }
}

fn is_heading_of(heading: Str, nutrient: Str, unit: Str) -> Bool {
  name_key(heading) == name_key("{nutrient} ({unit})")
}

// No ingredient holds more than it weighs, but labels count salt as 2.5 times sodium.
spec fn could_hold(heading: Str, content: Interval) -> Bool {
  key = name_key(heading)
  not key.ends_with("(g)") or content.high <= 100 or (key == "salt (g)" and content.high <= 250)
}

// Whether the ingredient has just one row, whose cell in this column reads as `content`, and could
// be true.
pub spec fn NutrientTable.gives(self, ingredient: Str, column: Int, content: Interval) -> Bool {
  @rows.get(name_key(ingredient)) is some([row])
    and 0 <= column < row.cells.size
    and figures.read_exact(single_spaced(row.cells[column])) returns read
    and read == content
    and column < @headings.size
    and could_hold(@headings[column], content)
}

// Fails unless the nutrient has exactly one column in this unit. Units are never converted.
pub fn NutrientTable.column(self, nutrient: Str, unit: Str) -> Size {
  claim if succeeds { @is_column(result, nutrient, unit) }

  heading = "{nutrient} ({unit})"
  var matches = List<Size>()
  for at, name in @headings {
    invariant every done in 1..at {
      if is_heading_of(@headings[done], nutrient, unit) { matches.has(done) }
    }

    if at > 0 and is_heading_of(name, nutrient, unit) { matches.push(at) }
  }

  match matches {
    [only] => only
    [] => fail Mistake { location: :nutrients, message: "there's no column \"{heading}\"" }
    else => fail Mistake {
      location: :nutrients,
      message: "there's more than one column \"{heading}\"",
    }
  }
}

fn NutrientTable.row(self, ingredient: Str) -> Row {
  rows = @rows.get(name_key(ingredient))
    else fail Mistake { location: :nutrients, message: "there's no row for \"{ingredient}\"" }
  if rows.get(1) is some(second) {
    fail Mistake {
      location: :nutrients_line(second.line),
      message: "\"{ingredient}\" already has a row, on line {rows[0].line}",
    }
  }

  rows[0]
}

pub spec fn NutrientTable.has_one_row(self, ingredient: Str) -> Bool {
  @rows.get(name_key(ingredient)) is some([_])
}

pub fn NutrientTable.check_has(self, ingredient: Str) {
  claim succeeds == @has_one_row(ingredient)

  _ = @row(ingredient)
}

fn Row.mistake(self, nutrient: Str, ingredient: Str, reason: Str) -> Mistake {
  Mistake { location: :nutrients_line(@line), message: "{nutrient} of {ingredient}: {reason}" }
}

// The most that a cell under this heading may give, if it's in grams.
fn gram_limit(heading: Str) -> Amount? {
  claim every content: Interval {
    could_hold(heading, content) == not (result is some(limit) and content.high > limit)
  }

  key = name_key(heading)
  if key == "salt (g)" { 250 } else if key.ends_with("(g)") { 100 } else { none }
}

fn NutrientTable.content(self, ingredient: Str, column: Size, nutrient: Str) -> Interval {
  claim if succeeds { @gives(ingredient, column, result) }

  row = @row(ingredient)
  cell = single_spaced(row.cells[column])
  content = figures.read_exact(cell) catch problem {
    reason = if cell.is_empty() {
      "it's blank; if unsure, give a range, as in 58..64"
    } else {
      problem.message
    }

    fail row.mistake(nutrient, ingredient, reason)
  }

  if gram_limit(@headings[column]) is some(limit) and content.high > limit {
    reason = "there can be at most {figures.shortest(limit)} g in 100 g"
    fail row.mistake(nutrient, ingredient, reason)
  }

  content
}

// Returns how much of a column's nutrient 100 g of each ingredient holds.
pub fn NutrientTable.contents(
  self,
  ingredients: [Text],
  column: Size,
  nutrient: Str,
) -> List<Interval> {
  claim if succeeds { result.size == ingredients.size }
  claim if succeeds {
    every at, ingredient in ingredients { @gives(ingredient, column, result[at]) }
  }

  ingredients.map(ingredient => @content(ingredient, column, nutrient))
}
