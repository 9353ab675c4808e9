// The buyer's table, as CSV: a row for each ingredient, and a column such as "fat (g)" for what
// 100 g of it holds. Only the cells that a label needs are read, so the rest may be blank or notes.
import csv
import unicode
import ./figures { Interval }
import ./inputs { Mistake, name_key }

data Row { line: Int, cells: List<Text> }

pub type NutrientTable { headings: List<Text>, rows: Map<Text, List<Row>> }

pub fn NutrientTable.read(text: Str) -> NutrientTable {
  parse_csv(text) catch e {
    fail Mistake { place: :nutrients_line(e.line), message: "{e.kind.message()}" }
  }
}

fn parse_csv(text: Str) -> NutrientTable {
  var reader = csv.named_reader(text, ',')
  var rows = Map<Text, List<Row>>()
  while reader.next() {
    name = reader.row.first() else panic("a row has at least one cell")
    rows.get_or_insert(name_key(name), []).push(Row { line: reader.line, cells: reader.row })
  }

  NutrientTable { headings: reader.names, rows }
}

// Fails unless the nutrient has exactly one column in this unit.
pub fn NutrientTable.column(self, nutrient: Str, unit: Str) -> Size {
  heading = "{nutrient} ({unit})"
  var matches = List<Size>()
  for at, name in @headings {
    if at > 0 and name_key(name) == name_key(heading) { matches.push(at) }
  }

  match matches {
    [only] => only
    [] => fail Mistake { place: :nutrients, message: "there's no column \"{heading}\"" }
    else => fail Mistake {
      place: :nutrients,
      message: "there's more than one column \"{heading}\"",
    }
  }
}

fn NutrientTable.row(self, ingredient: Str) -> Row {
  rows = @rows.get(name_key(ingredient))
    else fail Mistake { place: :nutrients, message: "there's no row for \"{ingredient}\"" }
  if rows.get(1) is some(second) {
    fail Mistake {
      place: :nutrients_line(second.line),
      message: "\"{ingredient}\" already has a row, on line {rows[0].line}",
    }
  }

  rows[0]
}

// Fails unless the ingredient has exactly one row.
pub fn NutrientTable.check_has(self, ingredient: Str) { _ = @row(ingredient) }

// Returns how much of a nutrient 100 g of each ingredient holds. Units are never converted.
pub fn NutrientTable.contents(
  self,
  ingredients: [Text],
  nutrient: Str,
  unit: Str,
) -> List<Interval> {
  claim if succeeds { result.size == ingredients.size }

  column = @column(nutrient, unit)
  ingredients.map(ingredient => {
    row = @row(ingredient)
    cell = unicode.trim(row.cells[column])
    figures.read_exact(cell) catch problem {
      reason = if cell.is_empty() {
        "it's blank; if unsure, give a range, as in 58..64"
      } else {
        problem.message
      }

      fail Mistake {
        place: :nutrients_line(row.line),
        message: "{nutrient} of {ingredient}: {reason}",
      }
    }
  })
}
