const sample = """
  ingredient,fat (g), Energy  (kJ) ,energy (kcal),source
  Sugar,0,1700,400,guess
  "nuts, roasted", 58..64 ,2700,,the supplier
  cocoa,trace,950,228,
  salt,0,0,0,
  SALT,0,0,0,
  """

// Returns the contents, or else where the mistake is and what it is.
fn looked_up(text: Str, ingredients: [Text], nutrient: Str, unit: Str) -> Text {
  contents = {
    nutrients = NutrientTable.read(text)
    nutrients.contents(ingredients, nutrients.column(nutrient, unit), nutrient)
  } catch mistake {
    return "{mistake.location}: {mistake.message}"
  }

  contents.map(content => "{content}").join(", ")
}

test "contents come in the label's order, whatever the case and spacing" {
  expect looked_up(sample, ["Nuts,  roasted", "sugar"], "Fat", "g") == "58 to 64, 0 to 0"
  expect looked_up(sample, ["sugar"], "energy", "kJ") == "1700 to 1700"
  expect looked_up(sample, ["sugar"], "energy", "kcal") == "400 to 400"
}

test "a spreadsheet's byte-order mark and line endings are accepted" {
  expect looked_up("\u{feff}name,fat (g)\r\noil,100\r\n", ["oil"], "fat", "g") == "100 to 100"
}

test "nothing that's missing is taken as zero" {
  expect looked_up(sample, ["milk"], "fat", "g") == `nutrients: there's no row for "milk"`
  expect looked_up(sample, ["sugar"], "fat", "mg") == `nutrients: there's no column "fat (mg)"`
  expect looked_up("", ["sugar"], "fat", "g") == `nutrients: there's no column "fat (g)"`
  expect looked_up(sample, ["nuts, roasted"], "energy", "kcal")
    == "nutrients_line(3): energy of nuts, roasted: it's blank; if unsure, give a range, as in 58..64"
  expect looked_up(sample, ["cocoa"], "fat", "g")
    == "nutrients_line(4): fat of cocoa: expected a number such as 30.9, with no sign or comma"
}

test "a row or a column that's given twice isn't chosen between" {
  expect looked_up(sample, ["salt"], "fat", "g")
    == `nutrients_line(6): "salt" already has a row, on line 5`
  expect looked_up("name,fat (g),{each("Fat", "fat")} (g)\noil,100,99", ["oil"], "fat", "g")
    == `nutrients: there's more than one column "fat (g)"`
}

test "a decimal comma isn't taken for two cells" {
  expect NutrientTable.read("name,fat (g)\noil,99,9") fails Mistake {
    location: :nutrients_line(2),
    ..,
  }
}

test "a row that's short of a cell is refused" {
  expect looked_up("name,salt (g),fat (g)\n\noil,100", ["oil"], "salt", "g")
    == "nutrients_line(3): a row has a different number of cells than the header"
}

test "two columns of notes may have the same heading" {
  text = "name,fat (g),source,salt (g),source\noil,100,the supplier,0,a guess"
  expect looked_up(text, ["oil"], "fat", "g") == "100 to 100"
}

table Note | cell: Str {
  blank    | ""
  word     | "source"
  number   | "7"
  heading  | "salt (g)"
  quoted   | `"a, ""b"""`
}

// One more column, with its heading and its cell for oil.
data Extra { heading: Note, cell: Note, is_before: Bool }

test "what a label doesn't need makes no difference" (extras: List<Extra>, other_rows: List<Note>) {
  var headings = "fat (g)", cells = "99..100"
  for extra in extras {
    (heading, cell) = (extra.heading.cell, extra.cell.cell)
    headings = if extra.is_before { "{heading},{headings}" } else { "{headings},{heading}" }
    cells = if extra.is_before { "{cell},{cells}" } else { "{cells},{cell}" }
  }

  others = other_rows.map(note => List.filled(extras.size + 2, note.cell).join(","))
  text = (["name,{headings}"] + others + ["oil,{cells}"]).join("\n")
  expect looked_up(text, ["oil"], "fat", "g") == "99 to 100"
}

test "a cell in grams is accepted just if 100 g could hold all its numbers" {
  (nutrient, unit, limit) = each(
    ("fat", "g", 100),
    ("Fat", "G", 100),
    ("sodium", "g", 100),
    ("sea salt", "g", 100),
    ("salt (added)", "g", 100),
    ("salt", "g", 250),
    ("SALT", "G", 250),
    ("salt", "mg", 1000),
    ("energy", "kJ", 1000),
    ("fat", "%", 1000),
  )
  whole = each(99, 100, 101, 249, 250, 251, 999)
  (number, is_over) = each(("{whole}", whole > limit), ("{whole}.000001", whole >= limit))
  cell = "{each("", "<", "90..")}{number}"
  found = looked_up("name,{nutrient} ({unit})\nlye,999\noil,{cell}", ["oil"], nutrient, unit)
  if is_over {
    expect found == "nutrients_line(3): {nutrient} of oil: there can be at most {limit} g in 100 g"
  } else {
    expect found == "{figures.read_exact(cell)}"
  }
}
