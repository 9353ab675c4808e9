import ./claim_texts
import ./samples { praline_bar }

fn row_names(section: Section) -> List<Text> {
  :grid(rows, _) = section.body else panic("the section is a grid")
  rows.map(row => row[0])
}

test "every place and total has a range, but only a plain place is in a recipe" {
  sections = report(Label { ingredients: praline_bar(), lines: [] }, []).sections
  in_filling = "nuts in praline in filling, sugar in praline in filling, oil in filling"
  expect row_names(sections[0]).join(", ")
    == "Ingredient, Sugar, filling, praline in filling, {in_filling}, NUTS, Sugar (total), nuts (total)"
  expect row_names(sections[1]).join(", ") == "Sugar, {in_filling}, NUTS"
}

test "a claim's names are said back bare, or as totals" {
  label = Label { ingredients: praline_bar(), lines: [] }
  claimed = claim_texts.read_claim("NUTS + Oil + praline + sugar at least 5%", label)
  expect wording(label, claimed) == "at least 5% nuts (total) + oil + praline + Sugar (total)"
}
