// The largest and the smallest numbers that may be written.
import server/scenarios { run_command }
import /src/main { verdict_on, with_label }

test "the largest and the smallest numbers stay exact" with scenarios {
  label = """
    Ingredients:
    a
    b
    Nutrition per 1000000000..1000000000 g:
    y: 1000000000 mg to the nearest 1000000000
    Nutrition per 0.000001..0.000001 g:
    x: 10.000000 mg
    """
  contents = "name,x (mg),y (mg)\na,1000000000,0.000001\nb,0.000001,999999999.999999\n"
  with_label(label, contents, () => {
    // y needs a hair under 0.000005% of b, and x allows a hair over that.
    expect verdict_on("b less than 0.000005%").starts_with("POSSIBLE")
    expect verdict_on("b more than 0.000005%").starts_with("POSSIBLE")
    expect verdict_on("b more than 0.000004%").starts_with("CERTAIN")
    expect verdict_on("b at least 0.000006%").starts_with("IMPOSSIBLE")
  })
}

test "the largest and the smallest weights can be compared" with scenarios {
  largest =
    each("1000000000 g", "1000000000..1000000000 g", "1000000000 g to the nearest 1000000000")
  smallest = each("0.000001 g", "0.000001..0.000001 g", "0.000001..1000000000 g")
  (figure, exit_code) =
    each(("0.000001", 0), ("1000000000", if smallest.ends_with("1000000000 g") { 0 } else { 1 }))
  first = "Nutrition per {largest}:\nx: 1000000000 mg to the nearest 1000000000"
  label = "Ingredients:\na\n{first}\nNutrition per {smallest}:\nx: {figure} mg"
  with_label(label, "name,x (mg)\na,<1000000000\n", () => {
    expect run_command("label table").exit_code == exit_code
  })
}

test "the largest figure can take the largest tolerance" with scenarios {
  weight =
    each("1000000000 g", "1000000000..1000000000 g", "1000000000 g to the nearest 1000000000")
  (content, exit_code) = each(("200", 0), ("400.000001", 1))
  sections = ["0.000001..1000000000 g", weight].map(per => "Nutrition per {per}:\nx: 1000000000 mg")
  with_label("Ingredients:\na\n{sections.join("\n")}", "name,x (mg)\na,{content}\n", () => {
    expect run_command("label table --tolerance 100%").exit_code == exit_code
  })
}
