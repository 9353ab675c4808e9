// These tests run the real main on a simulated machine.
import server/scenarios { CommandResult, run_command, start_command, write_file }
import ./samples { gaps }

const nutrients = """
  ingredient,fat (g),protein (g)
  sugar,0,0
  oil,100,0
  nuts,60,15
  """

const spread = """
  Ingredients:
  sugar
  oil
  nuts
  Nutrition per 100 g:
  fat: 36 g
  protein: 1.5 g
  """

fn with_tool(scene: fn()) {
  scenarios.run(main, autostart: false, files: [("table", nutrients), ("label", spread)], scene)
}

// Worked by hand: 1.45 to 1.55 g of protein is 29/300 to 31/300 nuts, and the oil makes up the rest
// of 35.5 to 36.5 g of fat.
const spread_ranges = """
  Possible shares, rounded outward:
    Ingredient  Lowest  Recipe  Set by lines  Highest  Recipe  Set by lines
    sugar       59.36%       1  6-7            60.64%       2  6-7
    oil         29.30%       3  6-7            30.70%       4  6-7
  """

test "each end of a range is printed with its exact recipe" with scenarios {
  with_tool(() => {
    result = run_command("label table")
    expect result.exit_code == 0 and result.stdout.starts_with(spread_ranges)
    expect result.stdout.contains("  nuts         9.66%") and result.stdout.contains("10.34%")
    expect result.stdout.contains("""
      Recipe 1:
        sugar  59.37%  1781/3000
        oil    30.30%   909/3000
        nuts   10.33%   310/3000
      """)
  })
}

// With no more oil than sugar, the fattest recipe is all nuts, at 60 g. The protein plays no part.
test "a label that no recipe fits shows the lines that clash" with scenarios {
  with_tool(() => {
    write_file("label", spread.replace("36 g", "70 g"))
    expect run_command("label table") == CommandResult {
      exit_code: 1,
      stdout: """
        No recipe fits this label. With your table, these lines can't all be true:
          line 3: no more oil than sugar
          line 6: 69.5 to 70.5 g of fat per 100 g

        """,
    }
  })
}

// Rich nuts would give one figure and lean nuts the other, but no jar has both.
test "two figures for one nutrient clash, even if the table's ranges reach each" with scenarios {
  with_tool(() => {
    write_file("table", nutrients.replace("nuts,60", "nuts,10..90"))
    (figure, meaning) =
      each(("19", "18.5 to 19.5"), ("17", "16.5 to 17.5"), ("18.250001..19", "18.250001 to 19"))
    write_file("label", "{spread}\nNutrition per 50 g:\nFAT: {figure} g")
    expect run_command("label table") == CommandResult {
      exit_code: 1,
      stdout: """
        No recipe fits this label. With your table, these lines can't all be true:
          line 6: 35.5 to 36.5 g of fat per 100 g
          line 9: {meaning} g of FAT per 50 g

        """,
    }
  })
}

test "two figures for one nutrient agree if their intervals so much as touch" with scenarios {
  with_tool(() => {
    write_file("label", "{spread}\nNutrition per 50 g:\nfat: {each("17.7", "18", "18.3")} g")
    expect run_command("label table").exit_code == 0
  })
}

// Returns the first section of the report, which is the verdict.
fn verdict_on(claimed: Str) -> Text {
  result = run_command("label table --claim '{claimed}'")
  expect result.exit_code == 0
  result.stdout.cut_text("\n\n").0
}

test "an impossible claim shows the lines that rule it out" with scenarios {
  with_tool(() => {
    expect verdict_on("nuts: 13%") == """
      IMPOSSIBLE: 12.5 to 13.5% nuts
        The label allows from just over 9.66% to just under 10.34%. See recipes 2 and 1.
        The claim is ruled out by:
          line 7: 1.45 to 1.55 g of protein per 100 g
      """
  })
}

test "a certain claim shows the lines that guarantee it" with scenarios {
  with_tool(() => {
    expect verdict_on("oil + nuts more than 36%").ends_with("""
        The claim is guaranteed by:
          line 6: 35.5 to 36.5 g of fat per 100 g
          line 7: 1.45 to 1.55 g of protein per 100 g
      """)
    expect verdict_on("oil at most 100%").ends_with("The claim is guaranteed by arithmetic alone.")
  })
}

test "a possible claim shows a recipe on each side" with scenarios {
  with_tool(() => {
    expect verdict_on("nuts at least 10%") == """
      POSSIBLE: at least 10% nuts
        The label allows from just over 9.66% to just under 10.34%. See recipes 2 and 1.
        Recipe 5 satisfies the claim, and recipe 2 doesn't. Both fit the label.
        The lowest share is set by:
          line 7: 1.45 to 1.55 g of protein per 100 g
        The highest share is set by:
          line 7: 1.45 to 1.55 g of protein per 100 g
      """
    expect run_command("label table -c 'nuts at least 10%'").stdout.ends_with("""
      Recipe 5:
        sugar  60.50%  121/200
        oil    29.50%   59/200
        nuts   10.00%   20/200

      """)
  })
}

test "a verdict turns on the exact end of the range, and not the printed one" with scenarios {
  with_tool(() => {
    expect verdict_on("nuts at least 10.333333%").starts_with("POSSIBLE")
    expect verdict_on("nuts at least 10.333334%").starts_with("IMPOSSIBLE")
    expect verdict_on("nuts at least 9.666666%").starts_with("CERTAIN")
    expect verdict_on("nuts at least 9.666667%").starts_with("POSSIBLE")
    expect verdict_on("oil at least 30.7%").starts_with("POSSIBLE")
    expect verdict_on("oil more than 30.7%").starts_with("IMPOSSIBLE")
  })
}

test "no claim is judged against a label that nothing fits" with scenarios {
  with_tool(() => {
    write_file("label", spread.replace("36 g", "70 g"))
    expect run_command("label table -c 'nuts: 13%'") == run_command("label table")
  })
}

test "the largest and the smallest numbers stay exact" with scenarios {
  with_tool(() => {
    write_file("table", "name,x (g),y (g)\na,1000000000,0.000001\nb,0.000001,999999999.999999\n")
    write_file(
      "label",
      """
        Ingredients:
        a
        b
        Nutrition per 1000000000 g:
        y: 1000000000 g to the nearest 1000000000
        Nutrition per 0.000001 g:
        x: 10.000000 g
        """,
    )

    // y needs a hair under 0.000005% of b, and x allows a hair over that.
    expect verdict_on("b less than 0.000005%").starts_with("POSSIBLE")
    expect verdict_on("b more than 0.000005%").starts_with("POSSIBLE")
    expect verdict_on("b more than 0.000004%").starts_with("CERTAIN")
    expect verdict_on("b at least 0.000006%").starts_with("IMPOSSIBLE")
  })
}

test "several claims are judged in the order that they're given" with scenarios {
  with_tool(() => {
    report = run_command("label table -c 'nuts: 13%' -c 'oil at most 31%' -c 'sugar: 59%'").stdout
    headings = report.lines().filter(line => line.contains("% ") and not line.starts_with(" "))
    expect headings == [
      "IMPOSSIBLE: 12.5 to 13.5% nuts",
      "CERTAIN: at most 31% oil",
      "POSSIBLE: 58.5 to 59.5% sugar",
    ]
  })
}

fn refused(message: Str) -> CommandResult {
  CommandResult { exit_code: 2, stderr: "giveaway: {message}\n" }
}

test "a mistake is reported with its file and line" with scenarios {
  with_tool(() => {
    expect run_command("x table") == refused("x: no such file or folder")
    write_file("comma", spread.replace("1.5", "1,5"))
    expect run_command("comma table")
      == refused("comma, line 7: expected a number such as 30.9, with no sign or comma")
    write_file("short", nutrients.replace("nuts", "figs"))
    expect run_command("label short") == refused(`short: there's no row for "nuts"`)
    write_file("backward", nutrients.replace("60", "64..58"))
    expect run_command("label backward")
      == refused("backward, line 4: fat of nuts: a range has to give its lower end first")
    expect run_command("label table -c 'figs: 5%'")
      == refused(`the claim "figs: 5%": the label doesn't list "figs"`)
    expect run_command("label").exit_code == 2
    expect run_command("--help").stdout.contains("usage")
  })
}

test "a second row for an ingredient is noticed, whatever its kind of space" with scenarios {
  with_tool(() => {
    write_file("label", spread.replace("oil", "palm oil"))
    write_file("table", nutrients.replace("oil", "palm oil") + "\npalm\u{a0}oil,90,0")
    expect run_command("label table")
      == refused(`table, line 5: "palm oil" already has a row, on line 3`)
  })
}

test "a label that's pasted with no-break spaces is read" with scenarios {
  with_tool(() => {
    expected = run_command("label table")
    before = each("per", "fat:")
    write_file("label", spread.replace("{before} ", "{before}\u{a0}"))
    expect run_command("label table") == expected
  })
}

test "the kind and number of spaces make no difference, in any input" with scenarios {
  label = """
    Ingredients :
    cane sugar
    palm oil : 30 % to the nearest 5 %
    Nutrition per 100 g :
    total fat : 28 .. 33 g
    salt : < 0.5 g
    """
  contents = "name,total fat (g),salt (g)\ncane sugar, 0 ,< 0.1\npalm oil,99 .. 100,0"
  claimed = "palm oil + cane sugar at least 30 %"
  with_tool(() => {
    write_file("label", label)
    write_file("table", contents)
    expected = run_command("label table -c '{claimed}'")
    expect expected.exit_code == 0

    gap = "{each(gaps)}".repeat(each(1, 2))
    write_file("spaced_label", label.replace(" ", gap))
    write_file("spaced_table", contents.replace(" ", gap))
    expect run_command("spaced_label table -c '{claimed}'") == expected
    expect run_command("label spaced_table -c '{claimed}'") == expected
    expect run_command("label table -c '{claimed.replace(" ", gap)}'") == expected
  })
}

test "a name can't send escapes to the terminal" with scenarios {
  with_tool(() => {
    write_file("label", spread.replace("36 g", each("36 g", "70 g")).replace("oil", "o\u{1b}[2Jil"))
    write_file("table", nutrients.replace("oil", "o\u{1b}[2Jil"))
    output = run_command("label table").stdout
    expect output.contains("[2Jil") and not output.contains("\u{1b}")
  })
}

test "a reader that goes away ends the tool with 141" with scenarios {
  with_tool(() => {
    process = start_command("label table")
    process.close_output()
    expect process.wait_for_exit(1m) == 141
  })
}

const snack_nutrients = """
  ingredient,fat (g),sugars (g),protein (g)
  sugar,0,100,0
  hazelnuts,60,0,15
  #2 corn,4,1,9
  """

fn with_snack(label: Str, scene: fn()) {
  with_tool(() => {
    write_file("table", snack_nutrients)
    write_file("label", label)
    scene()
  })
}

test "an ingredient's name may start with # and a digit" with scenarios {
  label = "# a snack\nIngredients:\n#2 corn\n#sugar\nhazelnuts\n"
  with_snack(label, () => {
    expect run_command("label table -c 'hazelnuts at least 60%'") == CommandResult {
      exit_code: 0,
      stdout: """
        IMPOSSIBLE: at least 60% hazelnuts
          The label allows from 0.00% to 50.00%. See recipes 2 and 1.
          The claim is ruled out by:
            line 5: no more hazelnuts than #2 corn

        Possible shares, rounded outward:
          Ingredient  Lowest  Recipe  Set by lines  Highest  Recipe  Set by lines
          #2 corn     50.00%       1  5             100.00%       2  none
          hazelnuts    0.00%       2  none           50.00%       1  5

        Recipe 1:
          #2 corn    50.00%  1/2
          hazelnuts  50.00%  1/2

        Recipe 2:
          #2 corn    100.00%  1/1
          hazelnuts    0.00%  0/1

        """,
    }
  })
}

test "a percentage under a serving is refused" with scenarios {
  with_snack("Ingredients:\nsugar\nhazelnuts\nNutrition per 50 g:\nfat: 12%\n", () => {
    write_file("table", each("ingredient,fat (%)\nsugar,0\nhazelnuts,60\n", snack_nutrients))
    expect run_command("label table -c 'hazelnuts at least 35%'") == refused(
      "label, line 5: this could be a share or a daily value, so give it per 100 g or as a weight"
    )
  })
}
