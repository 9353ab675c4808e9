// Figures per serving, the weight in a heading, and a nutrient that's under several headings.
import server/scenarios { CommandResult, run_command, write_file }
import /src/main { pantry, spread, with_label }

test "a serving's weight stands for its whole interval" with scenarios {
  label = "Ingredients:\nsugar\nhazelnuts\nNutrition per 14 g:\nfat: 3.5 g\n"
  with_label(label, () => {
    expect run_command("label table -c 'hazelnuts at most 40%'") == CommandResult {
      exit_code: 0,
      stdout: """
        POSSIBLE: at most 40% hazelnuts
          The label allows from just over 39.65% to just under 43.83%. See recipes 2 and 1.
          Recipe 2 satisfies the claim, and recipe 1 doesn't. Both fit the label.
          The lowest share is set by:
            line 5: 3.45 to 3.55 g of fat per 13.5 to 14.5 g
          The highest share is set by:
            line 5: 3.45 to 3.55 g of fat per 13.5 to 14.5 g

        Possible shares, rounded outward:
          Ingredient  Lowest  Recipe  Set by lines  Highest  Recipe  Set by lines
          sugar       56.17%       1  5              60.35%       2  5
          hazelnuts   39.65%       2  5              43.83%       1  5

        Recipe 1:
          sugar      56.17%  91/162
          hazelnuts  43.83%  71/162

        Recipe 2:
          sugar      60.34%  35/58
          hazelnuts  39.66%  23/58

        """,
    }
  })
}

test "a serving's weight can be given exactly" with scenarios {
  label = "Ingredients:\nsugar\nhazelnuts\nNutrition per 14..14 g:\nfat: 3.5 g\n"
  with_label(label, () => {
    expect run_command("label table -c 'hazelnuts at most 40%'") == CommandResult {
      exit_code: 0,
      stdout: """
        IMPOSSIBLE: at most 40% hazelnuts
          The label allows from just over 41.07% to just under 42.27%. See recipes 2 and 1.
          The claim is ruled out by:
            line 5: 3.45 to 3.55 g of fat per 14 g

        Possible shares, rounded outward:
          Ingredient  Lowest  Recipe  Set by lines  Highest  Recipe  Set by lines
          sugar       57.73%       1  5              58.93%       2  5
          hazelnuts   41.07%       2  5              42.27%       1  5

        Recipe 1:
          sugar      57.74%  97/168
          hazelnuts  42.26%  71/168

        Recipe 2:
          sugar      58.93%  33/56
          hazelnuts  41.07%  23/56

        """,
    }
  })
}

test "figures per 100 g and per serving can each set an end" with scenarios {
  label = "Ingredients:\nsugar\nhazelnuts\nNutrition per 100 g:\nfat: 24 g\nNutrition per 14 g:\nfat: 3.5 g\n"
  with_label(label, () => {
    expect run_command("label table") == CommandResult {
      exit_code: 0,
      stdout: """
        Possible shares, rounded outward:
          Ingredient  Lowest  Recipe  Set by lines  Highest  Recipe  Set by lines
          sugar       59.16%       1  5              60.35%       2  7
          hazelnuts   39.65%       2  7              40.84%       1  5

        Recipe 1:
          sugar      59.17%  71/120
          hazelnuts  40.83%  49/120

        Recipe 2:
          sugar      60.34%  35/58
          hazelnuts  39.66%  23/58

        """,
    }
  })
}

test "one weight has to suit all of a heading's figures" with scenarios {
  label = "Ingredients:\nsugar\nhazelnuts\nNutrition per 14 g:\nfat: 3.5 g\nsugars: 8.6 g\n"
  with_label(label, () => {
    expect run_command("label table -c 'hazelnuts at least 41%'") == CommandResult {
      exit_code: 0,
      stdout: """
        IMPOSSIBLE: at least 41% hazelnuts
          The label allows from just over 39.93% to just under 40.90%. See recipes 2 and 1.
          The claim is ruled out by:
            line 5: 3.45 to 3.55 g of fat per 13.5 to 14.5 g
            line 6: 8.55 to 8.65 g of sugars per 13.5 to 14.5 g

        Possible shares, rounded outward:
          Ingredient  Lowest  Recipe  Set by lines  Highest  Recipe  Set by lines
          sugar       59.10%       1  5-6            60.07%       2  5-6
          hazelnuts   39.93%       2  5-6            40.90%       1  5-6

        Recipe 1:
          sugar      59.10%  513/868
          hazelnuts  40.90%  355/868

        Recipe 2:
          sugar      60.07%  173/288
          hazelnuts  39.93%  115/288

        """,
    }
  })
}

test "figures that need different weights clash" with scenarios {
  label = "Ingredients:\nsugar\nhazelnuts\nNutrition per 13..16 g:\nfat: 3.5 g\nprotein: 0.85 g\n"
  with_label(label, () => {
    expect run_command("label table") == CommandResult {
      exit_code: 1,
      stdout: """
        No recipe fits this label. With your table, these lines can't all be true:
          line 5: 3.45 to 3.55 g of fat per 13 to 16 g
          line 6: 0.845 to 0.855 g of protein per 13 to 16 g

        """,
    }
  })
}

fn snack_exit_code(nutrition: Str) -> Int {
  write_file("label", "Ingredients:\nsugar\nhazelnuts\nNutrition per 13..16 g:\n{nutrition}")
  run_command("label table").exit_code
}

test "each heading has its own weight, even if they're written alike" with scenarios {
  with_label("", () => {
    expect snack_exit_code("fat: 3.5 g\nprotein: 0.85 g") == 1
    expect snack_exit_code("fat: 3.5 g\nNutrition per 13..16 g:\nprotein: 0.85 g") == 0
  })
}

test "a figure isn't cited just for its heading's weight" with scenarios {
  with_label(
    "Ingredients:\nsugar\nhazelnuts\nNutrition per 14 g:\nprotein: <5 g\nfat: 3.5 g",
    () => {
      expect run_command("label table").stdout.lines()[3]
        == "  hazelnuts   39.65%       2  6              43.83%       1  6"
    },
  )
}

test "two figures for one nutrient can clash under exact weights" with scenarios {
  label = "Ingredients:\n  sugar\n  hazelnuts\nNutrition per 100 g:\n  fat: 24 g\nNutrition per 50..50 g:\n  fat: 13 g\n"
  with_label(label, "ingredient,fat (g)\nsugar,0\nhazelnuts,58..64\n", () => {
    expect run_command("label table") == CommandResult {
      exit_code: 1,
      stdout: """
        No recipe fits this label. With your table, these lines can't all be true:
          line 5: 23.5 to 24.5 g of fat per 100 g
          line 7: 12.5 to 13.5 g of fat per 50 g

        """,
    }
  })
}

test "two figures for one nutrient can clash under a rounded weight" with scenarios {
  label = "Ingredients:\n  sugar\n  hazelnuts\nNutrition per 15 g:\n  fat: 3.9 g\nNutrition per 100 g:\n  fat: 24 g\n"
  with_label(label, "ingredient,fat (g)\nsugar,0\nhazelnuts,58..64\n", () => {
    expect run_command("label table") == CommandResult {
      exit_code: 1,
      stdout: """
        No recipe fits this label. With your table, these lines can't all be true:
          line 5: 3.85 to 3.95 g of fat per 14.5 to 15.5 g
          line 7: 23.5 to 24.5 g of fat per 100 g

        """,
    }
  })
}

// Line 3 also clashes with the order. figure_pairs.stet says why this test matters.
test "two figures that clash under exact weights are cited before another clash" with scenarios {
  nutrition = "Nutrition per 100 g:\nfat: 24 g\nNutrition per 50..50 g:\nfat: 13 g"
  with_label("Ingredients:\nsugar\nhazelnuts: 70%\n{nutrition}", () => {
    expect run_command("label table").stdout.lines()[1..]
      == ["  line 5: 23.5 to 24.5 g of fat per 100 g", "  line 7: 12.5 to 13.5 g of fat per 50 g"]
  })
}

// Rich nuts would give one figure and lean nuts the other, but no jar has both.
test "two figures for one nutrient clash, even if the table's ranges reach each" with scenarios {
  with_label(spread, pantry.replace("nuts,60", "nuts,10..90"), () => {
    (figure, meaning) =
      each(("19", "18.5 to 19.5"), ("17", "16.5 to 17.5"), ("18.250001..19", "18.250001 to 19"))
    write_file("label", "{spread}\nNutrition per 50..50 g:\nFAT: {figure} g")
    expect run_command("label table") == CommandResult {
      exit_code: 1,
      stdout: """
        No recipe fits this label. With your table, these lines can't all be true:
          line 6: 35.5 to 36.5 g of fat per 100 g
          line 9: {meaning} g of FAT per 50 g

        """,
    }
  })
}

test "two figures for one nutrient agree if their intervals so much as touch" with scenarios {
  with_label(spread, () => {
    write_file("label", "{spread}\nNutrition per 50..50 g:\nfat: {each("17.7", "18", "18.3")} g")
    expect run_command("label table").exit_code == 0
  })
}

// 35.5% of 49.5 g is 17.5725 g, and 36.5% of 50.5 g is 18.4325 g.
test "two figures for one nutrient agree just if some weight makes them touch" with scenarios {
  with_label(spread, pantry.replace("nuts,60", "nuts,10..90"), () => {
    (figure, exit_code) =
      each(("<17.572499", 1), ("<17.5725", 0), ("18.4325..19", 0), ("18.432501..19", 1))
    write_file("label", "{spread}\nNutrition per 50 g:\nfat: {figure} g")
    expect run_command("label table").exit_code == exit_code
  })
}

// The fat needs a serving of about 14 g. So does 5 g of protein per 100 g, but 4.5 g needs 15.5 g.
test "a food has one amount of each nutrient, whatever its servings weigh" with scenarios {
  with_label("", () => {
    write_file("table", "name,fat (g),protein (g)\nsugar,0,0\nhazelnuts,10..90,5..40")
    start = "fat: 3.50 g\nprotein: 0.70 g\nNutrition per {each("100", "99..101")} g:\nfat: 25.0 g"
    expect snack_exit_code("{start}\nprotein: 5.0 g") == 0
    expect snack_exit_code("{start}\nprotein: 4.5 g") == 1
  })
}
