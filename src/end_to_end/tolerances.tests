// What --tolerance widens, and by how much.
import server/scenarios { CommandResult, run_command }
import /src/main { with_label }

test "a tolerance widens a figure from its printed number" with scenarios {
  label = """
    Ingredients:
      sugar
      hazelnuts

    Nutrition per 100 g:
      fat: 24 g
    """
  with_label(label, () => {
    result = run_command(
      "label table --tolerance 10% -c 'hazelnuts at least 45%' -c 'hazelnuts at least 36%'"
    )
    expect result == CommandResult {
      exit_code: 0,
      stdout: """
        Nutrition figures are allowed a tolerance of 10%.

        IMPOSSIBLE: at least 45% hazelnuts
          The label allows from 36.00% to 44.00%. See recipes 2 and 1.
          The claim is ruled out by:
            line 6: 21.6 to 26.4 g of fat per 100 g

        CERTAIN: at least 36% hazelnuts
          The label allows from 36.00% to 44.00%. See recipes 2 and 1.
          The claim is guaranteed by:
            line 6: 21.6 to 26.4 g of fat per 100 g

        Possible shares, rounded outward:
          Ingredient  Lowest  Recipe  Set by lines  Highest  Recipe  Set by lines
          sugar       56.00%       1  6              64.00%       2  6
          hazelnuts   36.00%       2  6              44.00%       1  6

        Recipe 1:
          sugar      56.00%  14/25
          hazelnuts  44.00%  11/25

        Recipe 2:
          sugar      64.00%  16/25
          hazelnuts  36.00%   9/25

        """,
    }
  })
}

test "each figure with a tolerance can set an end" with scenarios {
  label = """
    Ingredients:
      sugar
      hazelnuts

    Nutrition per 100 g:
      fat: 18.0 g
      protein: 5.0 g
    """
  with_label(label, () => {
    result = run_command("label table --tolerance 10% -c 'hazelnuts at most 33%'")
    expect result == CommandResult {
      exit_code: 0,
      stdout: """
        Nutrition figures are allowed a tolerance of 10%.

        CERTAIN: at most 33% hazelnuts
          The label allows from 30.00% to 33.00%. See recipes 2 and 1.
          The claim is guaranteed by:
            line 6: 16.2 to 19.8 g of fat per 100 g

        Possible shares, rounded outward:
          Ingredient  Lowest  Recipe  Set by lines  Highest  Recipe  Set by lines
          sugar       67.00%       1  6              70.00%       2  7
          hazelnuts   30.00%       2  7              33.00%       1  6

        Recipe 1:
          sugar      67.00%  67/100
          hazelnuts  33.00%  33/100

        Recipe 2:
          sugar      70.00%  7/10
          hazelnuts  30.00%  3/10

        """,
    }
  })
}

test "a tolerance replaces a figure's step, and leaves a range as it's written" with scenarios {
  label = """
    Ingredients:
      sugar
      hazelnuts

    Nutrition per 100 g:
      energy: 2000 kJ to the nearest 10
      fat: 17..30 g
    """
  with_label(label, () => {
    result = run_command(
      "label table --tolerance 5% -c 'hazelnuts more than 40%' -c 'hazelnuts less than 28%'"
    )
    expect result == CommandResult {
      exit_code: 0,
      stdout: """
        Nutrition figures are allowed a tolerance of 5%.

        IMPOSSIBLE: more than 40% hazelnuts
          The label allows from just over 28.33% to 40.00%. See recipes 2 and 1.
          The claim is ruled out by:
            line 6: 1900 to 2100 kJ of energy per 100 g

        IMPOSSIBLE: less than 28% hazelnuts
          The label allows from just over 28.33% to 40.00%. See recipes 2 and 1.
          The claim is ruled out by:
            line 7: 17 to 30 g of fat per 100 g

        Possible shares, rounded outward:
          Ingredient  Lowest  Recipe  Set by lines  Highest  Recipe  Set by lines
          sugar       60.00%       1  6              71.67%       2  7
          hazelnuts   28.33%       2  7              40.00%       1  6

        Recipe 1:
          sugar      60.00%  3/5
          hazelnuts  40.00%  2/5

        Recipe 2:
          sugar      71.67%  43/60
          hazelnuts  28.33%  17/60

        """,
    }
  })
}

test "a percentage and a serving's weight get no tolerance" with scenarios {
  label = """
    Ingredients:
      sugar
      hazelnuts: 30%

    Nutrition per 14 g:
      fat: 3.5 g
    """
  with_label(label, () => {
    result = run_command("label table --tolerance 20%")
    expect result == CommandResult {
      exit_code: 1,
      stdout: """
        Nutrition figures are allowed a tolerance of 20%.

        No recipe fits this label. With your table, these lines can't all be true:
          line 3: 29.5 to 30.5% hazelnuts
          line 6: 2.8 to 4.2 g of fat per 13.5 to 14.5 g

        """,
    }
  })
}

test "a part's percentage and a figure with < get no tolerance" with scenarios {
  label = """
    Ingredients:
      paste (
        sugar
        hazelnuts: 40% of the compound
      )

    Nutrition per 100 g:
      fat: <23 g
    """
  with_label(label, () => {
    result = run_command("label table --tolerance 20%")
    expect result == CommandResult {
      exit_code: 1,
      stdout: """
        Nutrition figures are allowed a tolerance of 20%.

        No recipe fits this label. With your table, these lines can't all be true:
          line 4: 39.5 to 40.5% of paste is hazelnuts
          line 8: 0 to 23 g of fat per 100 g

        """,
    }
  })
}

test "a tolerance's ends are rounded outward to six places" with scenarios {
  label = """
    Ingredients:
      sugar
      salt

    Nutrition per 100 g:
      salt: 0.123457 g
    """
  with_label(label, () => {
    result = run_command("label table --tolerance 10% -c 'salt at least 1%'")
    expect result == CommandResult {
      exit_code: 0,
      stdout: """
        Nutrition figures are allowed a tolerance of 10%.

        IMPOSSIBLE: at least 1% salt
          The label allows from just over 0.11% to just under 0.14%. See recipes 2 and 1.
          The claim is ruled out by:
            line 6: 0.111111 to 0.135803 g of salt per 100 g

        Possible shares, rounded outward:
          Ingredient  Lowest  Recipe  Set by lines  Highest  Recipe  Set by lines
          sugar       99.86%       1  6              99.89%       2  6
          salt         0.11%       2  6               0.14%       1  6

        Recipe 1:
          sugar  99.86%  99864197/100000000
          salt    0.14%    135803/100000000

        Recipe 2:
          sugar  99.89%  99888889/100000000
          salt    0.11%    111111/100000000

        """,
    }
  })
}

test "a figure is cited by its rounding where that's wider than the tolerance" with scenarios {
  label = "Ingredients:\n  sugar\n  salt\nNutrition per 100 g:\n  salt: 0.1 g\n"
  with_label(label, "ingredient,salt (g)\nsugar,0\nsalt,100\n", () => {
    expect run_command("label table --tolerance 10% -c 'salt at most 0.15%'") == CommandResult {
      exit_code: 0,
      stdout: """
        Nutrition figures are allowed a tolerance of 10%.

        CERTAIN: at most 0.15% salt
          The label allows from 0.05% to 0.15%. See recipes 2 and 1.
          The claim is guaranteed by:
            line 5: 0.05 to 0.15 g of salt per 100 g

        Possible shares, rounded outward:
          Ingredient  Lowest  Recipe  Set by lines  Highest  Recipe  Set by lines
          sugar       99.85%       1  5              99.95%       2  5
          salt         0.05%       2  5               0.15%       1  5

        Recipe 1:
          sugar  99.85%  1997/2000
          salt    0.15%     3/2000

        Recipe 2:
          sugar  99.95%  1999/2000
          salt    0.05%     1/2000

        """,
    }
  })
}

// Read to the letter, 10% would allow only 0.09 to 0.11 g of salt, and no fat at all.
test "a tolerance never rules out a recipe that rounds to the label" with scenarios {
  list = "Ingredients:\nsugar\nhazelnuts\nsalt"
  with_label("{list}\nNutrition per 100 g:\nfat: 0 g\nsalt: 0.1 g", () => {
    command = "label table -c 'salt at least 0.14%' -c 'hazelnuts more than 0.8%'"
    plain = run_command(command).stdout
    expect plain.count("POSSIBLE: ") == 2 and not plain.contains("IMPOSSIBLE")
    expect run_command("{command} --tolerance 10%").stdout
      == "Nutrition figures are allowed a tolerance of 10%.\n\n{plain}"
  })
}
