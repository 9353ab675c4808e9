// The verdicts on a supplier's claims.
import server/scenarios { CommandResult, run_command }
import /src/main { spread, verdict_on, with_label }

test "an impossible claim shows the lines that rule it out" with scenarios {
  with_label(spread, () => {
    expect verdict_on("nuts: 13%") == """
      IMPOSSIBLE: 12.5 to 13.5% nuts
        The label allows from just over 9.66% to just under 10.34%. See recipes 2 and 1.
        The claim is ruled out by:
          line 7: 1.45 to 1.55 g of protein per 100 g
      """
  })
}

test "a certain claim shows the lines that guarantee it" with scenarios {
  with_label(spread, () => {
    expect verdict_on("oil + nuts more than 36%").ends_with("""
        The claim is guaranteed by:
          line 6: 35.5 to 36.5 g of fat per 100 g
          line 7: 1.45 to 1.55 g of protein per 100 g
      """)
    expect verdict_on("oil at most 100%").ends_with("The claim is guaranteed by arithmetic alone.")
  })
}

test "a possible claim shows a recipe on each side" with scenarios {
  with_label(spread, () => {
    expect verdict_on("nuts at least 10%") == """
      POSSIBLE: at least 10% nuts
        The label allows from just over 9.66% to just under 10.34%. See recipes 2 and 1.
        Recipe 5 satisfies the claim, and recipe 2 doesn't. Both fit the label.
        The lowest share is set by:
          line 7: 1.45 to 1.55 g of protein per 100 g
        The highest share is set by:
          line 7: 1.45 to 1.55 g of protein per 100 g
      """
    expect run_command("label table -c 'nuts at least 10%'").stdout.ends_with("""
      Recipe 5:
        sugar  60.50%  121/200
        oil    29.50%   59/200
        nuts   10.00%   20/200

      """)
  })
}

test "a claim's rounded figure stands for its whole interval" with scenarios {
  label = "Ingredients:\n  sugar\n  hazelnuts\nNutrition per 100 g:\n  fat: 12 g\n"
  with_label(label, "ingredient,fat (g)\nsugar,<0.1\nhazelnuts,58..64\n", () => {
    result = run_command("label table -c 'hazelnuts: 13%' -c 'hazelnuts: 20% to the nearest 10'")
    expect result == CommandResult {
      exit_code: 0,
      stdout: """
        IMPOSSIBLE: 12.5 to 13.5% hazelnuts
          The label allows from just over 17.84% to just under 21.56%. See recipes 2 and 1.
          The claim is ruled out by:
            line 5: 11.5 to 12.5 g of fat per 100 g

        CERTAIN: 15 to 25% hazelnuts
          The label allows from just over 17.84% to just under 21.56%. See recipes 2 and 1.
          The claim is guaranteed by:
            line 5: 11.5 to 12.5 g of fat per 100 g

        Possible shares, rounded outward:
          Ingredient  Lowest  Recipe  Set by lines  Highest  Recipe  Set by lines
          sugar       78.44%       1  5              82.16%       2  5
          hazelnuts   17.84%       2  5              21.56%       1  5

        Recipe 1:
          sugar      78.45%  91/116
          hazelnuts  21.55%  25/116

        Recipe 2:
          sugar      82.16%  175/213
          hazelnuts  17.84%   38/213

        """,
    }
  })
}

test "a verdict turns on the exact end of the range, and not the printed one" with scenarios {
  with_label(spread, () => {
    expect verdict_on("nuts at least 10.333333%").starts_with("POSSIBLE")
    expect verdict_on("nuts at least 10.333334%").starts_with("IMPOSSIBLE")
    expect verdict_on("nuts at least 9.666666%").starts_with("CERTAIN")
    expect verdict_on("nuts at least 9.666667%").starts_with("POSSIBLE")
    expect verdict_on("oil at least 30.7%").starts_with("POSSIBLE")
    expect verdict_on("oil more than 30.7%").starts_with("IMPOSSIBLE")
  })
}

test "several claims are judged in the order that they're given" with scenarios {
  with_label(spread, () => {
    report = run_command("label table -c 'nuts: 13%' -c 'oil at most 31%' -c 'sugar: 59%'").stdout
    headings = report.lines().filter(line => line.contains("% ") and not line.starts_with(" "))
    expect headings == [
      "IMPOSSIBLE: 12.5 to 13.5% nuts",
      "CERTAIN: at most 31% oil",
      "POSSIBLE: 58.5 to 59.5% sugar",
    ]
  })
}

test "no claim is judged against a label that nothing fits" with scenarios {
  with_label(spread.replace("36 g", "70 g"), () => {
    expect run_command("label table -c 'nuts: 13%'") == run_command("label table")
  })
}
