// Ranges, their recipes, and labels that nothing fits.
import server/scenarios { CommandResult, run_command }
import /src/main { spread, with_label }

// Worked by hand: 1.45 to 1.55 g of protein is 29/300 to 31/300 nuts, and the oil makes up the rest
// of 35.5 to 36.5 g of fat.
const spread_ranges = """
  Possible shares, rounded outward:
    Ingredient  Lowest  Recipe  Set by lines  Highest  Recipe  Set by lines
    sugar       59.36%       1  6-7            60.64%       2  6-7
    oil         29.30%       3  6-7            30.70%       4  6-7
  """

test "each end of a range is printed with its exact recipe" with scenarios {
  with_label(spread, () => {
    result = run_command("label table")
    expect result.exit_code == 0 and result.stdout.starts_with(spread_ranges)
    expect result.stdout.contains("  nuts         9.66%") and result.stdout.contains("10.34%")
    expect result.stdout.contains("""
      Recipe 1:
        sugar  59.37%  1781/3000
        oil    30.30%   909/3000
        nuts   10.33%   310/3000
      """)
  })
}

// With no more oil than sugar, the fattest recipe is all nuts, at 60 g. The protein plays no part.
test "a label that no recipe fits shows the lines that clash" with scenarios {
  with_label(spread.replace("36 g", "70 g"), () => {
    expect run_command("label table") == CommandResult {
      exit_code: 1,
      stdout: """
        No recipe fits this label. With your table, these lines can't all be true:
          line 3: no more oil than sugar
          line 6: 69.5 to 70.5 g of fat per 100 g

        """,
    }
  })
}
