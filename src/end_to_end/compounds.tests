// Compounds, their parts, and the total of a name that has several places.
import server/scenarios { CommandResult, run_command, write_file }
import /src/main { pantry, verdict_on, with_label }

test "a part's percentage may be of its compound" with scenarios {
  label = """
    Ingredients:
      sugar
      paste (
        hazelnuts: 70% of the compound
        palm oil
      )
    Nutrition per 100 g:
      fat: 20 g
    """
  with_label(label, () => {
    expect run_command("label table -c 'hazelnuts at least 25%' -c 'paste at least 25%'")
      == CommandResult {
        exit_code: 0,
        stdout: """
          IMPOSSIBLE: at least 25% hazelnuts
            The label allows from just over 18.77% to just under 20.13%. See recipes 2 and 1.
            The claim is ruled out by:
              line 4: 69.5 to 70.5% of paste is hazelnuts
              line 8: 19.5 to 20.5 g of fat per 100 g

          CERTAIN: at least 25% paste
            The label allows from just over 27.00% to just under 28.56%. See recipes 2 and 1.
            The claim is guaranteed by:
              line 4: 69.5 to 70.5% of paste is hazelnuts
              line 8: 19.5 to 20.5 g of fat per 100 g

          Possible shares, rounded outward:
            Ingredient          Lowest  Recipe  Set by lines  Highest  Recipe  Set by lines
            sugar               71.44%       1  4, 8           73.00%       2  4, 8
            paste               27.00%       2  4, 8           28.56%       1  4, 8
            hazelnuts in paste  18.77%       2  4, 8           20.13%       1  4, 8
            palm oil in paste    8.01%       3  4, 8            8.66%       4  4, 8

          Recipe 1:
            sugar               71.45%  20520/28720
            hazelnuts in paste  20.13%   5781/28720
            palm oil in paste    8.42%   2419/28720

          Recipe 2:
            sugar               72.99%  21080/28880
            hazelnuts in paste  18.77%   5421/28880
            palm oil in paste    8.24%   2379/28880

          Recipe 3:
            sugar               72.84%  20920/28720
            hazelnuts in paste  19.15%   5499/28720
            palm oil in paste    8.01%   2301/28720

          Recipe 4:
            sugar               71.61%  20680/28880
            hazelnuts in paste  19.73%   5699/28880
            palm oil in paste    8.66%   2501/28880

          """,
      }
  })
}

test "a compound in a compound may be in varying proportions" with scenarios {
  label = """
    Ingredients:
      sugar
      filling (
        oils: 70% of the compound (
          palm oil
          rapeseed oil
        ) in varying proportions
        hazelnuts
      )
    Nutrition per 100 g:
      fat: 34 g
      saturates: 5 g
    """
  with_label(label, () => {
    expect run_command("label table -c 'rapeseed oil at least 15%'") == CommandResult {
      exit_code: 0,
      stdout: """
        CERTAIN: at least 15% rapeseed oil
          The label allows from just over 19.58% to just under 23.17%. See recipes 3 and 4.
          The claim is guaranteed by:
            line 4: 69.5 to 70.5% of filling is oils
            line 11: 33.5 to 34.5 g of fat per 100 g
            line 12: 4.5 to 5.5 g of saturates per 100 g

        Possible shares, rounded outward:
          Ingredient                       Lowest  Recipe  Set by lines  Highest  Recipe  Set by lines
          sugar                            60.44%       1  4, 11-12       61.80%       2  4, 11-12
          filling                          38.20%       2  4, 11-12       39.56%       1  4, 11-12
          oils in filling                  26.67%       3  4, 11-12       27.77%       4  4, 11-12
          palm oil in oils in filling       4.58%       1  4, 11-12        7.10%       2  4, 11-12
          rapeseed oil in oils in filling  19.58%       3  4, 11-12       23.17%       4  4, 11-12
          hazelnuts in filling             11.27%       2  4, 11-12       12.07%       1  4, 11-12

        Recipe 1:
          sugar                            60.45%  301350/498550
          palm oil in oils in filling       4.59%   22869/498550
          rapeseed oil in oils in filling  22.90%  114185/498550
          hazelnuts in filling             12.06%   60146/498550

        Recipe 2:
          sugar                            61.79%  185670/300470
          palm oil in oils in filling       7.10%   21319/300470
          rapeseed oil in oils in filling  19.84%   59615/300470
          hazelnuts in filling             11.27%   33866/300470

        Recipe 3:
          sugar                            61.62%  184330/299130
          palm oil in oils in filling       7.09%   21201/299130
          rapeseed oil in oils in filling  19.59%   58585/299130
          hazelnuts in filling             11.71%   35014/299130

        Recipe 4:
          sugar                            60.62%  910750/1502350
          palm oil in oils in filling       4.60%   69033/1502350
          rapeseed oil in oils in filling  23.17%  348045/1502350
          hazelnuts in filling             11.62%  174522/1502350

        """,
    }
  })
}

test "a part's percentage of the food can clash with its order" with scenarios {
  label = """
    Ingredients:
      sugar
      paste: 20% (
        sugar
        hazelnuts: 13% of the food
      )
    """
  with_label(label, () => {
    expect run_command("label table") == CommandResult {
      exit_code: 1,
      stdout: """
        No recipe fits this label. With your table, these lines can't all be true:
          line 3: 19.5 to 20.5% paste
          line 5: no more hazelnuts in paste than sugar in paste
          line 5: 12.5 to 13.5% of the food is hazelnuts in paste

        """,
    }
  })
}

test "a part can't outweigh the compounds around it" with scenarios {
  label = """
    Ingredients:
      sugar
      filling: 30% (
        praline: 60% of the compound (
          hazelnuts: 25% of the food
          sugar
        )
        emulsifier (lecithin)
      )
    """
  with_label(label, "{pantry}\nemulsifier (lecithin),95,14,0,0,0,3400", () => {
    expect run_command("label table") == CommandResult {
      exit_code: 1,
      stdout: """
        No recipe fits this label. With your table, these lines can't all be true:
          line 3: 29.5 to 30.5% filling
          line 4: 59.5 to 60.5% of filling is praline
          line 5: 24.5 to 25.5% of the food is hazelnuts in praline in filling

        """,
    }
  })
}

test "parts that can't add up leave their compound at nothing" with scenarios {
  parts = "sugar: 70% of the compound\nhazelnuts: 60% of the compound"
  with_label("Ingredients:\ncocoa\npaste (\n{parts}\n)", () => {
    expect verdict_on("paste more than 0%").starts_with("IMPOSSIBLE")
    write_file("label", "Ingredients:\ncocoa\npaste: 1% (\n{parts}\n)")
    expect run_command("label table").exit_code == 1
  })
}

test "a name means its total, and each gram counts once" with scenarios {
  label = """
    Ingredients:
      paste (
        sugar: 60% of the compound
        # as printed on the jar
        hazelnuts
      )
      Hazelnuts
      palm oil
    Nutrition per 100 g:
      fat: 48 g
    """
  with_label(label, "{pantry}\npaste,0,0,0,0,0,0", () => {
    expect run_command(
      "label table -c 'hazelnuts at least 42%' -c 'paste + hazelnuts at least 94%'"
    )
      == CommandResult {
        exit_code: 0,
        stdout: """
          CERTAIN: at least 42% hazelnuts (total)
            The label allows from just over 43.93% to just under 63.76%. See recipes 4 and 5.
            The claim is guaranteed by:
              line 3: 59.5 to 60.5% of paste is sugar
              line 8: no more palm oil than Hazelnuts
              line 10: 47.5 to 48.5 g of fat per 100 g

          IMPOSSIBLE: at least 94% paste + hazelnuts (total)
            The label allows from just over 77.97% to just under 90.76%. See recipes 6 and 5.
            The claim is ruled out by:
              line 3: 59.5 to 60.5% of paste is sugar
              line 7: no more Hazelnuts than paste
              line 10: 47.5 to 48.5 g of fat per 100 g

          Possible shares, rounded outward:
            Ingredient          Lowest  Recipe  Set by lines  Highest  Recipe  Set by lines
            paste               44.28%       1  3, 7, 10       58.35%       2  3, 8, 10
            sugar in paste      26.48%       3  3, 7, 10       34.93%       4  3, 8, 10
            hazelnuts in paste  17.49%       1  3, 7, 10       23.64%       2  3, 8, 10
            Hazelnuts           20.82%       2  3, 8, 10       45.38%       5  3, 7, 10
            palm oil             9.24%       5  3, 7, 10       22.03%       6  3, 8, 10
            hazelnuts (total)   43.93%       4  3, 8, 10       63.76%       5  3, 7, 10

          Recipe 1:
            sugar in paste      26.79%  12463/46520
            hazelnuts in paste  17.49%   8137/46520
            Hazelnuts           44.28%  20600/46520
            palm oil            11.44%   5320/46520

          Recipe 2:
            sugar in paste      34.72%  1547/4456
            hazelnuts in paste  23.63%  1053/4456
            Hazelnuts           20.83%   928/4456
            palm oil            20.83%   928/4456

          Recipe 3:
            sugar in paste      26.48%  12257/46280
            hazelnuts in paste  18.03%   8343/46280
            Hazelnuts           44.51%  20600/46280
            palm oil            10.98%   5080/46280

          Recipe 4:
            sugar in paste      34.92%  1573/4504
            hazelnuts in paste  22.80%  1027/4504
            Hazelnuts           21.14%   952/4504
            palm oil            21.14%   952/4504

          Recipe 5:
            sugar in paste      27.00%  2499/9256
            hazelnuts in paste  18.38%  1701/9256
            Hazelnuts           45.38%  4200/9256
            palm oil             9.25%   856/9256

          Recipe 6:
            sugar in paste      33.85%  7623/22520
            hazelnuts in paste  22.10%  4977/22520
            Hazelnuts           22.02%  4960/22520
            palm oil            22.02%  4960/22520

          """,
      }
  })
}

// Either place may hold none of the nuts, but the fat needs about half the jar to be nuts.
test "a total can be narrower than its places added up" with scenarios {
  paste = "paste (\nsugar\nhazelnuts\n) in varying proportions"
  with_label("Ingredients:\n{paste}\nhazelnuts\nNutrition per 100 g:\nfat: 27..30 g", () => {
    rows = run_command("label table").stdout.lines()[4..7]
    expect rows.map(row => row.words().filter(cell => cell.ends_with("%")).join(" "))
      == ["0.00% 50.00%", "0.00% 50.00%", "45.00% 50.00%"]
  })
}
