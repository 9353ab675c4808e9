// What an ingredient may be called.
import server/scenarios { CommandResult, run_command, write_file }
import /src/main { pantry, spread, verdict_on, with_label }

test "an ingredient's name may start with # and a digit" with scenarios {
  label = "# a snack\nIngredients:\n#2 corn\n#sugar\nhazelnuts\n"
  with_label(label, () => {
    expect run_command("label table -c 'hazelnuts at least 60%'") == CommandResult {
      exit_code: 0,
      stdout: """
        IMPOSSIBLE: at least 60% hazelnuts
          The label allows from 0.00% to 50.00%. See recipes 2 and 1.
          The claim is ruled out by:
            line 5: no more hazelnuts than #2 corn

        Possible shares, rounded outward:
          Ingredient  Lowest  Recipe  Set by lines  Highest  Recipe  Set by lines
          #2 corn     50.00%       1  5             100.00%       2  none
          hazelnuts    0.00%       2  none           50.00%       1  5

        Recipe 1:
          #2 corn    50.00%  1/2
          hazelnuts  50.00%  1/2

        Recipe 2:
          #2 corn    100.00%  1/1
          hazelnuts    0.00%  0/1

        """,
    }
  })
}

test "a plain name may have those marks, and a compound's may have paired brackets" with scenarios {
  label = """
    Ingredients:
      milk 2%
      glaze (dark) (
        lye, solid
      )
    Nutrition per 100 g:
      salt: 3.0 g
    """
  contents = """
    ingredient,fat (g),salt (g)
    milk 2%,200,0.1
    "lye, solid",0,144
    hazelnuts,608,999
    """
  with_label(label, contents, () => {
    expect run_command("label table -c 'glaze (dark) at most 3%'") == CommandResult {
      exit_code: 0,
      stdout: """
        CERTAIN: at most 3% glaze (dark)
          The label allows from just over 1.98% to just under 2.06%. See recipes 2 and 1.
          The claim is guaranteed by:
            line 7: 2.95 to 3.05 g of salt per 100 g

        Possible shares, rounded outward:
          Ingredient                  Lowest  Recipe  Set by lines  Highest  Recipe  Set by lines
          milk 2%                     97.94%       1  7              98.02%       2  7
          glaze (dark)                 1.98%       2  7               2.06%       1  7
          lye, solid in glaze (dark)   1.98%       2  7               2.06%       1  7

        Recipe 1:
          milk 2%                     97.95%  2819/2878
          lye, solid in glaze (dark)   2.05%    59/2878

        Recipe 2:
          milk 2%                     98.02%  2821/2878
          lye, solid in glaze (dark)   1.98%    57/2878

        """,
    }
  })
}

test "a plain name may read like a part's full name, and is kept apart from it" with scenarios {
  with_label("Ingredients:\ntuna in sauce: 70%\nsauce (\ntuna\n)", () => {
    write_file("table", "name\ntuna in sauce\ntuna")
    expect verdict_on("tuna in sauce: 70%").starts_with("CERTAIN")
    expect verdict_on("tuna: 30%").starts_with("CERTAIN")
  })
}

test "a name can't send escapes to the terminal" with scenarios {
  with_label(spread, () => {
    write_file("label", spread.replace("36 g", each("36 g", "70 g")).replace("oil", "o\u{1b}[2Jil"))
    write_file("table", pantry.replace("oil", "o\u{1b}[2Jil"))
    output = run_command("label table").stdout
    expect output.contains("[2Jil") and not output.contains("\u{1b}")
  })
}
