// Mistakes in the label, the table and the command line, in that order.
import server/scenarios { CommandResult, run_command, write_file }
import /src/main { pantry, spread, verdict_on, with_label }

fn refused(message: Str) -> CommandResult {
  CommandResult { exit_code: 2, stderr: "giveaway: {message}\n" }
}

test "a mistake is reported with its file and line" with scenarios {
  with_label(spread, () => {
    expect run_command("x table") == refused("x: no such file or folder")
    write_file("comma", spread.replace("1.5", "1,5"))
    expect run_command("comma table")
      == refused("comma, line 7: expected a number such as 30.9, with no sign or comma")
    write_file("short", pantry.replace("nuts", "figs"))
    expect run_command("label short") == refused(`short: there's no row for "nuts"`)
    write_file("backward", pantry.replace("60", "64..58"))
    expect run_command("label backward")
      == refused("backward, line 4: fat of nuts: a range has to give its lower end first")
    expect run_command("label table -c 'figs: 5%'")
      == refused(`the claim "figs: 5%": the label doesn't list "figs"`)
    expect run_command("label").exit_code == 2
    expect run_command("--help").stdout.contains("usage")
  })
}

test "a name may appear only once in each list" with scenarios {
  label = """
    Ingredients:
      sugar
      paste (
        hazelnuts
        sugar
      )
      Sugar
    """
  with_label(label, () => {
    expect run_command("label table") == refused(`label, line 7: "Sugar" is already listed`)
  })
}

test "a part's percentage has to say what it's of" with scenarios {
  label = """
    Ingredients:
      sugar
      paste: 20% (
        sugar
        hazelnuts: 8%
      )
    """
  with_label(label, () => {
    expect run_command("label table") == refused(
      `label, line 5: a part's percentage has to end with "of the food" or "of the compound"`
    )
  })
}

test "a compound has to close before the next heading" with scenarios {
  label = """
    Ingredients:
      sugar
      paste (
        hazelnuts
        palm oil
    Nutrition per 100 g:
      fat: 20 g
    """
  with_label(label, () => {
    expect run_command("label table")
      == refused(`label, line 3: "paste" needs a line ")" after its parts`)
  })
}

fn refused_for_percent(line: Int) -> CommandResult {
  advice = `write its share as "name: 30% (", or leave the sign out of the name`
  refused("label, line {line}: a compound's name can't have a percent sign, so {advice}")
}

test "a compound's percentage isn't taken for part of its name" with scenarios {
  label = """
    Ingredients:
      sugar
      chocolate: 30% (
        cocoa
      )
      filling: 10% (
        chocolate (
          cocoa
        )
      )
    """
  opening = each(
    "chocolate 30% (",
    "chocolate 30％ (",
    "chocolate (30%) (",
    "chocolate: min. 30% (",
    "chocolate: >30% (",
    "70% dark chocolate (",
    "chocolate 70%: 30% (",
  )
  with_label(label, () => {
    expect verdict_on("chocolate at least 25%").starts_with("CERTAIN")
    write_file("label", label.replace("chocolate: 30% (", opening))
    expect run_command("label table -c 'chocolate at least 25%'") == refused_for_percent(3)
  })
}

test "an inner compound's percentage isn't taken for part of its name" with scenarios {
  label = """
    Ingredients:
      sugar
      filling (
        chocolate: min. 60% of the compound (
          cocoa
        )
        hazelnuts
      )
    """
  with_label(label, () => { expect run_command("label table") == refused_for_percent(4) })
}

fn refused_for_marks(line: Int) -> CommandResult {
  marks = "a comma, a semicolon or an unpaired bracket"
  advice = "put one ingredient on a line, and leave such marks out of the name"
  refused("label, line {line}: a compound's name can't have {marks}, so {advice}")
}

test "an ingredient on a compound's opening line doesn't vanish" with scenarios {
  label = """
    Ingredients:
      sugar
      palm oil
      hazelnuts
      skimmed milk powder{each(",", ";")} chocolate (
        sugar
        cocoa powder
      )
    Nutrition per 100 g:
      fat: 31 g
      protein: 5.1 g
    """
  contents = """
    ingredient,fat (g),protein (g)
    sugar,0,0
    palm oil,100,0
    hazelnuts,58..64,14..16
    skimmed milk powder,0.5..1,34..36
    cocoa powder,10..12,21..24
    """
  with_label(label, contents, () => {
    expect run_command("label table -c 'hazelnuts at least 13%' -c 'hazelnuts at most 10%'")
      == refused_for_marks(5)
  })
}

test "a compound's name that could be two ingredients is refused" with scenarios {
  opening = each("paste (hazelnuts (", "hazelnuts) paste (", "nuts) (paste (", "oils, vegetable (")
  with_label("Ingredients:\n  sugar\n  {opening}\n    cocoa\n  )\n", () => {
    expect run_command("label table") == refused_for_marks(3)
  })
}

test "a weight that could be zero is refused" with scenarios {
  weight = each("0..15 g", "<15 g", "0.0 g", "0..0 g", "0 g to the nearest 5")
  with_label("Ingredients:\nsugar\nhazelnuts\nNutrition per {weight}:\nfat: 3.5 g\n", () => {
    expect run_command("label table")
      == refused("label, line 4: this weight could be zero, so give one such as 14 g or 13..16 g")
  })
}

test "a percentage under a serving is refused" with scenarios {
  with_label("Ingredients:\nsugar\nhazelnuts\nNutrition per 50 g:\nfat: 12%\n", () => {
    write_file("table", each("ingredient,fat (%)\nsugar,0\nhazelnuts,60\n", pantry))
    expect run_command("label table -c 'hazelnuts at least 35%'") == refused(
      "label, line 5: this could be a share or a daily value, so give it per 100 g or as a weight"
    )
  })
}

test "a second row for an ingredient is noticed, whatever its kind of space" with scenarios {
  with_label(spread.replace("oil", "palm oil"), () => {
    write_file("table", "name\nsugar\npalm oil\nnuts\npalm\u{a0}oil")
    expect run_command("label table")
      == refused(`table, line 5: "palm oil" already has a row, on line 3`)
  })
}

test "a blank cell isn't taken as zero" with scenarios {
  label = "Ingredients:\n  sugar\n  hazelnuts\nNutrition per 100 g:\n  fat: 12 g\n"
  with_label(label, "ingredient,fat (g)\nsugar,\nhazelnuts,60\n", () => {
    expect run_command("label table")
      == refused("table, line 2: fat of sugar: it's blank; if unsure, give a range, as in 58..64")
  })
}

test "a table can't have more fat in an ingredient than it weighs" with scenarios {
  with_label("Ingredients:\n  sugar\n  hazelnuts\nNutrition per 100 g:\n  fat: 12 g\n", () => {
    write_file("table", "ingredient,fat (g)\nsugar,0\nhazelnuts,{each("608", "90..110", "<150")}\n")
    expect run_command("label table -c 'hazelnuts at least 15%'")
      == refused("table, line 3: fat of hazelnuts: there can be at most 100 g in 100 g")
  })
}

test "a table can't have more than 250 g of salt in 100 g" with scenarios {
  label = "Ingredients:\n  flour\n  lye\nNutrition per 100 g:\n  salt: 3.0 g\n"
  with_label(label, "ingredient,salt (g)\nflour,0\nlye,240..250.1\n", () => {
    expect run_command("label table")
      == refused("table, line 3: salt of lye: there can be at most 250 g in 100 g")
  })
}

test "a claim that can be read in two ways is refused" with scenarios {
  label = "Ingredients:\n  nuts\n  seeds\n  nuts + seeds\n"
  with_label(label, "ingredient\nnuts\nseeds\nnuts + seeds\n", () => {
    expect run_command("label table -c 'nuts + seeds at least 60%'") == refused(
      `the claim "nuts + seeds at least 60%": `
        + "a + here could be a sum or part of a name, so rename the ingredient that has one"
    )
  })
}

test "a tolerance that's malformed, missing or given twice is refused" with scenarios {
  with_label(spread, () => {
    rest = each(
      " 10",
      " 101%",
      " 0%",
      " -5%",
      " 2.5%",
      " 10 %",
      " '10 %'",
      "=",
      "",
      " -c x",
      " 5% --tolerance=5%",
    )
    result = run_command("label table --tolerance{rest}")
    expect result.exit_code == 2 and result.stdout == "" and result.stderr.contains("tolerance")
  })
}

test "the wrong number of files is blamed on a tolerance only if that's wrong too" with scenarios {
  with_label(spread, () => {
    expect run_command("--tolerance label table") == refused(
      "--tolerance must be a whole number from 1 to 100 and then %, such as 10% (see --help)"
    )
    expect run_command("label -c x{each("", " --tolerance 5%")}")
      == refused("too few arguments for LABEL TABLE: expected 2 (see --help)")
  })
}
