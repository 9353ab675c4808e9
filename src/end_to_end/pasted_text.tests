// Spaces, invisible characters and apostrophes, whose kind makes no difference.
import server/scenarios { CommandResult, run_command, write_file }
import /src/main { spread, with_label }
import /src/samples { gaps, invisibles }

test "capitals, CR LF and a byte-order mark are accepted in both files" with scenarios {
  label = "\u{feff}INGREDIENTS:\r\n  Cane\u{a0} sugar\r\n  hazelnuts: 15% to the nearest 5\r\n\r\nnutrition per 100.0 g:\r\n  Fat: 7..12 g\r\n"
  contents = "\u{feff}name,source,FAT (g)\r\nHAZELNUTS,the supplier,50\r\ncane sugar,,0\r\n"
  with_label(label, contents, () => {
    expect run_command("label table -c 'CANE SUGAR more than 80%'") == CommandResult {
      exit_code: 0,
      stdout: """
        CERTAIN: more than 80% Cane sugar
          The label allows from 82.50% to 86.00%. See recipes 1 and 2.
          The claim is guaranteed by:
            line 3: 12.5 to 17.5% hazelnuts

        Possible shares, rounded outward:
          Ingredient  Lowest  Recipe  Set by lines  Highest  Recipe  Set by lines
          Cane sugar  82.50%       1  3              86.00%       2  6
          hazelnuts   14.00%       2  6              17.50%       1  3

        Recipe 1:
          Cane sugar  82.50%  33/40
          hazelnuts   17.50%   7/40

        Recipe 2:
          Cane sugar  86.00%  43/50
          hazelnuts   14.00%   7/50

        """,
    }
  })
}

test "a label that's pasted with no-break spaces is read" with scenarios {
  with_label(spread, () => {
    expected = run_command("label table")
    before = each("per", "fat:")
    write_file("label", spread.replace("{before} ", "{before}\u{a0}"))
    expect run_command("label table") == expected
  })
}

test "the kind and number of spaces make no difference, in any input" with scenarios {
  label = """
    Ingredients :
    cane sugar
    palm oil : 30 % to the nearest 5 %
    Nutrition per 100 g :
    total fat : 28 .. 33 g
    salt : < 0.5 g
    """
  contents = "name,total fat (g),salt (g)\ncane sugar, 0 ,< 0.1\npalm oil,99 .. 100,0"
  claimed = "palm oil + cane sugar at least 30 %"
  with_label(label, contents, () => {
    expected = run_command("label table -c '{claimed}'")
    expect expected.exit_code == 0

    gap = "{each(gaps)}".repeat(each(1, 2))
    write_file("spaced_label", label.replace(" ", gap))
    write_file("spaced_table", contents.replace(" ", gap))
    expect run_command("spaced_label table -c '{claimed}'") == expected
    expect run_command("label spaced_table -c '{claimed}'") == expected
    expect run_command("label table -c '{claimed.replace(" ", gap)}'") == expected
  })
}

const two_chocolates = """
  Ingredients:
    sugar
    baker's chocolate (
      cocoa
    )
    filling (
      baker's chocolate (
        cocoa butter
      )
    )
  Nutrition per 100 g:
    fat: 24 g
  """

const two_chocolates_report = """
  CERTAIN: at least 35% baker's chocolate (total)
    The label allows from just over 39.16% to just under 58.06%. See recipes 2 and 1.
    The claim is guaranteed by:
      line 6: no more filling than baker's chocolate
      line 12: 23.5 to 24.5 g of fat per 100 g

  Possible shares, rounded outward:
    Ingredient                                    Lowest  Recipe  Set by lines  Highest  Recipe  Set by lines
    sugar                                         41.94%       1  3, 12          60.84%       2  6, 12
    baker's chocolate                             19.58%       2  6, 12          42.50%       3  3, 12
    cocoa in baker's chocolate                    19.58%       2  6, 12          42.50%       3  3, 12
    filling                                       15.00%       3  3, 12          20.42%       4  6, 12
    baker's chocolate in filling                  15.00%       3  3, 12          20.42%       4  6, 12
    cocoa butter in baker's chocolate in filling  15.00%       3  3, 12          20.42%       4  6, 12
    baker's chocolate (total)                     39.16%       2  6, 12          58.06%       1  3, 12

  Recipe 1:
    sugar                                         41.94%  151/360
    cocoa in baker's chocolate                    41.94%  151/360
    cocoa butter in baker's chocolate in filling  16.11%   58/360

  Recipe 2:
    sugar                                         60.83%  146/240
    cocoa in baker's chocolate                    19.58%   47/240
    cocoa butter in baker's chocolate in filling  19.58%   47/240

  Recipe 3:
    sugar                                         42.50%  17/40
    cocoa in baker's chocolate                    42.50%  17/40
    cocoa butter in baker's chocolate in filling  15.00%   6/40

  Recipe 4:
    sugar                                         59.17%  142/240
    cocoa in baker's chocolate                    20.42%   49/240
    cocoa butter in baker's chocolate in filling  20.42%   49/240

  """

test "an invisible character doesn't leave a compound out of its total" with scenarios {
  invisible = each("\u{200b}", "\u{ad}", "\u{200e}", "\u{2060}", "\u{feff}")
  with_label(two_chocolates.replace_first("baker", "{invisible}baker"), () => {
    expect run_command(`label table -c "baker's chocolate at least 35%"`)
      == CommandResult { exit_code: 0, stdout: two_chocolates_report }
  })
}

test "an apostrophe's shape doesn't leave a compound out of its total" with scenarios {
  as_typed = two_chocolates_report.replace("'s chocolate in filling", "’s chocolate in filling")
  with_label(two_chocolates.replace("'", "’").replace_first("’", "'"), () => {
    expect run_command(`label table -c "baker’s chocolate at least 35%"`)
      == CommandResult { exit_code: 0, stdout: as_typed }
  })
}

// A label, a table and a claim, with every kind of mark that an invisible character could be
// beside.
const marked_inputs: List<Text> = [
  "# a\r\nIngredients:\ncafe\u{301} (\na, b: 90% of the food\n)\n\n#2 (\ncafé\n)\nNutrition per 9 g:\nfat: <1.5 g",
  "name,fat (g)\r\n\n\"a, b\",1..20\ncafé,0\n",
  "café + #2 at least 90%",
]

fn run_on(texts: [Text]) -> CommandResult {
  write_file("label", texts[0])
  write_file("table", texts[1])
  run_command("label table -c \"{texts[2]}\"")
}

test "an invisible character makes no difference, anywhere in any input" with scenarios {
  (typed, slip, exit_code) = each(("", "", 0), ("1..20", "20..1", 2), ("#2 at", "#3 at", 2))
  plain = marked_inputs.map(text => text.replace(typed, slip))
  input = each(0..plain.size)
  with_label("", () => {
    expected = run_on(plain)
    expect expected.exit_code == exit_code
    for at in 0..=plain[input].size {
      if not plain[input].is_boundary(at) { continue }
      var pasted = copy plain
      pasted[input].insert(at, "\u{200b}")
      expect run_on(pasted) == expected
    }
  })
}

test "every invisible character is ignored, in any input" with scenarios {
  with_label("", () => {
    var pasted = copy marked_inputs
    edit text = pasted[each(0..pasted.size)]
    text.insert(text.size - 2, Text.from_chars(invisibles))
    expect run_on(pasted) == run_on(marked_inputs)
  })
}

fn straightened(text: Str) -> Text { text.replace("‘", "'").replace("’", "'") }

test "an apostrophe's shape makes no difference, wherever names are matched" with scenarios {
  (extra_line, extra_row, exit_code) = each(
    ("", "", 0),
    ("cow's milk", "", 2),
    ("nun's (\nnun's (\nsugar\n)\n)", "", 2),
    ("", "cow's milk,1", 2),
  )
  list = "baker's (\ncow's milk\n)\nmix (\nbaker's (\nsugar\n)\n)\ncow's milk\n{extra_line}"
  plain: List<Text> = [
    "Ingredients:\n{list}\nNutrition per 100 g:\n5'-GMP: 4 u's to the nearest 2 u's",
    "name,5'-GMP (u's)\nsugar,0\ncow's milk,6\n{extra_row}",
    "baker's + cow's milk at least 70%",
  ]
  shape = each("‘", "’")
  with_label("", () => {
    expected = run_on(plain)
    expect expected.exit_code == exit_code
    for input, text in plain {
      for at, byte in text.bytes {
        if byte != '\'' { continue }
        var pasted = copy plain
        pasted[input] = "{text[..at]}{shape}{text[at + 1..]}"
        found = run_on(pasted)
        expect found.exit_code == exit_code and straightened(found.stdout) == expected.stdout
        expect straightened(found.stderr) == expected.stderr
      }
    }
  })
}
