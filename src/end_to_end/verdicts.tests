// The verdicts on a supplier's claims.
import server/scenarios { run_command }
import /src/main { spread, verdict_on, with_label }

test "an impossible claim shows the lines that rule it out" with scenarios {
  with_label(spread, () => {
    expect verdict_on("nuts: 13%") == """
      IMPOSSIBLE: 12.5 to 13.5% nuts
        The label allows from just over 9.66% to just under 10.34%. See recipes 2 and 1.
        The claim is ruled out by:
          line 7: 1.45 to 1.55 g of protein per 100 g
      """
  })
}

test "a certain claim shows the lines that guarantee it" with scenarios {
  with_label(spread, () => {
    expect verdict_on("oil + nuts more than 36%").ends_with("""
        The claim is guaranteed by:
          line 6: 35.5 to 36.5 g of fat per 100 g
          line 7: 1.45 to 1.55 g of protein per 100 g
      """)
    expect verdict_on("oil at most 100%").ends_with("The claim is guaranteed by arithmetic alone.")
  })
}

test "a possible claim shows a recipe on each side" with scenarios {
  with_label(spread, () => {
    expect verdict_on("nuts at least 10%") == """
      POSSIBLE: at least 10% nuts
        The label allows from just over 9.66% to just under 10.34%. See recipes 2 and 1.
        Recipe 5 satisfies the claim, and recipe 2 doesn't. Both fit the label.
        The lowest share is set by:
          line 7: 1.45 to 1.55 g of protein per 100 g
        The highest share is set by:
          line 7: 1.45 to 1.55 g of protein per 100 g
      """
    expect run_command("label table -c 'nuts at least 10%'").stdout.ends_with("""
      Recipe 5:
        sugar  60.50%  121/200
        oil    29.50%   59/200
        nuts   10.00%   20/200

      """)
  })
}

test "a verdict turns on the exact end of the range, and not the printed one" with scenarios {
  with_label(spread, () => {
    expect verdict_on("nuts at least 10.333333%").starts_with("POSSIBLE")
    expect verdict_on("nuts at least 10.333334%").starts_with("IMPOSSIBLE")
    expect verdict_on("nuts at least 9.666666%").starts_with("CERTAIN")
    expect verdict_on("nuts at least 9.666667%").starts_with("POSSIBLE")
    expect verdict_on("oil at least 30.7%").starts_with("POSSIBLE")
    expect verdict_on("oil more than 30.7%").starts_with("IMPOSSIBLE")
  })
}

test "several claims are judged in the order that they're given" with scenarios {
  with_label(spread, () => {
    report = run_command("label table -c 'nuts: 13%' -c 'oil at most 31%' -c 'sugar: 59%'").stdout
    headings = report.lines().filter(line => line.contains("% ") and not line.starts_with(" "))
    expect headings == [
      "IMPOSSIBLE: 12.5 to 13.5% nuts",
      "CERTAIN: at most 31% oil",
      "POSSIBLE: 58.5 to 59.5% sugar",
    ]
  })
}

test "no claim is judged against a label that nothing fits" with scenarios {
  with_label(spread.replace("36 g", "70 g"), () => {
    expect run_command("label table -c 'nuts: 13%'") == run_command("label table")
  })
}
