import ./samples { label_of, praline_bar }

fn read(text: Str) -> Text {
  label = label_of(["Sugar", "hazelnuts", "almonds", "vitamins B+C", "emulsifier: lecithin"], [])
  claimed = read_claim(text, label) catch mistake { return mistake.message }
  condition = match claimed.condition {
    :within(percent) => "{percent}"
    :below(limit) => "below {figures.shortest(limit)}"
    :above(limit) => "above {figures.shortest(limit)}"
  }

  expect claimed.group == claimed.named.sorted()
  "{claimed.named} {condition}"
}

test read {
  "hazelnuts at least 13%"            => "[1] 13 to 100"
  "hazelnuts: at least 13%"           => "[1] 13 to 100"
  " SUGAR  At Most 49.5 % "           => "[0] 0 to 49.5"
  "hazelnuts + almonds more than 20%" => "[1, 2] above 20"
  "vitamins B+C less than 1%"         => "[3] below 1"
  "emulsifier: lecithin at most 1%"   => "[4] 0 to 1"
  "hazelnuts: 13%"                    => "[1] 12.5 to 13.5"
  "hazelnuts: 15% to the nearest 5"   => "[1] 12.5 to 17.5"
  "almonds+hazelnuts: 10..20%"        => "[2, 1] 10 to 20"
  "walnuts at least 1%"               => `the label doesn't list "walnuts"`
  "baker’s mix at least 1%"           => `the label doesn't list "baker’s mix"`
  "almonds + almonds: 9%"             => `it counts "almonds" twice`
  "hazelnuts at least 13"             => "expected a percentage, such as 13%"
  "hazelnuts at least 101%"           => "a share can't be more than 100%"
  "hazelnuts at least -1%"            => "expected a number such as 30.9, with no sign or comma"
  "hazelnuts 13%"                     => `expected something like "hazelnuts at least 13%" or "hazelnuts: 13%"`
  "hazelnuts"                         => `expected something like "hazelnuts at least 13%" or "hazelnuts: 13%"`
}

// Returns the positions of the ingredients that a claim is about, or why it's refused.
fn subject(text: Str, ingredients: [Str]) -> Text {
  claimed = read_claim(text, label_of(ingredients, [])) catch mistake { return mistake.message }
  expect claimed.group == claimed.named.sorted()
  "{claimed.named}"
}

test "a plus sign that could be a sum or part of a name isn't guessed at" {
  ingredients = ["nuts", "seeds", "nuts + seeds", "salt"]
  names = each("nuts + seeds", "salt + nuts + seeds")
  expect subject("{names} at least 60%", ingredients)
    == "a + here could be a sum or part of a name, so rename the ingredient that has one"
  expect subject("seeds + nuts at least 60%", ingredients) == "[1, 0]"
}

test "a name with a plus sign can be part of a sum" {
  ingredients = ["sugar", "vitamins B+C"]
  expect subject("vitamins B+C + sugar: 9%", ingredients) == "[1, 0]"
  expect subject("vitamins B+C + salt: 9%", ingredients) == `the label doesn't list "salt"`
}

test "a claim can be about an ingredient whose name has a comparison in it" {
  ending = each(": 13%", " at least 13%", " less than 13%")
  expect subject("paste of at least 90% nuts{ending}", ["sugar", "paste of at least 90% nuts"])
    == "[1]"
}

fn subject_in_bar(names: Str) -> Text {
  claimed = read_claim("{names}: 5%", Label {
    ingredients: praline_bar(),
    lines: [],
  }) catch mistake {
    return mistake.message
  }

  "{claimed.group}"
}

test subject_in_bar {
  "oil"               => "[3]"
  "nuts"              => "[1, 4]"
  "filling"           => "[1, 2, 3]"
  "praline + filling" => "[1, 2, 3]"
  "praline + nuts"    => "[1, 2, 4]"
  "NUTS + oil + nuts" => `it counts "nuts" twice`
  "praline + praline" => `it counts "praline" twice`
  "oil in filling"    => `the label doesn't list "oil in filling"`
}

// Words that mean something in a claim, and can also be in a name.
table Word | spelling: Str {
  nuts     | "nuts"
  plus     | "+"
  colon    | "x:"
  percent  | "90%"
  least    | "at least"
  most     | "at most"
  more     | "more than"
  less     | "less than"
  nearest  | "to the nearest"
}

test "what an ingredient is called makes no difference to a claim about it" (words: List<Word>) {
  name = (["paste"] + words.map(word => word.spelling)).join(" ").trim_suffix(":")
  before = each("", "sugar + ")
  ending = each(
    " at least 13%",
    ": at most 13%",
    " more than 13%",
    " less than 13 %",
    ": 13%",
    ": 15% to the nearest 5",
  )
  expect read_claim("{before}{name}{ending}", label_of(["sugar", name], []))
    == read_claim("{before}paste{ending}", label_of(["sugar", "paste"], []))
}
