import ./samples { label_of, praline_bar }

const spread: Label =
  label_of(["Sugar", "hazelnuts", "almonds", "vitamins B+C", "emulsifier: lecithin"], [])

const bar: Label = Label { ingredients: praline_bar(), lines: [] }

// Returns the places that a claim names, the plain ingredients that it covers and its condition, or
// else why it's refused.
fn read(label: Label, text: Str) -> Text {
  claimed = read_claim(text, label) catch mistake { return mistake.message }
  condition = match claimed.condition {
    :within(percent) => "{percent}"
    :below(limit) => "below {figures.shortest(limit)}"
    :above(limit) => "above {figures.shortest(limit)}"
  }

  "{claimed.named} covers {claimed.group}, {condition}"
}

test read {
  spread, "hazelnuts at least 13%"            => "[1] covers [1], 13 to 100"
  spread, "hazelnuts: at least 13%"           => "[1] covers [1], 13 to 100"
  spread, " SUGAR  At Most 49.5 % "           => "[0] covers [0], 0 to 49.5"
  spread, "hazelnuts + almonds more than 20%" => "[1, 2] covers [1, 2], above 20"
  spread, "vitamins B+C less than 1%"         => "[3] covers [3], below 1"
  spread, "emulsifier: lecithin at most 1%"   => "[4] covers [4], 0 to 1"
  spread, "hazelnuts: 13%"                    => "[1] covers [1], 12.5 to 13.5"
  spread, "hazelnuts: 15% to the nearest 5"   => "[1] covers [1], 12.5 to 17.5"
  spread, "almonds+hazelnuts: 10..20%"        => "[2, 1] covers [1, 2], 10 to 20"
  spread, "walnuts at least 1%"               => `the label doesn't list "walnuts"`
  spread, "baker’s mix at least 1%"           => `the label doesn't list "baker’s mix"`
  spread, "almonds + almonds: 9%"             => `it counts "almonds" twice`
  spread, "hazelnuts at least 13"             => "expected a percentage, such as 13%"
  spread, "hazelnuts at least 101%"           => "a share can't be more than 100%"
  spread, "hazelnuts at least -1%"            => "expected a number such as 30.9, with no sign or comma"
  spread, "hazelnuts 13%"                     => `expected something like "hazelnuts at least 13%" or "hazelnuts: 13%"`
  spread, "hazelnuts"                         => `expected something like "hazelnuts at least 13%" or "hazelnuts: 13%"`
}

test "a plus sign that could be a sum or part of a name isn't guessed at" {
  label = label_of(["nuts", "seeds", "nuts + seeds", "salt"], [])
  names = each("nuts + seeds", "salt + nuts + seeds")
  expect read(label, "{names} at least 60%")
    == "a + here could be a sum or part of a name, so rename the ingredient that has one"
  expect read(label, "seeds + nuts at least 60%") == "[1, 0] covers [0, 1], 60 to 100"
}

test "a name with a plus sign can be part of a sum" {
  label = label_of(["sugar", "vitamins B+C"], [])
  expect read(label, "vitamins B+C + sugar: 9%") == "[1, 0] covers [0, 1], 8.5 to 9.5"
  expect read(label, "vitamins B+C + salt: 9%") == `the label doesn't list "salt"`
}

test "a claim can be about an ingredient whose name has a comparison in it" {
  label = label_of(["sugar", "paste of at least 90% nuts"], [])
  (ending, condition) =
    each((": 13%", "12.5 to 13.5"), (" at least 13%", "13 to 100"), (" less than 13%", "below 13"))
  expect read(label, "paste of at least 90% nuts{ending}") == "[1] covers [1], {condition}"
}

test "a name covers all its places and their parts, each once" {
  expect read(bar, "oil: 5%") == "[5] covers [3], 4.5 to 5.5"
  expect read(bar, "nuts: 5%") == "[3] covers [1, 4], 4.5 to 5.5"
  expect read(bar, "filling: 5%") == "[1] covers [1, 2, 3], 4.5 to 5.5"
  expect read(bar, "praline + filling: 5%") == "[2, 1] covers [1, 2, 3], 4.5 to 5.5"
  expect read(bar, "praline + nuts: 5%") == "[2, 3] covers [1, 2, 4], 4.5 to 5.5"
  expect read(bar, "NUTS + oil + nuts: 5%") == `it counts "nuts" twice`
  expect read(bar, "praline + praline: 5%") == `it counts "praline" twice`
  expect read(bar, "oil in filling: 5%") == `the label doesn't list "oil in filling"`
}

// Words that mean something in a claim, and can also be in a name.
table Word | spelling: Str {
  nuts     | "nuts"
  plus     | "+"
  colon    | "x:"
  percent  | "90%"
  least    | "at least"
  most     | "at most"
  more     | "more than"
  less     | "less than"
  nearest  | "to the nearest"
}

test "what an ingredient is called makes no difference to a claim about it" (words: List<Word>) {
  name = (["paste"] + words.map(word => word.spelling)).join(" ").trim_suffix(":")
  before = each("", "sugar + ")
  ending = each(
    " at least 13%",
    ": at most 13%",
    " more than 13%",
    " less than 13 %",
    ": 13%",
    ": 15% to the nearest 5",
  )
  expect read_claim("{before}{name}{ending}", label_of(["sugar", name], []))
    == read_claim("{before}paste{ending}", label_of(["sugar", "paste"], []))
}
