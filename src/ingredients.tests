import ./samples { praline_bar }

test "a part's full name has every compound around it" {
  bar = praline_bar()
  expect List.filled_by(bar.places.size, at => bar.full_name(at)) == [
    "Sugar",
    "filling",
    "praline in filling",
    "nuts in praline in filling",
    "sugar in praline in filling",
    "oil in filling",
    "NUTS",
  ]
}

expect praline_bar().plain_names() == ["Sugar", "nuts", "sugar", "oil", "NUTS"]

test "a compound is made of the plain ingredients inside it, however deep" {
  bar = praline_bar()
  expect List.filled_by(bar.places.size, at => bar.group_of([at]))
    == [[0], [1, 2, 3], [1, 2], [1], [2], [3], [4]]
}

test "places that overlap count each ingredient once" {
  expect praline_bar().group_of([6, 3, 2]) == [1, 2, 4]
}

test "the place before is in the same list" {
  bar = praline_bar()
  expect List.filled_by(bar.places.size, at => bar.previous(at)) == [none, 0, none, none, 3, 2, 1]
}
