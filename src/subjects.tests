test "totals come in order of first appearance, whether a name is plain or a compound" {
  var listed = Ingredients.new()
  listed.add(Place { name: "Jam", around: [] }, :compound)
  listed.add(Place { name: "figs", around: [0] }, :plain)
  listed.add(Place { name: "sugar", around: [0] }, :plain)
  listed.add(Place { name: "icing", around: [] }, :compound)
  listed.add(Place { name: "SUGAR", around: [3] }, :plain)
  listed.add(Place { name: "jam", around: [3] }, :plain)
  listed.add(Place { name: "Sugar", around: [] }, :plain)
  expect subjects_of(listed)[7..] == [
    Subject { name: "Jam (total)", group: [0, 1, 3] },
    Subject { name: "sugar (total)", group: [1, 2, 4] },
  ]
}
