// No gram is lost or counted twice. Rules, ranges and claims are about groups of plain ingredients,
// and this shows that those groups add up as a reader of the label would expect.
import ./ingredients { Ingredients }
import ./recipes { Recipe }

// What a place weighs, counting only a recipe's first `count` ingredients.
spec fn weight_up_to(count: Int, listed: Ingredients, recipe: Recipe, at: Int) -> Int {
  range_list(0, count).sum(i => if listed.is_in(i, at) { part_of(recipe, i) } else { 0 })
}

spec fn part_of(recipe: Recipe, i: Int) -> Int {
  if 0 <= i < recipe.parts.size { recipe.parts[i].value() } else { 0 }
}

spec fn weight_of(listed: Ingredients, recipe: Recipe, at: Int) -> Int {
  weight_up_to(recipe.parts.size, listed, recipe, at)
}

// The group that a place's row and rules are about has that place's weight.
pub proof fn group_is_its_place(listed: Ingredients, recipe: Recipe, group: [Size], at: Size) {
  require recipe.parts.size == listed.plain_count(), listed.is_group(group, at)
  claim recipe.parts_in(group) == weight_of(listed, recipe, at)
}

pub proof fn plain_place_is_its_own_part(listed: Ingredients, recipe: Recipe, ingredient: Size) {
  require ingredient < recipe.parts.size, recipe.parts.size == listed.plain_count()
  claim weight_of(listed, recipe, listed.plain[ingredient]) == recipe.parts_in([ingredient])

  group_is_its_place(listed, recipe, [ingredient], listed.plain[ingredient])
}

// Whether each of the group's ingredients is in just one of these places, and no other is in any.
spec fn is_split_into(group: [Size], pieces: [Size], listed: Ingredients) -> Bool {
  every i in 0..listed.plain_count() {
    pieces.count(at => listed.is_in(i, at)) == if group.has(i) { 1 } else { 0 }
  }
}

proof fn one_more_ingredient(i: Int, listed: Ingredients, recipe: Recipe, pieces: [Size]) {
  require i >= 0
  claim pieces.sum(at => weight_up_to(i + 1, listed, recipe, at))
    == pieces.sum(at => weight_up_to(i, listed, recipe, at))
      + pieces.count(at => listed.is_in(i, at)) * part_of(recipe, i)
  decreases pieces.size

  if pieces.size > 0 {
    one_more_ingredient(i, listed, recipe, pieces[..pieces.size - 1])
  }
}

proof fn pieces_add_up(
  count: Int,
  listed: Ingredients,
  recipe: Recipe,
  group: [Size],
  pieces: [Size],
) {
  require 0 <= count <= recipe.parts.size, recipe.parts.size == listed.plain_count()
  require is_split_into(group, pieces, listed)
  claim range_list(0, count).sum(i => if group.has(i) { recipe.parts[i].value() } else { 0 })
    == pieces.sum(at => weight_up_to(count, listed, recipe, at))
  decreases count

  if count > 0 {
    pieces_add_up(count - 1, listed, recipe, group, pieces)
    one_more_ingredient(count - 1, listed, recipe, pieces)
  }
}

spec fn are_distinct(pieces: [Size]) -> Bool {
  every k, at in pieces {
    every earlier in 0..k { pieces[earlier] != at }
  }
}

// Two places share an ingredient only if one is inside the other.
proof fn is_in_one_at_most(i: Int, listed: Ingredients, pieces: [Size]) {
  require are_distinct(pieces)
  require every at in pieces {
    at < listed.places.size and every other in pieces { not listed.places[at].around.has(other) }
  }

  claim pieces.count(at => listed.is_in(i, at))
    == if any at in pieces { listed.is_in(i, at) } { 1 } else { 0 }
  decreases pieces.size

  if pieces.size > 0 { is_in_one_at_most(i, listed, pieces[..pieces.size - 1]) }
}

proof fn is_in_a_part(i: Int, listed: Ingredients, compound: Size) {
  require not listed.plain.has(compound)
  claim listed.is_in(i, compound)
    == any at, place in listed.places { place.around.last() == compound and listed.is_in(i, at) }

  // The part is the next place on the way in from the compound to the ingredient.
  if listed.is_in(i, compound) {
    around = listed.places[listed.plain[i]].around
    if around.find(compound) is some(depth) {
      part = around.get(depth + 1) else listed.plain[i]
      prove listed.places[part].around.last() == compound and listed.is_in(i, part)
    }
  }
}

pub proof fn compound_is_its_parts(
  listed: Ingredients,
  recipe: Recipe,
  group: [Size],
  compound: Size,
  parts: [Size],
) {
  require recipe.parts.size == listed.plain_count()
  require not listed.plain.has(compound), listed.is_group(group, compound), are_distinct(parts)
  require every at: Size {
    parts.has(at) == (at < listed.places.size and listed.places[at].around.last() == compound)
  }

  claim recipe.parts_in(group) == parts.sum(at => weight_of(listed, recipe, at))

  prove every i in 0..listed.plain_count() {
    parts.count(at => listed.is_in(i, at)) == if group.has(i) { 1 } else { 0 }
  } by {
    is_in_a_part(i, listed, compound)
    is_in_one_at_most(i, listed, parts)
  }

  pieces_add_up(recipe.parts.size, listed, recipe, group, parts)
}

pub proof fn total_is_its_places(
  listed: Ingredients,
  recipe: Recipe,
  group: [Size],
  first: Size,
  places: [Size],
) {
  require recipe.parts.size == listed.plain_count()
  require listed.is_total(group, [first]), are_distinct(places)
  require every at: Size { places.has(at) == listed.is_named_like(at, [first]) }
  claim recipe.parts_in(group) == places.sum(at => weight_of(listed, recipe, at))

  prove every i in 0..listed.plain_count() {
    places.count(at => listed.is_in(i, at)) == if group.has(i) { 1 } else { 0 }
  } by {
    is_in_one_at_most(i, listed, places)
  }

  pieces_add_up(recipe.parts.size, listed, recipe, group, places)
}
