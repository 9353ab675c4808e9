// The label's list of ingredients, and what's inside what.
import ./inputs { name_key }
import ./recipes { Group }

// One appearance of a name. `around` has the positions of the compounds that it's inside, outermost
// first, so two places are in the same list just if they have the same `around`.
pub data Place { name: Text, around: List<Size> }

// `plain` has the positions of the places that aren't compounds. Only those have a part in a
// recipe, so a Group counts along `plain`, and a compound has no weight but that of its parts.
pub type Ingredients { pub readonly places: List<Place>, pub readonly plain: List<Size> }
  claim is_nested(@places)
  claim every place in @places { is_named_apart(place, @places) }
  claim every at in @plain { at < @places.size }
  claim every later, at in @plain {
    every earlier in 0..later { @plain[earlier] < at }
  }
  claim every place in @places {
    every outer in place.around { not @plain.has(outer) }
  }

// A compound comes before its parts, and they're inside whatever it's inside.
pub spec fn is_nested(places: [Place]) -> Bool {
  every at, place in places {
    every depth, outer in place.around {
      outer < at and places[outer].around == place.around[..depth]
    }
  }
}

// A part isn't named like any compound around it, so that a name's places never overlap.
pub spec fn is_named_apart(place: Place, places: [Place]) -> Bool {
  every outer in place.around {
    outer < places.size and not places[outer].is_called(place.name)
  }
}

pub fn Ingredients.new() -> Ingredients { Ingredients { places: [], plain: [] } }

// How many parts a recipe has.
pub fn Ingredients.plain_count(self) -> Size { @plain.size }

pub type Kind = plain | compound

// Whether these positions are all that's around one of the label's lists.
pub spec fn Ingredients.has_list(self, around: [Size]) -> Bool {
  outer = around.last() else return true
  outer < @places.size and not @plain.has(outer) and around == @places[outer].around + [outer]
}

pub fn Ingredients.add(edit self, place: Place, kind: Kind) {
  proved require @has_list(place.around), is_named_apart(place, @places)
  claim @places == old @places + [place]
  claim @plain == if kind == :plain { old @plain + [(old @places).size] } else { old @plain }

  if kind == :plain { @plain.push(@places.size) }
  @places.push(place)
}

pub fn Place.is_called(self, name: Str) -> Bool { name_key(@name) == name_key(name) }

pub fn Ingredients.plain_names(self) -> List<Text> {
  claim result.size == @plain.size
  claim every ingredient, at in @plain { result[ingredient] == @places[at].name }

  @plain.map(at => @places[at].name)
}

// As in "sugar in praline in filling".
pub fn Ingredients.full_name(self, at: Size) -> Text {
  var name = @places[at].name
  for outer in reverse @places[at].around { name.add(" in {@places[outer].name}") }
  name
}

// Whether one of a recipe's ingredients is the place `outer`, or is somewhere inside it.
pub spec fn Ingredients.is_in(self, ingredient: Int, outer: Int) -> Bool {
  0 <= ingredient < @plain.size
    and @plain[ingredient] < @places.size
    and (@plain[ingredient] == outer or @places[@plain[ingredient]].around.has(outer))
}

pub spec fn Ingredients.is_group(self, group: [Size], at: Int) -> Bool {
  every ingredient in 0..@plain.size { group.has(ingredient) == @is_in(ingredient, at) }
}

// Returns the plain ingredients that make up these places, each once even if the places overlap.
pub fn Ingredients.group_of(self, positions: [Size]) -> Group {
  claim every ingredient in 0..@plain.size {
    result.has(ingredient) == any outer in positions { @is_in(ingredient, outer) }
  }

  var group = Group()
  for ingredient, at in @plain {
    if positions.any(outer => outer == at or @places[at].around.has(outer)) {
      group.push(ingredient)
    }
  }

  group
}

// Returns the place that comes directly before this one in its own list.
pub fn Ingredients.previous(self, at: Size) -> Size? {
  claim if result is some(earlier) {
    earlier < at and @places[earlier].around == @places[at].around
  }

  claim every other in 0..at {
    if @places[other].around == @places[at].around { result is some(earlier) and other <= earlier }
  }

  @places[..at].find_last_where(place => place.around == @places[at].around)
}

pub fn Ingredients.first_called(self, name: Str) -> Size? {
  claim if result is some(at) {
    @places[at].is_called(name) and every earlier in 0..at { not @places[earlier].is_called(name) }
  }

  claim (result is none) == every place in @places { not place.is_called(name) }

  @places.find_where(place => place.is_called(name))
}

pub spec fn Ingredients.is_named_like(self, at: Int, named: [Size]) -> Bool {
  0 <= at < @places.size and any other in named {
    other < @places.size and @places[at].is_called(@places[other].name)
  }
}

// Returns every place that has the name of one of these.
pub fn Ingredients.namesakes(self, named: [Size]) -> List<Size> {
  claim every at: Size { result.has(at) == @is_named_like(at, named) }

  var found = List<Size>()
  for at, place in @places {
    if named.any(other => place.is_called(@places[other].name)) { found.push(at) }
  }

  found
}

// Whether the group is all that's listed under these places' names, anywhere on the label.
pub spec fn Ingredients.is_total(self, group: [Size], named: [Size]) -> Bool {
  every ingredient in 0..@plain.size {
    group.has(ingredient)
      == any at in 0..@places.size { @is_named_like(at, named) and @is_in(ingredient, at) }
  }
}

pub fn Ingredients.total_of(self, named: [Size]) -> Group {
  claim @is_total(result, named)

  @group_of(@namesakes(named))
}

// As in "hazelnuts (total)", or just "hazelnuts" if that name has only one place.
pub fn Ingredients.total_name(self, at: Size) -> Text {
  if @namesakes([at]).size > 1 { "{@places[at].name} (total)" } else { @places[at].name }
}
