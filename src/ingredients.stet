// The label's list of ingredients, and what's inside what.
import ./inputs { name_key }
import ./recipes { Group }

// One appearance of a name. `around` has the positions of the compounds that it's inside, outermost
// first, so two places are in the same list just if they have the same `around`.
pub data Place { name: Text, around: List<Size> }

// `plain` has the positions of the places that aren't compounds. Only those have a part in a
// recipe, so a Group counts along `plain`, and a compound has no weight but that of its parts.
pub type Ingredients { pub readonly places: List<Place>, pub readonly plain: List<Size> }
  claim is_nested(@places)
  claim every at in @plain { at < @places.size }
  claim every later, at in @plain {
    every earlier in 0..later { @plain[earlier] < at }
  }
  claim every place in @places {
    every outer in place.around { not @plain.has(outer) }
  }

// A compound comes before its parts, and they're inside whatever it's inside.
pub spec fn is_nested(places: [Place]) -> Bool {
  every at, place in places {
    every depth, outer in place.around {
      outer < at and places[outer].around == place.around[..depth]
    }
  }
}

pub fn Ingredients.new() -> Ingredients { Ingredients { places: [], plain: [] } }

// How many parts a recipe has.
pub fn Ingredients.count(self) -> Size { @plain.size }

pub type Kind = plain | compound

pub fn Ingredients.add(edit self, place: Place, kind: Kind) {
  require if place.around.last() is some(outer) {
    outer < @places.size
      and not @plain.has(outer)
      and place.around == @places[outer].around + [outer]
  }

  claim @places == old @places + [place]
  claim @plain == if kind == :plain { old @plain + [(old @places).size] } else { old @plain }

  if kind == :plain { @plain.push(@places.size) }
  @places.push(place)
}

pub fn Place.is_called(self, name: Str) -> Bool { name_key(@name) == name_key(name) }

pub fn Ingredients.plain_names(self) -> List<Text> {
  claim result.size == @plain.size
  claim every ingredient, at in @plain { result[ingredient] == @places[at].name }

  @plain.map(at => @places[at].name)
}

// As in "sugar in praline in filling".
pub fn Ingredients.full_name(self, at: Size) -> Text {
  var name = @places[at].name
  for outer in reverse @places[at].around { name.add(" in {@places[outer].name}") }
  name
}

// Whether one of a recipe's ingredients is the place `outer`, or is somewhere inside it.
pub spec fn Ingredients.is_in(self, ingredient: Int, outer: Int) -> Bool {
  0 <= ingredient < @plain.size
    and @plain[ingredient] < @places.size
    and (@plain[ingredient] == outer or @places[@plain[ingredient]].around.has(outer))
}

// Returns the plain ingredients that make up these places, each once even if the places overlap.
pub fn Ingredients.group_of(self, positions: [Size]) -> Group {
  claim every ingredient in 0..@plain.size {
    result.has(ingredient) == any outer in positions { @is_in(ingredient, outer) }
  }

  var group = Group()
  for ingredient, at in @plain {
    if positions.any(outer => outer == at or @places[at].around.has(outer)) {
      group.push(ingredient)
    }
  }

  group
}

// Returns the place that comes directly before this one in its own list.
pub fn Ingredients.previous(self, at: Size) -> Size? {
  @places[..at].find_last_where(place => place.around == @places[at].around)
}
