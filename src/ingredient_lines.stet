// Reads one ingredient's line, such as "paste: 20% of the food (". It has up to three pieces:
// - A name, which is new to its list, and isn't that of a compound around it. A plain ingredient's
//   has a row in the table. A compound's has no percent sign, comma, semicolon or unpaired bracket.
// - Perhaps a colon and a percentage. A part's ends with "of the food" or "of the compound".
// - A "(", if it opens a compound.
import ./figures
import ./ingredients { Ingredients, Kind, Place, is_named_apart }
import ./inputs { Unreadable }
import ./nutrient_tables { NutrientTable }
import ./statements { Share }

pub data IngredientLine { place: Place, kind: Kind, share: Share? }

// `listed` has the ingredients above this line, and `around` the compounds that it's inside.
pub fn IngredientLine.read(
  text: Str,
  listed: Ingredients,
  around: [Size],
  nutrients: NutrientTable,
) -> IngredientLine {
  claim if succeeds {
    result.place.around == around and is_named_apart(result.place, listed.places)
  }

  claim if succeeds {
    states_ingredient(result.place, result.kind == :plain, result.share, text, nutrients)
      and (result.kind == :compound) == opens(text)
  }

  Pieces { name, percentage, kind } = take_apart(text)
  check_new_name(name, listed, around)
  match kind {
    :plain => nutrients.check_has(name)
    :compound => check_compound_name(name)
  }

  share = percentage.map(figure => read_share(figure, is_part: around.size > 0))
  IngredientLine { place: Place { name, around }, kind, share }
}

type Pieces { name: Str, percentage: Str?, kind: Kind }

fn take_apart(text: Str) -> Pieces {
  // No part of the line is dropped, but for the marks between its pieces.
  claim (result.kind == :compound) == opens(text)
  claim are_pieces_of(result, text)

  (listing, kind) = match text.strip_suffix("(") {
    some(before) => (before.trim().trim_suffix(":").trim(), Kind.compound)
    none => (text, Kind.plain)
  }

  // A name may have a colon of its own, as in "emulsifier: lecithin".
  if listing.cut_last(':') is (name, some(rest)) and rest.trim().get(0) is some('0'..='9' | '<') {
    return Pieces { name: name.trim(), percentage: rest.trim(), kind }
  }

  Pieces { name: listing, percentage: none, kind }
}

fn check_new_name(name: Str, listed: Ingredients, around: [Size]) {
  if name.is_blank() { fail Unreadable { message: "the ingredient has no name" } }
  if listed.places.any(earlier => earlier.around == around and earlier.is_called(name)) {
    fail Unreadable { message: "\"{name}\" is already listed" }
  }

  if around.any(outer => listed.places[outer].is_called(name)) {
    fail Unreadable { message: "\"{name}\" is inside a compound of the same name" }
  }
}

// A slip in a plain ingredient's name shows, since it then has no row. A compound needs none.
fn check_compound_name(name: Str) {
  claim succeeds == (is_one_name(name) and not has_percent_sign(name))

  if name.has('%') or name.contains("％") {
    advice = `write its share as "name: 30% (", or leave the sign out of the name`
    fail Unreadable { message: "a compound's name can't have a percent sign, so {advice}" }
  }

  if name.has(',') or name.has(';') or not do_brackets_pair_up(name) {
    marks = "a comma, a semicolon or an unpaired bracket"
    advice = "put one ingredient on a line, and leave such marks out of the name"
    fail Unreadable { message: "a compound's name can't have {marks}, so {advice}" }
  }
}

fn do_brackets_pair_up(text: [u8]) -> Bool {
  var depth = 0
  for at, byte in text {
    invariant depth == open_brackets(text[..at])
    invariant every done in 0..=at { open_brackets(text[..done]) >= 0 }

    if byte == '(' { depth += 1 }
    if byte == ')' { depth -= 1 }
    if depth < 0 { return false }
  }

  depth == 0
}

fn read_share(text: Str, is_part: Bool) -> Share {
  claim if succeeds { is_share_in(result, text, is_part) }

  if not is_part { return :outright(figures.read_percent(text)) }
  if text.strip_suffix("of the food") is some(figure) {
    return :of_food(figures.read_percent(figure))
  }

  figure = text.strip_suffix("of the compound") else fail Unreadable {
    message: `a part's percentage has to end with "of the food" or "of the compound"`,
  }

  :of_compound(figures.read_percent(figure))
}

// The rest of this file says what such a line means, for the claims.

pub spec fn opens(line: [u8]) -> Bool { line.size > 0 and line[line.size - 1] == '(' }

spec fn are_pieces_of(pieces: Pieces, text: Str) -> Bool {
  listing = match text.strip_suffix("(") {
    some(before) => before.trim().trim_suffix(":").trim()
    none => text
  }

  percentage = pieces.percentage else return pieces.name == listing
  listing.cut_last(':') is (before, some(after))
    and pieces.name == before.trim()
    and percentage == after.trim()
}

// A part's percentage says what it's a share of, and no other does.
spec fn is_share_in(share: Share, text: Str, is_part: Bool) -> Bool {
  opaque
  (percent, figure) = match share {
    :outright(percent) => (percent, some(text))
    :of_food(percent) => (percent, text.strip_suffix("of the food"))
    :of_compound(percent) => (percent, text.strip_suffix("of the compound"))
  }

  (share is :outright(_)) != is_part
    and figure is some(typed)
    and figures.read_percent(typed) returns read
    and read == percent
}

spec fn has_percent_sign(text: [u8]) -> Bool { text.has('%') or text.contains("％") }

spec fn open_brackets(text: [u8]) -> Int { text.count_of('(') - text.count_of(')') }

// A jar puts a comma or a semicolon between ingredients, and brackets around a compound's parts.
spec fn is_one_name(text: [u8]) -> Bool {
  not text.has(',')
    and not text.has(';')
    and open_brackets(text) == 0
    and every at in 0..=text.size { open_brackets(text[..at]) >= 0 }
}

// No row of the table vouches for a compound's name, so a slip in its line could hide there.
spec fn hides_nothing(opening: Str, name: Str, share: Share?) -> Bool {
  is_one_name(name)
    and not has_percent_sign(name)
    and (not has_percent_sign(opening) or share is not none)
}

// An ingredient's line names it, gives any percentage, and says whether it's a compound.
pub spec fn states_ingredient(
  place: Place,
  is_plain: Bool,
  share: Share?,
  text: Str,
  nutrients: NutrientTable,
) -> Bool {
  opaque
  pieces = take_apart(text)
  name = pieces.name
  place.name == name
    and is_plain != opens(text)
    and (if is_plain { nutrients.has_one_row(name) } else { hides_nothing(text, name, share) })
    and match pieces.percentage {
      some(figure) => share is some(read) and is_share_in(read, figure, place.around.size > 0)
      none => share is none
    }
}
