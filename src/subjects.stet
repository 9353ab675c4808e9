// What the rows of a report's ranges are about.
import ./ingredients { Ingredients, Place }
import ./inputs { name_key }
import ./recipes { Group }

pub data Subject { name: Text, group: Group }

spec fn is_first_of_several(places: [Place], at: Int) -> Bool {
  0 <= at < places.size
    and (every earlier in 0..at { not places[earlier].is_called(places[at].name) })
    and any later in at + 1..places.size { places[later].is_called(places[at].name) }
}

// Returns the first place of each name that has several, in the label's order.
fn repeated(places: [Place]) -> List<Size> {
  claim every at: Size { result.has(at) == is_first_of_several(places, at) }
  claim every k in 1..result.size { result[k - 1] < result[k] }

  keys = places.map(place => name_key(place.name))
  var firsts = List<Size>()
  for at, key in keys {
    invariant every done: Size {
      firsts.has(done) == (done < at and is_first_of_several(places, done))
    }

    if not keys[..at].has(key) and keys[at + 1..].has(key) { firsts.push(at) }
  }

  firsts
}

// Every place comes first, and then the totals.
pub fn subjects_of(listed: Ingredients) -> List<Subject> {
  claim result.size == listed.places.size + repeated(listed.places).size
  claim every at in 0..listed.places.size {
    result[at].name == listed.full_name(at) and listed.is_group(result[at].group, at)
  }

  claim every k, first in repeated(listed.places) {
    total = result[listed.places.size + k]
    total.name == listed.total_name(first) and listed.is_total(total.group, [first])
  }

  places = List.filled_by(listed.places.size, at => Subject {
    name: listed.full_name(at),
    group: listed.group_of([at]),
  })

  totals = repeated(listed.places)
    .map(first => Subject { name: listed.total_name(first), group: listed.total_of([first]) })
  places + totals
}
