// The order of the empty houses' cards. Each house is known by its cornerstone.
must only panic explicitly

import ./valley { Spot }

// The house for each place in the row, given those that `held` the places at the latest press. One
// that's no longer `vacant` stays listed, as a gap, until a new house fills it.
pub fn line_up(held: [Spot], vacant: [Spot]) -> List<Spot> {
  claim every house in vacant { result.has(house) }
  claim result.size >= held.size

  // A house keeps its place for as long as it's empty, and none that had a place takes another's.
  claim every at, house in held {
    result[at] == house or (not vacant.has(house) and not held.has(result[at]))
  }

  var places: List<Spot> = held
  for house in vacant {
    if places.has(house) { continue }
    if places.find_where(other => not vacant.has(other)) is some(gap) {
      places[gap] = house
    } else {
      places.push(house)
    }
  }

  places
}
