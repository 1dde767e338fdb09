// Tells which line of a page each line was before an edit, wherever it has moved to. The lines are
// given as numbers, and only two with the same number can be the same line.

// For each place in `after`, the place that it had in `before`.
pub fn origins(before: [Int], after: [Int]) -> List<Int?> {
  claim result.size == after.size

  // A line only comes from one that has its number, and no two come from the same one.
  claim every place, origin in result {
    if origin is some(was) {
      before.get(was) == after[place] and not result[..place].has(was)
    }
  }

  (old_places, new_places) = (places_of(before), places_of(after))
  var pairs = Pairs { before, after, origins: List.filled(after.size, none), taken: Set() }
  for number, places in new_places {
    if places is [place] and old_places.get(number) is some([origin]) { pairs.add(origin, place) }
  }

  // Of those that share a number, each stays next to the one above it, or else the one below.
  for place in 1..after.size {
    if pairs.origins[place - 1] is some(above) { pairs.add(above + 1, place) }
  }

  for place in reverse 0..after.size {
    below = if place + 1 == after.size { some(Int(before.size)) } else { pairs.origins[place + 1] }
    if below is some(origin) { pairs.add(origin - 1, place) }
  }

  // Any that are left are taken in order.
  for number, places in new_places {
    unpaired = places.filter(place => pairs.origins[place] is none)
    free = (old_places.get(number) else []).filter(origin => not pairs.taken.has(origin))
    for i in 0..min(unpaired.size, free.size) { pairs.add(free[i], unpaired[i]) }
  }

  pairs.origins
}

type Pairs { before: [Int], after: [Int], origins: List<Int?>, taken: Set<Int> }
  claim @origins.size == @after.size
  claim every place, origin in @origins {
    if origin is some(was) {
      @before.get(was) == @after[place] and @taken.has(was) and not @origins[..place].has(was)
    }
  }

// It does nothing if the two have different numbers, or if either is in a pair already.
fn Pairs.add(edit self, origin: Int, place: Int) {
  if @before.get(origin) == @after[place] and @origins[place] is none and @taken.add(origin) {
    @origins[place] = origin
  }
}

fn places_of(numbers: [Int]) -> Map<Int, List<Int>> {
  var places = Map<Int, List<Int>>()
  for place, number in numbers { places.get_or_insert(number, []).push(place) }
  places
}
