// Which copies can be repaired in one press, with no writer to look at each.
import ../share/finder { Found }

// Those of a page's copies that are out of date and can only mean their own fact, in reading order.
pub fn repairable(copies: [Found]) -> List<Found> {
  sorted = copies.sorted_by(it => (it.line, it.in_line.start))
  var is_in_doubt = List.filled(sorted.size, false)
  for i, first in sorted {
    for j in i + 1..sorted.size {
      later = sorted[j]
      if later.line != first.line or later.in_line.start >= first.in_line.end { break }
      if casts_doubt(later, first) { is_in_doubt[i] = true }
      if casts_doubt(first, later) { is_in_doubt[j] = true }
    }
  }

  var sure = List<Found>()
  for i, found in sorted {
    if found.is_outdated and not found.is_coincidence and not is_in_doubt[i] { sure.push(found) }
  }

  sure
}

// The two overlap. Another fact's coincidence leaves no doubt, since a writer has ruled that out.
fn casts_doubt(other: Found, found: Found) -> Bool {
  other != found and (not other.is_coincidence or other.fact_id == found.fact_id)
}
