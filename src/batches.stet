// Which copies can be repaired in one press, with no writer to look at each.
import codec
import sha256 { Sha256 }
import ../share/catalog { Catalog }
import ../share/finder { Found }
import ./copies { SearchedPage }

// The copies that a fact's button offers to repair. There may be too many to send, so `fingerprint`
// stands for just where they are, and for the revisions of their pages.
pub data Batch { key fact_id: Text, value: Text, count: Int, fingerprint: Text }

data Running { count: Int = 0, hash: Sha256 }

// A batch for each fact that has two or more copies to repair.
pub fn offered(pages: [SearchedPage], facts: Catalog) -> List<Batch> {
  var by_fact = Map<Text, Running>()
  for searched in pages {
    for found in repairable(searched.copies) {
      edit running = by_fact.get_or_insert(found.fact_id, Running { hash: Sha256() })
      running.count += 1
      running.hash.add("{searched.id} {searched.page.revision} {found.line} {found.piece} ")
      running.hash.add("{found.in_piece.start} {found.in_piece.end}\n")
    }
  }

  by_fact.retain((_, running) => running.count >= 2)
  by_fact.map((fact_id, running) => Batch {
    fact_id,
    value: facts.fact(fact_id).value,
    count: running.count,
    fingerprint: codec.hex(running.hash.digest()),
  })
}

// Those of a page's copies that are out of date and can only mean their own fact, in reading order.
pub fn repairable(copies: [Found]) -> List<Found> {
  sorted = copies.sorted_by(it => (it.line, it.in_line.start))
  var is_in_doubt = List.filled(sorted.size, false)
  for i, first in sorted {
    for j in i + 1..sorted.size {
      later = sorted[j]
      if later.line != first.line or later.in_line.start >= first.in_line.end { break }
      if casts_doubt(later, first) { is_in_doubt[i] = true }
      if casts_doubt(first, later) { is_in_doubt[j] = true }
    }
  }

  var sure = List<Found>()
  for i, found in sorted {
    if found.is_outdated and not found.is_coincidence and not is_in_doubt[i] { sure.push(found) }
  }

  sure
}

// The two overlap. Another fact's coincidence leaves no doubt, since a writer has ruled that out.
fn casts_doubt(other: Found, found: Found) -> Bool {
  other != found and (not other.is_coincidence or other.fact_id == found.fact_id)
}
