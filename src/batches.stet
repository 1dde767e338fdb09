// Which copies can be repaired in one press, with no writer to look at each.
import codec
import sha256 { Sha256 }
import ../share/catalog { Catalog }
import ../share/finder { Found }
import ./copies { SearchedPage }

// The copies that a fact's button offers to repair. There may be too many to send, so `fingerprint`
// stands for just where they are, and for the revisions of their pages.
pub data Batch { key fact_id: Text, value: Text, count: Int, fingerprint: Text }

data Running { count: Int = 0, hash: Sha256 }

// A batch for each fact that has two or more copies to repair.
pub fn offered(pages: [SearchedPage], facts: Catalog) -> List<Batch> {
  claim every batch in result {
    facts.facts.has(batch.fact_id) and batch.count == count_in(pages, batch.fact_id)
  }

  claim every id: Text {
    (count_in(pages, id) >= 2) == any batch in result { batch.fact_id == id }
  }

  var by_fact = Map<Text, Running>()
  for done, searched in pages {
    invariant every id: Text {
      (by_fact.get(id)?.count else 0) == count_in(pages[..done], id)
    }

    copies = repairable(searched.copies)
    for at, found in copies {
      invariant every id: Text {
        (by_fact.get(id)?.count else 0)
          == count_in(pages[..done], id) + copies[..at].count(it => it.fact_id == id)
      }

      edit running = by_fact.get_or_insert(found.fact_id, Running { hash: Sha256() })
      running.count += 1
      running.hash.add("{searched.id} {searched.page.revision} {found.line} {found.piece} ")
      running.hash.add("{found.in_piece.start} {found.in_piece.end}\n")
    }
  }

  by_fact.retain((_, running) => running.count >= 2)
  by_fact.map((fact_id, running) => Batch {
    fact_id,
    value: facts.fact(fact_id).value,
    count: running.count,
    fingerprint: codec.hex(running.hash.digest()),
  })
}

// Those of a page's copies that are out of date and can only mean their own fact, in reading order.
pub fn repairable(copies: [Found]) -> List<Found> {
  claim every found: Found { result.has(found) == is_repairable(found, copies) }

  // No repair takes any of the words of a copy that's right for now, or of its fact's coincidence.
  claim every found in result {
    every other in copies {
      is_kept = if other.is_coincidence {
        other.fact_id == found.fact_id
      } else {
        not other.is_outdated
      }

      if is_kept { other != found and not overlap(found, other) }
    }
  }

  sorted = copies.sorted_by(it => (it.line, it.in_line.start, -it.in_line.end))
  var is_in_doubt = List.filled(sorted.size, false)
  for i, first in sorted {
    invariant is_in_doubt.size == sorted.size
    invariant every k, found in sorted {
      is_in_doubt[k] == any m, other in sorted { min(k, m) < i and is_rival(other, found) }
    }

    for j in i + 1..sorted.size {
      invariant is_in_doubt.size == sorted.size
      invariant every k, found in sorted {
        is_in_doubt[k] == any m, other in sorted {
          (min(k, m) < i or (min(k, m) == i and max(k, m) < j)) and is_rival(other, found)
        }
      }

      later = sorted[j]
      if later.line != first.line or later.in_line.start >= first.in_line.end { break }
      if casts_doubt(later, first) { is_in_doubt[i] = true }
      if casts_doubt(first, later) { is_in_doubt[j] = true }
    }
  }

  prove every k, found in sorted {
    is_in_doubt[k] == any other in copies { is_rival(other, found) }
  }

  var sure = List<Found>()
  for i, found in sorted {
    invariant every it: Found {
      sure.has(it) == (sorted[..i].has(it) and is_repairable(it, copies))
    }

    if found.is_outdated and not found.is_coincidence and not is_in_doubt[i] { sure.push(found) }
  }

  sure
}

// The two overlap. Another fact's coincidence leaves no doubt, since a writer has ruled that out.
fn casts_doubt(other: Found, found: Found) -> Bool {
  other != found and (not other.is_coincidence or other.fact_id == found.fact_id)
}

// ## What the claims mean

pub spec fn is_repairable(found: Found, copies: [Found]) -> Bool {
  copies.has(found)
    and found.is_outdated
    and not found.is_coincidence
    and not any other in copies { is_rival(other, found) }
}

spec fn is_rival(other: Found, found: Found) -> Bool {
  other != found
    and overlap(found, other)
    and not (other.is_coincidence and other.fact_id != found.fact_id)
}

spec fn overlap(a: Found, b: Found) -> Bool { begins_in(a, b) or begins_in(b, a) }

spec fn begins_in(a: Found, b: Found) -> Bool {
  a.line == b.line and b.in_line.start <= a.in_line.start < b.in_line.end
}

// How many of the fact's copies on these pages are repairable.
pub spec fn count_in(pages: [SearchedPage], fact_id: Text) -> Int {
  pages.sum(searched => repairable(searched.copies).count(it => it.fact_id == fact_id))
}
