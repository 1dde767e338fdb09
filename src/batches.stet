// Which copies can be repaired in one press, with no writer to look at each.
import codec
import sha256 { Sha256 }
import ../share/catalog { Catalog }
import ../share/finder { Found }
import ./copies { Row, Scope }

// The rows that a fact's button offers to repair, in the list for `scope`. `fingerprint` stands for
// just where they are, and for the revisions of their pages.
pub data Batch { key fact_id: Text, scope: Scope, value: Text, count: Int, fingerprint: Text }

// A batch for each fact that has two or more of these rows to repair.
pub fn offered(rows: [Row], scope: Scope, facts: Catalog) -> List<Batch> {
  claim every batch in result {
    facts.facts.has(batch.fact_id)
      and batch.scope == scope
      and batch.count == chosen(rows, batch.fact_id).size
  }

  claim every id: Text {
    (chosen(rows, id).size >= 2) == any batch in result { batch.fact_id == id }
  }

  var batches = List<Batch>()
  for fact_id in Set.of(rows.map(row => copy row.found.fact_id)) {
    own = chosen(rows, fact_id)
    if own.size < 2 { continue }
    value = facts.fact(fact_id).value
    batches.push(Batch { fact_id, scope, value, count: own.size, fingerprint: fingerprint(own) })
  }

  batches
}

// The rows that the fact's button repairs.
pub fn chosen(rows: [Row], fact_id: Text) -> List<Row> {
  rows.filter(row => row.is_repairable and row.found.fact_id == fact_id)
}

fn fingerprint(rows: [Row]) -> Text {
  var hash = Sha256()
  for row in rows {
    Found { line, piece, in_piece, .. } = row.found
    hash.add("{row.page_id} {row.revision} {line} {piece} {in_piece.start} {in_piece.end}\n")
  }

  codec.hex(hash.digest())
}

// Whether one of a page's copies is out of date, and can only mean its own fact.
pub fn is_repairable(found: Found, copies: [Found]) -> Bool {
  // No repair takes any of the words of a copy that's right for now, or of its fact's coincidence.
  claim if result {
    every other in copies {
      is_kept = if other.is_coincidence {
        other.fact_id == found.fact_id
      } else {
        not other.is_outdated
      }

      if is_kept { other != found and not share_a_character(found, other) }
    }
  }

  found.is_outdated and not found.is_coincidence and not copies.any(it => casts_doubt(it, found))
}

// Another fact's coincidence leaves no doubt, since a writer has ruled that out.
fn casts_doubt(other: Found, found: Found) -> Bool {
  other.line == found.line
    and other.in_line.overlaps(found.in_line)
    and other != found
    and (not other.is_coincidence or other.fact_id == found.fact_id)
}

// ## What the claims mean

spec fn share_a_character(a: Found, b: Found) -> Bool {
  a.line == b.line
    and any at in a.in_line.start..a.in_line.end { b.in_line.start <= at < b.in_line.end }
}
