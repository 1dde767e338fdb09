// The rows of a list that a fact's button repairs in one press.
import codec
import sha256 { Sha256 }
import ../share/catalog { Catalog }
import ../share/finder { Found }
import ./survey { Row, Scope }

// The rows that a fact's button offers to repair, in the list for `scope`. `fingerprint` stands for
// just where they are, and for the revisions of their pages.
pub data Batch { key fact_id: Text, scope: Scope, value: Text, count: Int, fingerprint: Text }

// A batch for each fact that has two or more of these rows to repair.
pub fn offered(rows: [Row], scope: Scope, facts: Catalog) -> List<Batch> {
  claim every batch in result {
    facts.facts.has(batch.fact_id)
      and batch.scope == scope
      and batch.count == chosen(rows, batch.fact_id).size
  }

  claim every id: Text {
    (chosen(rows, id).size >= 2) == any batch in result { batch.fact_id == id }
  }

  var batches = List<Batch>()
  for fact_id in Set.of(rows.map(row => copy row.found.fact_id)) {
    own = chosen(rows, fact_id)
    if own.size < 2 { continue }
    value = facts.fact(fact_id).value
    batches.push(Batch { fact_id, scope, value, count: own.size, fingerprint: fingerprint(own) })
  }

  batches
}

// The rows that the fact's button repairs.
pub fn chosen(rows: [Row], fact_id: Text) -> List<Row> {
  rows.filter(row => row.is_repairable and row.found.fact_id == fact_id)
}

fn fingerprint(rows: [Row]) -> Text {
  var hash = Sha256()
  for row in rows {
    Found { line, piece, in_piece, .. } = row.found
    hash.add("{row.page_id} {row.revision} {line} {piece} {in_piece.start} {in_piece.end}\n")
  }

  codec.hex(hash.digest())
}
