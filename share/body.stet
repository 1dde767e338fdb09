// The body of a page, as it's saved. A reference holds only its fact's id, so it has no value to go
// stale, and it outlasts a change of name.
import ./catalog { Catalog }

pub type Style = paragraph | heading | bullet | step(number: Int) | callout

// Words that a writer typed by hand.
pub data Typed { text: Text }

pub type Piece = typed(Typed) | reference(fact_id: Text)

// A blank line has no pieces.
pub data Line { style: Style, pieces: List<Piece> }

pub fn Piece.fact_id(self) -> Text? {
  if self is :reference(id) { id } else { none }
}

// The fact of each reference, in reading order.
pub fn references(lines: [Line]) -> List<Text> {
  lines.flat_map(line => line.pieces.filter_map(piece => piece.fact_id()))
}

pub fn Piece.text(self, facts: Catalog) -> Text {
  match self {
    :typed(typed) => typed.text
    :reference(id) => facts.fact(id).value
  }
}

// What the line says to a reader today.
pub fn Line.text(self, facts: Catalog) -> Text { @pieces.map(piece => piece.text(facts)).join("") }
