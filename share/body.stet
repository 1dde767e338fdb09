// The body of a page, as it's saved. A reference holds only its fact's id, so it has no value to go
// stale, and it outlasts a change of name.
import ./catalog { Catalog }

// The title is a page's first line, so that it can use facts and be searched like any other.
pub type Style = title | paragraph | heading | bullet | step(number: Int) | callout

// The characters of a text from `start` up to but not including `end`.
pub data Span { start: Int, end: Int }

// A writer's word that some text only happens to look like this fact.
pub data Coincidence { fact_id: Text, span: Span }

// Words that a writer typed by hand.
pub data Typed { text: Text, coincidences: List<Coincidence> = [] }

pub type Piece = typed(Typed) | reference(fact_id: Text)

// A blank line has no pieces.
pub data Line { style: Style, pieces: List<Piece> }

pub fn Piece.fact_id(self) -> Text? {
  if self is :reference(id) { id } else { none }
}

// The fact of each reference, in reading order.
pub fn references(lines: [Line]) -> List<Text> {
  // One that was missed wouldn't keep its fact from being deleted.
  claim every line in lines {
    every piece in line.pieces {
      if piece is :reference(id) { result.has(id) }
    }
  }

  lines.flat_map(line => line.pieces.filter_map(piece => piece.fact_id()))
}

pub fn Piece.text(self, facts: Catalog) -> Text {
  match self {
    :typed(typed) => typed.text
    :reference(id) => facts.fact(id).value
  }
}

// What the line says to a reader today.
pub fn Line.text(self, facts: Catalog) -> Text { @pieces.map(piece => piece.text(facts)).join("") }

pub fn title(lines: [Line], facts: Catalog) -> Text { lines[0].text(facts) }

// Where each piece is in the line's text.
pub fn Line.piece_spans(self, facts: Catalog) -> List<Span> {
  var spans = List<Span>()
  for piece in @pieces {
    start = spans.last()?.end else 0
    spans.push(Span { start, end: start + piece.text(facts).char_count() })
  }

  spans
}

pub fn Span.moved(self, distance: Int) -> Span {
  Span { start: @start + distance, end: @end + distance }
}

pub fn Span.text_in(self, chars: [Char]) -> Text {
  var text = ""
  for char in chars[@start..@end] { text.push_char(char) }
  text
}
