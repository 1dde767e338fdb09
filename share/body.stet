// The body of a page, as it's saved. A reference holds only its fact's id, so it has no value to go
// stale, and it outlasts a change of name.
import ./catalog { Catalog }

// The title is a page's first line, so that it can use facts and be searched like any other.
pub type Style = title | paragraph | heading | bullet | step(number: Int) | callout

// The characters of a text from `start` up to but not including `end`.
pub data Span { start: Int, end: Int }

// A writer's word that some text only happens to look like this fact.
pub data Coincidence { fact_id: Text, span: Span }

// Words that a writer typed by hand.
pub data Typed { text: Text, coincidences: List<Coincidence> = [] }

pub type Piece = typed(Typed) | reference(fact_id: Text)

// A blank line has no pieces.
pub data Line { style: Style, pieces: List<Piece> }

pub fn Piece.fact_id(self) -> Text? {
  if self is :reference(id) { id } else { none }
}

// Whether two pages differ in nothing but their coincidences.
pub fn are_worded_alike(a: [Line], b: [Line]) -> Bool {
  a.size == b.size and every i in 0..a.size { a[i].is_worded_like(b[i]) }
}

pub fn Line.is_worded_like(self, other: Line) -> Bool {
  @style == other.style
    and @pieces.size == other.pieces.size
    and every i in 0..@pieces.size { @pieces[i].is_worded_like(other.pieces[i]) }
}

fn Piece.is_worded_like(self, other: Piece) -> Bool {
  if self is :typed(a) and other is :typed(b) { a.text == b.text } else { self == other }
}

// The fact of each reference, in reading order.
pub fn references(lines: [Line]) -> List<Text> {
  // One that was missed wouldn't keep its fact from being deleted.
  claim every line in lines {
    every piece in line.pieces {
      if piece is :reference(id) { result.has(id) }
    }
  }

  // Any other would keep an unused fact from being deleted.
  claim every id in result { refers_to(lines, id) }

  lines.flat_map(line => line.pieces.filter_map(piece => piece.fact_id()))
}

pub spec fn are_known(pieces: [Piece], facts: Catalog) -> Bool {
  every piece in pieces {
    if piece is :reference(id) { facts.facts.has(id) }
  }
}

pub spec fn refers_to(lines: [Line], fact_id: Text) -> Bool {
  any line in lines {
    any piece in line.pieces { piece is :reference(id) and id == fact_id }
  }
}

// What the claims mean by the text that a reader should see: the typed words, with the present
// value of each reference's fact in its place.
pub spec fn as_read(pieces: [Piece], facts: Catalog) -> [u8] {
  pieces.flat_map(piece => piece.as_read(facts))
}

pub spec fn Piece.as_read(self, facts: Catalog) -> [u8] {
  claim is_utf8(result)

  match self {
    :typed(typed) => typed.text.bytes
    :reference(id) => if facts.facts.get(id) is some(fact) { fact.value.bytes } else { [] }
  }
}

// How many characters a reader sees before this piece.
pub spec fn Line.start_of(self, piece: Int, facts: Catalog) -> Int {
  require 0 <= piece <= @pieces.size

  @pieces[..piece].sum(it => utf8_chars(it.as_read(facts)).size)
}

pub fn Piece.text(self, facts: Catalog) -> Text {
  claim result == @as_read(facts)

  match self {
    :typed(typed) => typed.text
    :reference(id) => facts.fact(id).value
  }
}

// How many bytes its text has.
pub fn Piece.size(self, facts: Catalog) -> Int {
  match self {
    :typed(typed) => typed.text.size
    :reference(id) => facts.fact(id).value.size
  }
}

// What the line says to a reader today.
pub fn Line.text(self, facts: Catalog) -> Text {
  claim result == as_read(@pieces, facts)

  var text = ""
  for piece in @pieces { text.add(piece.text(facts)) }
  text
}

// A line's references can make it megabytes long, and a list has a line from each of many pages.
const max_opening_bytes = 1000

// The start of what the line says, with an ellipsis if there's more.
pub fn Line.opening(self, facts: Catalog) -> Text {
  var text = ""
  for piece in @pieces {
    text.add(piece.text(facts))
    if text.size > max_opening_bytes { return "{text.first_bytes(max_opening_bytes)}…" }
  }

  text
}

pub fn title(lines: [Line], facts: Catalog) -> Text { lines[0].text(facts) }

// Where each piece is in the line's text.
pub fn Line.piece_spans(self, facts: Catalog) -> List<Span> {
  claim @has_spans(result, facts)

  var spans = List<Span>()
  for done, piece in @pieces {
    invariant spans.size == done

    start = spans.last()?.end else 0
    spans.push(Span { start, end: start + piece.text(facts).char_count() })
  }

  spans
}

pub spec fn Line.has_spans(self, spans: [Span], facts: Catalog) -> Bool {
  spans.size == @pieces.size and every i, span in spans {
    span.start == @start_of(i, facts) and span.end == @start_of(i + 1, facts)
  }
}

pub proof fn pieces_are_in_order(line: Line, facts: Catalog, earlier: Int, later: Int) {
  require 0 <= earlier <= later <= line.pieces.size
  claim line.start_of(earlier, facts) <= line.start_of(later, facts)
}

// The line's text has each piece's characters just where `start_of` says.
pub proof fn piece_is_in_place(line: Line, piece: Int, facts: Catalog) {
  require 0 <= piece < line.pieces.size

  spec chars = utf8_chars(as_read(line.pieces, facts))
  spec start = line.start_of(piece, facts)
  spec end = line.start_of(piece + 1, facts)
  claim 0 <= start <= end <= chars.size
    and chars[start..end] == utf8_chars(line.pieces[piece].as_read(facts))

  (before, after) = (line.pieces[..piece], line.pieces[piece + 1..])
  chars_are_the_pieces(line.pieces, facts)
  chars_are_the_pieces(before, facts)
  prove line.pieces == before + [line.pieces[piece]] + after
}

spec fn chars_of(pieces: [Piece], facts: Catalog) -> [Int] {
  pieces.flat_map(piece => utf8_chars(piece.as_read(facts)))
}

proof fn chars_are_the_pieces(pieces: [Piece], facts: Catalog) {
  claim utf8_chars(as_read(pieces, facts)) == chars_of(pieces, facts)
  claim chars_of(pieces, facts).size == pieces.sum(it => utf8_chars(it.as_read(facts)).size)

  if pieces.size > 0 {
    chars_are_the_pieces(pieces[1..], facts)
    utf8_chars_join(pieces[0].as_read(facts), as_read(pieces[1..], facts))
  }
}

pub fn Span.moved(self, distance: Int) -> Span {
  Span { start: @start + distance, end: @end + distance }
}

pub fn Span.includes(self, other: Span) -> Bool { @start <= other.start and other.end <= @end }

pub fn Span.overlaps(self, other: Span) -> Bool { @start < other.end and other.start < @end }

pub fn Span.text_in(self, chars: [Char]) -> Text {
  claim 0 <= @start <= @end <= chars.size and utf8_chars(result) == codes(chars)[@start..@end]

  var text = ""
  for char in chars[@start..@end] {
    proof utf8_push(text, Int(u32(char)))
    text.push_char(char)
  }

  text
}

pub spec fn codes(chars: [Char]) -> [Int] { chars.map(char => Int(u32(char))) }
