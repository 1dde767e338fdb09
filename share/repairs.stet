// What a writer can do about a copy. Each function takes one that was just found in these lines.
import diff
import ./body { Coincidence, Line, Piece, Span, Typed }
import ./catalog { Catalog }
import ./finder { Found }
import ./markup

// Puts a reference in the copy's place. Only the copies that come after it have to be found again.
pub fn link(edit lines: List<Line>, found: Found) {
  edit pieces = lines[found.line].pieces
  :typed(typed) = pieces[found.piece] else panic("a copy is in typed text")
  before = part_of(typed, Span { start: 0, end: found.in_piece.start })
  after = part_of(typed, Span { start: found.in_piece.end, end: typed.text.char_count() })
  reference = Piece.reference(found.fact_id)
  pieces = pieces[..found.piece] + before + [reference] + after + pieces[found.piece + 1..]
}

// That part of the text with its coincidences, as one piece, or as none if it's empty.
fn part_of(typed: Typed, part: Span) -> List<Piece> {
  if part.start == part.end { return [] }
  inside = typed.coincidences.filter(it => part.start <= it.span.start and it.span.end <= part.end)
  coincidences = inside.map(it => Coincidence { ..it, span: it.span.moved(-part.start) })
  [:typed(Typed { text: part.text_in(typed.text.char_list()), coincidences })]
}

pub fn set_coincidence(edit lines: List<Line>, found: Found, is_coincidence: Bool) {
  if edit lines[found.line].pieces[found.piece] is :typed(typed) {
    mark = Coincidence { fact_id: found.fact_id, span: found.in_piece }
    typed.coincidences.retain(it => it != mark)
    if is_coincidence { typed.coincidences.push(mark) }
  }
}

// The text that a writer edits doesn't show coincidences. So each line that an edit has left alone
// is taken from the saved page, which has them.
pub fn keep_coincidences(saved: [Line], take edited: List<Line>, facts: Catalog) -> List<Line> {
  // A title is written just as a paragraph is, so the style has to be compared too.
  old_texts = saved.map(line => (line.style, markup.write_line(line, facts)))
  new_texts = edited.map(line => (line.style, markup.write_line(line, facts)))
  var lines = edited
  for change in diff.items(old_texts, new_texts) {
    if change is :same(old_index, new_index) { lines[new_index] = saved[old_index] }
  }

  lines
}
