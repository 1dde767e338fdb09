// What a writer can do about a copy. Each function takes ones that were just found in these lines.
import ./body { Coincidence, Line, Piece, Span, Typed }
import ./finder { Found }

// Puts a reference in the copy's place. Only the copies that come after it have to be found again.
pub fn link(edit lines: List<Line>, found: Found) {
  claim is_linked(old lines, lines, found)
  claim every id: Text {
    if body.refers_to(lines, id) { id == found.fact_id or body.refers_to(old lines, id) }
  }

  edit pieces = lines[found.line].pieces
  :typed(typed) = pieces[found.piece] else panic("a copy is in typed text")
  chars = typed.text.char_list()
  before = part_of(typed, chars, Span { start: 0, end: found.in_piece.start })
  after = part_of(typed, chars, Span { start: found.in_piece.end, end: chars.size })
  reference = Piece.reference(found.fact_id)
  pieces = pieces[..found.piece] + before + [reference] + after + pieces[found.piece + 1..]
}

// Links copies that are in reading order and don't overlap. It takes one pass, since a line can
// have thousands, and `link` would rebuild it for each.
pub fn link_all(edit lines: List<Line>, copies: [Found]) {
  claim are_linked(old lines, lines, copies)
  claim every id: Text {
    if body.refers_to(lines, id) {
      copies.any(it => it.fact_id == id) or body.refers_to(old lines, id)
    }
  }

  by_piece = by_line_and_piece(copies)
  spec saved = lines
  for i, edit line in lines {
    invariant every k in 0..i { is_line_linked(saved[k], lines[k], k, copies) }

    var pieces = List<Piece>()
    for j, piece in line.pieces {
      invariant symbols(pieces) == linked_symbols(saved[i].pieces[..j], i, copies)

      if piece is :typed(typed) and by_piece.get((i, j)) is some(inside) {
        pieces.append(cut_around(typed, inside))
      } else {
        pieces.push(piece)
      }
    }

    line.pieces = pieces
  }
}

fn by_line_and_piece(copies: [Found]) -> Map<(Int, Int), List<Found>> {
  claim every i: Int {
    every j: Int { (result.get((i, j)) else []) == copies_at(copies, i, j) }
  }

  var groups = Map<(Int, Int), List<Found>>()
  for found in copies {
    groups.get_or_insert((found.line, found.piece), []).push(found)
  }

  groups
}

// The text, with a reference in the place of each of its copies.
fn cut_around(typed: Typed, copies: [Found]) -> List<Piece> {
  claim symbols(result) == with_references(characters(typed.text), copies)
  claim every piece in result {
    if piece is :reference(id) { copies.any(it => it.fact_id == id) }
  }

  chars = typed.text.char_list()
  if not copies.all(it => 0 <= it.in_piece.start < it.in_piece.end <= chars.size) {
    panic("a copy is inside its text")
  }

  var pieces = List<Piece>(), start = 0
  spec text = characters(typed.text)
  for done, found in copies {
    invariant start == (copies[..done].last()?.in_piece.end else 0)
    invariant every end in start..=text.size {
      symbols(pieces) + text[start..end] == with_references(text[..end], copies[..done])
    }

    invariant every piece in pieces {
      if piece is :reference(id) { copies.any(it => it.fact_id == id) }
    }

    pieces.append(part_of(typed, chars, Span { start, end: found.in_piece.start }))
    pieces.push(:reference(found.fact_id))
    start = found.in_piece.end
  }

  pieces + part_of(typed, chars, Span { start, end: chars.size })
}

// That part of the text with its coincidences, as one piece, or as none if it's empty.
fn part_of(typed: Typed, chars: [Char], part: Span) -> List<Piece> {
  proved require body.codes(chars) == utf8_chars(typed.text)
  spec text = characters(typed.text)
  claim if part.start == part.end {
    result.is_empty()
  } else {
    0 <= part.start <= part.end <= text.size and symbols(result) == text[part.start..part.end]
  }

  claim every piece in result { piece is :typed(_) }

  if part.start == part.end { return [] }
  inside = typed.coincidences.filter(it => part.start <= it.span.start and it.span.end <= part.end)
  coincidences = inside.map(it => Coincidence { ..it, span: it.span.moved(-part.start) })
  [:typed(Typed { text: part.text_in(chars), coincidences })]
}

pub fn set_coincidence(edit lines: List<Line>, found: Found, is_coincidence: Bool) {
  claim body.are_worded_alike(old lines, lines)
  claim is_marked(old lines, lines, found, is_coincidence)

  if edit lines[found.line].pieces[found.piece] is :typed(typed) {
    mark = Coincidence { fact_id: found.fact_id, span: found.in_piece }
    if not is_coincidence {
      // It may only be a coincidence by a mark on more words, which are no longer a copy.
      typed.coincidences.retain(it => it.fact_id != mark.fact_id or not it.span.includes(mark.span))
    } else if not typed.coincidences.has(mark) {
      typed.coincidences.push(mark)
    }
  }
}

// ## What the claims mean by a repair

// A line is a row of these, however it's cut into pieces.
spec type Symbol = character(Int) | reference(Text)

spec fn characters(text: Text) -> [Symbol] { utf8_chars(text).map(code => Symbol.character(code)) }

spec fn symbols(pieces: [Piece]) -> [Symbol] {
  pieces.flat_map(piece => match piece {
    :typed(typed) => characters(typed.text)
    :reference(id) => [Symbol.reference(id)]
  })
}

// The copy's characters have become a reference to its fact. Every other character, reference,
// style and line is as it was.
pub spec fn is_linked(before: [Line], after: [Line], found: Found) -> Bool {
  (some(line), some(linked)) = (before.get(found.line), after.get(found.line)) else return false
  some(:typed(typed)) = line.pieces.get(found.piece) else return false
  (text, Span { start, end }) = (characters(typed.text), found.in_piece)
  after == before.with_item_at(found.line, linked)
    and linked.style == line.style
    and 0 <= start <= text.size
    and 0 <= end <= text.size
    and symbols(linked.pieces)
      == symbols(line.pieces[..found.piece])
        + text[..start]
        + [Symbol.reference(found.fact_id)]
        + text[end..]
        + symbols(line.pieces[found.piece + 1..])
}

// Each copy's characters have become a reference to its fact. Every other character, reference,
// style and line is as it was.
pub spec fn are_linked(before: [Line], after: [Line], copies: [Found]) -> Bool {
  after.size == before.size
    and every i, line in before { is_line_linked(line, after[i], i, copies) }
}

spec fn is_line_linked(before: Line, after: Line, index: Int, copies: [Found]) -> Bool {
  after.style == before.style
    and symbols(after.pieces) == linked_symbols(before.pieces, index, copies)
}

spec fn linked_symbols(pieces: [Piece], line: Int, copies: [Found]) -> [Symbol] {
  last = pieces.last() else return []
  linked_symbols(pieces[..pieces.size - 1], line, copies) + match last {
    :typed(typed) =>
      with_references(characters(typed.text), copies_at(copies, line, pieces.size - 1))
    :reference(id) => [Symbol.reference(id)]
  }
}

spec fn copies_at(copies: [Found], line: Int, piece: Int) -> [Found] {
  copies.filter(it => it.line == line and it.piece == piece)
}

spec fn with_references(text: [Symbol], copies: [Found]) -> [Symbol] {
  last = copies.last() else return text
  Span { start, end } = last.in_piece
  if not (0 <= start <= end <= text.size) { return [] }
  with_references(text[..start], copies[..copies.size - 1])
    + [Symbol.reference(last.fact_id)]
    + text[end..]
}

// The copy has been marked, or has lost the marks of its fact that were over it. No other
// coincidence has come or gone.
pub spec fn is_marked(before: [Line], after: [Line], found: Found, is_coincidence: Bool) -> Bool {
  own = Coincidence { fact_id: found.fact_id, span: found.in_piece }
  every i, line in before {
    every j, piece in line.pieces {
      if piece is :typed(typed) {
        after.get(i)?.pieces.get(j) is some(:typed(marked)) and every mark: Coincidence {
          is_over = mark.fact_id == own.fact_id
            and mark.span.start <= own.span.start
            and own.span.end <= mark.span.end
          marked.coincidences.has(mark)
            == if i == found.line
                and j == found.piece
                and (mark == own or (is_over and not is_coincidence)) {
                  is_coincidence
                } else {
                  typed.coincidences.has(mark)
                }
        }
      }
    }
  }
}
