// Finds the hand-typed copies of facts in a page.
import ./body { Line, Span }
import ./catalog { Catalog }
import ./matching { Match, Matcher }

pub data Found {
  line: Size,
  piece: Size,
  in_piece: Span,
  in_line: Span,
  text: Text,
  fact_id: Text,
  is_outdated: Bool,
  is_coincidence: Bool,
}

pub type Finder { pub readonly facts: Catalog, matcher: Matcher }

pub fn Finder.new(facts: Catalog) -> Finder {
  Finder { matcher: Matcher(facts.facts.values()), facts }
}

// In reading order, and including those that were marked as coincidences.
pub fn Finder.search(self, lines: [Line]) -> List<Found> {
  var copies = List<Found>()
  for index, line in lines { copies.append(without_overlaps(@search_line(index, line))) }
  copies
}

// The line is searched as a reader sees it, since a reference may go on with a word that was begun
// by hand. A match is only a copy if all of it was typed.
fn Finder.search_line(self, index: Size, line: Line) -> List<Found> {
  chars = line.text(@facts).char_list()
  piece_spans = line.piece_spans(@facts)
  @matcher.find(chars).filter_map(hit => {
    piece = piece_spans.partition_point(span => span.end <= hit.start)
    :typed(typed) = line.pieces[piece] else return none
    if hit.end > piece_spans[piece].end { return none }

    in_line = Span { start: hit.start, end: hit.end }
    in_piece = in_line.moved(-piece_spans[piece].start)
    text = in_line.text_in(chars)
    Found {
      line: index,
      piece,
      in_piece,
      in_line,
      text,
      fact_id: hit.fact_id,
      is_outdated: @is_outdated(hit, text),
      is_coincidence: typed.coincidences.any(
        it => it.span == in_piece and it.fact_id == hit.fact_id
      ),
    }
  })
}

// The matcher ignores capitals, but a password that has changed only in those has still changed.
fn Finder.is_outdated(self, hit: Match, text: Str) -> Bool {
  fact = @facts.fact(hit.fact_id)
  hit.is_former or (text != fact.value and fact.former_values.has(text))
}

// Leaves out a copy that's part of a longer one, such as the 25 in "Room 25", unless the longer is
// a coincidence. Nor are the same words listed twice for one fact.
fn without_overlaps(take copies: List<Found>) -> List<Found> {
  var kept = List<Found>(), furthest = Span { start: 0, end: 0 }
  var last_by_fact = Map<Text, Size>()
  for found in copies.sorted_by(it => (it.in_line.start, -it.in_line.end)) {
    span = found.in_line
    if span.end <= furthest.end and span != furthest { continue }
    if last_by_fact.get(found.fact_id) is some(last) and kept[last].stands_for(span) { continue }
    last_by_fact[found.fact_id] = kept.size
    if not found.is_coincidence { furthest = span }
    kept.push(found)
  }

  kept
}

// A coincidence only says that its own words aren't the fact, so a copy that goes past them may be.
fn Found.stands_for(self, later: Span) -> Bool {
  if @is_coincidence { later.end <= @in_line.end } else { later.start < @in_line.end }
}
