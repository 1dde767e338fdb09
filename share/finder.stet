// Finds the hand-typed copies of facts in a page.
import ./body { Coincidence, Line, Span }
import ./catalog { Catalog }
import ./effort { Effort, TooDense, max_page_steps }
import ./matching { Match, Matcher }
import ./words

pub data Found {
  line: Size,
  piece: Size,
  in_piece: Span,
  in_line: Span,
  text: Text,
  fact_id: Text,
  is_outdated: Bool,
  is_coincidence: Bool,

  // Right-for-now words of some fact overlap it and reach beyond it. They may not be listed.
  cuts_right_words: Bool = false,
}

pub type Finder { pub readonly facts: Catalog, matcher: Matcher }
  claim @matcher.facts == @facts.facts.values()

pub fn Finder.new(facts: Catalog) -> Finder {
  claim identical(result.facts, facts)

  Finder { matcher: Matcher(facts.facts.values()), facts }
}

// In reading order, and including those that were marked as coincidences. It's none if the page is
// too dense to search, which the caller has to tell the writer.
pub fn Finder.search(self, lines: [Line]) -> List<Found>? { @attempt(lines).copies }

// What `search` gives, and how many steps it took.
pub data Attempt { copies: List<Found>?, steps: Size }

pub fn Finder.attempt(self, lines: [Line]) -> Attempt {
  // Each is a value of its fact, typed by hand as whole words or numbers.
  claim if result.copies is some(listed) {
    every found in listed {
      found.line < lines.size and found.is_copy_in(lines[found.line], @facts)
    }
  }

  claim if result.copies is some(listed) {
    every index, line in lines { misses_none(listed, index, line, @facts) }
  }

  // So the button can tell which copies it would spoil other words by repairing.
  claim if result.copies is some(listed) {
    every found in listed { found.has_cuts_noted(lines[found.line], @facts) }
  }

  // However many facts and values there are, one page can't fill the server's memory with copies.
  claim if result.copies is some(listed) { listed.size <= 200_000 }

  var copies = List<Found>(), effort = Effort.new()
  for index, line in lines {
    in_line = @search_line(index, line, edit effort) catch TooDense(_) {
      return Attempt { copies: none, steps: max_page_steps }
    }

    copies.append(in_line)
  }

  Attempt { copies, steps: effort.steps }
}

// The line is searched as a reader sees it, since a reference may go on with a word that was begun
// by hand.
fn Finder.search_line(self, index: Size, line: Line, edit effort: Effort) -> List<Found> {
  claim if succeeds {
    every found in result { found.line == index and found.is_copy_in(line, @facts) }
  }

  claim if succeeds {
    every found in result { found.has_cuts_noted(line, @facts) }
  }

  claim if succeeds { misses_none(result, index, line, @facts) }
  claim if succeeds { effort.steps >= old effort.steps + result.size }

  chars = line.text(@facts).char_list()
  piece_spans = line.piece_spans(@facts)
  hits = @matcher.find(chars, edit effort)
  prove every hit: Match { hits.has(hit) == is_value(hit, line, @facts) }
  matched = Set.of(hits)
  var copies = List<Found>()
  for done, hit in hits {
    invariant every found in copies { found.line == index and found.is_copy_in(line, @facts) }
    invariant every earlier in hits[..done] {
      if is_typed(earlier, line, @facts) {
        any found in copies { found.is_at(earlier) }
      }
    }

    // Words that fit a present value count as that, whatever else they fit.
    dated = Match { ..hit, is_former: not matched.has(Match { ..hit, is_former: false }) }
    found = @copy_at(dated, index, line, chars, piece_spans, matched) else continue
    effort.spend(hit.end - hit.start)
    copies.push(found)
  }

  if copies.is_empty() { return copies }
  right = right_for_now(hits, copies)
  prove every hit: Match {
    if is_right_for_now(hit, line, @facts) { right.has(hit) }
  }

  spec unmarked = copies
  note_cuts(edit copies, right, chars.size)
  prove every i, found in copies { found.is_copy_in(line, @facts) } by {
    unfold found.is_copy_in(line, @facts) 1
    unfold unmarked[i].is_copy_in(line, @facts) 1
  }

  prove every found in copies { found.has_cuts_noted(line, @facts) }

  prove every hit in hits {
    if is_typed(hit, line, @facts) {
      any found in copies { found.is_at(hit) }
    }
  }

  without_overlaps(copies)
}

// `right` has the right-for-now words of a line that has `size` characters.
fn note_cuts(edit copies: List<Found>, right: [Match], size: Size) {
  claim copies.size == (old copies).size and every i, was in old copies {
    copies[i] == Found { ..was, cuts_right_words: copies[i].cuts_right_words }
  }

  claim every found in copies {
    found.cuts_right_words == any hit in right {
      hit.start < found.in_line.start < hit.end or hit.start < found.in_line.end < hit.end
    }
  }

  is_inside = places_inside(right, size)
  for edit found in copies {
    found.cuts_right_words = is_inside[found.in_line.start] or is_inside[found.in_line.end]
  }
}

// The matches of present values and spellings, even those that a reference is part of. It leaves
// out one whose copy is a coincidence, or is out of date all the same.
fn right_for_now(hits: [Match], copies: [Found]) -> List<Match> {
  claim every hit in hits {
    result.has(hit) or hit.is_former or any found in copies {
      found.is_at(hit) and (found.is_outdated or found.is_coincidence)
    }
  }

  ruled_out = Set.of(
    copies
      .filter(it => it.is_outdated or it.is_coincidence)
      .map(it => (it.in_line.start, it.in_line.end, copy it.fact_id))
  )
  hits.filter(hit => not hit.is_former and not ruled_out.has((hit.start, hit.end, hit.fact_id)))
}

// For each place in a line of `size` characters, whether some match has characters on both sides.
fn places_inside(hits: [Match], size: Size) -> List<Bool> {
  claim result.size == size + 1 and every at, is_inside in result {
    is_inside == any hit in hits { hit.start < at < hit.end }
  }

  var ends = List.filled(size + 1, 0)
  for done, hit in hits {
    invariant ends.size == size + 1
    invariant every earlier in hits[..done] {
      earlier.start <= size and earlier.end <= ends[earlier.start]
    }

    invariant every start, end in ends {
      end == 0 or any earlier in hits[..done] { earlier.start == start and earlier.end == end }
    }

    ends[hit.start] = max(ends[hit.start], hit.end)
  }

  var is_inside = List<Bool>(), furthest = 0
  for at, end in ends {
    invariant is_inside.size == at and every start in 0..at { ends[start] <= furthest }
    invariant furthest == 0 or any start in 0..at { ends[start] == furthest }
    invariant every place, was_inside in is_inside {
      was_inside == any hit in hits { hit.start < place < hit.end }
    }

    is_inside.push(at < furthest)
    furthest = max(furthest, end)
  }

  is_inside
}

// A match is only a copy if all of it was typed.
fn Finder.copy_at(
  self,
  hit: Match,
  index: Size,
  line: Line,
  chars: [Char],
  piece_spans: [Span],
  matched: Set<Match>,
) -> Found? {
  proved require hit.start < hit.end and line.has_spans(piece_spans, @facts)
  proved require body.codes(chars) == utf8_chars(body.as_read(line.pieces, @facts))
  proved require every other: Match { matched.has(other) == is_value(other, line, @facts) }
  claim if result is some(found) {
    found.line == index
      and found.is_at(hit)
      and found.is_typed_in(line, @facts)
      and found.is_dated_by(hit, @facts)
      and found.is_settled_in(line, @facts)
  } else {
    not is_typed(hit, line, @facts)
  }

  piece = piece_spans.partition_point(span => span.end <= hit.start)
  prove every other in 0..piece { line.start_of(other + 1, @facts) <= hit.start } by {
    body.pieces_are_in_order(line, @facts, other + 1, piece)
  }

  prove every other in piece + 1..line.pieces.size { hit.start < line.start_of(other, @facts) }

  :typed(typed) = line.pieces[piece] else return none
  if hit.end > piece_spans[piece].end { return none }

  proof body.piece_is_in_place(line, piece, @facts)
  in_line = Span { start: hit.start, end: hit.end }
  in_piece = in_line.moved(-piece_spans[piece].start)
  text = in_line.text_in(chars)
  Found {
    line: index,
    piece,
    in_piece,
    in_line,
    text,
    fact_id: hit.fact_id,
    is_outdated: @is_outdated(hit, text),
    is_coincidence: typed.coincidences.any(mark => {
      mark.fact_id == hit.fact_id and settles(mark, in_piece, piece_spans[piece].start, matched)
    }),
  }
}

// A coincidence hides the fact's shorter copies inside it. So if a change of kind or spelling means
// that its own words are no longer matched, it passes to those. `offset` is where its piece starts.
fn settles(mark: Coincidence, in_piece: Span, offset: Int, matched: Set<Match>) -> Bool {
  claim result
    == (mark.span == in_piece
      or (mark.span.includes(in_piece)
        and not any hit: Match { matched.has(hit) and is_under(mark, offset, hit) }))

  if mark.span == in_piece { return true }
  if not mark.span.includes(in_piece) { return false }
  Span { start, end } = mark.span.moved(offset)
  hit = Match { start, end, fact_id: mark.fact_id, is_former: false }
  not matched.has(hit) and not matched.has(Match { ..hit, is_former: true })
}

// The matcher ignores capitals, but a password that has changed only in those has still changed.
fn Finder.is_outdated(self, hit: Match, text: Str) -> Bool {
  fact = @facts.fact(hit.fact_id)
  hit.is_former
    or (text != fact.value and fact.former_values.has(text) and fact.kind.is_matched_as_text(text))
}

// Leaves out a copy that's part of a longer one, such as the 25 in "Room 25", unless the longer is
// a coincidence. Nor are the same words listed twice for one fact.
fn without_overlaps(copies: [Found]) -> List<Found> {
  proved require every found in copies { 0 <= found.in_line.start < found.in_line.end }
  claim result.size <= copies.size and every found in result { copies.has(found) }
  claim every found in copies {
    any listed in result { listed.covers(found.in_line, found.fact_id) }
  }

  var kept = List<Found>(), furthest = Span { start: 0, end: 0 }
  var last_by_fact = Map<Text, Size>()
  sorted = copies.sorted_by(it => (it.in_line.start, -it.in_line.end))
  for done, found in sorted {
    invariant every listed in kept {
      every later in sorted[done..] { listed.in_line.start <= later.in_line.start }
    }

    invariant furthest.end == 0
      or any listed in kept { listed.in_line == furthest and not listed.is_coincidence }
    invariant every id, last in last_by_fact { last < kept.size and kept[last].fact_id == id }
    invariant every earlier in sorted[..done] {
      any listed in kept { listed.covers(earlier.in_line, earlier.fact_id) }
    }

    span = found.in_line
    if span.end <= furthest.end and span != furthest { continue }
    if last_by_fact.get(found.fact_id) is some(last) and kept[last].stands_for(span) { continue }
    last_by_fact[found.fact_id] = kept.size
    if not found.is_coincidence { furthest = span }
    kept.push(found)
  }

  kept
}

// A coincidence only says that its own words aren't the fact, so a copy that goes past them may be.
fn Found.stands_for(self, later: Span) -> Bool {
  if @is_coincidence { later.end <= @in_line.end } else { later.start < @in_line.end }
}

// ## What the claims mean by a copy

pub spec fn Found.is_copy_in(self, line: Line, facts: Catalog) -> Bool {
  opaque

  @is_typed_in(line, facts)
    and @is_settled_in(line, facts)
    and @is_whole_in(line, facts)
    and any hit: Match {
      @is_at(hit)
        and is_value(hit, line, facts)
        and hit.is_former != is_value(Match { ..hit, is_former: false }, line, facts)
        and @is_dated_by(hit, facts)
    }
}

// Its text was typed just where it says.
pub spec fn Found.is_typed_in(self, line: Line, facts: Catalog) -> Bool {
  some(:typed(typed)) = line.pieces.get(@piece) else return false
  (chars, offset) = (utf8_chars(typed.text), line.start_of(@piece, facts))
  Span { start, end } = @in_piece
  0 <= start < end <= chars.size
    and utf8_chars(@text) == chars[start..end]
    and @in_line.start == offset + start
    and @in_line.end == offset + end
}

// It's a coincidence just if it was marked as one, or is inside one whose words no longer match.
spec fn Found.is_settled_in(self, line: Line, facts: Catalog) -> Bool {
  some(:typed(typed)) = line.pieces.get(@piece) else return false
  @is_coincidence == any mark in typed.coincidences {
    mark.fact_id == @fact_id
      and (mark.span == @in_piece
        or (mark.span.includes(@in_piece) and not any hit: Match {
          is_value(hit, line, facts) and is_under(mark, line.start_of(@piece, facts), hit)
        }))
  }
}

// It's only said to cut right words if one of its ends is inside a present value or spelling.
spec fn Found.has_cuts_noted(self, line: Line, facts: Catalog) -> Bool {
  if not @cuts_right_words { return @spares_right_words(line, facts) }
  any hit: Match {
    is_value(hit, line, facts)
      and not hit.is_former
      and (hit.start < @in_line.start < hit.end or hit.start < @in_line.end < hit.end)
  }
}

// Any right-for-now words that it overlaps are all inside it, whether or not they're listed.
pub spec fn Found.spares_right_words(self, line: Line, facts: Catalog) -> Bool {
  every hit: Match {
    if is_right_for_now(hit, line, facts)
        and hit.start < @in_line.end
        and @in_line.start < hit.end {
      @in_line.start <= hit.start and hit.end <= @in_line.end
    }
  }
}

spec fn is_right_for_now(hit: Match, line: Line, facts: Catalog) -> Bool {
  is_value(hit, line, facts) and not hit.is_former and not any found: Found {
    found.is_at(hit)
      and found.is_copy_in(line, facts)
      and (found.is_outdated or found.is_coincidence)
  }
}

spec fn is_under(mark: Coincidence, offset: Int, hit: Match) -> Bool {
  hit.fact_id == mark.fact_id
    and hit.start == offset + mark.span.start
    and hit.end == offset + mark.span.end
}

// It isn't part of a longer word, number or email address, in the line as a reader sees it.
pub spec fn Found.is_whole_in(self, line: Line, facts: Catalog) -> Bool {
  chars = line.text(facts).char_list()
  words.is_edge(chars, @in_line.start)
    and words.is_edge(chars, @in_line.end)
    and not words.is_part_of_more(chars, @in_line.start, @in_line.end)
}

// A former value is always out of date, and the present one only if it's typed as a former one
// that's matched as text.
spec fn Found.is_dated_by(self, hit: Match, facts: Catalog) -> Bool {
  fact = facts.facts.get(@fact_id) else return false
  @is_outdated
    == (hit.is_former
      or (@text != fact.value
        and fact.former_values.has(@text)
        and fact.kind.number_in(@text) is none))
}

spec fn Found.is_at(self, hit: Match) -> Bool {
  @fact_id == hit.fact_id and @in_line.start == hit.start and @in_line.end == hit.end
}

spec fn is_value(hit: Match, line: Line, facts: Catalog) -> Bool {
  opaque

  chars = line.text(facts).char_list()
  any fact in facts.facts.values() { hit.is_of(fact, chars, words.split(chars)) }
}

spec fn is_typed(hit: Match, line: Line, facts: Catalog) -> Bool {
  opaque

  any i, piece in line.pieces {
    piece is :typed(_)
      and line.start_of(i, facts) <= hit.start
      and hit.end <= line.start_of(i + 1, facts)
  }
}

// Each value that's typed in the line is listed, or else a copy that covers it is.
pub spec fn misses_none(listed: [Found], index: Int, line: Line, facts: Catalog) -> Bool {
  every hit: Match {
    if is_value(hit, line, facts) and is_typed(hit, line, facts) {
      any found in listed {
        found.line == index and found.covers(Span { start: hit.start, end: hit.end }, hit.fact_id)
      }
    }
  }
}

// A coincidence only covers its own words, for its own fact. A copy that's still to be settled also
// covers a shorter one inside it, and one of the same fact that overlaps it.
spec fn Found.covers(self, span: Span, fact_id: Text) -> Bool {
  is_inside = @in_line.start <= span.start and span.end <= @in_line.end
  if @is_coincidence { return is_inside and @fact_id == fact_id }
  (is_inside and span != @in_line)
    or (@fact_id == fact_id and @in_line.start <= span.start < @in_line.end)
}
