// Finds the hand-typed copies of facts in a page.
import ./body { Coincidence, Line, Span }
import ./catalog { Catalog }
import ./effort { Effort, TooDense, max_page_steps }
import ./matching { Match, Matcher }
import ./words

pub data Found {
  line: Size,
  piece: Size,
  in_piece: Span,
  in_line: Span,
  text: Text,
  fact_id: Text,
  is_outdated: Bool,
  is_coincidence: Bool,
}

// What's found in one line. Some words that are right for now aren't among its copies, since an
// overlap hides them or they run into a reference.
data LineFindings { copies: List<Found> = [], right_for_now: List<Span> = [] }

// What's found in a page.
pub data Findings {
  // In reading order, and including those that were marked as coincidences.
  copies: List<Found> = [],

  // By line, for the lines that have copies.
  right_for_now: Map<Size, List<Span>> = Map(),
}

pub type Finder { pub readonly facts: Catalog, matcher: Matcher }
  claim @matcher.facts == @facts.facts.values()

pub fn Finder.new(facts: Catalog) -> Finder {
  claim identical(result.facts, facts)

  Finder { matcher: Matcher(facts.facts.values()), facts }
}

// It's none if the page is too dense to search, which the caller has to tell the writer.
pub fn Finder.search(self, lines: [Line]) -> Findings? { @attempt(lines).findings }

// What `search` gives, and how many steps it took.
pub data Attempt { findings: Findings?, steps: Size }

pub fn Finder.attempt(self, lines: [Line]) -> Attempt {
  // Each is a value of its fact, typed by hand as whole words or numbers.
  claim if result.findings is some(findings) {
    every found in findings.copies {
      found.line < lines.size and found.is_copy_in(lines[found.line], @facts)
    }
  }

  claim if result.findings is some(findings) {
    every index, line in lines { misses_none(findings.copies, index, line, @facts) }
  }

  claim if result.findings is some(findings) {
    every found in findings.copies {
      findings.right_for_now.get(found.line) is some(spans)
        and are_right_for_now(spans, lines[found.line], @facts)
    }
  }

  // However many facts and values there are, one page can't fill the server's memory with copies.
  claim if result.findings is some(findings) { findings.copies.size <= 200_000 }

  var findings = Findings {}, effort = Effort.new()
  for index, line in lines {
    in_line = @search_line(index, line, edit effort) catch TooDense(_) {
      return Attempt { findings: none, steps: max_page_steps }
    }

    LineFindings { copies, right_for_now } = take in_line
    if copies.is_empty() { continue }
    findings.copies.append(copies)
    findings.right_for_now[index] = right_for_now
  }

  Attempt { findings, steps: effort.steps }
}

// The line is searched as a reader sees it, since a reference may go on with a word that was begun
// by hand.
fn Finder.search_line(self, index: Size, line: Line, edit effort: Effort) -> LineFindings {
  claim if succeeds {
    every found in result.copies { found.line == index and found.is_copy_in(line, @facts) }
  }

  claim if succeeds { misses_none(result.copies, index, line, @facts) }
  claim if succeeds and not result.copies.is_empty() {
    are_right_for_now(result.right_for_now, line, @facts)
  }

  claim if succeeds { effort.steps >= old effort.steps + result.copies.size }

  chars = line.text(@facts).char_list()
  piece_spans = line.piece_spans(@facts)
  hits = @matcher.find(chars, edit effort)
  prove every hit: Match { hits.has(hit) == is_value(hit, line, @facts) }
  matched = Set.of(hits)
  var copies = List<Found>()
  for done, hit in hits {
    invariant every found in copies { found.line == index and found.is_copy_in(line, @facts) }
    invariant every earlier in hits[..done] {
      if is_typed(earlier, line, @facts) {
        any found in copies { found.is_at(earlier) }
      }
    }

    // Words that fit a present value count as that, whatever else they fit.
    dated = Match { ..hit, is_former: not matched.has(Match { ..hit, is_former: false }) }
    found = @copy_at(dated, index, line, chars, piece_spans, matched) else continue
    effort.spend(hit.end - hit.start)
    copies.push(found)
  }

  if copies.is_empty() { return LineFindings {} }
  LineFindings {
    copies: without_overlaps(copies),
    right_for_now: spans_right_for_now(hits, copies),
  }
}

// Where the matches of present values and spellings are. It leaves out one whose copy is a
// coincidence, or is out of date all the same.
fn spans_right_for_now(hits: [Match], copies: [Found]) -> List<Span> {
  claim every hit in hits {
    result.has(hit.span()) or hit.is_former or any found in copies {
      found.is_at(hit) and (found.is_outdated or found.is_coincidence)
    }
  }

  claim every span in result {
    any hit in hits { not hit.is_former and hit.span() == span }
  }

  ruled_out = Set.of(
    copies
      .filter(it => it.is_outdated or it.is_coincidence)
      .map(it => (it.in_line.start, it.in_line.end, copy it.fact_id))
  )
  hits
    .filter(hit => not hit.is_former and not ruled_out.has((hit.start, hit.end, hit.fact_id)))
    .map(hit => hit.span())
}

// A match is only a copy if all of it was typed.
fn Finder.copy_at(
  self,
  hit: Match,
  index: Size,
  line: Line,
  chars: [Char],
  piece_spans: [Span],
  matched: Set<Match>,
) -> Found? {
  proved require hit.start < hit.end and line.has_spans(piece_spans, @facts)
  proved require body.codes(chars) == utf8_chars(body.as_read(line.pieces, @facts))
  proved require every other: Match { matched.has(other) == is_value(other, line, @facts) }
  claim if result is some(found) {
    found.line == index
      and found.is_at(hit)
      and found.is_typed_in(line, @facts)
      and found.is_dated_by(hit, @facts)
      and found.is_settled_in(line, @facts)
  } else {
    not is_typed(hit, line, @facts)
  }

  piece = piece_spans.partition_point(span => span.end <= hit.start)
  prove every other in 0..piece { line.start_of(other + 1, @facts) <= hit.start } by {
    body.pieces_are_in_order(line, @facts, other + 1, piece)
  }

  prove every other in piece + 1..line.pieces.size { hit.start < line.start_of(other, @facts) }

  :typed(typed) = line.pieces[piece] else return none
  if hit.end > piece_spans[piece].end { return none }

  proof body.piece_is_in_place(line, piece, @facts)
  in_line = hit.span()
  in_piece = in_line.moved(-piece_spans[piece].start)
  text = in_line.text_in(chars)
  Found {
    line: index,
    piece,
    in_piece,
    in_line,
    text,
    fact_id: hit.fact_id,
    is_outdated: @is_outdated(hit, text),
    is_coincidence: typed.coincidences.any(mark => {
      mark.fact_id == hit.fact_id and settles(mark, in_piece, piece_spans[piece].start, matched)
    }),
  }
}

// A coincidence hides the fact's shorter copies inside it. So if a change of kind or spelling means
// that its own words are no longer matched, it passes to those. `offset` is where its piece starts.
fn settles(mark: Coincidence, in_piece: Span, offset: Int, matched: Set<Match>) -> Bool {
  claim result
    == (mark.span == in_piece
      or (mark.span.includes(in_piece)
        and not any hit: Match { matched.has(hit) and is_under(mark, offset, hit) }))

  if mark.span == in_piece { return true }
  if not mark.span.includes(in_piece) { return false }
  Span { start, end } = mark.span.moved(offset)
  hit = Match { start, end, fact_id: mark.fact_id, is_former: false }
  not matched.has(hit) and not matched.has(Match { ..hit, is_former: true })
}

// The matcher ignores capitals, but a password that has changed only in those has still changed.
fn Finder.is_outdated(self, hit: Match, text: Str) -> Bool {
  fact = @facts.fact(hit.fact_id)
  hit.is_former
    or (text != fact.value and fact.former_values.has(text) and fact.kind.is_matched_as_text(text))
}

// Leaves out a copy that's part of a longer one, such as the 25 in "Room 25", unless the longer is
// a coincidence. Nor are the same words listed twice for one fact.
fn without_overlaps(copies: [Found]) -> List<Found> {
  proved require every found in copies { 0 <= found.in_line.start < found.in_line.end }
  claim result.size <= copies.size and every found in result { copies.has(found) }
  claim every found in copies {
    any listed in result { listed.covers(found.in_line, found.fact_id) }
  }

  var kept = List<Found>(), furthest = Span { start: 0, end: 0 }
  var last_by_fact = Map<Text, Size>()
  sorted = copies.sorted_by(it => (it.in_line.start, -it.in_line.end))
  for done, found in sorted {
    invariant every listed in kept {
      every later in sorted[done..] { listed.in_line.start <= later.in_line.start }
    }

    invariant furthest.end == 0
      or any listed in kept { listed.in_line == furthest and not listed.is_coincidence }
    invariant every id, last in last_by_fact { last < kept.size and kept[last].fact_id == id }
    invariant every earlier in sorted[..done] {
      any listed in kept { listed.covers(earlier.in_line, earlier.fact_id) }
    }

    span = found.in_line
    if span.end <= furthest.end and span != furthest { continue }
    if last_by_fact.get(found.fact_id) is some(last) and kept[last].stands_for(span) { continue }
    last_by_fact[found.fact_id] = kept.size
    if not found.is_coincidence { furthest = span }
    kept.push(found)
  }

  kept
}

// A coincidence only says that its own words aren't the fact, so a copy that goes past them may be.
fn Found.stands_for(self, later: Span) -> Bool {
  if @is_coincidence { later.end <= @in_line.end } else { later.start < @in_line.end }
}

// ## What the claims mean by a copy

pub spec fn Found.is_copy_in(self, line: Line, facts: Catalog) -> Bool {
  opaque

  @is_typed_in(line, facts)
    and @is_settled_in(line, facts)
    and @is_whole_in(line, facts)
    and any hit: Match {
      @is_at(hit)
        and is_value(hit, line, facts)
        and hit.is_former != is_value(Match { ..hit, is_former: false }, line, facts)
        and @is_dated_by(hit, facts)
    }
}

// Its text was typed just where it says.
pub spec fn Found.is_typed_in(self, line: Line, facts: Catalog) -> Bool {
  some(:typed(typed)) = line.pieces.get(@piece) else return false
  (chars, offset) = (utf8_chars(typed.text), line.start_of(@piece, facts))
  Span { start, end } = @in_piece
  0 <= start < end <= chars.size
    and utf8_chars(@text) == chars[start..end]
    and @in_line.start == offset + start
    and @in_line.end == offset + end
}

// It's a coincidence just if it was marked as one, or is inside one whose words no longer match.
spec fn Found.is_settled_in(self, line: Line, facts: Catalog) -> Bool {
  some(:typed(typed)) = line.pieces.get(@piece) else return false
  @is_coincidence == any mark in typed.coincidences {
    mark.fact_id == @fact_id
      and (mark.span == @in_piece
        or (mark.span.includes(@in_piece) and not any hit: Match {
          is_value(hit, line, facts) and is_under(mark, line.start_of(@piece, facts), hit)
        }))
  }
}

// They include all the line's words that are right for now, and each is a present value or
// spelling.
pub spec fn are_right_for_now(spans: [Span], line: Line, facts: Catalog) -> Bool {
  (every hit: Match {
    if is_right_for_now(hit, line, facts) { spans.has(Span { start: hit.start, end: hit.end }) }
  })
    and every span in spans {
      any hit: Match {
        is_value(hit, line, facts)
          and not hit.is_former
          and span == Span { start: hit.start, end: hit.end }
      }
    }
}

pub spec fn is_right_for_now(hit: Match, line: Line, facts: Catalog) -> Bool {
  is_value(hit, line, facts) and not hit.is_former and not any found: Found {
    found.is_at(hit)
      and found.is_copy_in(line, facts)
      and (found.is_outdated or found.is_coincidence)
  }
}

spec fn is_under(mark: Coincidence, offset: Int, hit: Match) -> Bool {
  hit.fact_id == mark.fact_id
    and hit.start == offset + mark.span.start
    and hit.end == offset + mark.span.end
}

// It isn't part of a longer word, number or email address, in the line as a reader sees it.
pub spec fn Found.is_whole_in(self, line: Line, facts: Catalog) -> Bool {
  chars = line.text(facts).char_list()
  words.is_edge(chars, @in_line.start)
    and words.is_edge(chars, @in_line.end)
    and not words.is_part_of_more(chars, @in_line.start, @in_line.end)
}

// A former value is always out of date, and the present one only if it's typed as a former one
// that's matched as text.
spec fn Found.is_dated_by(self, hit: Match, facts: Catalog) -> Bool {
  fact = facts.facts.get(@fact_id) else return false
  @is_outdated
    == (hit.is_former
      or (@text != fact.value
        and fact.former_values.has(@text)
        and fact.kind.number_in(@text) is none))
}

spec fn Found.is_at(self, hit: Match) -> Bool {
  @fact_id == hit.fact_id and @in_line.start == hit.start and @in_line.end == hit.end
}

spec fn is_value(hit: Match, line: Line, facts: Catalog) -> Bool {
  opaque

  chars = line.text(facts).char_list()
  any fact in facts.facts.values() { hit.is_of(fact, chars, words.split(chars)) }
}

spec fn is_typed(hit: Match, line: Line, facts: Catalog) -> Bool {
  opaque

  any i, piece in line.pieces {
    piece is :typed(_)
      and line.start_of(i, facts) <= hit.start
      and hit.end <= line.start_of(i + 1, facts)
  }
}

// Each value that's typed in the line is listed, or else a copy that covers it is.
pub spec fn misses_none(listed: [Found], index: Int, line: Line, facts: Catalog) -> Bool {
  every hit: Match {
    if is_value(hit, line, facts) and is_typed(hit, line, facts) {
      any found in listed {
        found.line == index and found.covers(Span { start: hit.start, end: hit.end }, hit.fact_id)
      }
    }
  }
}

// A coincidence only covers its own words, for its own fact. A copy that's still to be settled also
// covers a shorter one inside it, and one of the same fact that overlaps it.
spec fn Found.covers(self, span: Span, fact_id: Text) -> Bool {
  is_inside = @in_line.start <= span.start and span.end <= @in_line.end
  if @is_coincidence { return is_inside and @fact_id == fact_id }
  (is_inside and span != @in_line)
    or (@fact_id == fact_id and @in_line.start <= span.start < @in_line.end)
}
