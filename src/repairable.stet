// Which copies a fact's button may repair, with no writer to look at each.
import unicode
import ../share/body { Line, Span }
import ../share/catalog { Catalog }
import ../share/finder { Finder, Found }
import ../share/matching { Match }
import ../share/texts { is_visible }
import ../share/words

// The line that a copy is in, as a reader sees it. Its references can make it megabytes long, so
// this is worked out once for all its copies.
pub type Surroundings {
  pub readonly chars: List<Char>,
  pub readonly right_for_now: ProofOnly<List<Span>>,
  is_inside: List<Bool>,  // By place, whether it's inside some words that are right for now.
}
  claim every at, is_inside in @is_inside {
    is_inside == any span in @right_for_now { span.start < at < span.end }
  }

pub fn Surroundings.new(line: Line, right_for_now: [Span], facts: Catalog) -> Surroundings {
  claim result.chars == line.text(facts).char_list() and result.right_for_now == right_for_now

  chars = line.text(facts).char_list()
  is_inside = places_inside(right_for_now, chars.size)
  Surroundings { chars, right_for_now: proof_only(right_for_now), is_inside }
}

// Whether one of a page's copies is out of date, and can only mean its own fact. It's in `line`.
pub fn is_repairable(found: Found, copies: [Found], line: Line, around: Surroundings) -> Bool {
  claim result == is_beyond_doubt(found, copies, line, around.chars, around.right_for_now)

  found.is_outdated
    and not found.is_coincidence
    and not cuts_right_for_now(found.in_line, around)
    and not overlaps_own_mark(found, line)
    and not copies.any(it => casts_doubt(it, found))
    and not is_run_together(around.chars, found.in_line)
}

// Whether a repair would take just part of some words that are right for now, listed or not.
fn cuts_right_for_now(span: Span, around: Surroundings) -> Bool {
  around.is_inside[span.start] or around.is_inside[span.end]
}

// For each place in a line of `size` characters, whether some span has characters on both sides.
fn places_inside(spans: [Span], size: Size) -> List<Bool> {
  claim result.size == size + 1 and every at, is_inside in result {
    is_inside == any span in spans { span.start < at < span.end }
  }

  var ends = List.filled(size + 1, 0)
  for done, span in spans {
    invariant ends.size == size + 1
    invariant every earlier in spans[..done] {
      0 <= earlier.start <= size and earlier.end <= ends[earlier.start]
    }

    invariant every start, end in ends {
      end == 0 or any earlier in spans[..done] { earlier.start == start and earlier.end == end }
    }

    ends[span.start] = max(ends[span.start], span.end)
  }

  var is_inside = List<Bool>(), furthest = 0
  for at, end in ends {
    invariant is_inside.size == at and every start in 0..at { ends[start] <= furthest }
    invariant furthest == 0 or any start in 0..at { ends[start] == furthest }
    invariant every place, was_inside in is_inside {
      was_inside == any span in spans { span.start < place < span.end }
    }

    is_inside.push(at < furthest)
    furthest = max(furthest, end)
  }

  is_inside
}

// A longer copy can hide a coincidence, so this goes by the marks and not by what's listed.
fn overlaps_own_mark(found: Found, line: Line) -> Bool {
  :typed(typed) = line.pieces[found.piece] else panic("a copy is in typed text")
  typed.coincidences.any(
    mark => mark.fact_id == found.fact_id and mark.span.overlaps(found.in_piece)
  )
}

// Whether it may be part of something longer, which only a writer can judge.
fn is_run_together(chars: [Char], span: Span) -> Bool {
  claim result != is_set_apart(chars, span)

  is_joined_before(chars[..span.start]) or is_joined_after(chars[span.end..])
}

fn is_joined_before(chars: [Char]) -> Bool {
  claim result != every at, char in chars { is_parted(char, chars[at + 1..]) }

  start = 1 + (chars.find_last_where(char => char.is_space()) else -1)
  chars[start..].any(char => is_seen_letter_or_digit(char))
    or (chars.last_where(char => has_ink(char)) is some(nearest) and unicode.is_digit(nearest))
}

fn is_joined_after(chars: [Char]) -> Bool {
  claim result
    != every at, char in chars { is_closing_s(chars, at) or is_parted(char, chars[..at]) }

  end = chars.find_where(char => char.is_space()) else chars.size
  (any at in 0..end {
    is_seen_letter_or_digit(chars[at]) and not is_closing_s(chars, at)
  }) or (chars.first_where(char => has_ink(char)) is some(nearest) and unicode.is_digit(nearest))
}

fn is_closing_s(chars: [Char], at: Size) -> Bool {
  chars.get(at) is some('s' | 'S')
    and words.plain(chars[..at].last_where(char => is_visible(char)) else ' ') == '\''
    and not is_seen_letter_or_digit(chars[at + 1..].first_where(char => is_visible(char)) else ' ')
}

// This isn't `words.makes_words`. The button's rule only names letters and digits, and its line
// still has the invisible characters, some of which Unicode counts as parts of words.
fn is_seen_letter_or_digit(char: Char) -> Bool { is_visible(char) and unicode.is_word_char(char) }

fn has_ink(char: Char) -> Bool { is_visible(char) and not char.is_space() }

// Another fact's coincidence leaves no doubt, since a writer has ruled that out.
fn casts_doubt(other: Found, found: Found) -> Bool {
  other.line == found.line
    and other.in_line.overlaps(found.in_line)
    and other != found
    and (not other.is_coincidence or other.fact_id == found.fact_id)
}

// ## What the claims mean

// A reader sees `line` as `chars`.
pub spec fn is_beyond_doubt(
  found: Found,
  copies: [Found],
  line: Line,
  chars: [Char],
  right_for_now: [Span],
) -> Bool {
  Span { start, end } = found.in_line
  found.is_outdated
    and not found.is_coincidence
    and not (any it in right_for_now { it.start < start < it.end or it.start < end < it.end })
    and is_clear_of_own_marks(found, line)
    and is_set_apart(chars, found.in_line)
    and not any other in copies { is_rival(other, found) }
}

// A space parts it from every other letter or digit but a closing 's, and more than spaces part it
// from every digit.
spec fn is_set_apart(chars: [Char], span: Span) -> Bool {
  if not (0 <= span.start <= chars.size and 0 <= span.end <= chars.size) { return false }
  (before, after) = (chars[..span.start], chars[span.end..])
  (every at, char in before { is_parted(char, before[at + 1..]) })
    and every at, char in after { is_closing_s(after, at) or is_parted(char, after[..at]) }
}

spec fn is_parted(char: Char, between: [Char]) -> Bool {
  if not is_visible(char) { return true }
  (not unicode.is_word_char(char) or any it in between { it.is_space() })
    and (char.is_space()
      or not unicode.is_digit(char)
      or any it in between { is_visible(it) and not it.is_space() })
}

spec fn is_clear_of_own_marks(found: Found, line: Line) -> Bool {
  line.pieces.get(found.piece) is some(:typed(typed)) and every mark in typed.coincidences {
    mark.fact_id != found.fact_id
      or mark.span.end <= found.in_piece.start
      or found.in_piece.end <= mark.span.start
  }
}

spec fn is_rival(other: Found, found: Found) -> Bool {
  other != found
    and other.line == found.line
    and not (other.in_line.end <= found.in_line.start or found.in_line.end <= other.in_line.start)
    and not (other.is_coincidence and other.fact_id != found.fact_id)
}

// Any right-for-now words that it overlaps are all inside it, whether or not they're listed.
pub spec fn spares_words_right_for_now(found: Found, line: Line, facts: Catalog) -> Bool {
  Span { start, end } = found.in_line
  every hit: Match {
    if finder.is_right_for_now(hit, line, facts) and hit.start < end and start < hit.end {
      start <= hit.start and hit.end <= end
    }
  }
}

pub proof fn no_right_words_are_cut(found: Found, lines: [Line], searcher: Finder) {
  require searcher.search(lines) is some(findings)
    and findings.copies.has(found)
    and lines.get(found.line) is some(line)
    and findings.right_for_now.get(found.line) is some(spans)
    and is_beyond_doubt(found, findings.copies, line, line.text(searcher.facts).char_list(), spans)
  claim spares_words_right_for_now(found, lines[found.line], searcher.facts)
}
