// Which copies a fact's button may repair, with no writer to look at each.
import unicode
import ../share/body { Line, Span }
import ../share/finder { Found }
import ../share/texts { is_visible }
import ../share/words

// Whether one of a page's copies is out of date, and can only mean its own fact. It's in `line`,
// which a reader sees as `chars`.
pub fn is_repairable(found: Found, copies: [Found], line: Line, chars: [Char]) -> Bool {
  claim result
    == (found.is_outdated
      and not found.is_coincidence
      and not found.cuts_right_words
      and is_clear_of_own_marks(found, line)
      and is_set_apart(chars, found.in_line)
      and not any other in copies { is_rival(other, found) })

  // No repair takes any of the words of a copy that's right for now, or of its fact's coincidence.
  claim if result {
    every other in copies {
      is_kept = if other.is_coincidence {
        other.fact_id == found.fact_id
      } else {
        not other.is_outdated
      }

      if is_kept { other != found and not share_a_character(found, other) }
    }
  }

  found.is_outdated
    and not found.is_coincidence
    and not found.cuts_right_words
    and not overlaps_own_mark(found, line)
    and not copies.any(it => casts_doubt(it, found))
    and not is_run_together(chars, found.in_line)
}

// A longer copy can hide a coincidence, so this goes by the marks and not by what's listed.
fn overlaps_own_mark(found: Found, line: Line) -> Bool {
  :typed(typed) = line.pieces[found.piece] else panic("a copy is in typed text")
  typed.coincidences.any(
    mark => mark.fact_id == found.fact_id and mark.span.overlaps(found.in_piece)
  )
}

// Whether it may be part of something longer, which only a writer can judge.
fn is_run_together(chars: [Char], span: Span) -> Bool {
  claim result != is_set_apart(chars, span)

  is_joined_before(chars[..span.start]) or is_joined_after(chars[span.end..])
}

fn is_joined_before(chars: [Char]) -> Bool {
  claim result != every at, char in chars { is_parted(char, chars[at + 1..]) }

  start = 1 + (chars.find_last_where(char => char.is_space()) else -1)
  chars[start..].any(char => is_seen_letter_or_digit(char))
    or (chars.last_where(char => has_ink(char)) is some(nearest) and unicode.is_digit(nearest))
}

fn is_joined_after(chars: [Char]) -> Bool {
  claim result
    != every at, char in chars { is_closing_s(chars, at) or is_parted(char, chars[..at]) }

  end = chars.find_where(char => char.is_space()) else chars.size
  (any at in 0..end {
    is_seen_letter_or_digit(chars[at]) and not is_closing_s(chars, at)
  }) or (chars.first_where(char => has_ink(char)) is some(nearest) and unicode.is_digit(nearest))
}

fn is_closing_s(chars: [Char], at: Size) -> Bool {
  chars.get(at) is some('s' | 'S')
    and words.plain(chars[..at].last_where(char => is_visible(char)) else ' ') == '\''
    and not is_seen_letter_or_digit(chars[at + 1..].first_where(char => is_visible(char)) else ' ')
}

// This isn't `words.makes_words`. The button's rule only names letters and digits, and its line
// still has the invisible characters, some of which Unicode counts as parts of words.
fn is_seen_letter_or_digit(char: Char) -> Bool { is_visible(char) and unicode.is_word_char(char) }

fn has_ink(char: Char) -> Bool { is_visible(char) and not char.is_space() }

// Another fact's coincidence leaves no doubt, since a writer has ruled that out.
fn casts_doubt(other: Found, found: Found) -> Bool {
  other.line == found.line
    and other.in_line.overlaps(found.in_line)
    and other != found
    and (not other.is_coincidence or other.fact_id == found.fact_id)
}

// ## What the claims mean

// A space parts it from every other letter or digit but a closing 's, and more than spaces part it
// from every digit.
spec fn is_set_apart(chars: [Char], span: Span) -> Bool {
  if not (0 <= span.start <= chars.size and 0 <= span.end <= chars.size) { return false }
  (before, after) = (chars[..span.start], chars[span.end..])
  (every at, char in before { is_parted(char, before[at + 1..]) })
    and every at, char in after { is_closing_s(after, at) or is_parted(char, after[..at]) }
}

spec fn is_parted(char: Char, between: [Char]) -> Bool {
  if not is_visible(char) { return true }
  (not unicode.is_word_char(char) or any it in between { it.is_space() })
    and (char.is_space()
      or not unicode.is_digit(char)
      or any it in between { is_visible(it) and not it.is_space() })
}

spec fn is_clear_of_own_marks(found: Found, line: Line) -> Bool {
  line.pieces.get(found.piece) is some(:typed(typed)) and every mark in typed.coincidences {
    mark.fact_id != found.fact_id
      or mark.span.end <= found.in_piece.start
      or found.in_piece.end <= mark.span.start
  }
}

spec fn is_rival(other: Found, found: Found) -> Bool {
  other != found
    and other.line == found.line
    and not (other.in_line.end <= found.in_line.start or found.in_line.end <= other.in_line.start)
    and not (other.is_coincidence and other.fact_id != found.fact_id)
}

spec fn share_a_character(a: Found, b: Found) -> Bool {
  a.line == b.line
    and any at in a.in_line.start..a.in_line.end { b.in_line.start <= at < b.in_line.end }
}
