// Looks for every value of every fact in a line of text, in one pass over its words.
import ./catalog { KnownFact }
import ./words { Word }

// `start` and `end` count characters.
pub data Match { start: Size, end: Size, fact_id: Text, is_former: Bool }

data Pattern { keys: List<Text>, fact_id: Text, is_former: Bool }

pub type Matcher { by_first_key: Map<Text, List<Pattern>> = Map() }

pub fn Matcher.new(facts: [KnownFact]) -> Matcher {
  var matcher = Matcher {}
  for fact in facts {
    // A fact may have gone back to an old value, which then counts only as its present one.
    var added = Set<List<Text>>()
    for i, value in [fact.value] + fact.former_values {
      keys = keys_of(value)
      first = keys.first() else continue
      if not added.add(keys) { continue }
      matcher.by_first_key.get_or_insert(first, [])
        .push(Pattern { keys, fact_id: fact.id, is_former: i > 0 })
    }
  }

  matcher
}

// The matches may overlap.
pub fn Matcher.find(self, chars: [Char]) -> List<Match> {
  // A value is never found as part of a longer word or number.
  claim every found in result {
    words.is_edge(chars, found.start) and words.is_edge(chars, found.end)
  }

  line = words.split(chars)
  var matches = List<Match>()
  for first, word in line {
    patterns = @by_first_key.get(word.key) else continue
    for pattern in patterns {
      last = last_word_of(pattern, line, first) else continue
      Pattern { fact_id, is_former, .. } = pattern
      matches.push(Match { start: word.start, end: line[last].end, fact_id, is_former })
    }
  }

  matches
}

// A single dash inside a value is optional, so that 555-0142 and 555 0142 find each other. It's
// dropped here, and skipped in the text.
fn keys_of(value: Str) -> List<Text> {
  all = words.split(value.char_list())
  var keys = List<Text>()
  for i, word in all {
    is_between_words = 0 < i < all.size - 1 and not is_dash(all[i - 1]) and not is_dash(all[i + 1])
    if not (is_dash(word) and is_between_words) { keys.push(word.key) }
  }

  keys
}

// Where the pattern ends, if the line has it from the word `first` on.
fn last_word_of(pattern: Pattern, line: [Word], first: Size) -> Int? {
  var next: Int = first
  for key in pattern.keys {
    if key != "-" and is_dash(try line.get(next)) { next += 1 }
    if (try line.get(next)).key != key { return none }
    next += 1
  }

  next - 1
}

fn is_dash(word: Word) -> Bool { word.key == "-" }
