// Looks for every value of every fact in a line of text. Those that are matched as text take one
// pass over its words, and the rest are left to number_matching.stet.
import ./body { Span }
import ./catalog { KnownFact }
import ./effort { Effort, TooDense, max_page_steps }
import ./number_matching { NumberMatcher }
import ./prefixes { Node, Prefixes }
import ./words { Word }

// `start` and `end` count characters.
pub data Match { start: Size, end: Size, fact_id: Text, is_former: Bool }

pub fn Match.span(self) -> Span { Span { start: @start, end: @end } }

data Pattern { keys: List<Text>, fact_id: Text, is_former: Bool }

// The words up to `last` spell the path to `node`.
data Beginning { node: Node, last: Int }

pub type Matcher {
  tree: Prefixes,
  by_node: Map<Node, List<Pattern>>,
  numbers: NumberMatcher,
  pub readonly facts: ProofOnly<List<KnownFact>>,
}
  claim every pattern: Pattern {
    is_filed(@by_node, pattern) == any fact in @facts { pattern.is_of(fact) }
  }
  claim @numbers.facts == @facts
  claim every node, patterns in @by_node {
    node < @tree.paths.size and every pattern in patterns { pattern.keys == @tree.paths[node] }
  }

pub fn Matcher.new(facts: [KnownFact]) -> Matcher {
  claim result.facts == facts

  var tree = Prefixes.new(), by_node = Map<Node, List<Pattern>>()
  patterns = facts.flat_map(patterns_of)
  prove every pattern: Pattern {
    patterns.has(pattern) == any fact in facts { pattern.is_of(fact) }
  }

  for done, pattern in patterns {
    invariant every other: Pattern { is_filed(by_node, other) == patterns[..done].has(other) }
    invariant every node, filed in by_node {
      node < tree.paths.size and every other in filed { other.keys == tree.paths[node] }
    }

    by_node.get_or_insert(tree.add(pattern.keys), []).push(pattern)
  }

  Matcher { tree, by_node, numbers: NumberMatcher(facts), facts: proof_only(facts) }
}

// Words that fit both a present and a former way of writing a fact count only as the present one.
fn patterns_of(fact: KnownFact) -> List<Pattern> {
  claim every pattern: Pattern { result.has(pattern) == pattern.is_of(fact) }

  (present, former) = (keys_of_texts(fact.present(), fact), keys_of_texts(fact.former(), fact))
  all = present + former
  var patterns = Set<Pattern>()
  for done, keys in all {
    invariant every pattern: Pattern {
      patterns.has(pattern)
        == (pattern.fact_id == fact.id
          and not pattern.keys.is_empty()
          and pattern.is_former != present.has(pattern.keys)
          and all[..done].has(pattern.keys))
    }

    if keys.is_empty() { continue }
    _ = patterns.add(Pattern { is_former: not present.has(keys), keys, fact_id: fact.id })
  }

  patterns.into_list()
}

fn keys_of_texts(values: [Text], fact: KnownFact) -> List<List<Text>> {
  claim every keys: List<Text> { result.has(keys) == are_keys_of_any(keys, values, fact) }

  values.filter(value => fact.kind.is_matched_as_text(value)).map(value => keys_of(value))
}

// The matches may overlap, and the same words may match both a present and a former value.
pub fn Matcher.find(self, chars: [Char], edit effort: Effort) -> List<Match> {
  // A value is never found as part of a longer word, number or email address.
  claim if succeeds {
    every found in result {
      words.is_edge(chars, found.start)
        and words.is_edge(chars, found.end)
        and not words.is_part_of_more(chars, found.start, found.end)
    }
  }

  claim if succeeds {
    every found in result { found.start < found.end <= chars.size }
  }

  // It finds every value of every fact, and nothing else.
  claim if succeeds {
    every found: Match {
      result.has(found) == any fact in @facts { found.is_of(fact, chars, words.split(chars)) }
    }
  }

  claim if succeeds { effort.steps >= old effort.steps }

  // References can make a line so long that its words wouldn't fit in memory.
  if chars.size > max_page_steps and words.count(chars) > max_page_steps { fail TooDense {} }

  line = words.split(chars)
  effort.spend(line.size)
  prove every last, _ in line {
    every first in 0..=last {
      if words.is_part_of_more(chars, line[first].start, line[last].end) {
        words.is_fragment(line, first, last)
      }
    }
  } by {
    words.parts_are_fragments(chars, first, last)
  }

  var matches = List<Match>()
  for first in 0..line.size {
    invariant every found: Match {
      matches.has(found) == any earlier in 0..first { @gives(found, line, earlier) }
    }

    @add_matches(edit matches, line, first, edit effort)
  }

  prove every found: Match {
    matches.has(found)
      == any pattern: Pattern { is_filed(@by_node, pattern) and found.is_in(line, pattern) }
  }

  // So far, it has just the matches of the values that are matched as text.
  prove every found: Match {
    matches.has(found) == any fact in @facts { found.is_text_of(fact, line) }
  }

  matches.append(@numbers.find(chars, line, edit effort))
  matches
}

fn Matcher.add_matches(
  self,
  edit matches: List<Match>,
  line: [Word],
  first: Size,
  edit effort: Effort,
) {
  require first < line.size
  claim if succeeds {
    every found: Match {
      matches.has(found) == ((old matches).has(found) or @gives(found, line, first))
    }
  }

  claim if succeeds { effort.steps >= old effort.steps }

  var beginnings = List<Beginning>()
  follow(@tree, prefixes.root, line, first, edit beginnings, edit effort)

  // The walk has reached a value's node just where the line spells that value.
  prove every node, patterns in @by_node {
    every pattern in patterns {
      every last in first..line.size {
        beginnings.has(Beginning { node, last })
          == (pattern.keys.first() == line[first].key and spells(line, first, last, pattern.keys))
      }
    }
  }

  for done, beginning in beginnings {
    invariant every found: Match {
      matches.has(found)
        == ((old matches).has(found)
          or any it in beginnings[..done] { @gives_at(found, line, first, it) })
    }

    Beginning { node, last } = beginning
    patterns = @by_node.get(node) else continue
    if words.is_fragment(line, first, last) { continue }
    effort.spend(patterns.size)
    for pattern in patterns {
      Pattern { fact_id, is_former, .. } = pattern
      matches.push(Match { start: line[first].start, end: line[last].end, fact_id, is_former })
    }
  }
}

// Goes down from `parent` by the word `at`, and on for as long as the line spells part of a value.
fn follow(
  tree: Prefixes,
  parent: Node,
  line: [Word],
  at: Int,
  edit beginnings: List<Beginning>,
  edit effort: Effort,
) {
  proved require parent < tree.paths.size
  decreases line.size - at
  claim if succeeds {
    every found: Beginning {
      beginnings.has(found)
        == ((old beginnings).has(found) or found.is_below(tree, parent, line, at))
    }
  }

  claim if succeeds { effort.steps >= old effort.steps }

  word = line.get(at) else return
  node = tree.child(parent, word.key) else return
  effort.spend(1)
  beginnings.push(Beginning { node, last: at })

  // allow(deep-input): It goes no deeper than a value has words, which is at most 200.
  follow(tree, node, line, at + 1, edit beginnings, edit effort)
  if at + 2 < line.size and is_dash(line[at + 1]) and not is_dash(line[at + 2]) {
    follow(tree, node, line, at + 2, edit beginnings, edit effort)
  }
}

// A single dash inside a value is optional, so that 555-0142 and 555 0142 find each other. It's
// dropped here, and skipped in the text.
pub fn keys_of(value: Str) -> List<Text> {
  // Nothing else is dropped.
  spec whole = words.split(value.char_list()).map(word => word.key)
  claim result.filter(key => key != "-") == whole.filter(key => key != "-")
  claim result.first() == whole.first()

  all = words.split(value.char_list())
  var keys = List<Text>()
  for i, word in all {
    invariant keys.filter(key => key != "-") == whole[..i].filter(key => key != "-")
    invariant keys.first() == whole[..i].first()

    is_between_words = 0 < i < all.size - 1 and not is_dash(all[i - 1]) and not is_dash(all[i + 1])
    if not (is_dash(word) and is_between_words) { keys.push(word.key) }
  }

  keys
}

fn is_dash(word: Word) -> Bool { word.key == "-" }

// ## What the claims mean by a match

// `line` has the words of `chars`.
pub spec fn Match.is_of(self, fact: KnownFact, chars: [Char], line: [Word]) -> Bool {
  @is_text_of(fact, line) or number_matching.is_copy(self, fact, chars, line)
}

// A phone number or a price is never matched to different digits, a different amount or another
// sign. Only a value that doesn't fit its fact's kind is matched as text.
pub proof fn numbers_are_never_mistaken(found: Match, fact: KnownFact, chars: [Char]) {
  require found.is_of(fact, chars, words.split(chars))
  claim found.is_text_of(fact, words.split(chars))
    or number_matching.says_the_same(found, fact, chars)

  if not found.is_text_of(fact, words.split(chars)) {
    number_matching.copies_say_the_same(found, fact, chars, words.split(chars))
  }
}

// Whether it's a run of the line's whole words that spells one of the fact's values or spellings,
// of those that are matched as text.
spec fn Match.is_text_of(self, fact: KnownFact, line: [Word]) -> Bool {
  any pattern: Pattern { pattern.is_of(fact) and @is_in(line, pattern) }
}

spec fn Pattern.is_of(self, fact: KnownFact) -> Bool {
  opaque

  @fact_id == fact.id
    and not @keys.is_empty()
    and @is_former != are_keys_of_any(@keys, fact.present(), fact)
    and (not @is_former or are_keys_of_any(@keys, fact.former(), fact))
}

spec fn are_keys_of_any(keys: [Text], values: [Text], fact: KnownFact) -> Bool {
  any value in values {
    fact.kind.number_in(value) is none and keys == keys_of(value)
  }
}

spec fn Match.is_in(self, line: [Word], pattern: Pattern) -> Bool {
  opaque

  any first in 0..line.size { @is_at(line, first, pattern) }
}

spec fn Match.is_at(self, line: [Word], first: Size, pattern: Pattern) -> Bool {
  require first < line.size

  @fact_id == pattern.fact_id
    and @is_former == pattern.is_former
    and @start == line[first].start
    and pattern.keys.first() == line[first].key
    and any last in first..line.size {
      @end == line[last].end
        and spells(line, first, last, pattern.keys)
        and not words.is_fragment(line, first, last)
    }
}

// Whether the words from `at` to `last` have just these keys, with at most a dash before each.
spec fn spells(line: [Word], at: Int, last: Int, keys: [Text]) -> Bool {
  claim if result { at + keys.size - 1 <= last }

  key = keys.first() else return at == last + 1
  if line.get(at)?.key == key { return spells(line, at + 1, last, keys[1..]) }
  line.get(at)?.key == "-"
    and line.get(at + 1)?.key == key
    and spells(line, at + 2, last, keys[1..])
}

// Its path is that of `parent`, then the word `at`, and then what the words after that spell.
spec fn Beginning.is_below(self, tree: Prefixes, parent: Node, line: [Word], at: Int) -> Bool {
  require parent < tree.paths.size

  path = tree.paths.get(@node) else return false
  depth = tree.paths[parent].size
  depth < path.size
    and path[..depth] == tree.paths[parent]
    and line.get(at)?.key == path[depth]
    and at <= @last < line.size
    and spells(line, at + 1, @last, path[depth + 1..])
}

spec fn is_filed(by_node: Map<Node, List<Pattern>>, pattern: Pattern) -> Bool {
  any _, filed in by_node { filed.has(pattern) }
}

spec fn Matcher.gives(self, found: Match, line: [Word], first: Size) -> Bool {
  require first < line.size

  any _, patterns in @by_node {
    any pattern in patterns { found.is_at(line, first, pattern) }
  }
}

spec fn Matcher.gives_at(
  self,
  found: Match,
  line: [Word],
  first: Size,
  beginning: Beginning,
) -> Bool {
  first <= beginning.last < line.size
    and not words.is_fragment(line, first, beginning.last)
    and (found.start, found.end) == (line[first].start, line[beginning.last].end)
    and @by_node.get(beginning.node) is some(patterns)
    and any pattern in patterns {
      pattern.fact_id == found.fact_id and pattern.is_former == found.is_former
    }
}
