// Looks for the facts' phone numbers and prices in a line of text, however they're written there.
import ./body { Span }
import ./catalog { KnownFact }
import ./effort { Effort }
import ./matching { Match }
import ./numbers { Number }
import ./prefixes { Prefixes }
import ./words { Word }

// A loose form also has its words' keys, since it's only a copy of a value that has the same.
data Form { number: Number, loose_keys: List<Text>? }

data Pattern { form: Form, fact_id: Text, is_former: Bool }

// `outlines` only says when to stop reading on from a word.
pub type NumberMatcher {
  outlines: Prefixes,
  by_form: Map<Form, List<Pattern>>,
  pub readonly facts: ProofOnly<List<KnownFact>>,
}
  claim every pattern: Pattern {
    is_filed(@by_form, pattern) == any fact in @facts { pattern.is_of(fact) }
  }
  claim every form, patterns in @by_form {
    every pattern in patterns { pattern.form == form }
  }
  claim every form, _ in @by_form { has_outlines(@outlines, form.number) }

pub fn NumberMatcher.new(facts: [KnownFact]) -> NumberMatcher {
  claim result.facts == facts

  var outlines = Prefixes.new(), by_form = Map<Form, List<Pattern>>()
  patterns = facts.flat_map(patterns_of)
  prove every pattern: Pattern {
    patterns.has(pattern) == any fact in facts { pattern.is_of(fact) }
  }

  for done, pattern in patterns {
    invariant every other: Pattern { is_filed(by_form, other) == patterns[..done].has(other) }
    invariant every form, filed in by_form {
      every other in filed { other.form == form }
    }

    invariant every form, _ in by_form { has_outlines(outlines, form.number) }

    add_outlines(edit outlines, pattern.form.number)
    by_form.get_or_insert(pattern.form, []).push(pattern)
  }

  NumberMatcher { outlines, by_form, facts: proof_only(facts) }
}

fn add_outlines(edit outlines: Prefixes, number: Number) {
  claim has_outlines(outlines, number)
  claim every path in old outlines.paths { outlines.paths.has(path) }

  all = number.outlines()
  for done, outline in all {
    invariant every added in all[..done] { outlines.paths.has(path_of(added)) }

    _ = outlines.add(outline_keys(outline))
  }
}

fn outline_keys(outline: [Char]) -> List<Text> {
  claim result == path_of(outline)

  outline.map(char => char_key(char))
}

fn outline_keys_between(chars: [Char], start: Size, end: Size) -> List<Text> {
  require start <= end <= chars.size
  claim result == path_between(chars, start, end)

  outline = numbers.outline(chars[start..end])
  proof same_path(outline, numbers.outline_of(chars[start..end]))
  outline_keys(outline)
}

// The claims can't build a text themselves, so they call this.
fn char_key(char: Char) -> Text {
  claim never panics

  "{char}"
}

fn patterns_of(fact: KnownFact) -> List<Pattern> {
  claim every pattern: Pattern { result.has(pattern) == pattern.is_of(fact) }

  present = forms_of(fact.kind, fact.present())
    .map(form => Pattern { form, fact_id: fact.id, is_former: false })
  former = forms_of(fact.kind, fact.former())
    .map(form => Pattern { form, fact_id: fact.id, is_former: true })
  present + former
}

fn forms_of(kind: numbers.Kind, values: [Text]) -> List<Form> {
  claim every form: Form {
    result.has(form) == any value in values { form.is_of(kind, value) }
  }

  var forms = Set<Form>()
  for done, value in values {
    invariant every form: Form {
      forms.has(form) == any earlier in values[..done] { form.is_of(kind, earlier) }
    }

    number = kind.number_in(value) else continue
    _ = forms.add(Form { number, loose_keys: none })
    _ = forms.add(Form { number, loose_keys: matching.keys_of(value) })
  }

  forms.into_list()
}

// `line` has the words of `chars`. The matches may overlap.
pub fn NumberMatcher.find(self, chars: [Char], line: [Word], edit effort: Effort) -> List<Match> {
  proved require are_in_order(line, chars)

  // It finds every phone number and price of every fact, and nothing else.
  claim if succeeds {
    every found: Match {
      result.has(found) == any fact in @facts { is_copy(found, fact, chars, line) }
    }
  }

  claim if succeeds {
    every found in result {
      any last in 0..line.size {
        any first in 0..=last {
          found.start == line[first].start
            and found.end == line[last].end
            and not words.is_fragment(line, first, last)
        }
      }
    }
  }

  claim if succeeds { effort.steps >= old effort.steps }

  var matches = List<Match>()
  if @by_form.is_empty() { return matches }
  for first, word in line {
    invariant every found: Match {
      matches.has(found) == any earlier in 0..first { @gives_from(found, chars, line, earlier) }
    }

    if numbers.may_begin(chars, word) {
      @add_matches(edit matches, chars, line, first, edit effort)
    }
  }

  prove every found: Match {
    matches.has(found) == any pattern: Pattern {
      is_filed(@by_form, pattern) and pattern.is_in(found, chars, line)
    }
  }

  matches
}

// Reads on from the word `first`, for as long as the text has the outline of part of a value.
fn NumberMatcher.add_matches(
  self,
  edit matches: List<Match>,
  chars: [Char],
  line: [Word],
  first: Size,
  edit effort: Effort,
) {
  proved require are_in_order(line, chars)
    and first < line.size
    and numbers.may_begin(chars, line[first])
  claim if succeeds {
    every found: Match {
      matches.has(found) == ((old matches).has(found) or @gives_from(found, chars, line, first))
    }
  }

  claim if succeeds { effort.steps >= old effort.steps }

  start = line[first].start
  var node = prefixes.root, done = start
  for last in first..line.size {
    invariant node < @outlines.paths.size
      and @outlines.paths[node] == path_between(chars, start, done)
    invariant every found: Match {
      matches.has(found)
        == ((old matches).has(found)
          or any earlier in first..last { @gives(found, chars, line, first, earlier) })
    }

    end = line[last].end
    effort.spend(end - done)
    keys = outline_keys_between(chars, done, end)
    proof path_grows(chars, start, done, end)
    node = @outlines.descendant(node, keys) else {
      prove every later in last..line.size {
        every found: Match { not @gives(found, chars, line, first, later) }
      } by {
        nothing_is_past_a_dead_end(self, chars, line, first, last, later)
      }

      return
    }

    done = end
    matches.append(@matches_at(chars, line, first, last, edit effort))
  }
}

// The matches that are just the words from `first` to `last`.
fn NumberMatcher.matches_at(
  self,
  chars: [Char],
  line: [Word],
  first: Size,
  last: Size,
  edit effort: Effort,
) -> List<Match> {
  proved require are_in_order(line, chars)
    and first <= last < line.size
    and numbers.may_begin(chars, line[first])
  claim if succeeds {
    every found: Match { result.has(found) == @gives(found, chars, line, first, last) }
  }

  claim if succeeds { effort.steps >= old effort.steps }

  if not numbers.may_end(chars, line[last]) { return [] }
  (start, end) = (line[first].start, line[last].end)
  effort.spend(end - start)
  form = form_at(chars, start, end) else return []
  patterns = @by_form.get(form) else return []
  if words.is_fragment(line, first, last) or not form.number.stands_alone(chars, start, end) {
    return []
  }

  effort.spend(patterns.size)
  prove every it in patterns {
    it.is_at(
      Match { start, end, fact_id: it.fact_id, is_former: it.is_former },
      chars,
      line,
      first,
      last,
    )
  }

  patterns.map(it => Match { start, end, fact_id: it.fact_id, is_former: it.is_former })
}

fn form_at(chars: [Char], start: Size, end: Size) -> Form? {
  claim if result is some(form) {
    start <= end <= chars.size
      and numbers.read(chars[start..end])?.number == form.number
      and form.number.has_outline(numbers.outline_of(chars[start..end]))
  }

  reading = try numbers.read(chars[start..end])
  loose_keys = if reading.is_loose {
    some(matching.keys_of(Span { start, end }.text_in(chars)))
  } else {
    none
  }

  Form { number: reading.number, loose_keys }
}

// ## What the claims mean by a match

// Whether it's a run of the line's whole words that's read as one of the fact's values or
// spellings.
pub spec fn is_copy(found: Match, fact: KnownFact, chars: [Char], line: [Word]) -> Bool {
  opaque

  any pattern: Pattern { pattern.is_of(fact) and pattern.is_in(found, chars, line) }
}

spec fn Pattern.is_in(self, found: Match, chars: [Char], line: [Word]) -> Bool {
  opaque

  any first in 0..line.size {
    any last in first..line.size { @is_at(found, chars, line, first, last) }
  }
}

spec fn Pattern.is_of(self, fact: KnownFact) -> Bool {
  opaque

  values = if @is_former { fact.former() } else { fact.present() }
  @fact_id == fact.id and any value in values { @form.is_of(fact.kind, value) }
}

spec fn Form.is_of(self, kind: numbers.Kind, value: Text) -> Bool {
  kind.number_in(value) == @number
    and (@loose_keys is none or @loose_keys == matching.keys_of(value))
}

spec fn Pattern.is_at(
  self,
  found: Match,
  chars: [Char],
  line: [Word],
  first: Int,
  last: Int,
) -> Bool {
  0 <= first <= last < line.size
    and found == Match {
      start: line[first].start,
      end: line[last].end,
      fact_id: @fact_id,
      is_former: @is_former,
    }
    and are_in_order(line, chars)
    and numbers.may_begin(chars, line[first])
    and numbers.may_end(chars, line[last])
    and form_at(chars, found.start, found.end) == @form
    and not words.is_fragment(line, first, last)
    and @form.number.stands_alone(chars, found.start, found.end)
}

spec fn are_in_order(line: [Word], chars: [Char]) -> Bool {
  every later, word in line {
    word.start < word.end <= chars.size
      and every earlier in 0..later { line[earlier].end <= word.start }
  }
}

spec fn is_filed(by_form: Map<Form, List<Pattern>>, pattern: Pattern) -> Bool {
  by_form.get(pattern.form) is some(filed) and filed.has(pattern)
}

spec fn path_of(outline: [Char]) -> [Text] { outline.map(char => char_key(char)) }

spec fn path_between(chars: [Char], start: Int, end: Int) -> [Text] {
  require 0 <= start <= end <= chars.size

  path_of(numbers.outline_of(chars[start..end]))
}

spec fn has_outlines(outlines: Prefixes, number: Number) -> Bool {
  every outline: List<Char> {
    if number.has_outline(outline) { outlines.paths.has(path_of(outline)) }
  }
}

spec fn NumberMatcher.gives(
  self,
  found: Match,
  chars: [Char],
  line: [Word],
  first: Int,
  last: Int,
) -> Bool {
  any pattern: Pattern {
    is_filed(@by_form, pattern) and pattern.is_at(found, chars, line, first, last)
  }
}

spec fn NumberMatcher.gives_from(
  self,
  found: Match,
  chars: [Char],
  line: [Word],
  first: Int,
) -> Bool {
  any last in first..line.size { @gives(found, chars, line, first, last) }
}

proof fn same_path(a: [Char], b: [Char]) {
  require a == b
  claim path_of(a) == path_of(b)
}

proof fn path_grows(chars: [Char], start: Int, middle: Int, end: Int) {
  require 0 <= start <= middle <= end <= chars.size
  claim path_between(chars, start, end)
    == path_between(chars, start, middle) + path_between(chars, middle, end)
}

proof fn nothing_is_past_a_dead_end(
  matcher: NumberMatcher,
  chars: [Char],
  line: [Word],
  first: Int,
  last: Int,
  later: Int,
) {
  require are_in_order(line, chars) and 0 <= first <= last <= later < line.size

  spec start = line[first].start
  spec path = path_between(chars, start, line[last].end)

  require every other in matcher.outlines.paths {
    not (path.size <= other.size and other[..path.size] == path)
  }

  claim every found: Match { not matcher.gives(found, chars, line, first, later) }

  outline = numbers.outline_of(chars[start..line[later].end])
  prove path_of(outline) == path_between(chars, start, line[later].end)
  prove not matcher.outlines.paths.has(path_of(outline))
}

// Whether it has the same digits, or the same amount and sign, as a value or spelling of the fact.
pub spec fn says_the_same(found: Match, fact: KnownFact, chars: [Char]) -> Bool {
  found.start <= found.end <= chars.size and any value in fact.present() + fact.former() {
    numbers.is_same_number(fact.kind, chars[found.start..found.end], value)
  }
}

pub proof fn copies_say_the_same(found: Match, fact: KnownFact, chars: [Char], line: [Word]) {
  require is_copy(found, fact, chars, line)
  claim says_the_same(found, fact, chars)

  prove every value in fact.present() + fact.former() {
    if numbers.read(chars[found.start..found.end]) is some(reading)
        and fact.kind.number_in(value) == reading.number {
      numbers.is_same_number(fact.kind, chars[found.start..found.end], value)
    }
  } by {
    numbers.read_alike(fact.kind, chars[found.start..found.end], value)
  }
}
