// Looks for the facts' phone numbers and prices in a line of text, however they're written there.
import ./body { Span }
import ./catalog { KnownFact }
import ./effort { Effort }
import ./matching { Match }
import ./numbers { Number }
import ./prefixes { Prefixes }
import ./words { Word }

// A loose form also has its words' keys, since it's only a copy of a value that has the same.
data Form { number: Number, loose_keys: List<Text>? }

data Pattern { form: Form, fact_id: Text, is_former: Bool }

// `outlines` only says when to stop reading on from a word.
pub type NumberMatcher {
  outlines: Prefixes,
  by_form: Map<Form, List<Pattern>>,
  pub readonly facts: ProofOnly<List<KnownFact>>,
}

pub fn NumberMatcher.new(facts: [KnownFact]) -> NumberMatcher {
  var outlines = Prefixes.new(), by_form = Map<Form, List<Pattern>>()
  for pattern in facts.flat_map(patterns_of) {
    if not by_form.has(pattern.form) {
      for outline in pattern.form.number.outlines() { _ = outlines.add(keys_of(outline)) }
    }

    by_form.get_or_insert(pattern.form, []).push(pattern)
  }

  NumberMatcher { outlines, by_form, facts: proof_only(facts) }
}

fn keys_of(outline: [Char]) -> List<Text> { outline.map(char => "{char}") }

fn patterns_of(fact: KnownFact) -> List<Pattern> {
  present = forms_of(fact.kind, fact.present())
    .map(form => Pattern { form, fact_id: fact.id, is_former: false })
  former = forms_of(fact.kind, fact.former())
    .map(form => Pattern { form, fact_id: fact.id, is_former: true })
  present + former
}

fn forms_of(kind: numbers.Kind, values: [Text]) -> List<Form> {
  var forms = Set<Form>()
  for value in values {
    number = kind.number_in(value) else continue
    _ = forms.add(Form { number, loose_keys: none })
    _ = forms.add(Form { number, loose_keys: matching.keys_of(value) })
  }

  forms.into_list()
}

// `line` has the words of `chars`. The matches may overlap.
pub fn NumberMatcher.find(self, chars: [Char], line: [Word], edit effort: Effort) -> List<Match> {
  var matches = List<Match>()
  if @by_form.is_empty() { return matches }
  for first, word in line {
    if numbers.may_begin(chars, word) {
      @add_matches(edit matches, chars, line, first, edit effort)
    }
  }

  matches
}

// Reads on from the word `first`, for as long as the text has the outline of part of a value.
fn NumberMatcher.add_matches(
  self,
  edit matches: List<Match>,
  chars: [Char],
  line: [Word],
  first: Size,
  edit effort: Effort,
) {
  start = line[first].start
  var node = prefixes.root, done = start
  for last in first..line.size {
    end = line[last].end
    effort.spend(end - done)
    node = @outlines.descendant(node, keys_of(numbers.outline(chars[done..end]))) else return
    done = end
    if not numbers.may_end(chars, line[last]) { continue }

    effort.spend(end - start)
    form = form_at(chars, start, end) else continue
    patterns = @by_form.get(form) else continue
    if words.is_fragment(line, first, last) or not form.number.stands_alone(chars, start, end) {
      continue
    }

    effort.spend(patterns.size)
    matches.append(patterns.map(it => Match {
      start,
      end,
      fact_id: it.fact_id,
      is_former: it.is_former,
    }))
  }
}

fn form_at(chars: [Char], start: Size, end: Size) -> Form? {
  reading = try numbers.read(chars[start..end])
  loose_keys = if reading.is_loose {
    some(matching.keys_of(Span { start, end }.text_in(chars)))
  } else {
    none
  }

  Form { number: reading.number, loose_keys }
}
