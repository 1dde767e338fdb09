// Follows a page's coincidences through an edit, since the text that a writer edits doesn't show
// them. Each edited line gets those of the saved line that it came from:
// 1. Lines are labeled by their words, and if either version has those twice, by the line above.
// 2. A line comes from one with the same label, wherever it has moved to.
// 3. Its coincidences stay on their words, though its marker or the spaces at its ends may differ.
import ./body { Coincidence, Line }
import ./catalog { Catalog }
import ./markup

pub fn keep_coincidences(saved: [Line], take edited: List<Line>, facts: Catalog) -> List<Line> {
  // What's saved is what the writer typed, whichever lines are matched up.
  claim body.are_worded_alike(result, edited)

  (before, after) = (words_by_line(saved, facts), words_by_line(edited, facts))
  var labels = Labels { twins: Set.of(repeats_in(before) + repeats_in(after)) }
  old_labels = labels.number(before)
  new_labels = labels.number(after)
  var lines = edited
  for place, origin in origins(old_labels, new_labels) {
    was = saved[before[origin else continue].line]
    edit line = lines[after[place].line]
    if was.is_worded_like(line) { line = was } else { add_coincidences(edit line, was, facts) }
  }

  lines
}

// ## 1. Labeling the lines

data LineWords { line: Size, words: Text }

// Blank lines are left out, so one is never the line above.
fn words_by_line(lines: [Line], facts: Catalog) -> List<LineWords> {
  var worded = List<LineWords>()
  for index, line in lines {
    words = markup.words_of(line, facts)
    if not words.is_empty() { worded.push(LineWords { line: index, words }) }
  }

  worded
}

fn repeats_in(lines: [LineWords]) -> List<Text> {
  var seen = Set<Text>(), repeats = List<Text>()
  for line in lines {
    if not seen.add(line.words) { repeats.push(line.words) }
  }

  repeats
}

// A twin's words don't say which line it is. Nothing is above the first line.
type Label = unique(words: Text) | twin(words: Text, above: Text?)

// `twins` has the words that either version has twice. A label has the same number in both.
type Labels { twins: Set<Text>, numbers: Map<Label, Int> = Map() }

// Returns the number of each line's label.
fn Labels.number(edit self, lines: [LineWords]) -> List<Int> {
  var numbered = List<Int>()
  for i, line in lines {
    label = if @twins.has(line.words) {
      Label.twin(line.words, lines.get(i - 1)?.words)
    } else {
      Label.unique(line.words)
    }

    unused = @numbers.size
    numbered.push(@numbers.get_or_insert(label, unused))
  }

  numbered
}

// ## 2. Pairing each line with the one that it came from

// For each place in `after`, the place that it had in `before`. Both have the numbers of labels.
fn origins(before: [Int], after: [Int]) -> List<Int?> {
  claim result.size == after.size

  // A line only comes from one that has its label, and no two come from the same one.
  claim every place, origin in result {
    if origin is some(was) {
      before.get(was) == after[place] and not result[..place].has(was)
    }
  }

  (old_places, new_places) = (places_of(before), places_of(after))
  var pairs = Pairs { before, after, origins: List.filled(after.size, none), taken: Set() }
  pairs.add_unshared_labels(old_places, new_places)
  pairs.add_by_line_above()
  pairs.add_by_line_below()
  pairs.add_rest_in_order(old_places, new_places)
  pairs.origins
}

// The places of the lines that have each label.
type Places = Map<Int, List<Int>>

fn places_of(labels: [Int]) -> Places {
  var places = Map<Int, List<Int>>()
  for place, label in labels { places.get_or_insert(label, []).push(place) }
  places
}

type Pairs { before: [Int], after: [Int], origins: List<Int?>, taken: Set<Int> }
  claim @origins.size == @after.size
  claim every place, origin in @origins {
    if origin is some(was) {
      @before.get(was) == @after[place] and @taken.has(was) and not @origins[..place].has(was)
    }
  }

// It does nothing if the two have different labels, or if either is in a pair already.
fn Pairs.add(edit self, origin: Int, place: Int) {
  if @before.get(origin) == @after[place] and @origins[place] is none and @taken.add(origin) {
    @origins[place] = origin
  }
}

// Pairs the lines whose label each version has just once.
fn Pairs.add_unshared_labels(edit self, old_places: Places, new_places: Places) {
  for label, places in new_places {
    if places is [place] and old_places.get(label) is some([origin]) { @add(origin, place) }
  }
}

// A line that's still just below a paired one goes with it.
fn Pairs.add_by_line_above(edit self) {
  for place in 1..@after.size {
    if @origins[place - 1] is some(above) { @add(above + 1, place) }
  }
}

// So does one that's still just above a paired line, or is still the page's last.
fn Pairs.add_by_line_below(edit self) {
  for place in reverse 0..@after.size {
    below = if place + 1 == @after.size { some(Int(@before.size)) } else { @origins[place + 1] }
    if below is some(origin) { @add(origin - 1, place) }
  }
}

fn Pairs.add_rest_in_order(edit self, old_places: Places, new_places: Places) {
  for label, places in new_places {
    unpaired = places.filter(place => @origins[place] is none)
    free = (old_places.get(label) else []).filter(origin => not @taken.has(origin))
    for i in 0..min(unpaired.size, free.size) { @add(free[i], unpaired[i]) }
  }
}

// ## 3. Keeping each coincidence on its words

// The two lines have the same words, but another marker or other spaces around those.
fn add_coincidences(edit line: Line, was: Line, facts: Catalog) {
  claim (old line).is_worded_like(line)

  (old_chars, new_chars) = (was.text(facts).char_list(), line.text(facts).char_list())
  (old_spans, new_spans) = (was.piece_spans(facts), line.piece_spans(facts))
  shift = end_of_words(new_chars) - end_of_words(old_chars)
  for index, piece in was.pieces {
    :typed(old_typed) = piece else continue
    for mark in old_typed.coincidences {
      from = mark.span.moved(old_spans[index].start)
      to = from.moved(shift)
      at = new_spans.find_where(span => span.includes(to)) else continue

      // An indented step is a paragraph, so even its number can have been marked.
      if to.text_in(new_chars) != from.text_in(old_chars) { continue }
      moved = Coincidence { ..mark, span: to.moved(-new_spans[at].start) }
      if edit line.pieces[at] is :typed(typed) and not typed.coincidences.has(moved) {
        typed.coincidences.push(moved)
      }
    }
  }
}

fn end_of_words(chars: [Char]) -> Int {
  1 + (chars.find_last_where(char => not char.is_space()) else -1)
}
