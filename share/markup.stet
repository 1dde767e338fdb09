// Turns the text that a writer edits into a page's body, and back. In that text {{Name}} is a
// reference, and a line may begin with "# ", "- ", "1. " or "> ".
import unicode
import ./body { Line, Piece, Style, Typed }
import ./catalog { Catalog }

// A name that no fact has is left in the lines as typed text, so that a preview can still be drawn.
pub data Parsed { lines: List<Line> = [], unknown_names: List<Text> = [] }

pub fn parse_page(title: Str, text: Str, facts: Catalog) -> Parsed {
  claim every line in result.lines { body.are_known(line.pieces, facts) }

  var parsed = parse(text.trim_end(), facts)
  pieces = parse_pieces(title.trim(), facts, edit parsed.unknown_names)
  parsed.lines.insert(0, Line { style: :title, pieces })
  parsed
}

pub fn parse(source: Str, facts: Catalog) -> Parsed {
  claim every line in result.lines { body.are_known(line.pieces, facts) }

  var parsed = Parsed {}
  for line in source.lines() {
    style = style_of(line)
    pieces = parse_pieces(line.trim_prefix(marker(style)), facts, edit parsed.unknown_names)
    parsed.lines.push(Line { style, pieces })
  }

  parsed
}

pub fn write(lines: [Line], facts: Catalog) -> Text {
  lines.map(line => "{write_line(line, facts)}\n").join("")
}

pub fn write_line(line: Line, facts: Catalog) -> Text {
  var source = marker(line.style)
  for piece in line.pieces {
    match piece {
      :typed(typed) => source.add(typed.text)
      :reference(id) => source.add(reference_to(facts.fact(id).name))
    }
  }

  source
}

// The line as it's written, without the spaces at its ends, or a marker that comes after those.
pub fn words_of(line: Line, facts: Catalog) -> Text {
  source = write_line(line, facts)
  (_, rest) = unicode.split_prefix_where(source, char => char.is_space())
  unicode.trim(rest.trim_prefix(marker(style_of(rest))))
}

pub fn reference_to(name: Str) -> Text { `{{` + name + `}}` }

table marker(style: Style) -> Text {
  :title or :paragraph => ""
  :heading             => "# "
  :bullet              => "- "
  :step(number)        => "{number}. "
  :callout             => "> "
}

fn style_of(line: Str) -> Style {
  var styles: List<Style> = [:heading, :bullet, :callout]

  // A larger number is likelier to be a year or a code, which the finder should see.
  if line.cut('.').0.to_int() is some(number) and 1 <= number <= 99 { styles.push(:step(number)) }
  styles.first_where(style => line.starts_with(marker(style))) else :paragraph
}

fn parse_pieces(text: Str, facts: Catalog, edit unknown_names: List<Text>) -> List<Piece> {
  claim body.are_known(result, facts)

  var pieces = List<Piece>(), typed = ""
  var rest = text
  while rest.cut_text(`}}`) is (closed, some(after)) {
    rest = after
    (before, name) = closed.cut_last_text(`{{`)
    if name is some(wanted) and facts.id_of(wanted) is some(id) {
      push_typed(edit pieces, replace(edit typed, "") + before)
      pieces.push(:reference(id))
    } else {
      if name is some(unknown) and not unknown.has('{') { unknown_names.push(unknown) }
      typed.add(closed + `}}`)
    }
  }

  push_typed(edit pieces, typed + rest)
  pieces
}

fn push_typed(edit pieces: List<Piece>, text: Str) {
  if not text.is_empty() { pieces.push(:typed(Typed { text })) }
}
