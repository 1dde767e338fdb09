// A page as a reader sees it, with each fact's present value in place of its references.
import ./body { Line, Span, Style }
import ./catalog { Catalog }
import ./finder { Found }

pub type Run = plain(Text) | fact(Mention) | hand_typed(Mention)
pub data Mention { text: Text, fact_id: Text, fact_name: Text, is_outdated: Bool = false }
pub data ShownLine { style: Style, runs: List<Run> }

// `copies` are the ones to point out, in reading order. Blank lines are left out.
pub fn show(lines: [Line], facts: Catalog, copies: [Found]) -> List<ShownLine> {
  claim shows(result, lines, facts)

  var by_piece = Map<(Int, Int), List<Found>>()
  for found in copies {
    if not found.is_coincidence {
      by_piece.get_or_insert((found.line, found.piece), []).push(found)
    }
  }

  var shown = List<ShownLine>()
  for i, line in lines {
    invariant shows(shown, lines[..i], facts)

    if line.text(facts).is_blank() { continue }
    shown.push(ShownLine { style: line.style, runs: runs_of(i, line, facts, by_piece) })
  }

  shown
}

fn runs_of(
  index: Int,
  line: Line,
  facts: Catalog,
  by_piece: Map<(Int, Int), List<Found>>,
) -> List<Run> {
  claim on_screen(result) == body.as_read(line.pieces, facts)

  var runs = List<Run>()
  for j, piece in line.pieces {
    invariant on_screen(runs) == body.as_read(line.pieces[..j], facts)

    match piece {
      :typed(typed) => runs.append(typed_runs(typed.text, by_piece.get((index, j)) else [], facts))
      :reference(id) => runs.push(:fact(Mention {
        text: piece.text(facts),
        fact_id: id,
        fact_name: facts.fact(id).name,
      }))
    }
  }

  runs
}

fn typed_runs(text: Str, copies: [Found], facts: Catalog) -> List<Run> {
  claim on_screen(result) == text.bytes

  chars = text.char_list()
  var runs = List<Run>(), done = 0
  for found in copies {
    invariant utf8_chars(on_screen(runs)) == utf8_chars(text)[..done]

    // These words are already marked, for another fact.
    if found.in_piece.start < done { continue }
    push_run(edit runs, :plain(Span { start: done, end: found.in_piece.start }.text_in(chars)))
    push_run(edit runs, :hand_typed(Mention {
      text: found.in_piece.text_in(chars),
      fact_id: found.fact_id,
      fact_name: facts.fact(found.fact_id).name,
      is_outdated: found.is_outdated,
    }))

    done = found.in_piece.end
  }

  push_run(edit runs, :plain(Span { start: done, end: chars.size }.text_in(chars)))
  proof utf8_back(on_screen(runs), text)
  runs
}

fn push_run(edit runs: List<Run>, take run: Run) {
  proved require is_utf8(on_screen(runs))
  claim is_utf8(on_screen(runs))
  claim utf8_chars(on_screen(runs)) == utf8_chars(on_screen(old runs)) + utf8_chars(run.on_screen())

  proof utf8_join(on_screen(runs), run.on_screen())
  runs.push(run)
}

// ## What the claims mean by showing a page

spec data Reading { style: Style, text: List<u8> }

// Each line that isn't blank is there, in order and in its style, with the present values in it.
pub spec fn shows(shown: [ShownLine], lines: [Line], facts: Catalog) -> Bool {
  shown.map(line => Reading { style: line.style, text: on_screen(line.runs) })
    == lines
      .map(line => Reading { style: line.style, text: body.as_read(line.pieces, facts) })
      .filter(line => any code in utf8_chars(line.text) { not is_blank_char(code) })
}

spec fn on_screen(runs: [Run]) -> [u8] { runs.flat_map(run => run.on_screen()) }

spec fn Run.on_screen(self) -> [u8] {
  claim is_utf8(result)

  match self {
    :plain(text) => text.bytes
    :fact(mention) | :hand_typed(mention) => mention.text.bytes
  }
}
