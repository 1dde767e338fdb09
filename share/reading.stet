// A page as a reader sees it, with each fact's present value in place of its references.
import ./body { Line, Span, Style }
import ./catalog { Catalog }
import ./finder { Found }

pub type Run = plain(Text) | fact(Mention) | hand_typed(Mention)
pub data Mention { text: Text, fact_id: Text, fact_name: Text, is_outdated: Bool = false }
pub data ShownLine { style: Style, runs: List<Run> }

// `copies` are the ones to point out, in reading order. Blank lines are left out.
pub fn show(lines: [Line], facts: Catalog, copies: [Found]) -> List<ShownLine> {
  var by_piece = Map<(Int, Int), List<Found>>()
  for found in copies {
    if not found.is_coincidence {
      by_piece.get_or_insert((found.line, found.piece), []).push(found)
    }
  }

  var shown = List<ShownLine>()
  for i, line in lines {
    if line.text(facts).is_blank() { continue }
    var runs = List<Run>()
    for j, piece in line.pieces {
      match piece {
        :typed(typed) => runs.append(typed_runs(typed.text, by_piece.get((i, j)) else [], facts))
        :reference(id) => runs.push(:fact(Mention {
          text: piece.text(facts),
          fact_id: id,
          fact_name: facts.fact(id).name,
        }))
      }
    }

    shown.push(ShownLine { style: line.style, runs })
  }

  shown
}

fn typed_runs(text: Str, copies: [Found], facts: Catalog) -> List<Run> {
  chars = text.char_list()
  var runs = List<Run>(), done = 0
  for found in copies {
    // These words are already marked, for another fact.
    if found.in_piece.start < done { continue }
    runs.push(:plain(Span { start: done, end: found.in_piece.start }.text_in(chars)))
    runs.push(:hand_typed(Mention {
      text: found.text,
      fact_id: found.fact_id,
      fact_name: facts.fact(found.fact_id).name,
      is_outdated: found.is_outdated,
    }))

    done = found.in_piece.end
  }

  runs.push(:plain(Span { start: done, end: chars.size }.text_in(chars)))
  runs
}
