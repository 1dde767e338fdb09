// A page as a reader sees it, with each fact's present value in place of its references.
import ./body { Line, Piece, Style }
import ./catalog { Catalog }

pub type Run = plain(Text) | fact(Mention)
pub data Mention { text: Text, fact_id: Text, fact_name: Text }
pub data ShownLine { style: Style, runs: List<Run> }

// Blank lines are left out.
pub fn show(lines: [Line], facts: Catalog) -> List<ShownLine> {
  lines.filter(line => not line.text(facts).is_blank()).map(line => ShownLine {
    style: line.style,
    runs: line.pieces.map(piece => show_piece(piece, facts)),
  })
}

fn show_piece(piece: Piece, facts: Catalog) -> Run {
  match piece {
    :typed(typed) => :plain(typed.text)
    :reference(id) =>
      :fact(Mention { text: piece.text(facts), fact_id: id, fact_name: facts.fact(id).name })
  }
}
