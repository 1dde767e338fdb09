// How large a handbook the finder and a search take on, so that they can say so before the server
// ends the request. README.md gives these limits, and what was measured at them.
import calls { CallError }
import ../share/body { Line }
import ../share/catalog { Catalog }

pub const max_handbook_size = 120_000_000
pub const max_handbook_steps = 20_000_000

// The bytes of text that a reader sees, and more for the page and its lines, which are work even if
// they're blank.
pub fn size_of(lines: [Line], facts: Catalog) -> Int {
  1000 + lines.sum(line => 10 + line.pieces.sum(piece => piece.size(facts)))
}

pub fn too_large() -> CallError {
  calls.invalid("This handbook is too large to search. Its pages can still be read and edited.")
}
