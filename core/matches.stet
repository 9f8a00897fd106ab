// Turns a query's best route through a text into the answer that callers get.
import ./characters { Character, are_in_order }
import ./lattice { Lattice }
import ./pieces { Piece, Span }
import ./routes
import ./scores { Score }

pub data Match {
  score: Score,
  // What each part of the query stands for. Their query spans cover the query, in order.
  pieces: List<Piece>,
  // The matched parts of the item's text, in order, with neighbors joined.
  highlights: List<Span>,
}

// Returns the best way that the query matches the text, or none if it doesn't.
pub fn best(lattice: Lattice, query: [Character]) -> Match? {
  proved require are_in_order(query) and are_in_order(lattice.characters)
  claim if result is some(found) { points_at_what_matched(lattice, query, found) }
  claim if result is some(found) {
    every span in found.highlights { pieces.is_whole(lattice.characters, span) }
  }

  route = try routes.best(lattice, query)
  matched = pieces.of_steps(route.steps, lattice.characters, query)
  proof pieces.pieces_are_true(lattice, query, route.start(), route.steps)
  Match { score: route.score, highlights: pieces.highlights(matched), pieces: matched }
}

pub spec fn points_at_what_matched(lattice: Lattice, query: [Character], found: Match) -> Bool {
  (every piece in found.pieces { pieces.types_its_text(lattice, query, piece) })
    and pieces.skip_no_letter(found.pieces, lattice.characters)
    and pieces.cover_the_same(found.highlights, found.pieces)
    and pieces.are_apart(found.highlights)
    and (found.highlights.size > 0 or every symbol in query { symbol.role == :separator })
}
