// The promises about particular queries, which follow from the claims of `routes.best`. This file
// is only here for its proofs.
import ./characters { Character }
import ./lattice { Lattice }
import ./routes
import ./scores
import ./steps { Position, Step, is_match, is_route }

pub proof fn own_characters_match(lattice: Lattice) {
  claim any route: List<Step> { is_match(lattice, lattice.characters, 0, route) }

  own_steps_are_a_route(lattice, lattice.characters.size)
}

// `route` is any way to match `full` that shortens nothing. Its initials are either the same query
// or a shorter one, and it beats every shorter query, wherever and however that one matches.
pub fn full_reading_beats_initials(
  lattice: Lattice,
  full: [Character],
  initials: [Character],
  start: Size,
  route: List<Step>,
) -> Bool {
  proved require is_match(lattice, full, start, route)
  proved require every step in route { step.kind != :shortened }
  proved require initials.size < full.size
  claim result

  found = routes.best(lattice, full) else return false
  rival = routes.best(lattice, initials) else return true
  proof completeness_of(lattice, full, start, route)
  proof completeness_of(lattice, initials, rival.score.leading, rival.steps)
  found.score.beats(rival.score)
}

proof fn completeness_of(lattice: Lattice, query: [Character], start: Int, route: [Step]) {
  require is_route(lattice, query, start, route)

  spec complete = scores.total_of(lattice.characters.size, start, route).complete
  spec typed = route.last()?.end.symbol else 0
  claim complete <= typed
  claim if every step in route { step.kind != :shortened } { complete == typed }

  if route.size > 0 {
    completeness_of(lattice, query, start, route[..route.size - 1])
  }
}

// The steps that enter each of the first `count` characters as itself.
spec fn own_steps(count: Size) -> [Step] {
  claim result.size == count and (result.last()?.end.symbol else 0) == count
  claim every step in result { step.kind == :itself }

  if count == 0 { return [] }
  start = Position { character: count - 1, symbol: count - 1 }
  end = Position { character: count, symbol: count }
  own_steps(count - 1) + [Step { kind: :itself, start, end, rarity: 0 }]
}

proof fn own_steps_are_a_route(lattice: Lattice, count: Size) {
  require count <= lattice.characters.size
  claim is_route(lattice, lattice.characters, 0, own_steps(count))

  if count > 0 { own_steps_are_a_route(lattice, count - 1) }
}
