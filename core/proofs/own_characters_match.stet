// Why typing an item's own characters always finds it: they make a match, and `routes.best` misses
// none.
import ../lattice { Lattice }
import ../steps { Position, Step, is_match, is_route }

pub proof fn own_characters_match(lattice: Lattice) {
  claim any route: List<Step> { is_match(lattice, lattice.characters, 0, route) }

  own_steps_are_a_route(lattice, lattice.characters.size)
}

// The steps that enter each of the first `count` characters as itself.
spec fn own_steps(count: Size) -> [Step] {
  claim result.size == count and (result.last()?.end.symbol else 0) == count
  claim every step in result { step.kind == :itself }

  if count == 0 { return [] }
  start = Position { character: count - 1, symbol: count - 1 }
  end = Position { character: count, symbol: count }
  own_steps(count - 1) + [Step { kind: :itself, start, end, rarity: 0 }]
}

proof fn own_steps_are_a_route(lattice: Lattice, count: Size) {
  require count <= lattice.characters.size
  claim is_route(lattice, lattice.characters, 0, own_steps(count))

  if count > 0 { own_steps_are_a_route(lattice, count - 1) }
}
