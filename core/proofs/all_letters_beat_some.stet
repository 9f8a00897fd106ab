// Why typing all of a compound's letters ranks higher than typing some of them.
import ../characters { Character, without_separators }
import ../lattice { Lattice }
import ../scores { Total, total_of }
import ../steps { Step, is_route }

// The step enters a compound, but neither as itself nor with as many letters as it has.
spec fn leaves_letters_off(lattice: Lattice, query: [Character], step: Step) -> Bool {
  typed = step.typed(query)
  step.kind == :itself
    and lattice.characters.get(step.start.character) is some(character)
    and not (typed.size == 1 and typed[0].key == character.key)
    and without_separators(typed).size < character.letters().size
}

// How many characters the route's pieces stand for, apart from those with letters left off.
spec fn matched_by(lattice: Lattice, query: [Character], route: [Step]) -> Int {
  last = route.last() else return 0
  counts = last.kind is not none and not leaves_letters_off(lattice, query, last)
  matched_by(lattice, query, route[..route.size - 1])
    + if counts { last.end.character - last.start.character } else { 0 }
}

pub proof fn the_rest_is_unmatched(
  lattice: Lattice,
  query: [Character],
  start: Int,
  route: [Step],
) {
  require is_route(lattice, query, start, route)

  spec size = lattice.characters.size
  claim total_of(size, query, start, route).unmatched == size - matched_by(lattice, query, route)

  if route.size > 0 {
    the_rest_is_unmatched(lattice, query, start, route[..route.size - 1])
  }
}

// A query takes the same steps through two texts of one length, and `route` leaves letters off only
// where `rival` does too. If `rival` does so anywhere else, it ranks lower.
pub proof fn all_letters_beat_some(
  lattice: Lattice,
  other: Lattice,
  query: [Character],
  start: Int,
  route: [Step],
  rival: [Step],
) {
  require is_route(lattice, query, start, route) and is_route(other, query, start, rival)
  require lattice.characters.size == other.characters.size and route.size == rival.size
  require every i, step in route {
    are_alike(step, rival[i])
      and (leaves_letters_off(other, query, rival[i])
        or not leaves_letters_off(lattice, query, step))
  }

  spec ours = total_of(lattice.characters.size, query, start, route)
  spec theirs = total_of(other.characters.size, query, start, rival)
  claim ours == Total { ..theirs, unmatched: ours.unmatched } and not theirs.is_above(ours)
  claim every i, step in route {
    if leaves_letters_off(other, query, rival[i]) and not leaves_letters_off(lattice, query, step) {
      ours.is_above(theirs)
    }
  }

  if route.size > 0 {
    spec last = route.size - 1
    all_letters_beat_some(lattice, other, query, start, route[..last], rival[..last])
  }
}

spec fn are_alike(a: Step, b: Step) -> Bool {
  a.kind == b.kind and a.start == b.start and a.end == b.end and a.rarity == b.rarity
}
