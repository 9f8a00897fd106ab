// Why a full reading never scores below its initials.
import ../characters { Character }
import ../lattice { Lattice }
import ../routes
import ../scores { complete_in, joiners_in, letters_in, marks_in, punctuation_in, total_of }
import ../steps { Step, is_match, is_route, is_step }

// `route` is any way to match `full` that shortens nothing. That beats every query with fewer
// letters, or with as many letters and less punctuation, however it matches, and whatever
// separators are in either of them.
pub fn full_reading_beats_less(
  lattice: Lattice,
  full: [Character],
  other: [Character],
  start: Size,
  route: List<Step>,
) -> Bool {
  proved require is_match(lattice, full, start, route) and shortens_nothing(route)
  proved require (letters_in(other), punctuation_in(other))
    < (letters_in(full), punctuation_in(full))
  claim result

  found = routes.best(lattice, full) else return false
  rival = routes.best(lattice, other) else return true
  proof completeness_of(lattice, full, start, route)
  proof completeness_of(lattice, other, rival.start(), rival.steps)
  found.score.beats(rival.score)
}

// Initials may leave off nothing but an apostrophe or a hyphen, as that of n' does.
pub fn initials_never_win(
  lattice: Lattice,
  full: [Character],
  initials: [Character],
  start: Size,
  route: List<Step>,
) -> Bool {
  proved require is_match(lattice, full, start, route) and shortens_nothing(route)
  proved require every step in route { is_unambiguous(lattice, full, step) }
  proved require initials == initials_of(full, route)
  claim result

  found = routes.best(lattice, full) else return false
  rival = routes.best(lattice, initials) else return true
  proof initials_offer_less(lattice, full, start, route)
  proof completeness_of(lattice, initials, rival.start(), rival.steps)
  not rival.score.beats(found.score)
}

// The first symbol of each reading. Separators, the characters themselves and the letters that they
// stand for stay as they are.
spec fn initials_of(query: [Character], route: [Step]) -> [Character] {
  last = route.last() else return []
  initials_of(query, route[..route.size - 1]) + initial_of(query, last)
}

spec fn initial_of(query: [Character], step: Step) -> [Character] {
  if step.kind == :itself { step.typed(query) } else { step.typed(query).first_items(1) }
}

spec fn shortens_nothing(route: [Step]) -> Bool {
  every step in route { step.kind != :shortened }
}

// If the step is a separator, no reading in the text has that separator in it.
spec fn is_unambiguous(lattice: Lattice, query: [Character], step: Step) -> Bool {
  step.kind == :full or every symbol in step.typed(query) {
    not (symbol.role == :separator and is_in_a_reading(lattice, symbol))
  }
}

spec fn is_in_a_reading(lattice: Lattice, symbol: Character) -> Bool {
  opaque
  any start in 0..lattice.characters.size {
    any reading in lattice.readings_from(start) { reading.has_key(symbol.key) }
  }
}

// The most that these symbols could add to a score's joiners.
spec fn most_joiners(lattice: Lattice, symbols: [Character]) -> Int {
  symbols.count(symbol => may_be_joiner(lattice, symbol))
}

spec fn may_be_joiner(lattice: Lattice, symbol: Character) -> Bool {
  symbol.role == :separator and is_in_a_reading(lattice, symbol)
}

proof fn completeness_of(lattice: Lattice, query: [Character], start: Int, route: [Step]) {
  require is_route(lattice, query, start, route)

  spec total = total_of(lattice.characters.size, query, start, route)
  spec typed = route.last()?.end.symbol else 0
  claim typed <= query.size
  claim total.complete <= letters_in(query[..typed])
  claim total.marks <= punctuation_in(query[..typed])
  claim total.joiners <= most_joiners(lattice, query[..typed])
  claim if shortens_nothing(route) { total.complete == letters_in(query[..typed]) }
  claim if shortens_nothing(route) { total.marks == punctuation_in(query[..typed]) }

  if route.last() is some(last) {
    completeness_of(lattice, query, start, route[..route.size - 1])
    joiners_of_step(lattice, query, last)
  }
}

proof fn joiners_of_step(lattice: Lattice, query: [Character], step: Step) {
  require is_step(lattice, query, step)
  claim joiners_in(query, step) <= most_joiners(lattice, step.typed(query))
}

// The initials are the same query, or else they can't reach the route's score.
proof fn initials_offer_less(lattice: Lattice, query: [Character], start: Int, route: [Step]) {
  require is_route(lattice, query, start, route) and shortens_nothing(route)
  require every step in route { is_unambiguous(lattice, query, step) }

  spec total = total_of(lattice.characters.size, query, start, route)
  spec typed = route.last()?.end.symbol else 0
  claim typed <= query.size
  claim offers_less(
    lattice,
    initials_of(query, route),
    query[..typed],
    total.complete,
    total.marks,
    total.joiners,
  )

  if route.last() is some(last) {
    initials_offer_less(lattice, query, start, route[..route.size - 1])
    initial_offers_less(lattice, query, last)
  }
}

proof fn initial_offers_less(lattice: Lattice, query: [Character], step: Step) {
  require is_step(lattice, query, step) and step.kind != :shortened
  require is_unambiguous(lattice, query, step)

  spec full = step.typed(query)
  claim offers_less(
    lattice,
    initial_of(query, step),
    full,
    complete_in(query, step),
    marks_in(query, step),
    joiners_in(query, step),
  )
}

spec fn offers_less(
  lattice: Lattice,
  initials: [Character],
  full: [Character],
  complete: Int,
  marks: Int,
  joiners: Int,
) -> Bool {
  most = (letters_in(initials), punctuation_in(initials), most_joiners(lattice, initials))
  most.0 <= complete
    and most.1 <= marks
    and most.2 <= joiners
    and (most != (complete, marks, joiners) or initials == full)
}
