// Why a separator that stands for nothing never raises a score.
import ../characters { Character, fit_in_a_list, without_separators }
import ../compounds
import ../lattice { Lattice }
import ../routes
import ../scores { exact, total_of }
import ../steps { Position, Step, ends_at, is_match, is_route, is_step }

// Whatever `route` scores for "a o i", "aoi" scores at least as well.
pub fn separators_add_nothing(
  lattice: Lattice,
  spaced: [Character],
  bare: [Character],
  start: Size,
  route: List<Step>,
) -> routes.Route? {
  proved require is_match(lattice, spaced, start, route) and bare == without_separators(spaced)
  proved require every step in route { has_no_matched_separator(lattice, spaced, step) }
  claim result is some(found)
    and not total_of(lattice.characters.size, spaced, start, route).is_above(exact(found.score))

  spec total = total_of(lattice.characters.size, spaced, start, route)
  proof bare_route_scores_the_same(lattice, spaced, start, route)
  proof best_is_no_worse(lattice, bare, total.leading, bare_route(spaced, route))
  routes.best(lattice, bare)
}

proof fn best_is_no_worse(lattice: Lattice, query: [Character], start: Int, route: [Step]) {
  require is_match(lattice, query, start, route) and fit_in_a_list(query)
  claim if routes.best(lattice, query) returns best {
    best is some(found)
      and not total_of(lattice.characters.size, query, start, route).is_above(exact(found.score))
  }
}

// The separators that fall inside a compound stand for nothing either.
spec fn has_no_matched_separator(lattice: Lattice, query: [Character], step: Step) -> Bool {
  step.kind == :separator
    or step.types_letters(lattice, query)
    or every symbol in step.typed(query) { symbol.role != :separator }
}

// The same position, in the query without its separators.
spec fn bare_position(query: [Character], at: Position) -> Position {
  Position { ..at, symbol: without_separators(query.first_items(at.symbol)).size }
}

spec fn bare_step(query: [Character], step: Step) -> Step {
  opaque
  Step { ..step, start: bare_position(query, step.start), end: bare_position(query, step.end) }
}

// Drops the separators' steps, and those that pass over text at either end of the match.
spec fn bare_route(query: [Character], route: [Step]) -> [Step] {
  claim result.size <= route.size

  last = route.last() else return []
  earlier = bare_route(query, route[..route.size - 1])
  if is_kept(query, last) { earlier + [bare_step(query, last)] } else { earlier }
}

spec fn is_kept(query: [Character], step: Step) -> Bool {
  step.kind != :separator
    and bare_position(query, step.end).symbol > 0
    and bare_position(query, step.start).symbol < without_separators(query).size
}

proof fn bare_route_scores_the_same(
  lattice: Lattice,
  query: [Character],
  start: Size,
  route: [Step],
) {
  require is_route(lattice, query, start, route)
  require every step in route { has_no_matched_separator(lattice, query, step) }

  spec size = lattice.characters.size
  spec total = total_of(size, query, start, route)
  spec end = bare_position(query, route.last()?.end else Position { character: start, symbol: 0 })
  spec bare = bare_route(query, route)
  claim if end.symbol == 0 {
    bare.is_empty() and total.leading == end.character
  } else {
    total.leading < end.character
  }

  claim (bare.last()?.end.symbol else 0) == end.symbol
  claim end.symbol == without_separators(query).size or ends_at(total.leading, bare, end)
  claim is_route(lattice, without_separators(query), total.leading, bare)
  claim total_of(size, without_separators(query), total.leading, bare) == total

  if route.last() is some(last) {
    bare_route_scores_the_same(lattice, query, start, route[..route.size - 1])
    bare_step_types_the_same(lattice, query, last)
    scores.separators_are_not_counted(last.typed(query))
  }
}

proof fn bare_step_types_the_same(lattice: Lattice, query: [Character], step: Step) {
  require is_step(lattice, query, step) and has_no_matched_separator(lattice, query, step)

  spec from = bare_position(query, step.start).symbol
  spec to = bare_position(query, step.end).symbol
  spec bare = without_separators(query)
  claim to <= bare.size
  claim to - from == without_separators(step.typed(query)).size
  claim (to == from) == (step.kind == :separator or step.kind is none)
  claim bare_step(query, step).typed(bare) == without_separators(step.typed(query))
  claim if is_kept(query, step) { is_step(lattice, bare, bare_step(query, step)) }

  if step.types_letters(lattice, query) {
    spec letters = lattice.characters[step.start.character].letters()
    bare_letters_are_typed(letters, query, step.start.symbol, step.end.symbol)
  }
}

proof fn bare_letters_are_typed(letters: [u8], query: [Character], start: Size, end: Size) {
  require compounds.is_typed(letters, query, start, end)

  spec bare = without_separators(query)
  spec from = without_separators(query.first_items(start)).size
  spec to = without_separators(query.first_items(end)).size
  claim compounds.is_typed(letters, bare, from, to)

  spec typed = without_separators(query[start..end])
  prove without_separators(bare[from..to]) == typed
}
