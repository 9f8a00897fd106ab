// Why typing compounds as their letters only adds matches.
import ../characters { Character }
import ../lattice { Lattice }
import ../routes
import ../steps { Step, is_route }

// `plain` is the same text with the same readings, but none of its characters counts as a compound.
pub fn compounds_only_add(plain: Lattice, lattice: Lattice, query: [Character]) -> Bool {
  proved require lattice.adds_compounds_to(plain)
  claim result

  before = routes.best(plain, query) else return true
  proof route_is_kept(plain, lattice, query, before.start(), before.steps)
  after = routes.best(lattice, query) else return false
  not before.score.beats(after.score)
}

proof fn route_is_kept(
  plain: Lattice,
  lattice: Lattice,
  query: [Character],
  start: Int,
  route: [Step],
) {
  require lattice.adds_compounds_to(plain) and is_route(plain, query, start, route)
  claim is_route(lattice, query, start, route)

  if route.last() is some(last) {
    route_is_kept(plain, lattice, query, start, route[..route.size - 1])
  }
}
