// Why the search finds the best route. Each node's links lead back along a real route, and each
// step from a visited node is covered by another node that's at least as good. Neither fact depends
// on the heap's order, which only keeps the search quick.
part of routes

spec fn Search.is_valid(self, lattice: Lattice, query: [Character]) -> Bool {
  @is_sound(lattice, query) and is_closed(lattice, query, @visited, @waiting.items())
}

spec fn Search.is_sound(self, lattice: Lattice, query: [Character]) -> Bool {
  are_linked(lattice, query, @visited)
    and every node in @waiting.items() { is_linked(lattice, query, @visited, node, @visited.size) }
}

spec fn are_linked(lattice: Lattice, query: [Character], visited: [Node]) -> Bool {
  every i, node in visited { is_linked(lattice, query, visited, node, i) }
}

// The node is a start, or is one step on from one of the first `count` visited nodes.
spec fn is_linked(
  lattice: Lattice,
  query: [Character],
  visited: [Node],
  node: Node,
  count: Int,
) -> Bool {
  link = node.link else return is_start(lattice, node, node.at.character)
  link.parent < count <= visited.size
    and is_step(lattice, query, link.step)
    and link.step.start == visited[link.parent].at
    and link.step.end == node.at
    and exact(node.score) == exact(visited[link.parent].score).plus(query, link.step)
}

spec fn is_start(lattice: Lattice, node: Node, start: Int) -> Bool {
  size = lattice.characters.size
  start <= size
    and node.at.character == start
    and node.at.symbol == 0
    and exact(node.score) == scores.starting_total(size, start)
}

spec fn has_starts(lattice: Lattice, visited: [Node], count: Int) -> Bool {
  count <= visited.size and every start in 0..count { is_start(lattice, visited[start], start) }
}

spec fn covers(nodes: [Node], at: Position, total: Total) -> Bool {
  any node in nodes { node.at == at and not total.is_above(exact(node.score)) }
}

spec fn is_closed(lattice: Lattice, query: [Character], visited: [Node], waiting: [Node]) -> Bool {
  every node in visited {
    every step: Step {
      if step.start == node.at and is_step(lattice, query, step) {
        covers(visited, step.end, exact(node.score).plus(query, step))
          or covers(waiting, step.end, exact(node.score).plus(query, step))
      }
    }
  }
}

// The steps that led to a visited node.
spec fn trail(visited: [Node], index: Int) -> [Step] {
  decreases index

  node = visited.get(index) else return []
  link = node.link else return []
  if link.parent < index { trail(visited, link.parent) + [link.step] } else { [] }
}

proof fn trail_is_a_route(lattice: Lattice, query: [Character], visited: [Node], index: Size) {
  decreases index
  require index < visited.size and are_linked(lattice, query, visited)

  spec node = visited[index]
  spec start = trail(visited, index).first()?.start.character else node.score.leading
  claim is_route(lattice, query, start, trail(visited, index))
  claim ends_at(start, trail(visited, index), node.at)
  claim exact(node.score) == total_of(lattice.characters.size, query, start, trail(visited, index))

  if node.link is some(link) { trail_is_a_route(lattice, query, visited, link.parent) }
}

proof fn every_route_is_covered(
  lattice: Lattice,
  query: [Character],
  visited: [Node],
  start: Int,
  route: [Step],
) {
  require has_starts(lattice, visited, lattice.characters.size + 1)
  require is_closed(lattice, query, visited, [])
  require is_route(lattice, query, start, route)
  claim any node in visited {
    ends_at(start, route, node.at)
      and not total_of(lattice.characters.size, query, start, route).is_above(exact(node.score))
  }

  if route.size > 0 {
    every_route_is_covered(lattice, query, visited, start, route[..route.size - 1])
  }
}
