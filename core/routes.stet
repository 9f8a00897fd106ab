// Finds the best route that a query can take through a text.
//
// Routes that reach the same position have the same future, so only the best of them goes on. The
// work therefore grows with the positions that are reached, and not with the number of routes.
import ./characters { Character }
import ./lattice { Lattice }
import ./scores { Score, Total, exact, total_of }
import ./steps { Position, Step, ends_at, is_match, is_route, is_step, steps_from }

part proofs/best_route_is_found

pub data Route { score: Score, steps: List<Step> }

// The character of the text at which the route begins.
pub spec fn Route.start(self) -> Int { @steps.first()?.start.character else @score.leading }

// A route for claims, whose number of steps has no limit.
pub spec data Walk { start: Size, steps: List<Step> }

// The end of a partial route. One that has only just started has no link.
data Node { at: Position, score: Score, link: Link? }

// The step that led to a node, and the index of the visited node that it was taken from.
data Link { step: Step, parent: Size }

type Search { visited: List<Node>, waiting: Heap<Node> }

// Returns the best route that uses up the query, starting anywhere in the text.
pub fn best(lattice: Lattice, query: [Character]) -> Route? {
  spec size = lattice.characters.size

  // What's returned is a match, with its true score.
  claim if result is some(route) {
    is_match(lattice, query, route.start(), route.steps)
      and exact(route.score) == total_of(size, query, route.start(), route.steps)
  }

  // No match is missed and none is better, however many steps it has.
  claim every walk: Walk {
    if is_match(lattice, query, walk.start, walk.steps) {
      result is some(route)
        and not total_of(size, query, walk.start, walk.steps).is_above(exact(route.score))
    }
  }

  visited = explore(lattice, query)
  prove every walk: Walk {
    if is_match(lattice, query, walk.start, walk.steps) {
      any node in visited {
        node.at.symbol == query.size
          and not total_of(size, query, walk.start, walk.steps).is_above(exact(node.score))
      }
    }
  } by {
    every_route_is_covered(lattice, query, visited, walk.start, walk.steps)
  }

  last = try best_finished(visited, query.size)
  proof trail_is_a_route(lattice, query, visited, last)
  Route { score: visited[last].score, steps: steps_to(visited, last) }
}

// Returns a node for each position that can be reached, with the best score that reaches it.
fn explore(lattice: Lattice, query: [Character]) -> List<Node> {
  claim are_linked(lattice, query, result)
  claim has_starts(lattice, result, lattice.characters.size + 1)
  claim is_closed(lattice, query, result, [])

  var search = Search { visited: [], waiting: Heap() }
  search.visited.reserve(lattice.characters.size + 1)
  for start in 0..lattice.characters.size + 1 {
    invariant search.is_valid(lattice, query)
    invariant has_starts(lattice, search.visited, start) and search.visited.size == start

    at = Position { character: start, symbol: 0 }
    score = scores.initial(lattice.characters.size, start)
    search.visit(lattice, query, Node { at, score, link: none })
  }

  while not search.waiting.is_empty() {
    // Each step from a visited node is covered by a visited or a waiting one. So once nothing is
    // waiting, no route has been missed.
    invariant search.is_valid(lattice, query)

    search.advance(lattice, query)
  }

  search.visited
}

// Visits the next waiting node, unless its position has just been visited with as good a score.
fn Search.advance(edit self, lattice: Lattice, query: [Character]) {
  proved require @is_valid(lattice, query)
  claim @is_valid(lattice, query) and (old @visited).is_prefix_of(@visited)

  node = @waiting.pop(comes_first) else return
  prove is_closed(lattice, query, @visited, @waiting.items() + [node])
  if @visited.last() is some(last) and last.at == node.at and not node.score.beats(last.score) {
    return
  }

  @visit(lattice, query, node)
}

fn Search.visit(edit self, lattice: Lattice, query: [Character], node: Node) {
  proved require @is_sound(lattice, query)
    and is_linked(lattice, query, @visited, node, @visited.size)
  proved require is_closed(lattice, query, @visited, @waiting.items() + [node])
  claim @is_valid(lattice, query) and @visited == old @visited + [node]

  @visited.push(node)
  next = steps_from(lattice, query, node.at)
  for i, step in next {
    invariant every other in @waiting.items() {
      is_linked(lattice, query, @visited, other, @visited.size)
    }

    invariant every other in (old @waiting).items() { @waiting.items().has(other) }
    invariant every j in 0..i {
      covers(@waiting.items(), next[j].end, exact(node.score).plus(query, next[j]))
    }

    prove next.has(step)
    link = Link { step, parent: @visited.size - 1 }
    @waiting.push(
      Node { at: step.end, score: scores.after(node.score, query, step), link },
      comes_first,
    )
  }
}

// Every step moves forward in this order. So by the time that a position comes up, all of its nodes
// are waiting, and they come out together with the best one first.
fn comes_first(a: Node, b: Node) -> Bool {
  if a.at == b.at { return a.score.beats(b.score) }
  (a.at.character, a.at.symbol) < (b.at.character, b.at.symbol)
}

fn best_finished(visited: [Node], query_size: Size) -> Size? {
  claim if result is some(i) { i < visited.size and visited[i].at.symbol == query_size }
  claim every node in visited {
    if node.at.symbol == query_size { result is some(i) and not node.score.beats(visited[i].score) }
  }

  var found: Size? = none
  for i, node in visited {
    if node.at.symbol != query_size { continue }
    if found is some(rival) and not node.score.beats(visited[rival].score) { continue }
    found = i
  }

  found
}

fn steps_to(visited: [Node], last: Size) -> List<Step> {
  proved require every i, node in visited {
    if node.link is some(link) { link.parent < i }
  }

  claim result == trail(visited, last)

  var taken = List<Step>(), index = last
  while visited[index].link is some(link) {
    invariant trail(visited, index) + taken.reversed() == trail(visited, last)

    taken.push(link.step)
    index = link.parent
  }

  taken.reversed()
}
