// Finds the best route that a query can take through a text.
//
// Routes that reach the same position have the same future, so only the best of them goes on. The
// work therefore grows with the positions that are reached, and not with the number of routes.
import ./characters { Character }
import ./lattice { Lattice }
import ./scores { Score }
import ./steps { Position, Step, steps_from }

pub data Route { score: Score, steps: List<Step> }

// The end of a partial route. One that has only just started has no link.
data Node { at: Position, score: Score, link: Link? }

// The step that led to a node, and the index of the visited node that it was taken from.
data Link { step: Step, parent: Size }

type Search { visited: List<Node>, waiting: Heap<Node> }

// Returns the best route that uses up the query, starting anywhere in the text.
pub fn best(lattice: Lattice, query: [Character]) -> Route? {
  visited = explore(lattice, query)
  last = try best_finished(visited, query.size)
  Route { score: visited[last].score, steps: steps_to(visited, last) }
}

// Returns a node for each position that can be reached, with the best score that reaches it.
fn explore(lattice: Lattice, query: [Character]) -> List<Node> {
  var search = Search { visited: [], waiting: Heap() }
  for start in 0..lattice.characters.size + 1 {
    at = Position { character: start, symbol: 0 }
    score = scores.initial(lattice.characters.size, start)
    search.visit(lattice, query, Node { at, score, link: none })
  }

  while search.waiting.pop(comes_first) is some(node) {
    if search.visited.last()?.at != node.at { search.visit(lattice, query, node) }
  }

  search.visited
}

fn Search.visit(edit self, lattice: Lattice, query: [Character], node: Node) {
  for step in steps_from(lattice, query, node.at) {
    link = Link { step, parent: @visited.size }
    @waiting.push(Node { at: step.end, score: scores.after(node.score, step), link }, comes_first)
  }

  @visited.push(node)
}

// Every step moves forward in this order. So by the time that a position comes up, all of its nodes
// are waiting, and they come out together with the best one first.
fn comes_first(a: Node, b: Node) -> Bool {
  if a.at == b.at { return a.score.beats(b.score) }
  (a.at.character, a.at.symbol) < (b.at.character, b.at.symbol)
}

fn best_finished(visited: [Node], query_size: Size) -> Size? {
  var found: Size? = none
  for i, node in visited {
    if node.at.symbol != query_size { continue }
    if found is some(rival) and not node.score.beats(visited[rival].score) { continue }
    found = i
  }

  found
}

fn steps_to(visited: [Node], last: Size) -> List<Step> {
  var taken = List<Step>(), index = last
  while visited[index].link is some(link) {
    taken.push(link.step)
    index = link.parent
  }

  taken.reversed()
}
