// The spellings of a syllable as paths through a graph, since there may be too many to list.
import ./characters { Character, Key }
import ./consonants { Consonants }

// Every path starts at state 0, and can go on to a state that ends a spelling.
pub data Graph { states: List<State> }
  where states.size > 0 and every state in states {
    every edge in state.edges { edge.to < states.size }
  }

pub data State { edges: List<Edge> = [], is_end: Bool = false }

// An edge that `needs` a consonant is only there where the title's next character can begin with
// it. So one graph serves wherever its syllable is, and each use is given those consonants as
// `next`.
pub data Edge { key: Key, to: Size, needs: Char? = none }

pub fn is_met(needs: Char?, next: Consonants) -> Bool {
  if needs is some(letter) { next.has(letter) } else { true }
}

// Returns the states that typing `key` leads to from any of these, each of them once.
pub fn Graph.after(self, states: [Size], key: Key, next: Consonants) -> List<Size> {
  claim every to: Size {
    result.has(to) == any from in states { @leads(from, key, next, to) }
  }

  var reached = List<Size>()
  for i, from in states {
    invariant every to: Size {
      reached.has(to) == any done in states[..i] { @leads(done, key, next, to) }
    }

    spec before = reached
    for j, edge in @states[from].edges {
      invariant every to: Size {
        reached.has(to) == (before.has(to) or has_edge_to(@states[from].edges[..j], key, next, to))
      }

      if edge.key == key and is_met(edge.needs, next) { reached.push(edge.to) }
    }
  }

  reached.sort()
  reached.dedup()
  reached
}

pub fn Graph.has_edge(self, from: Size, key: Key) -> Bool {
  @states[from].edges.any(edge => edge.key == key)
}

// The symbols are the keys along a path that leads to the state.
pub spec fn Graph.reaches(self, symbols: [Character], next: Consonants, state: Int) -> Bool {
  claim if result { 0 <= state < @states.size }
  claim if result {
    every symbol in symbols { @has_key(symbol.key) }
  }

  last = symbols.last() else return state == 0
  any from in 0..@states.size {
    @reaches(symbols[..symbols.size - 1], next, from) and @leads(from, last.key, next, state)
  }
}

spec fn Graph.leads(self, from: Int, key: Key, next: Consonants, to: Int) -> Bool {
  has_edge_to(@edges_from(from), key, next, to)
}

spec fn has_edge_to(edges: [Edge], key: Key, next: Consonants, to: Int) -> Bool {
  any edge in edges {
    edge.key == key and is_met(edge.needs, next) and edge.to == to
  }
}

spec fn Graph.edges_from(self, state: Int) -> [Edge] {
  if 0 <= state < @states.size { @states[state].edges } else { [] }
}

pub spec fn Graph.is_begun(self, symbols: [Character], next: Consonants) -> Bool {
  any state in 0..@states.size { @reaches(symbols, next, state) }
}

pub spec fn Graph.is_spelled(self, symbols: [Character], next: Consonants) -> Bool {
  any state in 0..@states.size { @reaches(symbols, next, state) and @states[state].is_end }
}

pub spec fn Graph.has_key(self, key: Key) -> Bool {
  any state in @states {
    any edge in state.edges { edge.key == key }
  }
}

pub proof fn beginnings_are_begun(
  graph: Graph,
  symbols: [Character],
  next: Consonants,
  count: Size,
) {
  decreases symbols.size
  require count <= symbols.size
  claim if graph.is_begun(symbols, next) { graph.is_begun(symbols[..count], next) }

  if count < symbols.size {
    beginnings_are_begun(graph, symbols[..symbols.size - 1], next, count)
  }
}
