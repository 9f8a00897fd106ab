// The spellings of a syllable as paths through a graph, since there may be too many to list.
import ./characters { Character, Key }

// Every path starts at state 0, and can go on to a state that ends a spelling.
pub data Graph { states: List<State> } where states.size > 0

pub data State { edges: List<Edge> = [], is_end: Bool = false }

pub data Edge { key: Key, to: Size }

// Returns the states that typing `key` leads to from any of these, each of them once.
pub fn Graph.after(self, states: [Size], key: Key) -> List<Size> {
  var reached = List<Size>()
  for from in states {
    for edge in @states[from].edges {
      if edge.key == key { reached.push(edge.to) }
    }
  }

  reached.sort()
  reached.dedup()
  reached
}

pub fn Graph.has_edge(self, from: Size, key: Key) -> Bool {
  @states[from].edges.any(edge => edge.key == key)
}

// The symbols are the keys along a path that leads to the state.
pub spec fn Graph.reaches(self, symbols: [Character], state: Int) -> Bool {
  last = symbols.last() else return state == 0
  any from in 0..@states.size {
    @reaches(symbols[..symbols.size - 1], from) and @leads(from, last.key, state)
  }
}

spec fn Graph.leads(self, from: Int, key: Key, to: Int) -> Bool {
  any edge in @edges_from(from) { edge.key == key and edge.to == to }
}

spec fn Graph.edges_from(self, state: Int) -> [Edge] {
  if 0 <= state < @states.size { @states[state].edges } else { [] }
}

pub spec fn Graph.is_begun(self, symbols: [Character]) -> Bool {
  any state in 0..@states.size { @reaches(symbols, state) }
}

pub spec fn Graph.is_spelled(self, symbols: [Character]) -> Bool {
  any state in 0..@states.size { @reaches(symbols, state) and @states[state].is_end }
}

pub spec fn Graph.has_key(self, key: Key) -> Bool {
  any state in @states {
    any edge in state.edges { edge.key == key }
  }
}
