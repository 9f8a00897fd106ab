// Builds the graph of a syllable's spellings in romaji. State i is where its first i keys lie
// behind, and any further states are partway through a kana.
import ./characters { Key }
import ./consonants { is_consonant }
import ./graphs { Edge, Graph, State }
import ./kana
import ./spelling { Written }

// In a table's reading, each kana or pair may be typed as itself or in romaji.
pub fn of_reading(written: Written) -> Graph {
  var builder = Builder.new(written.keys)
  for at, key in reverse written.keys {
    builder.states[at].edges.push(Edge { key, to: at + 1 })
    if written.optional.has(key) { builder.make_optional(at) }
    builder.add_romaji(at)
  }

  Graph { states: builder.states }
}

// A title's own syllables are typed in romaji only.
pub fn of_title(keys: [Key]) -> Graph {
  var builder = Builder.new(keys)
  for at in reverse 0..keys.size { builder.add_romaji(at) }
  Graph { states: builder.states }
}

// It works back from the last key, since a key's edges depend on those that follow.
type Builder { keys: [Key], states: List<State> }

fn Builder.new(keys: [Key]) -> Builder {
  Builder { keys, states: List.filled_by(keys.size + 1, at => State { is_end: at == keys.size }) }
}

// If a symbol could be this key or a later one, it may as well be this one. Leaving out the later
// edge keeps a long run of optional keys from giving each state an edge for all of them.
fn Builder.make_optional(edit self, at: Size) {
  @states[at].edges.append(@states[at + 1].edges.filter(edge => edge.key != @keys[at]))
  @states[at].is_end = @states[at + 1].is_end
}

// Adds the spellings of the kana at `at`, and of the pair that it begins.
fn Builder.add_romaji(edit self, at: Size) {
  first_added = @states.size
  for end in at + 1..=min(at + 2, @keys.size) {
    for spelling in kana.spellings(@keys[at..end]) {
      var edges = @last_edges(spelling, end, first_added)
      for letter in reverse spelling.bytes[..spelling.size - 1] {
        edges = [edge(letter, @state_with(edges, first_added))]
      }

      @states[at].edges.append(edges)
    }
  }

  if @keys[at] is :single('ん' | 'っ') { @add_borrowed(at) }
}

// Adds the spellings that ん or っ gets from what follows.
fn Builder.add_borrowed(edit self, at: Size) {
  var following = openings(@states, at + 1)
  if @states[at + 1].is_end {
    for letter in consonants.all.chars { following.push(Opening { letter, needs: letter }) }
  }

  is_n = @keys[at] == :single('ん')
  for opening in following {
    if is_n and opening.letter is not 'b' | 'm' | 'p' { continue }
    key = Key.single(if is_n { 'm' } else { opening.letter })
    @states[at].edges.push_unique(Edge { key, to: at + 1, needs: opening.needs })
  }
}

// A consonant that can be typed first. `needs` is as for an edge.
pub data Opening { letter: Char, needs: Char? }

// Returns the consonants that the paths from a state begin with. One that begins with ch counts as
// t too.
pub fn openings(states: [State], from: Size) -> List<Opening> {
  var found = List<Opening>()
  for first in states[from].edges {
    :single(letter) = first.key else continue
    if is_consonant(letter) { found.push(Opening { letter, needs: first.needs }) }
    if letter != 'c' { continue }

    // If the c needs anything, it's a っ, which begins with t anyway.
    for second in states[first.to].edges {
      if second.key == :single('h') { found.push(Opening { letter: 't', needs: second.needs }) }
    }
  }

  found
}

// Returns the edges for a spelling's last letter, which may also stand for a long vowel at `end`.
fn Builder.last_edges(edit self, spelling: Str, end: Size, first_added: Size) -> List<Edge> {
  last = spelling[spelling.size - 1]
  var edges: List<Edge> = [edge(last, end)]
  if end < @keys.size and kana.is_long_vowel(@keys[end], spelling) {
    edges.push(edge(last, end + 1))
    if @keys[end] == :single('ー') {
      edges.push(edge(last, @state_with([edge(last, end + 1), edge('-', end + 1)], first_added)))
    }
  }

  edges
}

// A kana's spellings share their endings, as tsu, xtsu and ltsu do. Its states begin at
// `first_added`.
fn Builder.state_with(edit self, take edges: List<Edge>, first_added: Size) -> Size {
  if @states[first_added..].find_where(state => state.edges == edges) is some(offset) {
    return first_added + offset
  }

  @states.push(State { edges })
  @states.size - 1
}

fn edge(letter: u8, to: Size) -> Edge { Edge { key: :single(Char(letter)), to } }
