// One way to read a run of characters, and the symbols that type it.
import ./characters { Character, Key, has_latin_letter }
import ./consonants { Consonants }
import ./graphs { Graph, is_met }
import ./romaji
import ./spelling { Written }

// 0 is for a reading that's always used, and 100 for one that almost never is.
pub type Rarity = Int where 0 <= it <= 100

// `length` is how many characters it stands for.
pub data Reading { spellings: Spellings, length: Size, rarity: Rarity } where length > 0

// Romaji takes at least one Latin letter. Kana alone are left to the reading as it's written.
pub type Spellings = written(Written) | romaji(Frozen<Graph>)

pub spec fn Reading.is_begun(self, symbols: [Character], next: Consonants) -> Bool {
  match @spellings {
    :written(written) => written.is_begun(symbols)
    :romaji(graph) => has_latin_letter(symbols) and graph.is_begun(symbols, next)
  }
}

pub spec fn Reading.is_spelled(self, symbols: [Character], next: Consonants) -> Bool {
  match @spellings {
    :written(written) => written.is_spelled(written.keys.size, symbols)
    :romaji(graph) => graph.is_spelled(symbols, next)
  }
}

pub spec fn Reading.has_key(self, key: Key) -> Bool {
  match @spellings {
    :written(written) => written.keys.has(key)
    :romaji(graph) => graph.has_key(key)
  }
}

pub fn Reading.begins_with(self, key: Key) -> Bool {
  match @spellings {
    :written(written) => written.after(0, key) is not none
    :romaji(graph) => graph.has_edge(0, key)
  }
}

pub fn Reading.begins_with_both(self, first: Key, second: Key) -> Bool {
  match @spellings {
    :written(written) =>
      written.after(0, first) is some(done) and written.after(done, second) is not none
    :romaji(graph) =>
      graph.states[0].edges.any(edge => edge.key == first and graph.has_edge(edge.to, second))
  }
}

// Adds the consonants that the reading can begin with. One that begins with ch counts as t too.
pub fn Reading.add_first_consonants(self, edit found: Consonants, next: Consonants) {
  match @spellings {
    :written(written) => {
      if written.keys.first_where(key => not written.optional.has(key)) is some(:single(first)) {
        found.add(first)
      }

      if @begins_with_both(:single('c'), :single('h')) { found.add('t') }
    }
    :romaji(graph) => for opening in romaji.openings(graph.states, 0) {
      if is_met(opening.needs, next) { found.add(opening.letter) }
    }
  }
}

pub spec fn Reading.begins_as(self, symbols: [Character]) -> Bool {
  (symbols.size < 1 or @begins_with(symbols[0].key))
    and (symbols.size < 2 or @begins_with_both(symbols[0].key, symbols[1].key))
}

pub proof fn spellings_begin_the_reading(reading: Reading, symbols: [Character], next: Consonants) {
  require reading.is_begun(symbols, next)
  claim reading.begins_as(symbols)

  if reading.spellings is :written(written) {
    spelling.spellings_begin_the_reading(written, symbols)
  }

  if reading.spellings is :romaji(graph) {
    graphs.beginnings_are_begun(graph.value, symbols, next, min(symbols.size, 2))
  }
}

pub spec fn Reading.takes_alike(self, a: [Character], b: [Character], next: Consonants) -> Bool {
  @is_begun(a, next) == @is_begun(b, next) and @is_spelled(a, next) == @is_spelled(b, next)
}

pub proof fn only_the_key_counts(
  reading: Reading,
  a: [Character],
  b: [Character],
  next: Consonants,
) {
  require a.size == 1 and b.size == 1 and a[0].key == b[0].key
  claim reading.takes_alike(a, b, next)

  if reading.spellings is :written(written) {
    prove every count: Size { written.is_spelled(count, a) == written.is_spelled(count, b) } by {
      spelling.only_the_key_is_spelled(written, count, a, b)
    }
  }
}
