// One way to read a run of characters, and the symbols that type it.
import ./characters { Character, Key, has_latin_letter }
import ./graphs { Graph }
import ./spelling { Written }

// 0 is for a reading that's always used, and 100 for one that almost never is.
pub type Rarity = Int where 0 <= it <= 100

// `length` is how many characters it stands for.
pub data Reading { spellings: Spellings, length: Size, rarity: Rarity } where length > 0

// Romaji takes at least one Latin letter. Kana alone are left to the reading as it's written.
pub type Spellings = written(Written) | romaji(Graph)

pub spec fn Reading.is_begun(self, symbols: [Character]) -> Bool {
  match @spellings {
    :written(written) => written.is_begun(symbols)
    :romaji(graph) => has_latin_letter(symbols) and graph.is_begun(symbols)
  }
}

pub spec fn Reading.is_spelled(self, symbols: [Character]) -> Bool {
  match @spellings {
    :written(written) => written.is_spelled(written.keys.size, symbols)
    :romaji(graph) => graph.is_spelled(symbols)
  }
}

pub spec fn Reading.has_key(self, key: Key) -> Bool {
  match @spellings {
    :written(written) => written.keys.has(key)
    :romaji(graph) => graph.has_key(key)
  }
}

pub fn Reading.begins_with(self, key: Key) -> Bool {
  match @spellings {
    :written(written) => written.after(0, key) is not none
    :romaji(graph) => graph.has_edge(0, key)
  }
}

pub fn Reading.begins_with_both(self, first: Key, second: Key) -> Bool {
  match @spellings {
    :written(written) =>
      written.after(0, first) is some(done) and written.after(done, second) is not none
    :romaji(graph) =>
      graph.states[0].edges.any(edge => edge.key == first and graph.has_edge(edge.to, second))
  }
}

pub spec fn Reading.begins_as(self, symbols: [Character]) -> Bool {
  (symbols.size < 1 or @begins_with(symbols[0].key))
    and (symbols.size < 2 or @begins_with_both(symbols[0].key, symbols[1].key))
}

pub proof fn spellings_begin_the_reading(reading: Reading, symbols: [Character]) {
  require reading.is_begun(symbols)
  claim reading.begins_as(symbols)

  if reading.spellings is :written(written) {
    spelling.spellings_begin_the_reading(written, symbols)
  }
}

pub spec fn Reading.takes_alike(self, a: [Character], b: [Character]) -> Bool {
  @is_begun(a) == @is_begun(b) and @is_spelled(a) == @is_spelled(b)
}

pub proof fn only_the_key_counts(reading: Reading, a: [Character], b: [Character]) {
  require a.size == 1 and b.size == 1 and a[0].key == b[0].key
  claim reading.takes_alike(a, b)

  if reading.spellings is :written(written) {
    prove every count: Size { written.is_spelled(count, a) == written.is_spelled(count, b) } by {
      spelling.only_the_key_is_spelled(written, count, a, b)
    }
  }
}
