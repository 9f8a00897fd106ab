// Why each word keeps just the readings that it was given. The trie stands for a list of readings
// for each word, which no other word shares.
part of tables

// The readings that have been added for just this word.
spec fn Table.readings_of(self, word: [Key]) -> [Placed] {
  if node_of(@children, word) is some(node) and node < @readings.size {
    @readings[node]
  } else {
    []
  }
}

// A word's readings have been followed by the `added` ones, and then perhaps by those in romaji.
spec fn gains(before: [Placed], after: [Placed], added: [Placed], has_romaji: Bool) -> Bool {
  kept = before + added
  if not has_romaji { return after == kept }
  kept.is_prefix_of(after) and are_romaji_for(after[kept.size..], added)
}

// Each of `readings` is in romaji, and has the characters and the rarity of one of `sources`.
spec fn are_romaji_for(readings: [Placed], sources: [Placed]) -> Bool {
  every placed in readings {
    placed.reading.spellings is :romaji(_) and any source in sources {
      placed.start == source.start
        and placed.reading.length == source.reading.length
        and placed.reading.rarity == source.reading.rarity
    }
  }
}

spec fn Table.has_only_romaji(self) -> Bool {
  every word: List<Key> {
    every placed in @readings_of(word) { placed.reading.spellings is :romaji(_) }
  }
}

// Apart from its readings in romaji, this table has just those of `plain`, which has romaji off.
pub spec fn Table.adds_romaji_to(self, plain: Table) -> Bool {
  not plain.has_romaji and every word: List<Key> {
    every placed: Placed {
      plain.readings_of(word).has(placed)
        == (@readings_of(word).has(placed) and placed.reading.spellings is :written(_))
    }
  }
}

// `placed` is a reading of a word that the text has at `start`, and that ends by `limit`.
spec fn Table.places(self, text: [Character], start: Int, limit: Int, placed: Placed) -> Bool {
  any end in start + 1..limit + 1 {
    has_shifted(@readings_of(word_at(text, start, end)), start, placed)
  }
}

pub proof fn romaji_moves_no_reading(off: Table, on: Table, text: [Character]) {
  require on.adds_romaji_to(off) and fit_in_a_list(text)
  claim every start in 0..text.size {
    every placed: Placed {
      off.places(text, start, text.size, placed)
        == (on.places(text, start, text.size, placed) and placed.reading.spellings is :written(_))
    }
  }
}

spec fn has_shifted(readings: [Placed], shift: Int, placed: Placed) -> Bool {
  any each in readings {
    each.start + shift == placed.start and each.reading == placed.reading
  }
}

spec fn word_at(text: [Character], start: Int, end: Int) -> [Key] {
  opaque
  if 0 <= start <= end <= text.size { text[start..end].map(character => character.key) } else { [] }
}

spec fn node_of(children: Children, word: [Key]) -> Size? {
  last = word.last() else return 0
  parent = try node_of(children, word[..word.size - 1])
  children.get((parent, last))
}

proof fn no_longer_word(table: Table, text: [Character], start: Size, stop: Int, limit: Int) {
  decreases limit
  require start <= stop <= limit <= text.size
  claim if node_of(table.children, word_at(text, start, stop)) is none {
    every end in stop..limit + 1 { node_of(table.children, word_at(text, start, end)) is none }
  }

  if limit > stop {
    no_longer_word(table, text, start, stop, limit - 1)
    prove word_at(text, start, limit) == word_at(text, start, limit - 1) + [text[limit - 1].key]
  }
}

// Every link joins two of the `size` nodes. None leads to the root, and no two lead to one node.
spec fn is_tree(children: Children, size: Int) -> Bool {
  size > 0
    and (every link, child in children { link.0 < size and 0 < child < size })
    and every link, child in children {
      every other, other_child in children { link == other or child != other_child }
    }
}

// The links of a tree with `size` nodes are kept, and any others lead to new nodes.
spec fn extends(children: Children, before: Children, size: Int) -> Bool {
  (every link, child in before { children.get(link) == child })
    and every link, child in children { before.has(link) or child >= size }
}

proof fn old_words_stay(children: Children, before: Children, size: Size, word: [Key]) {
  require is_tree(before, size) and extends(children, before, size)
  claim node_of(children, word) == node_of(before, word)
    or (node_of(before, word) is none and node_of(children, word) is some(node) and node >= size)

  if word.size > 0 {
    old_words_stay(children, before, size, word[..word.size - 1])
  }
}

proof fn words_have_their_own_nodes(children: Children, size: Size, a: [Key], b: [Key]) {
  require is_tree(children, size)
  claim if node_of(children, a) is some(node) and node_of(children, b) == node { a == b }

  if a.size > 0 and b.size > 0 {
    words_have_their_own_nodes(children, size, a[..a.size - 1], b[..b.size - 1])
  }
}
