// The user's table of readings, and the search for its words in a text.
import ./characters { Character, Key, fit_in_a_list }
import ./entries { Commonness, EntryError }
import ./graphs { Graph }
import ./kana
import ./lattice { Lattice, Placed }
import ./reading { Reading }
import ./romaji
import ./spelling { Written }
import ./title_kana

part proofs/words_keep_their_readings

// The node that follows each node and key.
type Children = Map<(Size, Key), Size>

// A dictionary has the same syllables many times over. Sharing their graphs saves most of the
// memory that romaji takes, and keeps them in the cache during a search.
type Graphs = Map<Written, Frozen<Graph>>

// The words are kept in a trie, whose root is node 0.
pub type Table {
  children: Children,
  // For each node, the readings of the word that ends there, placed from the start of that word.
  readings: List<List<Placed>>,
  has_romaji: Bool,
  graphs: Graphs = Map(),
}
  claim is_tree(@children, @readings.size)

// With `romaji`, kana can be typed in Latin letters too, both in its readings and in titles.
pub fn Table.new(romaji: Bool = false) -> Table {
  claim result.has_romaji == romaji and result.has_only_romaji()
  claim if not romaji {
    every word: List<Key> { result.readings_of(word).is_empty() }
  }

  var table = Table { children: Map(), readings: [[]], has_romaji: romaji }
  if not romaji { return table }
  for syllable in title_kana.syllables() {
    table.add_readings(syllable.word, [Placed { start: 0, reading: Frozen.of(syllable.reading()) }])
  }

  table
}

// Adds one reading of a character or a word. Spaces divide the reading into syllables.
//
//     add("行", "hang", 20)       one of several readings
//     add("银行", "yin hang")     a syllable for each character
//     add("今日", "kyou")         one syllable for the whole word
//     add("今日|は", "kyou wa")   a syllable for each part between bars
//
// Invisible marks that stand by themselves are ignored. An entry that's refused leaves the table as
// it was.
pub fn Table.add(edit self, word: Str, reading: Str, commonness: Commonness = 100)
    fails EntryError {
  claim if fails { identical(self, old self) }
  claim @has_romaji == old @has_romaji

  // The word gains the entry's readings and loses none, and no other word changes.
  claim if entries.parse(word, reading, commonness) returns entry {
    succeeds and every other: List<Key> {
      gains(
        (old self).readings_of(other),
        @readings_of(other),
        if other == entry.word { entry.readings } else { [] },
        old @has_romaji,
      )
    }
  }

  var entry = entries.parse(word, reading, commonness)
  if @has_romaji {
    entry.readings.append(in_romaji(entry.readings, edit @graphs))
  }

  @add_readings(entry.word, take entry.readings)
}

fn Table.add_readings(edit self, word: [Key], take readings: List<Placed>) {
  claim every other: List<Key> {
    @readings_of(other)
      == (old self).readings_of(other) + if other == word { old readings } else { [] }
  }

  node = @add_word(word)
  prove every other: List<Key> { other == word or node_of(@children, other) != node } by {
    words_have_their_own_nodes(@children, @readings.size, other, word)
  }

  @readings[node].append(readings)
}

// Romaji adds a reading beside each one that has kana, so it can't take a match away.
fn in_romaji(readings: [Placed], edit known: Graphs) -> List<Placed> {
  claim are_romaji_for(result, readings)

  var added = List<Placed>()
  for placed in readings {
    :written(written) = placed.reading.spellings else continue
    if not written.keys.any(kana.is_kana) { continue }
    graph = known.get_or_insert_by(written, () => Frozen.of(romaji.of_reading(written)))
    reading = Reading { ..placed.reading.value, spellings: :romaji(graph) }
    added.push(Placed { ..placed, reading: Frozen.of(reading) })
  }

  added
}

// Returns the node at which the word ends.
fn Table.add_word(edit self, word: [Key]) -> Size {
  claim node_of(@children, word) == result
  claim every other: List<Key> { @readings_of(other) == (old self).readings_of(other) }

  var node: Size = 0
  for i, key in word {
    invariant is_tree(@children, @readings.size) and node < @readings.size
    invariant node_of(@children, word[..i]) == node
    invariant extends(@children, old @children, old @readings.size)
    invariant (old @readings).is_prefix_of(@readings)
    invariant every added in @readings[old @readings.size..] { added.is_empty() }

    spec before = @children
    spec size = @readings.size
    node = @children.get_or_insert((node, key), @readings.size)
    if node == @readings.size { @readings.push([]) }
    proof old_words_stay(@children, before, size, word[..i])
  }

  prove every other: List<Key> { @readings_of(other) == (old self).readings_of(other) } by {
    old_words_stay(@children, old @children, old @readings.size, other)
  }

  node
}

// Finds every word of the table in the text, including those that overlap.
pub fn lattice_of(table: Table, text: Str) -> Lattice {
  claim result.characters == characters.split(text)
  claim every at in 0..result.characters.size {
    every reading: Frozen<Reading> {
      result.readings_from(at).has(reading) == any start in 0..result.characters.size {
        table.places(result.characters, start, result.characters.size, Placed {
          start: at,
          reading,
        })
      }
    }
  }

  split = characters.split(text)
  var placed = List<Placed>()
  for start in 0..split.size {
    invariant every each: Placed {
      placed.has(each) == any earlier in 0..start { table.places(split, earlier, split.size, each) }
    }

    table.place_words(edit placed, split, start)
  }

  var found = Lattice.new(split, placed)
  if table.has_romaji { found.look_ahead() }
  found
}

// Adds the readings of every word that the text has at `start`.
fn Table.place_words(self, edit placed: List<Placed>, text: [Character], start: Size) {
  claim every each: Placed {
    placed.has(each) == ((old placed).has(each) or @places(text, start, text.size, each))
  }

  var node: Size = 0
  for at in start..text.size {
    invariant node_of(@children, word_at(text, start, at)) == node

    // Just the words that end by `at` have been placed.
    invariant every each: Placed {
      placed.has(each) == ((old placed).has(each) or @places(text, start, at, each))
    }

    prove node_of(@children, word_at(text, start, at + 1)) == @children.get((node, text[at].key))
    proof no_longer_word(self, text, start, at + 1, text.size)
    node = @children.get((node, text[at].key)) else return
    spec before = placed
    for i, entry in @readings[node] {
      invariant every each: Placed {
        placed.has(each) == (before.has(each) or has_shifted(@readings[node][..i], start, each))
      }

      placed.push(Placed { ..entry, start: start + entry.start })
    }
  }
}
