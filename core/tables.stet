// The user's table of readings, and the search for its words in a text.
import unicode
import ./characters { Key }
import ./lattice { Lattice, Placed, Reading }

// How common a reading is, from 0 to 100. A good choice is the percentage of the time that the word
// is read that way.
pub type Commonness = Int where 0 <= it <= 100

pub type EntryError = empty_word | empty_reading | uneven(parts: Size, syllables: Size)

EntryError is Shown {
  fn text(self) -> Text {
    match self {
      :empty_word => "the word, or a part of it, is empty"
      :empty_reading => "the word has no reading"
      :uneven(parts, syllables) =>
        "the word has {parts.with_noun("part", "parts")}, but its reading has {syllables} syllables"
    }
  }
}

// The words are kept in a trie, whose root is node 0.
pub type Table {
  children: Map<(Size, Key), Size>,
  // For each node, the readings of the word that ends there, placed from the start of that word.
  readings: List<List<Placed>>,
}

pub fn Table.new() -> Table { Table { children: Map(), readings: [[]] } }

// Adds one reading of a character or a word. Spaces divide the reading into syllables.
//
//     add("行", "hang", 20)       one of several readings
//     add("银行", "yin hang")     a syllable for each character
//     add("今日", "kyou")         one syllable for the whole word
//     add("今日|は", "kyou wa")   a syllable for each part between bars
//
// An entry that's refused leaves the table as it was.
pub fn Table.add(edit self, word: Str, reading: Str, commonness: Commonness = 100)
    fails EntryError {
  claim if fails { identical(self, old self) }

  entry = place_syllables(word, unicode.words(reading), commonness)
  node = @add_word(entry.word)
  @readings[node].append(entry.readings)
}

// Returns the node at which the word ends.
fn Table.add_word(edit self, word: [Key]) -> Size {
  var node: Size = 0
  for key in word {
    node = @children.get_or_insert((node, key), @readings.size)
    if node == @readings.size { @readings.push([]) }
  }

  node
}

// Finds every word of the table in the text, including those that overlap.
pub fn lattice_of(table: Table, text: Str) -> Lattice {
  split = characters.split(text)
  var placed = List<Placed>()
  for start in 0..split.size {
    var node: Size = 0
    for character in split[start..] {
      node = table.children.get((node, character.key)) else break
      for each in table.readings[node] { placed.push(Placed { ..each, start: start + each.start }) }
    }
  }

  Lattice.new(split, placed)
}

data Entry { word: List<Key>, readings: List<Placed> }

fn place_syllables(word: Str, syllables: [Str], commonness: Commonness) -> Entry fails EntryError {
  if syllables.is_empty() { fail :empty_reading }
  parts = if syllables.size == 1 { [characters.keys(word)] } else { parts_of(word) }
  if word.is_empty() or parts.any(part => part.is_empty()) { fail :empty_word }
  if parts.size != syllables.size { fail :uneven(parts.size, syllables.size) }

  var entry = Entry { word: [], readings: [] }
  for i, part in parts {
    for keys in spellings(syllables[i]) {
      reading = Reading { keys, length: part.size, rarity: 100 - commonness }
      entry.readings.push(Placed { start: entry.word.size, reading: Frozen.of(reading) })
    }

    entry.word.extend(part)
  }

  entry
}

fn parts_of(word: Str) -> List<List<Key>> {
  if word.has('|') { return word.split('|').map(characters.keys) }
  unicode.graphemes(word).map(characters.keys)
}

// Returns the ways to type a syllable in full. Dictionaries write tone numbers, apostrophes and
// hyphens, which people leave off, and ü, for which people type u or v.
fn spellings(syllable: Str) -> List<List<Key>> {
  lower = unicode.nfd(unicode.lower(syllable))
  written = [lower, lower.replace("u\u{308}", "v")].map(spelling => characters.keys(spelling))
  bare = written.map(keys => without_tone_number(keys).filter(key => not is_joiner(key)))
  var all = List<List<Key>>()
  for keys in written + bare {
    if not keys.is_empty() { all.push_unique(keys) }
  }

  all
}

// These look at keys and not at text, so that they cover the full-width forms too.
fn without_tone_number(keys: [Key]) -> [Key] {
  has_tone = keys is [.., before, last] and is_digit(last) and not is_digit(before)
  if has_tone { keys[..keys.size - 1] } else { keys }
}

fn is_digit(key: Key) -> Bool { key is :single('0'..='9') }

fn is_joiner(key: Key) -> Bool { key is :single('\'' | '’' | '-') }
