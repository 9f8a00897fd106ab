// The user's table of readings, and the search for its words in a text.
import unicode
import ./characters { Character, Key, has_invisible, is_joiner, visible_words, without_invisible }
import ./graphs { Graph }
import ./kana
import ./lattice { Lattice, Placed }
import ./reading { Reading }
import ./romaji
import ./spelling { Written }
import ./title_kana

part table_proofs

// How common a reading is, from 0 to 100. A good choice is the percentage of the time that the word
// is read that way.
pub type Commonness = Int where 0 <= it <= 100

pub type EntryError = empty_word | empty_reading | uneven(parts: Size, syllables: Size)

EntryError is Shown {
  fn text(self) -> Text {
    match self {
      :empty_word => "the word, or a part of it, is empty"
      :empty_reading => "the word has no reading"
      :uneven(parts, syllables) =>
        "the word has {parts.with_noun("part", "parts")}, but its reading has "
          + syllables.with_noun("syllable", "syllables")
    }
  }
}

// The node that follows each node and key.
type Children = Map<(Size, Key), Size>

// A dictionary has the same syllables many times over. Sharing their graphs saves most of the
// memory that romaji takes, and keeps them in the cache during a search.
type Graphs = Map<Written, Frozen<Graph>>

// The words are kept in a trie, whose root is node 0.
pub type Table {
  children: Children,
  // For each node, the readings of the word that ends there, placed from the start of that word.
  readings: List<List<Placed>>,
  has_romaji: Bool,
  graphs: Graphs = Map(),
}
  claim is_tree(@children, @readings.size)

// With `romaji`, kana can be typed in Latin letters too, both in its readings and in titles.
pub fn Table.new(romaji: Bool = false) -> Table {
  claim result.has_romaji == romaji and result.has_only_romaji()
  claim if not romaji {
    every word: List<Key> { result.readings_of(word).is_empty() }
  }

  var table = Table { children: Map(), readings: [[]], has_romaji: romaji }
  if not romaji { return table }
  for syllable in title_kana.syllables() {
    table.add_readings(syllable.word, [Placed { start: 0, reading: Frozen.of(syllable.reading()) }])
  }

  table
}

// Adds one reading of a character or a word. Spaces divide the reading into syllables.
//
//     add("行", "hang", 20)       one of several readings
//     add("银行", "yin hang")     a syllable for each character
//     add("今日", "kyou")         one syllable for the whole word
//     add("今日|は", "kyou wa")   a syllable for each part between bars
//
// Invisible marks that stand by themselves are ignored. An entry that's refused leaves the table as
// it was.
pub fn Table.add(edit self, word: Str, reading: Str, commonness: Commonness = 100)
    fails EntryError {
  claim if fails { identical(self, old self) }
  claim @has_romaji == old @has_romaji

  // The word gains the entry's readings and loses none, and no other word changes.
  claim if parse_entry(word, reading, commonness) returns entry {
    succeeds and every other: List<Key> {
      gains(
        (old self).readings_of(other),
        @readings_of(other),
        if other == entry.word { entry.readings } else { [] },
        old @has_romaji,
      )
    }
  }

  var entry = parse_entry(word, reading, commonness)
  if @has_romaji {
    entry.readings.append(in_romaji(entry.readings, edit @graphs))
  }

  @add_readings(entry.word, take entry.readings)
}

fn Table.add_readings(edit self, word: [Key], take readings: List<Placed>) {
  claim every other: List<Key> {
    @readings_of(other)
      == (old self).readings_of(other) + if other == word { old readings } else { [] }
  }

  node = @add_word(word)
  prove every other: List<Key> { other == word or node_of(@children, other) != node } by {
    words_have_their_own_nodes(@children, @readings.size, other, word)
  }

  @readings[node].append(readings)
}

// Romaji adds a reading beside each one that has kana, so it can't take a match away.
fn in_romaji(readings: [Placed], edit known: Graphs) -> List<Placed> {
  claim are_romaji_for(result, readings)

  var added = List<Placed>()
  for placed in readings {
    :written(written) = placed.reading.spellings else continue
    if not written.keys.any(kana.is_kana) { continue }
    graph = known.get_or_insert_by(written, () => Frozen.of(romaji.of_reading(written)))
    reading = Reading { ..placed.reading.value, spellings: :romaji(graph) }
    added.push(Placed { ..placed, reading: Frozen.of(reading) })
  }

  added
}

// Returns the node at which the word ends.
fn Table.add_word(edit self, word: [Key]) -> Size {
  claim node_of(@children, word) == result
  claim every other: List<Key> { @readings_of(other) == (old self).readings_of(other) }

  var node: Size = 0
  for i, key in word {
    invariant is_tree(@children, @readings.size) and node < @readings.size
    invariant node_of(@children, word[..i]) == node
    invariant extends(@children, old @children, old @readings.size)
    invariant (old @readings).is_prefix_of(@readings)
    invariant every added in @readings[old @readings.size..] { added.is_empty() }

    spec before = @children
    spec size = @readings.size
    node = @children.get_or_insert((node, key), @readings.size)
    if node == @readings.size { @readings.push([]) }
    proof old_words_stay(@children, before, size, word[..i])
  }

  prove every other: List<Key> { @readings_of(other) == (old self).readings_of(other) } by {
    old_words_stay(@children, old @children, old @readings.size, other)
  }

  node
}

// Finds every word of the table in the text, including those that overlap.
pub fn lattice_of(table: Table, text: Str) -> Lattice {
  claim result.characters == characters.split(text)
  claim every at in 0..result.characters.size {
    every reading: Frozen<Reading> {
      result.readings_from(at).has(reading) == any start in 0..result.characters.size {
        table.places(result.characters, start, result.characters.size, Placed {
          start: at,
          reading,
        })
      }
    }
  }

  split = characters.split(text)
  var placed = List<Placed>()
  for start in 0..split.size {
    invariant every each: Placed {
      placed.has(each) == any earlier in 0..start { table.places(split, earlier, split.size, each) }
    }

    table.place_words(edit placed, split, start)
  }

  var found = Lattice.new(split, placed)
  if table.has_romaji { found.look_ahead() }
  found
}

// Adds the readings of every word that the text has at `start`.
fn Table.place_words(self, edit placed: List<Placed>, text: [Character], start: Size) {
  claim every each: Placed {
    placed.has(each) == ((old placed).has(each) or @places(text, start, text.size, each))
  }

  var node: Size = 0
  for at in start..text.size {
    invariant node_of(@children, word_at(text, start, at)) == node

    // Just the words that end by `at` have been placed.
    invariant every each: Placed {
      placed.has(each) == ((old placed).has(each) or @places(text, start, at, each))
    }

    prove node_of(@children, word_at(text, start, at + 1)) == @children.get((node, text[at].key))
    proof no_longer_word(self, text, start, at + 1, text.size)
    node = @children.get((node, text[at].key)) else return
    spec before = placed
    for i, entry in @readings[node] {
      invariant every each: Placed {
        placed.has(each) == (before.has(each) or has_shifted(@readings[node][..i], start, each))
      }

      placed.push(Placed { ..entry, start: start + entry.start })
    }
  }
}

data Entry { word: List<Key>, readings: List<Placed> }

fn parse_entry(word: Str, written: Str, commonness: Commonness) -> Entry fails EntryError {
  if not (has_invisible(word) or has_invisible(written)) {
    return parse_visible_entry(word, written, commonness)
  }

  // Each part is taken alone, or else a joiner would stay as part of the bar before it.
  visible_word = word.split('|').map(without_invisible).join("|")
  parse_visible_entry(visible_word, visible_words(written), commonness)
}

fn parse_visible_entry(word: Str, written: Str, commonness: Commonness) -> Entry fails EntryError {
  claim if succeeds {
    every placed in result.readings { placed.reading.spellings is :written(_) }
  }

  syllables = unicode.words(written)
  if syllables.is_empty() { fail :empty_reading }
  parts = if syllables.size == 1 { [characters.keys(word)] } else { parts_of(word) }
  if word.is_empty() or parts.any(part => part.is_empty()) { fail :empty_word }
  if parts.size != syllables.size { fail :uneven(parts.size, syllables.size) }

  var entry = Entry { word: [], readings: [] }
  for i, part in parts {
    for keys in spellings(syllables[i]) {
      reading = Reading {
        spellings: :written(Written { keys, optional: optional_keys(keys) }),
        length: part.size,
        rarity: 100 - commonness,
      }

      entry.readings.push(Placed { start: entry.word.size, reading: Frozen.of(reading) })
    }

    entry.word.extend(part)
  }

  entry
}

fn parts_of(word: Str) -> List<List<Key>> {
  if word.has('|') { return word.split('|').map(characters.keys) }
  characters.keys(word).map(key => [key])
}

const umlaut = "u\u{308}"

// CC-CEDICT writes ü as u:, which may be typed as ü is, or as it's written.
fn spellings(syllable: Str) -> List<List<Key>> {
  written = unicode.nfd(unicode.lower(syllable))
  var all = List<List<Key>>()
  add_spellings(edit all, written)
  if written.chars.any(mark => mark is ':' | '：') {
    var meant = written
    for form in ["u:", "u：", "ｕ:", "ｕ："] { meant = meant.replace(form, umlaut) }
    add_spellings(edit all, meant)
  }

  all
}

// People type ü as u or v.
fn add_spellings(edit all: List<List<Key>>, syllable: Str) {
  all.push_unique(characters.keys(syllable))
  if syllable.contains(umlaut) {
    all.push_unique(characters.keys(syllable.replace(umlaut, "v")))
  }
}

// Dictionaries write tones, apostrophes and hyphens, which people leave off.
fn optional_keys(keys: [Key]) -> List<Key> {
  is_numbered = has_only_tone_digits(keys)
  var optional = List<Key>()
  for key in keys {
    is_tone = is_zhuyin_tone(key) or (is_numbered and is_digit(key))
    if is_tone or is_joiner(key) { optional.push_unique(key) }
  }

  optional
}

// A tone number is a single digit after a sound, so the digits of "3d" and "akb48" aren't tones.
fn has_only_tone_digits(keys: [Key]) -> Bool {
  for i, key in keys {
    if is_digit(key) and (i == 0 or is_digit(keys[i - 1])) { return false }
  }

  true
}

fn is_digit(key: Key) -> Bool { key is :single('0'..='9') }

// Unlike pinyin's, these tone marks are characters of their own.
fn is_zhuyin_tone(key: Key) -> Bool {
  match key {
    :single(mark) => mark is 'ˉ' | 'ˊ' | 'ˇ' | '\u{2cb}'
    :cluster(parts) => parts[..] == " \u{307}"  // This is what the neutral tone's ˙ folds to.
  }
}
