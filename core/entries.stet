// Works out what a table's entry means: the characters of its word, and the readings of each part.
// The proofs take nearly all of this as given, so it's the tests that check it.
import unicode
import ./characters { Key, is_ascii_or_common_han, is_joiner }
import ./lattice { Placed }
import ./reading { Reading }
import ./spelling { Written }

// How common a reading is, from 0 to 100. A good choice is the percentage of the time that the word
// is read that way.
pub type Commonness = Int where 0 <= it <= 100

pub type EntryError = empty_word | empty_reading | uneven(parts: Size, syllables: Size)

EntryError is Shown {
  fn text(self) -> Text {
    match self {
      :empty_word => "the word, or a part of it, is empty"
      :empty_reading => "the word has no reading"
      :uneven(parts, syllables) =>
        "the word has {parts.with_noun("part", "parts")}, but its reading has "
          + syllables.with_noun("syllable", "syllables")
    }
  }
}

// The readings are placed from the start of the word.
pub data Entry { word: List<Key>, readings: List<Placed> }

pub fn parse(word: Str, written: Str, commonness: Commonness) -> Entry fails EntryError {
  claim if succeeds {
    every placed in result.readings { placed.reading.spellings is :written(_) }
  }

  (visible_word, visible_reading) = (visible_parts(word), visible_fields(written))
  syllables = unicode.words(visible_reading else written)
  if syllables.is_empty() { fail :empty_reading }
  parts = parts_of(visible_word else word, syllables.size)
  if parts.is_empty() or parts.any(part => part.is_empty()) { fail :empty_word }
  if parts.size != syllables.size { fail :uneven(parts.size, syllables.size) }

  var entry = Entry { word: [], readings: [] }
  for i, part in parts {
    for keys in spellings(syllables[i]) {
      reading = Reading {
        spellings: :written(Written { keys, optional: optional_keys(keys) }),
        length: part.size,
        rarity: 100 - commonness,
      }

      entry.readings.push(Placed { start: entry.word.size, reading: Frozen.of(reading) })
    }

    entry.word.extend(part)
  }

  entry
}

fn parts_of(word: Str, syllable_count: Size) -> List<List<Key>> {
  if syllable_count == 1 { return [characters.keys(word)] }
  if word.has('|') { return word.split('|').map(characters.keys) }
  characters.keys(word).map(key => [key])
}

// A table is read as if it had no invisible marks that stand by themselves. One that's part of
// another character, such as the U+200D in an emoji, stays.
//
// `parse` drops them from every entry, since a caller of `Table.add` may pass any text. table_lines
// also drops them from each line first, or one could hide a #, a % or a blank line. That still
// leaves a U+200D after a word's bar for `parse`, since a line is only divided at its spaces.
pub fn without_invisible(text: Str) -> Text {
  var visible = "", start = 0
  for character in characters.split(text) {
    codes = text[start..character.end]
    if not codes.chars.all(unicode.is_default_ignorable) { visible.add(codes) }
    start = character.end
  }

  visible
}

// Each field of a line or a reading is taken alone, or else a U+200D would stay as part of the
// space before it. A text with no invisible mark gives none, to save a copy.
pub fn visible_fields(text: Str) -> Text? {
  if has_invisible(text) { unicode.words(text).map(without_invisible).join(" ") } else { none }
}

// The same for the parts between a word's bars.
fn visible_parts(word: Str) -> Text? {
  if has_invisible(word) { word.split('|').map(without_invisible).join("|") } else { none }
}

fn has_invisible(text: Str) -> Bool {
  text.chars.any(code => not is_ascii_or_common_han(code) and unicode.is_default_ignorable(code))
}

const umlaut = "u\u{308}"

// CC-CEDICT writes ü as u:, which may be typed as ü is, or as it's written.
fn spellings(syllable: Str) -> List<List<Key>> {
  written = unicode.nfd(unicode.lower(syllable))
  var all = List<List<Key>>()
  add_spellings(edit all, written)
  if written.chars.any(code => code is ':' | '：') {
    var meant = written
    for form in ["u:", "u：", "ｕ:", "ｕ："] { meant = meant.replace(form, umlaut) }
    add_spellings(edit all, meant)
  }

  all
}

// People type ü as u or v.
fn add_spellings(edit all: List<List<Key>>, syllable: Str) {
  all.push_unique(characters.keys(syllable))
  if syllable.contains(umlaut) {
    all.push_unique(characters.keys(syllable.replace(umlaut, "v")))
  }
}

// Dictionaries write tones, apostrophes and hyphens, which people leave off.
fn optional_keys(keys: [Key]) -> List<Key> {
  is_numbered = has_only_tone_digits(keys)
  var optional = List<Key>()
  for key in keys {
    is_tone = is_zhuyin_tone(key) or (is_numbered and is_digit(key))
    if is_tone or is_joiner(key) { optional.push_unique(key) }
  }

  optional
}

// A tone number is a single digit after a sound, so the digits of "3d" and "akb48" aren't tones.
fn has_only_tone_digits(keys: [Key]) -> Bool {
  for i, key in keys {
    if is_digit(key) and (i == 0 or is_digit(keys[i - 1])) { return false }
  }

  true
}

fn is_digit(key: Key) -> Bool { key is :single('0'..='9') }

// Unlike pinyin's, these tone marks are characters of their own.
fn is_zhuyin_tone(key: Key) -> Bool {
  match key {
    :single(code) => code is 'ˉ' | 'ˊ' | 'ˇ' | '\u{2cb}'
    :cluster(parts) => parts[..] == " \u{307}"  // This is what the neutral tone's ˙ folds to.
  }
}
