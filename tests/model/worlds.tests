// Makes random worlds and queries for the model, and writes them out for the package. The alphabets
// are tiny, so that readings, words and characters are forever being mistaken for each other.
import random { Rng }
import readings { Item, Table }
import /tests/helpers { one_of }
import ./rules { Entry, Part, Way, World, letters_of, optional, separators, tones }

pub fn some_of(edit rng: Rng, choices: [Text], least: Int, most: Int) -> List<Text> {
  List.filled_by(least + rng.below(most - least + 1), _ => one_of(edit rng, choices))
}

pub fn with_strays(
  edit rng: Rng,
  take symbols: List<Text>,
  strays: [Text],
  most: Int,
) -> List<Text> {
  for stray in some_of(edit rng, strays, 0, most) {
    symbols.insert(rng.below(symbols.size + 1), stray)
  }

  symbols
}

// Plain worlds.

// Each of these is one character, though some have two code points. A world's readings are made of
// one pair of sounds.
const sound_pairs: List<List<Text>> = [
  ["a", "b"],
  ["u", "v"],
  ["д", "ゖ"],
  ["ぁ", "ゔ"],
  ["b", "3"],
  ["จิ", "ง"],
]

pub const words: List<Text> = ["甲", "乙", "丙\u{20dd}"]

pub fn random_sounds(edit rng: Rng) -> List<Text> { sound_pairs[rng.below(sound_pairs.size)] }

fn random_syllable(edit rng: Rng, sounds: [Text]) -> List<Text> {
  var syllable = List<Text>()
  for sound in some_of(edit rng, sounds, 1, 3) {
    syllable.push(if sound == "u" { one_of(edit rng, ["u", "ü", "u:"]) } else { sound })
    if rng.chance(0.2) { syllable.push(one_of(edit rng, tones)) }
  }

  if rng.chance(0.3) { with_strays(edit rng, syllable, ["'", "-", "ー", "˙"], 2) } else { syllable }
}

pub fn random_world(edit rng: Rng, sounds: [Text]) -> World {
  letters = sounds + words
  var world = World { entries: [], text: some_of(edit rng, letters + letters + optional, 0, 3) }
  for _ in 0..8 {
    parts = List.filled_by(1 + rng.below(2), _ => Part {
      characters: some_of(edit rng, letters, 1, 2),
      syllable: random_syllable(edit rng, sounds),
    })

    if rng.below(4) == 0 and world.text.size < 6 {
      world.text += parts.flat_map(part => part.characters) + some_of(edit rng, optional, 0, 1)
    }

    world.entries.push(Entry { parts, commonness: 50 * rng.below(3) })
  }

  world
}

// Worlds of kana.

const kana: List<Text> = [
  "い", "う", "お", "く", "じ", "ち", "と", "に", "は", "へ", "ぶ", "ぽ", "ま", "を",
]

// How these are typed depends on their neighbors.
pub const joining_kana: List<Text> = ["ん", "っ", "っ", "ー", "う", "お", "ょ", "ぁ", "ぅ"]
const among_kana: List<Text> = ["b", "c", "h", "a", "3", "-", "'"]

pub fn random_kana_world(edit rng: Rng) -> World {
  sounds = some_of(edit rng, kana, 3, 3)
    + some_of(edit rng, joining_kana, 3, 3)
    + some_of(edit rng, among_kana, 0, 3)
  var world = World { entries: [], text: some_of(edit rng, sounds + words + ["·"], 1, 6) }
  for _ in 0..rng.below(4) {
    var parts = List<Part>(), at = rng.below(world.text.size)
    while at < world.text.size and (parts.is_empty() or rng.chance(0.4)) {
      characters = world.text[at..].first_items(1 + rng.below(2))
      parts.push(Part { characters, syllable: some_of(edit rng, sounds, 1, 3) })
      at += characters.size
    }

    world.entries.push(Entry { parts, commonness: 50 * rng.below(3) })
  }

  world
}

// Worlds with compounds.

pub const compounds: List<Text> = ["Ⅲ", "ﬁ", "ﬃ", "㉝", "㎙"]
pub const their_letters: List<Text> = ["f", "i", "m", "3"]

// Its entries are for compounds and for their separate letters, and its readings have both.
pub fn random_compound_world(edit rng: Rng) -> World {
  sounds = some_of(edit rng, their_letters + ["-", "ん"], 2, 3) + some_of(edit rng, compounds, 1, 1)
  var world = random_world(edit rng, sounds)
  world.text = with_strays(edit rng, world.text, compounds, 3)
  world
}

pub fn spelled_out(characters: [Text]) -> List<Text> {
  characters.flat_map(each => if compounds.has(each) { letters_of(each) } else { [each] })
}

// Queries.

// Types a stretch of the text in a random mixture of the allowed ways.
pub fn random_ways(edit rng: Rng, world: World, is_allowed: fn(Way) -> Bool) -> List<Way> {
  var chosen = List<Way>(), at = rng.below(world.text.size / 2 + 1)
  while at < world.text.size and rng.below(8) > 0 {
    ways = world.ways(at).filter(is_allowed)
    way = ways[rng.below(ways.size)]
    has_letter = world.text[at..at + way.length].any(character => not optional.has(character))
    if has_letter or rng.chance(0.5) { chosen.push(way) }
    at += way.length
  }

  chosen
}

// Types the first `most` symbols of each way. Separators come and go at random, and so does the
// text's own punctuation.
pub fn loosely(edit rng: Rng, ways: [Way], most: Int) -> Text {
  var typed = List<Text>()
  for way in ways {
    is_optional = way.kind == :itself and optional.has(way.symbols[0])
    if not is_optional or rng.chance(0.5) { typed.push(way.symbols.first_items(most).join("")) }
  }

  with_strays(edit rng, typed, separators, 6).join("")
}

// Drops up to two symbols from each end.
pub fn clipped(edit rng: Rng, symbols: [Text]) -> List<Text> {
  kept = symbols.last_items(max(symbols.size - rng.below(3), 1))
  copy kept.first_items(max(kept.size - rng.below(3), 1))
}

// What the package is given.

// The model only sees plain characters, and the package is given any of their forms.
table other_forms(plain: Str) -> List<Text> {
  "a"  => ["A", "ａ", "ā", "Ą", "a\u{30c}", "ɑ", "Ɑ\u{304}"]
  "b"  => ["B", "Ｂ", "ḇ", "ƀ", "Ƀ\u{301}"]
  "u"  => ["ù", "Ų"]
  "ü"  => ["Ü", "ǚ", "u\u{308}"]
  "u:" => ["U:", "ｕ：", "u：", "Ｕ:"]
  "д"  => ["Д"]
  "ぁ" => ["ァ", "ｧ"]
  "ゔ" => ["ヴ", "ｳﾞ", "う\u{3099}"]
  "ゖ" => ["ヶ"]
  "う" => ["ウ", "ｳ"]
  "は" => ["ハ", "ﾊ"]
  "ぽ" => ["ポ", "ﾎﾟ", "ほ\u{309a}"]
  "ょ" => ["ョ", "ｮ"]
  "っ" => ["ッ", "ｯ"]
  "ん" => ["ン", "ﾝ"]
  "甲" => ["甲\u{e0100}"]
  "3"  => ["３"]
  " "  => ["\u{3000}"]
  "'"  => ["＇", "’", "‘", "ʼ", "ʻ", "ʽ"]
  "-"  => ["－", "﹣", "\u{2010}", "\u{2011}"]
  ":"  => ["："]
  "ー" => ["ｰ"]
  "i"  => ["I", "ｉ", "í", "Ⅰ"]
  "Ⅲ"  => ["ⅲ", "Ⅲ\u{fe0f}"]
  else => []
}

pub fn written(edit rng: Rng, characters: [Text]) -> List<Text> {
  characters.map(plain => one_of(edit rng, other_forms(plain) + [plain]))
}

// `text` is the world's text, as it's written. `table` has no entries yet.
pub fn written_item(
  edit rng: Rng,
  world: World,
  text: [Text],
  take table: Table = Table.new(),
) -> Item {
  for entry in world.entries {
    word = entry.parts.map(part => written(edit rng, part.characters).join("")).join("|")
    reading = entry.parts.map(part => written(edit rng, part.syllable).join("")).join(" ")
    table.add(word, reading, entry.commonness)
  }

  Item.new(table, text.join(""))
}
