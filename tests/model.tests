// Compares the package with a model that does list every way to type a text. The alphabet is tiny,
// so that readings, words and characters are forever being mistaken for each other.
import random { Rng }
import readings { Item, Kind, Match, Score, Table }

// Each of these is one character, though some have two code points. A world's readings are made of
// one pair of sounds.
const sound_pairs: List<List<Text>> = [
  ["a", "b"],
  ["u", "v"],
  ["д", "ゖ"],
  ["ぁ", "ゔ"],
  ["b", "3"],
  ["จิ", "ง"],
]

const words: List<Text> = ["甲", "乙", "丙\u{20dd}"]
const separators: List<Text> = [" ", "'", "-"]
const punctuation: List<Text> = ["·", "🇯🇵", "ー", "˙", ":"]
const optional: List<Text> = separators + punctuation
const tones: List<Text> = ["3", "ˇ", "˙"]

// The model only sees plain characters, and the package is given any of their forms.
table other_forms(plain: Str) -> List<Text> {
  "a"  => ["A", "ａ", "ā", "Ą", "a\u{30c}"]
  "b"  => ["B", "Ｂ", "ḇ", "ƀ", "Ƀ\u{301}"]
  "u"  => ["ù", "Ų"]
  "ü"  => ["Ü", "ǚ", "u\u{308}"]
  "u:" => ["U:", "ｕ：", "u：", "Ｕ:"]
  "д"  => ["Д"]
  "ぁ" => ["ァ", "ｧ"]
  "ゔ" => ["ヴ", "ｳﾞ", "う\u{3099}"]
  "ゖ" => ["ヶ"]
  "甲" => ["甲\u{e0100}"]
  "3"  => ["３"]
  " "  => ["\u{3000}"]
  "'"  => ["＇", "’", "‘", "ʼ", "ʻ"]
  "-"  => ["－", "﹣", "\u{2010}", "\u{2011}"]
  ":"  => ["："]
  "ー" => ["ｰ"]
  else => []
}

data Part { characters: List<Text>, syllable: List<Text> }
data Entry { parts: List<Part>, commonness: readings.Commonness }
data World { entries: List<Entry>, text: List<Text> }

// One way to type the `length` characters at some place in the text.
data Way { kind: Kind, symbols: List<Text>, length: Int, rarity: Int }

// Less is better.
fn cost_of(score: Score) -> (Int, Int, Int, Int, Int, Int) {
  (-score.complete, -score.marks, -score.joiners, score.rarity, score.unmatched, score.leading)
}

fn World.first_score(self, start: Int) -> Score {
  Score { complete: 0, marks: 0, rarity: 0, unmatched: @text.size, leading: start }
}

fn with_way(take score: Score, way: Way) -> Score {
  score.rarity += way.rarity
  score.unmatched -= way.length
  if way.kind == :shortened { return score }
  for symbol in way.symbols {
    if not optional.has(symbol) {
      score.complete += 1
    } else if punctuation.has(symbol) {
      score.marks += 1
    } else if way.kind == :full {
      score.joiners += 1
    }
  }

  score
}

fn some_of(edit rng: Rng, choices: [Text], least: Int, most: Int) -> List<Text> {
  List.filled_by(least + rng.below(most - least + 1), _ => one_of(edit rng, choices))
}

fn one_of(edit rng: Rng, choices: [Text]) -> Text { choices[rng.below(choices.size)] }

fn written(edit rng: Rng, characters: [Text]) -> List<Text> {
  characters.map(plain => one_of(edit rng, other_forms(plain) + [plain]))
}

fn with_strays(edit rng: Rng, take symbols: List<Text>, strays: [Text], most: Int) -> List<Text> {
  for stray in some_of(edit rng, strays, 0, most) {
    symbols.insert(rng.below(symbols.size + 1), stray)
  }

  symbols
}

fn random_sounds(edit rng: Rng) -> List<Text> { sound_pairs[rng.below(sound_pairs.size)] }

fn random_syllable(edit rng: Rng, sounds: [Text]) -> List<Text> {
  var syllable = List<Text>()
  for sound in some_of(edit rng, sounds, 1, 3) {
    syllable.push(if sound == "u" { one_of(edit rng, ["u", "ü", "u:"]) } else { sound })
    if rng.chance(0.2) { syllable.push(one_of(edit rng, tones)) }
  }

  if rng.chance(0.3) { with_strays(edit rng, syllable, ["'", "-", "ー", "˙"], 2) } else { syllable }
}

fn random_world(edit rng: Rng, sounds: [Text]) -> World {
  letters = sounds + words
  var world = World { entries: [], text: some_of(edit rng, letters + letters + optional, 0, 3) }
  for _ in 0..8 {
    parts = List.filled_by(1 + rng.below(2), _ => Part {
      characters: some_of(edit rng, letters, 1, 2),
      syllable: random_syllable(edit rng, sounds),
    })

    if rng.below(4) == 0 and world.text.size < 6 {
      world.text += parts.flat_map(part => part.characters) + some_of(edit rng, optional, 0, 1)
    }

    world.entries.push(Entry { parts, commonness: 50 * rng.below(3) })
  }

  world
}

// `text` is the world's text, as it's written.
fn World.item(self, edit rng: Rng, text: [Text]) -> Item {
  var table = Table.new()
  for entry in @entries {
    word = entry.parts.map(part => written(edit rng, part.characters).join("")).join("|")
    reading = entry.parts.map(part => written(edit rng, part.syllable).join("")).join(" ")
    table.add(word, reading, entry.commonness)
  }

  Item.new(table, text.join(""))
}

// Each of a syllable's tones, apostrophes and hyphens is either typed or left off. Its u: is typed
// as ü is, or else as it's written.
fn spellings(syllable: [Text]) -> List<List<Text>> {
  has_number = syllable[0] == "3" or syllable.join("").contains("33")
  marks = separators + tones.filter(tone => not (has_number and tone == "3"))
  var all = List<List<Text>>()
  for (umlaut, has_colon) in [("u", false), ("v", false), ("u", true), ("v", true)] {
    var ways: List<List<Text>> = [[]]
    for symbol in syllable {
      keys: List<Text> = match symbol {
        "u:" if has_colon => ["u", ":"]
        "u:" | "ü" => [umlaut]
        else => [symbol]
      }

      typed = ways.map(way => way + keys)
      ways = if marks.has(symbol) { ways + typed } else { typed }
    }

    for way in ways { all.push_unique(way) }
  }

  all
}

fn World.ways(self, at: Int) -> List<Way> {
  if at == @text.size { return [] }
  var ways: List<Way> = [Way { kind: :itself, symbols: [@text[at]], length: 1, rarity: 0 }]
  for entry in @entries {
    word = entry.parts.flat_map(part => part.characters)
    for i, part in entry.parts {
      word_start = at - entry.parts[..i].sum(earlier => earlier.characters.size)
      if word_start < 0 or @text[word_start..].first_items(word.size) != word { continue }
      for spelling in spellings(part.syllable) {
        for size in 1..=spelling.size {
          ways.push(Way {
            kind: if size == spelling.size { :full } else { :shortened },
            symbols: spelling[..size],
            length: part.characters.size,
            rarity: 100 - entry.commonness,
          })
        }
      }
    }
  }

  ways
}

// Lists the score of every way to finish a match that has reached `at`.
fn World.scores(self, at: Int, query: [Text], score: Score, has_begun: Bool) -> List<Score> {
  if query.is_empty() { return [score] }
  var scores = List<Score>()
  if separators.has(query[0]) { scores += @scores(at, query[1..], score, has_begun) }

  if has_begun and at < @text.size and optional.has(@text[at]) {
    scores += @scores(at + 1, query, score, true)
  }

  for way in @ways(at) {
    if query.first_items(way.symbols.size) != way.symbols { continue }
    scores += @scores(at + way.length, query[way.symbols.size..], with_way(score, way), true)
  }

  scores
}

// Types a stretch of the text in a random mixture of the allowed ways.
fn World.random_ways(self, edit rng: Rng, is_allowed: fn(Way) -> Bool) -> List<Way> {
  var chosen = List<Way>(), at = rng.below(@text.size / 2 + 1)
  while at < @text.size and rng.below(8) > 0 {
    ways = @ways(at).filter(is_allowed)
    way = ways[rng.below(ways.size)]
    if not optional.has(@text[at]) or rng.chance(0.5) { chosen.push(way) }
    at += way.length
  }

  chosen
}

// Returns how many characters come before a byte offset, which mustn't be inside one.
fn count_before(characters: [Text], offset: Int) -> Int {
  for count in 0..=characters.size {
    if characters[..count].join("").size == offset { return count }
  }

  panic("an offset cuts through a character")
}

// `text` and `keystrokes` are the world's text and the query, as they were written.
fn World.check_pieces(self, query: [Text], text: [Text], keystrokes: [Text], found: Match) {
  var typed = 0, at = count_before(text, found.pieces.first()?.text.start else 0)
  var score = @first_score(count_before(text, found.highlights.first()?.start else 0))
  var matched = List<Int>()
  for piece in found.pieces {
    (start, end) = (count_before(text, piece.text.start), count_before(text, piece.text.end))
    symbols = query[typed..count_before(keystrokes, piece.query.end)]
    expect count_before(keystrokes, piece.query.start) == typed
    expect @text[at..start].all(character => optional.has(character))
    if piece.kind == :separator {
      expect separators.has(symbols.join("")) and start == end
    } else {
      fitting = @ways(start).filter(
        way => way.kind == piece.kind and way.symbols == symbols and way.length == end - start
      )
      commonest = fitting.min_by(way => way.rarity) else panic("a piece doesn't type its text")
      score = with_way(score, commonest)
    }

    for i in start..end { matched.push(i) }
    (typed, at) = (typed + symbols.size, end)
  }

  expect typed == query.size
  expect found.score == score

  var lit = List<Int>()
  for i, span in found.highlights {
    expect span.start < span.end and (i == 0 or found.highlights[i - 1].end < span.start)
    for j in count_before(text, span.start)..count_before(text, span.end) { lit.push(j) }
  }

  expect lit == matched
}

test "a query gets the best of all the ways that it matches, or none" (seed: u64) {
  var rng = random.new(seed)
  for _ in 0..20 {
    sounds = random_sounds(edit rng)
    world = random_world(edit rng, sounds)
    typed = world.random_ways(edit rng, _ => true).flat_map(way => way.symbols)
    query = with_strays(edit rng, typed, sounds + words + optional + tones + [" "], 2)

    var scores = List<Score>()
    for start in 0..=world.text.size {
      scores += world.scores(start, query, world.first_score(start), false)
    }

    (text, keystrokes) = (written(edit rng, world.text), written(edit rng, query))
    found = world.item(edit rng, text).find(keystrokes.join(""))
    expect found?.score == scores.min_by(cost_of)
    if found is some(each) { world.check_pieces(query, text, keystrokes, each) }
  }
}

test "a full reading never scores below its initials" (seed: u64) {
  var rng = random.new(seed)
  for _ in 0..20 {
    sounds = random_sounds(edit rng)
    world = random_world(edit rng, sounds)
    item = world.item(edit rng, world.text)
    ways = world.random_ways(edit rng, way => way.kind != :shortened)
    between = if rng.chance(0.5) { " " } else { "" }
    full = item.find(ways.map(way => way.symbols.join("")).join(between))
    initials = item.find(ways.map(way => way.symbols[0]).join(between))
    expect full is some(a) and initials is some(b) and not b.score.beats(a.score)
  }
}

// Types the first `most` symbols of each way. Separators come and go at random, and so does the
// text's own punctuation.
fn loosely(edit rng: Rng, ways: [Way], most: Int) -> Text {
  var typed = List<Text>()
  for way in ways {
    is_optional = way.kind == :itself and optional.has(way.symbols[0])
    if not is_optional or rng.chance(0.5) { typed.push(way.symbols.first_items(most).join("")) }
  }

  with_strays(edit rng, typed, separators, 6).join("")
}

test "initials that leave off a letter lose, whatever comes between them" (seed: u64) {
  var rng = random.new(seed)
  for _ in 0..20 {
    sounds = random_sounds(edit rng)
    world = random_world(edit rng, sounds)
    ways = world.random_ways(edit rng, way => way.kind != :shortened)
    if ways.all(way => way.symbols[1..].all(symbol => optional.has(symbol))) { continue }

    item = world.item(edit rng, world.text)
    full = item.find(loosely(edit rng, ways, ways.sum(way => way.symbols.size)))
    initials = item.find(loosely(edit rng, ways, 1))
    expect full is some(a) and initials is some(b) and a.score.beats(b.score)
  }
}

test "a search returns the best of the items that match, in order" (seed: u64, limit: u8) {
  var rng = random.new(seed)
  sounds = random_sounds(edit rng)
  worlds = List.filled_by(30, _ => random_world(edit rng, sounds))
  items = worlds.map(world => world.item(edit rng, world.text))
  query = some_of(edit rng, sounds + words[..1], 0, 3).join("")
  check_search(items, query, limit)
}

test "separators at the start of a query count wherever a text or a reading has them" (seed: u64) {
  var rng = random.new(seed)
  sounds = random_sounds(edit rng)
  items = List.filled_by(30, _ => {
    var world = random_world(edit rng, sounds + ["-", "'"])
    world.text = with_strays(edit rng, world.text, optional, 4)
    world.item(edit rng, written(edit rng, world.text))
  })

  for _ in 0..4 {
    lead = some_of(edit rng, some_of(edit rng, separators, 1, 4), 1, 12)
    query = lead + some_of(edit rng, sounds + words[..1], 0, 2)
    check_search(items, written(edit rng, query).join(""), rng.below(items.size))
  }
}

fn check_search(items: [Item], query: Str, limit: Size) {
  var hits = List<readings.Hit>()
  for index, item in items {
    if item.find(query) is some(found) { hits.push(readings.Hit { index, found }) }
  }

  hits.sort_by(hit => cost_of(hit.found.score))
  expect readings.search(items, query) == hits
  expect readings.search(items, query, limit) == hits.first_items(limit)
}
