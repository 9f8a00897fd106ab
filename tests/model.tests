// Compares the package with a model that does list every way to type a text. The alphabet is tiny,
// so that readings, words and characters are forever being mistaken for each other.
import random { Rng }
import readings { Item, Kind, Match, Score, Table }
import unicode
import ./helpers { one_of }
import ./romaji_model { Setting }

// Each of these is one character, though some have two code points. A world's readings are made of
// one pair of sounds.
const sound_pairs: List<List<Text>> = [
  ["a", "b"],
  ["u", "v"],
  ["д", "ゖ"],
  ["ぁ", "ゔ"],
  ["b", "3"],
  ["จิ", "ง"],
]

const words: List<Text> = ["甲", "乙", "丙\u{20dd}"]
const separators: List<Text> = [" ", "'", "-"]
const punctuation: List<Text> = ["·", "🇯🇵", "ー", "˙", ":", "㎙"]
const optional: List<Text> = separators + punctuation
const tones: List<Text> = ["3", "ˇ", "˙"]

// The model only sees plain characters, and the package is given any of their forms.
table other_forms(plain: Str) -> List<Text> {
  "a"  => ["A", "ａ", "ā", "Ą", "a\u{30c}", "ɑ", "Ɑ\u{304}"]
  "b"  => ["B", "Ｂ", "ḇ", "ƀ", "Ƀ\u{301}"]
  "u"  => ["ù", "Ų"]
  "ü"  => ["Ü", "ǚ", "u\u{308}"]
  "u:" => ["U:", "ｕ：", "u：", "Ｕ:"]
  "д"  => ["Д"]
  "ぁ" => ["ァ", "ｧ"]
  "ゔ" => ["ヴ", "ｳﾞ", "う\u{3099}"]
  "ゖ" => ["ヶ"]
  "う" => ["ウ", "ｳ"]
  "は" => ["ハ", "ﾊ"]
  "ぽ" => ["ポ", "ﾎﾟ", "ほ\u{309a}"]
  "ょ" => ["ョ", "ｮ"]
  "っ" => ["ッ", "ｯ"]
  "ん" => ["ン", "ﾝ"]
  "甲" => ["甲\u{e0100}"]
  "3"  => ["３"]
  " "  => ["\u{3000}"]
  "'"  => ["＇", "’", "‘", "ʼ", "ʻ", "ʽ"]
  "-"  => ["－", "﹣", "\u{2010}", "\u{2011}"]
  ":"  => ["："]
  "ー" => ["ｰ"]
  "i"  => ["I", "ｉ", "í", "Ⅰ"]
  "Ⅲ"  => ["ⅲ", "Ⅲ\u{fe0f}"]
  else => []
}

// The letters and digits that a title's character stands for.
table letters_of(character: Str) -> List<Text> {
  "Ⅲ"  => ["i", "i", "i"]
  "ﬁ"  => ["f", "i"]
  "ﬃ"  => ["f", "f", "i"]
  "㉝" => ["3", "3"]
  "㎙" => ["f", "m"]
  else => []
}

data Part { characters: List<Text>, syllable: List<Text> }
data Entry { parts: List<Part>, commonness: readings.Commonness }

// With romaji on, `romaji` has the further ways to type each character.
data World { entries: List<Entry>, text: List<Text>, romaji: List<List<Way>>? = none }

// One way to type the `length` characters at some place in the text.
data Way { kind: Kind, symbols: List<Text>, length: Int, rarity: Int }

// Less is better.
fn cost_of(score: Score) -> (Int, Int, Int, Int, Int, Int) {
  (-score.complete, -score.marks, -score.joiners, score.rarity, score.unmatched, score.leading)
}

fn World.first_score(self, start: Int) -> Score {
  Score { complete: 0, marks: 0, rarity: 0, unmatched: @text.size, leading: start }
}

fn with_way(take score: Score, way: Way) -> Score {
  score.rarity += way.rarity
  score.unmatched -= way.length
  if way.kind == :shortened { return score }
  for symbol in way.symbols {
    if not optional.has(symbol) {
      score.complete += 1
    } else if punctuation.has(symbol) {
      score.marks += 1
    } else if way.kind == :full {
      score.joiners += 1
    }
  }

  score
}

fn some_of(edit rng: Rng, choices: [Text], least: Int, most: Int) -> List<Text> {
  List.filled_by(least + rng.below(most - least + 1), _ => one_of(edit rng, choices))
}

fn written(edit rng: Rng, characters: [Text]) -> List<Text> {
  characters.map(plain => one_of(edit rng, other_forms(plain) + [plain]))
}

fn with_strays(edit rng: Rng, take symbols: List<Text>, strays: [Text], most: Int) -> List<Text> {
  for stray in some_of(edit rng, strays, 0, most) {
    symbols.insert(rng.below(symbols.size + 1), stray)
  }

  symbols
}

fn random_sounds(edit rng: Rng) -> List<Text> { sound_pairs[rng.below(sound_pairs.size)] }

fn random_syllable(edit rng: Rng, sounds: [Text]) -> List<Text> {
  var syllable = List<Text>()
  for sound in some_of(edit rng, sounds, 1, 3) {
    syllable.push(if sound == "u" { one_of(edit rng, ["u", "ü", "u:"]) } else { sound })
    if rng.chance(0.2) { syllable.push(one_of(edit rng, tones)) }
  }

  if rng.chance(0.3) { with_strays(edit rng, syllable, ["'", "-", "ー", "˙"], 2) } else { syllable }
}

fn random_world(edit rng: Rng, sounds: [Text]) -> World {
  letters = sounds + words
  var world = World { entries: [], text: some_of(edit rng, letters + letters + optional, 0, 3) }
  for _ in 0..8 {
    parts = List.filled_by(1 + rng.below(2), _ => Part {
      characters: some_of(edit rng, letters, 1, 2),
      syllable: random_syllable(edit rng, sounds),
    })

    if rng.below(4) == 0 and world.text.size < 6 {
      world.text += parts.flat_map(part => part.characters) + some_of(edit rng, optional, 0, 1)
    }

    world.entries.push(Entry { parts, commonness: 50 * rng.below(3) })
  }

  world
}

// `text` is the world's text, as it's written. `table` has no entries yet.
fn World.item(self, edit rng: Rng, text: [Text], take table: Table = Table.new()) -> Item {
  for entry in @entries {
    word = entry.parts.map(part => written(edit rng, part.characters).join("")).join("|")
    reading = entry.parts.map(part => written(edit rng, part.syllable).join("")).join(" ")
    table.add(word, reading, entry.commonness)
  }

  Item.new(table, text.join(""))
}

fn optional_marks(syllable: [Text]) -> List<Text> {
  has_number = syllable[0] == "3" or syllable.join("").contains("33")
  separators + tones.filter(tone => not (has_number and tone == "3"))
}

// Each of a syllable's tones, apostrophes and hyphens is either typed or left off. Its u: is typed
// as ü is, or else as it's written.
fn spellings(syllable: [Text]) -> List<List<Text>> {
  marks = optional_marks(syllable)
  var all = List<List<Text>>()
  for (umlaut, has_colon) in [("u", false), ("v", false), ("u", true), ("v", true)] {
    var ways: List<List<Text>> = [[]]
    for symbol in syllable {
      keys: List<Text> = match symbol {
        "u:" if has_colon => ["u", ":"]
        "u:" | "ü" => [umlaut]
        else => [symbol]
      }

      typed = ways.map(way => way + keys)
      ways = if marks.has(symbol) { ways + typed } else { typed }
    }

    for way in ways { all.push_unique(way) }
  }

  all
}

// Returns each part of an entry that starts at `at`, with its rarity.
fn World.parts_at(self, at: Int) -> List<(Part, Int)> {
  var parts = List<(Part, Int)>()
  for entry in @entries {
    word = entry.parts.flat_map(part => part.characters)
    for i, part in entry.parts {
      word_start = at - entry.parts[..i].sum(earlier => earlier.characters.size)
      if word_start < 0 or @text[word_start..].first_items(word.size) != word { continue }
      parts.push((part, 100 - entry.commonness))
    }
  }

  parts
}

fn full_or_shortened(spelling: [Text], length: Int, rarity: Int) -> List<Way> {
  List.filled_by(spelling.size, last => Way {
    kind: if last + 1 == spelling.size { :full } else { :shortened },
    symbols: spelling[..last + 1],
    length,
    rarity,
  })
}

fn World.ways(self, at: Int) -> List<Way> {
  if at == @text.size { return [] }
  var ways: List<Way> = [Way { kind: :itself, symbols: [@text[at]], length: 1, rarity: 0 }]
  for (part, rarity) in @parts_at(at) {
    for spelling in spellings(part.syllable) {
      ways += full_or_shortened(spelling, part.characters.size, rarity)
    }
  }

  if @romaji is some(romaji) { ways + romaji[at] } else { ways }
}

// This goes back from the end of the text, so that what follows each syllable is known.
fn World.turn_romaji_on(edit self) {
  var romaji = List.filled(@text.size, List<Way>())
  for at in reverse 0..@text.size {
    var spelled = List<(List<Text>, Int, Int)>()
    for (part, rarity) in @parts_at(at) {
      length = part.characters.size
      setting = Setting { next: @whole_readings(at + length), marks: optional_marks(part.syllable) }
      spelled.push((romaji_model.spellings(part.syllable, setting), length, rarity))
    }

    for length in romaji_model.title_syllables(@text[at..]) {
      setting = Setting { next: @whole_readings(at + length), is_romaji_only: true }
      spelled.push((romaji_model.spellings(@text[at..at + length], setting), length, 0))
    }

    if @text[at] == "は" { spelled.push((["wa"], 1, 50)) }
    if @text[at] == "へ" { spelled.push((["e"], 1, 50)) }

    var ways = Set<Way>()
    for (all, length, rarity) in spelled {
      for spelling in all {
        ways.extend(full_or_shortened(spelling.chars.map(symbol => "{symbol}"), length, rarity))
      }
    }

    romaji[at] = ways.keys()
    @romaji = romaji
  }
}

fn World.whole_readings(self, at: Int) -> List<Text> {
  @ways(at).filter(way => way.kind == :full).map(way => way.symbols.join(""))
}

// Lists the score of every way to finish a match that has reached `at`.
fn World.scores(self, at: Int, query: [Text], score: Score, has_begun: Bool) -> List<Score> {
  if query.is_empty() { return [score] }
  var scores = List<Score>()
  if separators.has(query[0]) { scores += @scores(at, query[1..], score, has_begun) }

  if has_begun and at < @text.size and optional.has(@text[at]) {
    scores += @scores(at + 1, query, score, true)
  }

  for way in @ways(at) {
    if query.first_items(way.symbols.size) != way.symbols { continue }
    scores += @scores(at + way.length, query[way.symbols.size..], with_way(score, way), true)
  }

  // A match can start at any of a character's letters.
  letters = if at < @text.size { letters_of(@text[at]) } else { [] }
  for first, letter in letters {
    if letter != query[0] or (has_begun and first > 0) { continue }
    scores += @scores_among(at, letters[first..], query, score, first == 0)
  }

  scores
}

// The same, for a match that has these letters of the character at `at` still before it. The
// character is only matched if neither its start nor its end is left off.
fn World.scores_among(
  self,
  at: Int,
  letters: [Text],
  query: [Text],
  take score: Score,
  has_start: Bool,
) -> List<Score> {
  if has_start and letters.is_empty() { score.unmatched -= 1 }
  if query.is_empty() or letters.is_empty() { return @scores(at + 1, query, score, true) }
  if separators.has(query[0]) {
    return @scores_among(at, letters, query[1..], score, has_start)
  }

  if query[0] != letters[0] { return [] }
  score.complete += 1
  @scores_among(at, letters[1..], query[1..], score, has_start)
}

// Types a stretch of the text in a random mixture of the allowed ways.
fn World.random_ways(self, edit rng: Rng, is_allowed: fn(Way) -> Bool) -> List<Way> {
  var chosen = List<Way>(), at = rng.below(@text.size / 2 + 1)
  while at < @text.size and rng.below(8) > 0 {
    ways = @ways(at).filter(is_allowed)
    way = ways[rng.below(ways.size)]
    has_letter = @text[at..at + way.length].any(character => not optional.has(character))
    if has_letter or rng.chance(0.5) { chosen.push(way) }
    at += way.length
  }

  chosen
}

// Returns how many characters come before a byte offset, which mustn't be inside one.
fn count_before(characters: [Text], offset: Int) -> Int {
  for count in 0..=characters.size {
    if characters[..count].join("").size == offset { return count }
  }

  panic("an offset cuts through a character")
}

// `text` and `keystrokes` are the world's text and the query, as they were written.
fn World.check_pieces(self, query: [Text], text: [Text], keystrokes: [Text], found: Match) {
  var typed = 0, at = count_before(text, found.pieces.first()?.text.start else 0)
  var score = @first_score(count_before(text, found.highlights.first()?.start else 0))
  var matched = List<Int>()
  for piece in found.pieces {
    (start, end) = (count_before(text, piece.text.start), count_before(text, piece.text.end))
    symbols = query[typed..count_before(keystrokes, piece.query.end)]
    expect count_before(keystrokes, piece.query.start) == typed
    expect @text[at..start].all(character => optional.has(character))
    if piece.kind == :separator {
      expect separators.has(symbols.join("")) and start == end
    } else if piece.kind == :itself and symbols != @text[start..end] {
      expect end == start + 1
      letters = letters_of(@text[start]).join("")
      run = symbols.filter(symbol => not separators.has(symbol)).join("")
      expect match (typed == 0, typed + symbols.size == query.size) {
        (true, true) => letters.contains(run)
        (true, false) => letters.ends_with(run)
        (false, true) => letters.starts_with(run)
        (false, false) => letters == run
      }

      expect not run.is_empty()
      score = with_way(score, Way { kind: :itself, symbols, length: 1, rarity: 0 })
      if run != letters { score.unmatched += 1 }
    } else {
      fitting = @ways(start).filter(
        way => way.kind == piece.kind and way.symbols == symbols and way.length == end - start
      )
      commonest = fitting.min_by(way => way.rarity) else panic("a piece doesn't type its text")
      score = with_way(score, commonest)
    }

    for i in start..end { matched.push(i) }
    (typed, at) = (typed + symbols.size, end)
  }

  expect typed == query.size
  expect found.score == score

  var lit = List<Int>()
  for i, span in found.highlights {
    expect span.start < span.end and (i == 0 or found.highlights[i - 1].end < span.start)
    for j in count_before(text, span.start)..count_before(text, span.end) { lit.push(j) }
  }

  expect lit == matched
}

test "a query gets the best of all the ways that it matches, or none" (seed: u64) {
  var rng = random.new(seed)
  for _ in 0..20 {
    sounds = random_sounds(edit rng)
    world = random_world(edit rng, sounds)
    typed = world.random_ways(edit rng, _ => true).flat_map(way => way.symbols)
    query = with_strays(edit rng, typed, sounds + words + optional + tones + [" "], 2)
    text = written(edit rng, world.text)
    world.check_query(edit rng, query, text, world.item(edit rng, text))
  }
}

fn World.check_query(self, edit rng: Rng, query: [Text], text: [Text], item: Item) {
  var scores = List<Score>()
  for start in 0..=@text.size { scores += @scores(start, query, @first_score(start), false) }

  keystrokes = written(edit rng, query)
  found = item.find(keystrokes.join(""))
  expect found?.score == scores.min_by(cost_of)
  if found is some(each) { @check_pieces(query, text, keystrokes, each) }
}

test "a full reading never scores below its initials" (seed: u64) {
  var rng = random.new(seed)
  for _ in 0..20 {
    sounds = random_sounds(edit rng)
    world = random_world(edit rng, sounds)
    item = world.item(edit rng, world.text)
    ways = world.random_ways(edit rng, way => way.kind != :shortened)
    between = if rng.chance(0.5) { " " } else { "" }
    full = item.find(ways.map(way => way.symbols.join("")).join(between))
    initials = item.find(ways.map(way => way.symbols[0]).join(between))
    expect full is some(a) and initials is some(b) and not b.score.beats(a.score)
  }
}

// Types the first `most` symbols of each way. Separators come and go at random, and so does the
// text's own punctuation.
fn loosely(edit rng: Rng, ways: [Way], most: Int) -> Text {
  var typed = List<Text>()
  for way in ways {
    is_optional = way.kind == :itself and optional.has(way.symbols[0])
    if not is_optional or rng.chance(0.5) { typed.push(way.symbols.first_items(most).join("")) }
  }

  with_strays(edit rng, typed, separators, 6).join("")
}

test "initials that leave off a letter lose, whatever comes between them" (seed: u64) {
  var rng = random.new(seed)
  for _ in 0..20 {
    sounds = random_sounds(edit rng)
    world = random_world(edit rng, sounds)
    ways = world.random_ways(edit rng, way => way.kind != :shortened)
    if ways.all(way => way.symbols[1..].all(symbol => optional.has(symbol))) { continue }

    item = world.item(edit rng, world.text)
    full = item.find(loosely(edit rng, ways, ways.sum(way => way.symbols.size)))
    initials = item.find(loosely(edit rng, ways, 1))
    expect full is some(a) and initials is some(b) and a.score.beats(b.score)
  }
}

test "a search returns the best of the items that match, in order" (seed: u64, limit: u8) {
  var rng = random.new(seed)
  sounds = random_sounds(edit rng)
  worlds = List.filled_by(30, _ => random_world(edit rng, sounds))
  items = worlds.map(world => world.item(edit rng, world.text))
  query = some_of(edit rng, sounds + words[..1], 0, 3).join("")
  check_search(items, query, limit)
}

test "separators at the start of a query count wherever a text or a reading has them" (seed: u64) {
  var rng = random.new(seed)
  sounds = random_sounds(edit rng)
  items = List.filled_by(30, _ => {
    var world = random_world(edit rng, sounds + ["-", "'"])
    world.text = with_strays(edit rng, world.text, optional, 4)
    world.item(edit rng, written(edit rng, world.text))
  })

  for _ in 0..4 {
    lead = some_of(edit rng, some_of(edit rng, separators, 1, 4), 1, 12)
    query = lead + some_of(edit rng, sounds + words[..1], 0, 2)
    check_search(items, written(edit rng, query).join(""), rng.below(items.size))
  }
}

fn check_search(items: [Item], query: Str, limit: Size) {
  var hits = List<readings.Hit>()
  for index, item in items {
    if item.find(query) is some(found) { hits.push(readings.Hit { index, found }) }
  }

  hits.sort_by(hit => cost_of(hit.found.score))
  expect readings.search(items, query) == hits
  expect readings.search(items, query, limit) == hits.first_items(limit)
}

const kana: List<Text> = [
  "い", "う", "お", "く", "じ", "ち", "と", "に", "は", "へ", "ぶ", "ぽ", "ま", "を",
]

// How these are typed depends on their neighbors.
const joining_kana: List<Text> = ["ん", "っ", "っ", "ー", "う", "お", "ょ", "ぁ", "ぅ"]
const among_kana: List<Text> = ["b", "c", "h", "a", "3", "-", "'"]

fn random_kana_world(edit rng: Rng) -> World {
  sounds = some_of(edit rng, kana, 3, 3)
    + some_of(edit rng, joining_kana, 3, 3)
    + some_of(edit rng, among_kana, 0, 3)
  var world = World { entries: [], text: some_of(edit rng, sounds + words + ["·"], 1, 6) }
  for _ in 0..rng.below(4) {
    var parts = List<Part>(), at = rng.below(world.text.size)
    while at < world.text.size and (parts.is_empty() or rng.chance(0.4)) {
      characters = world.text[at..].first_items(1 + rng.below(2))
      parts.push(Part { characters, syllable: some_of(edit rng, sounds, 1, 3) })
      at += characters.size
    }

    world.entries.push(Entry { parts, commonness: 50 * rng.below(3) })
  }

  world
}

test "with romaji too, a query gets the best of all the ways that it matches" (seed: u64) {
  var rng = random.new(seed)
  table = Table.new(romaji: true)
  letters = "aiueobcfhkmnptwxy".chars.map(letter => "{letter}")
  for _ in 0..5 {
    var world = random_kana_world(edit rng)
    world.turn_romaji_on()
    text = written(edit rng, world.text)
    item = world.item(edit rng, text, table)
    for _ in 0..6 {
      var query = world.random_ways(edit rng, _ => true).flat_map(way => way.symbols)
      if query.size > 0 and rng.chance(0.3) { _ = query.remove(rng.below(query.size)) }
      query = with_strays(edit rng, query, letters + optional + world.text, 1)
      world.check_query(edit rng, query, text, item)
    }

    // Any kana's syllables may be tried with any letter, whether or not what follows allows it.
    start = rng.below(world.text.size)
    for letter in letters {
      world.check_query(edit rng, world.text[..start] + [letter], text, item)
    }
  }
}

test "a match in romaji never scores below the initials of its own pieces" (seed: u64) {
  var rng = random.new(seed)
  table = Table.new(romaji: true)
  for _ in 0..5 {
    var world = random_kana_world(edit rng)
    world.turn_romaji_on()
    item = world.item(edit rng, world.text, table)
    ways = world.random_ways(edit rng, way => way.kind != :shortened)
    query = ways.map(way => way.symbols.join("")).join(if rng.chance(0.5) { " " } else { "" })
    full = item.find(query) else panic("a spelling didn't find its title")
    initials =
      full.pieces.map(piece => "{unicode.graphemes(query[piece.query.start..]).list()[0]}").join("")
    expect item.find(initials) is some(found) and not found.score.beats(full.score)
  }
}

test "romaji takes nothing away, and adds nothing to a query with no Latin letter" (seed: u64) {
  var rng = random.new(seed)
  table = Table.new(romaji: true)
  for _ in 0..5 {
    world = random_kana_world(edit rng)
    (off, on) = (world.item(edit rng, world.text), world.item(edit rng, world.text, table))
    for _ in 0..10 {
      var typed = world.random_ways(edit rng, _ => true).flat_map(way => way.symbols)
      if typed.size > 0 and rng.chance(0.3) { _ = typed.remove(rng.below(typed.size)) }
      query = with_strays(edit rng, typed, joining_kana + optional, 1).join("")
      if off.find(query) is some(before) {
        expect on.find(query) is some(after) and not before.score.beats(after.score)
      }

      if not query.bytes.any(byte => byte.is_letter()) { expect on.find(query) == off.find(query) }
    }
  }
}

test "separators at the start of a query count where a reading in kana has them" (seed: u64) {
  var rng = random.new(seed)
  var table = Table.new(romaji: true)
  sounds: List<Text> = ["お", "ん", "ー", "-", "'"]
  for word in words + words { table.add(word, some_of(edit rng, sounds, 1, 3).join("")) }
  items = List.filled_by(30, _ => Item.new(table, some_of(edit rng, sounds + words, 0, 5).join("")))
  for _ in 0..4 {
    query = some_of(edit rng, separators, 1, 12) + some_of(edit rng, ["o", "n", "お"], 0, 2)
    check_search(items, query.join(""), rng.below(items.size))
  }
}

const compounds: List<Text> = ["Ⅲ", "ﬁ", "ﬃ", "㉝", "㎙"]
const their_letters: List<Text> = ["f", "i", "m", "3"]

// Its entries are for compounds and for their separate letters, and its readings have both.
fn random_compound_world(edit rng: Rng) -> World {
  sounds = some_of(edit rng, their_letters + ["-", "ん"], 2, 3) + some_of(edit rng, compounds, 1, 1)
  var world = random_world(edit rng, sounds)
  world.text = with_strays(edit rng, world.text, compounds, 3)
  world
}

fn spelled_out(characters: [Text]) -> List<Text> {
  characters.flat_map(each => if compounds.has(each) { letters_of(each) } else { [each] })
}

// Drops up to two symbols from each end.
fn clipped(edit rng: Rng, symbols: [Text]) -> List<Text> {
  kept = symbols.last_items(max(symbols.size - rng.below(3), 1))
  copy kept.first_items(max(kept.size - rng.below(3), 1))
}

test "with compounds too, a query gets the best of all the ways that it matches" (seed: u64) {
  var rng = random.new(seed)
  has_romaji = rng.chance(0.2)
  table = Table.new(has_romaji)
  for _ in 0..5 {
    var world = random_compound_world(edit rng)
    if has_romaji { world.turn_romaji_on() }
    text = written(edit rng, world.text)
    item = world.item(edit rng, text, table)
    for _ in 0..6 {
      ways = world.random_ways(edit rng, _ => true)
      typed =
        ways.flat_map(way => if rng.chance(0.8) { spelled_out(way.symbols) } else { way.symbols })
      var query = clipped(edit rng, typed)
      if query.size > 0 and rng.chance(0.2) { _ = query.remove(rng.below(query.size)) }
      query = with_strays(edit rng, query, separators + separators + their_letters, 3)
      world.check_query(edit rng, query, text, item)
    }
  }
}

// This doesn't use the model's rules. A title's own letters say what the answer should be.
test "a query finds a title as it would with the compounds spelled out" (seed: u64) {
  var rng = random.new(seed)
  table = readings.parse_table("甲 fi 70%\n甲 -m 40%\n乙 i\n乙 - 10%\n甲乙 if 90%")
  symbols = their_letters + separators + ["甲", "乙", "·"]
  for _ in 0..20 {
    title = some_of(edit rng, compounds + compounds + symbols, 1, 5)
    spelled = spelled_out(title)
    (item, twin) = (Item.new(table, title.join("")), Item.new(table, spelled.join("")))
    typed = clipped(edit rng, spelled).filter(_ => rng.chance(0.9))
    query = with_strays(edit rng, typed, symbols + separators, 2).join("")
    (found, expected) = (item.find(query), twin.find(query))
    if title.has("㎙") {
      // A symbol can be passed over too, which may give a better match.
      if expected is some(other) { expect found is some(own) and merit(own) <= merit(other) }
    } else {
      expect found.map(merit) == expected.map(merit)
    }
  }
}

// The parts of a score's cost that don't count the title's characters.
fn merit(found: Match) -> (Int, Int, Int, Int) {
  (-found.score.complete, -found.score.marks, -found.score.joiners, found.score.rarity)
}

test "separators at the start of a query may fall inside a compound" (seed: u64) {
  var rng = random.new(seed)
  items = List.filled_by(30, _ => {
    var world = random_compound_world(edit rng)
    world.text = with_strays(edit rng, world.text, separators, 3)
    world.item(edit rng, world.text)
  })

  for _ in 0..4 {
    query = some_of(edit rng, separators, 1, 12) + some_of(edit rng, their_letters + ["-"], 0, 3)
    check_search(items, query.join(""), rng.below(items.size))
  }
}
