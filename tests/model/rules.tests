// The model: README.md's rules, written so that they list every way to type a text. It goes from
// the table, through romaji and matching, to the ranking. It takes only plain types from the
// package, and must never call it, or one slip would change both.
import readings { Commonness, Kind, Score }
import ./romaji_rules { Setting }

// The model only sees plain characters, each as a Text. Any that isn't `optional` is a letter.
pub const separators: List<Text> = [" ", "'", "-"]
const punctuation: List<Text> = ["·", "🇯🇵", "ー", "˙", ":", "㎙"]
pub const optional: List<Text> = separators + punctuation
pub const tones: List<Text> = ["3", "ˇ", "˙"]

pub data Part { characters: List<Text>, syllable: List<Text> }
pub data Entry { parts: List<Part>, commonness: Commonness }

// With romaji on, `romaji` has the further ways to type each character.
pub data World { entries: List<Entry>, text: List<Text>, romaji: List<List<Way>>? = none }

// One way to type the `length` characters at some place in the text.
pub data Way { kind: Kind, symbols: List<Text>, length: Int, rarity: Int }

// The table.

// Returns each part of an entry that starts at `at`, with its rarity.
fn World.parts_at(self, at: Int) -> List<(Part, Int)> {
  var parts = List<(Part, Int)>()
  for entry in @entries {
    word = entry.parts.flat_map(part => part.characters)
    for i, part in entry.parts {
      word_start = at - entry.parts[..i].sum(earlier => earlier.characters.size)
      if word_start < 0 or @text[word_start..].first_items(word.size) != word { continue }
      parts.push((part, 100 - entry.commonness))
    }
  }

  parts
}

// Each of a syllable's tones, apostrophes and hyphens is either typed or left off. Its u: is typed
// as ü is, or else as it's written.
fn spellings(syllable: [Text]) -> List<List<Text>> {
  marks = optional_marks(syllable)
  var all = List<List<Text>>()
  for (umlaut, has_colon) in [("u", false), ("v", false), ("u", true), ("v", true)] {
    var ways: List<List<Text>> = [[]]
    for symbol in syllable {
      keys: List<Text> = match symbol {
        "u:" if has_colon => ["u", ":"]
        "u:" | "ü" => [umlaut]
        else => [symbol]
      }

      typed = ways.map(way => way + keys)
      ways = if marks.has(symbol) { ways + typed } else { typed }
    }

    for way in ways { all.push_unique(way) }
  }

  all
}

fn optional_marks(syllable: [Text]) -> List<Text> {
  has_number = syllable[0] == "3" or syllable.join("").contains("33")
  separators + tones.filter(tone => not (has_number and tone == "3"))
}

// Romaji, whose spellings are in romaji_rules.tests.

// This goes back from the end of the text, so that what follows each syllable is known.
pub fn World.turn_romaji_on(edit self) {
  var romaji = List.filled(@text.size, List<Way>())
  for at in reverse 0..@text.size {
    var spelled = List<(List<Text>, Int, Int)>()
    for (part, rarity) in @parts_at(at) {
      length = part.characters.size
      setting = Setting { next: @whole_readings(at + length), marks: optional_marks(part.syllable) }
      spelled.push((romaji_rules.spellings(part.syllable, setting), length, rarity))
    }

    for length in romaji_rules.title_syllables(@text[at..]) {
      setting = Setting { next: @whole_readings(at + length), is_romaji_only: true }
      spelled.push((romaji_rules.spellings(@text[at..at + length], setting), length, 0))
    }

    if @text[at] == "は" { spelled.push((["wa"], 1, 50)) }
    if @text[at] == "へ" { spelled.push((["e"], 1, 50)) }

    var ways = Set<Way>()
    for (all, length, rarity) in spelled {
      for spelling in all {
        ways.extend(full_or_shortened(spelling.chars.map(symbol => "{symbol}"), length, rarity))
      }
    }

    romaji[at] = ways.keys()
    @romaji = romaji
  }
}

fn World.whole_readings(self, at: Int) -> List<Text> {
  @ways(at).filter(way => way.kind == :full).map(way => way.symbols.join(""))
}

// Matching.

pub fn World.ways(self, at: Int) -> List<Way> {
  if at == @text.size { return [] }
  var ways: List<Way> = [Way { kind: :itself, symbols: [@text[at]], length: 1, rarity: 0 }]
  for (part, rarity) in @parts_at(at) {
    for spelling in spellings(part.syllable) {
      ways += full_or_shortened(spelling, part.characters.size, rarity)
    }
  }

  if @romaji is some(romaji) { ways + romaji[at] } else { ways }
}

fn full_or_shortened(spelling: [Text], length: Int, rarity: Int) -> List<Way> {
  List.filled_by(spelling.size, last => Way {
    kind: if last + 1 == spelling.size { :full } else { :shortened },
    symbols: spelling[..last + 1],
    length,
    rarity,
  })
}

// The letters and digits that a title's character stands for.
pub table letters_of(character: Str) -> List<Text> {
  "Ⅲ"  => ["i", "i", "i"]
  "ﬁ"  => ["f", "i"]
  "ﬃ"  => ["f", "f", "i"]
  "㉝" => ["3", "3"]
  "㎙" => ["f", "m"]
  else => []
}

// Lists the score of every way to finish a match that has reached `at`.
fn World.scores(self, at: Int, query: [Text], score: Score, has_begun: Bool) -> List<Score> {
  if query.is_empty() { return [score] }
  var scores = List<Score>()
  if separators.has(query[0]) { scores += @scores(at, query[1..], score, has_begun) }

  if has_begun and at < @text.size and optional.has(@text[at]) {
    scores += @scores(at + 1, query, score, true)
  }

  for way in @ways(at) {
    if query.first_items(way.symbols.size) != way.symbols { continue }
    scores += @scores(at + way.length, query[way.symbols.size..], with_way(score, way), true)
  }

  // A match can start at any of a character's letters.
  letters = if at < @text.size { letters_of(@text[at]) } else { [] }
  for first, letter in letters {
    if letter != query[0] or (has_begun and first > 0) { continue }
    scores += @scores_among(at, letters[first..], query, score, first == 0)
  }

  scores
}

// The same, for a match that has these letters of the character at `at` still before it. The
// character is only matched if neither its start nor its end is left off.
fn World.scores_among(
  self,
  at: Int,
  letters: [Text],
  query: [Text],
  take score: Score,
  has_start: Bool,
) -> List<Score> {
  if has_start and letters.is_empty() { score.unmatched -= 1 }
  if query.is_empty() or letters.is_empty() { return @scores(at + 1, query, score, true) }
  if separators.has(query[0]) {
    return @scores_among(at, letters, query[1..], score, has_start)
  }

  if query[0] != letters[0] { return [] }
  score.complete += 1
  @scores_among(at, letters[1..], query[1..], score, has_start)
}

// Ranking.

pub fn World.best_score(self, query: [Text]) -> Score? {
  var scores = List<Score>()
  for start in 0..=@text.size { scores += @scores(start, query, @first_score(start), false) }
  scores.min_by(cost_of)
}

pub fn World.first_score(self, start: Int) -> Score {
  Score { complete: 0, marks: 0, rarity: 0, unmatched: @text.size, leading: start }
}

pub fn with_way(take score: Score, way: Way) -> Score {
  score.rarity += way.rarity
  score.unmatched -= way.length
  if way.kind == :shortened { return score }
  for symbol in way.symbols {
    if not optional.has(symbol) {
      score.complete += 1
    } else if punctuation.has(symbol) {
      score.marks += 1
    } else if way.kind == :full {
      score.joiners += 1
    }
  }

  score
}

// Less is better.
pub fn cost_of(score: Score) -> (Int, Int, Int, Int, Int, Int) {
  (-score.complete, -score.marks, -score.joiners, score.rarity, score.unmatched, score.leading)
}
