// Checks the package's answers against the model's rules.
import random { Rng }
import readings { Item, Match }
import ./rules { Way, World, cost_of, letters_of, optional, separators, with_way }
import ./worlds { written }

pub fn check_query(edit rng: Rng, world: World, query: [Text], text: [Text], item: Item) {
  keystrokes = written(edit rng, query)
  found = item.find(keystrokes.join(""))
  expect found?.score == world.best_score(query)
  if found is some(each) { check_pieces(world, query, text, keystrokes, each) }
}

// `text` and `keystrokes` are the world's text and the query, as they were written.
fn check_pieces(world: World, query: [Text], text: [Text], keystrokes: [Text], found: Match) {
  var typed = 0, at = count_before(text, found.pieces.first()?.text.start else 0)
  var score = world.first_score(count_before(text, found.highlights.first()?.start else 0))
  var matched = List<Int>()
  for piece in found.pieces {
    (start, end) = (count_before(text, piece.text.start), count_before(text, piece.text.end))
    symbols = query[typed..count_before(keystrokes, piece.query.end)]
    expect count_before(keystrokes, piece.query.start) == typed
    expect world.text[at..start].all(character => optional.has(character))
    if piece.kind == :separator {
      expect separators.has(symbols.join("")) and start == end
    } else if piece.kind == :itself and symbols != world.text[start..end] {
      expect end == start + 1
      letters = letters_of(world.text[start]).join("")
      run = symbols.filter(symbol => not separators.has(symbol)).join("")
      expect match (typed == 0, typed + symbols.size == query.size) {
        (true, true) => letters.contains(run)
        (true, false) => letters.ends_with(run)
        (false, true) => letters.starts_with(run)
        (false, false) => letters == run
      }

      expect not run.is_empty()
      score = with_way(score, Way { kind: :itself, symbols, length: 1, rarity: 0 })
      if run != letters { score.unmatched += 1 }
    } else {
      fitting = world.ways(start).filter(
        way => way.kind == piece.kind and way.symbols == symbols and way.length == end - start
      )
      commonest = fitting.min_by(way => way.rarity) else panic("a piece doesn't type its text")
      score = with_way(score, commonest)
    }

    for i in start..end { matched.push(i) }
    (typed, at) = (typed + symbols.size, end)
  }

  expect typed == query.size
  expect found.score == score

  var lit = List<Int>()
  for i, span in found.highlights {
    expect span.start < span.end and (i == 0 or found.highlights[i - 1].end < span.start)
    for j in count_before(text, span.start)..count_before(text, span.end) { lit.push(j) }
  }

  expect lit == matched
}

// Returns how many characters come before a byte offset, which mustn't be inside one.
fn count_before(characters: [Text], offset: Int) -> Int {
  for count in 0..=characters.size {
    if characters[..count].join("").size == offset { return count }
  }

  panic("an offset cuts through a character")
}

pub fn check_search(items: [Item], query: Str, limit: Size) {
  var hits = List<readings.Hit>()
  for index, item in items {
    if item.find(query) is some(found) { hits.push(readings.Hit { index, found }) }
  }

  hits.sort_by(hit => cost_of(hit.found.score))
  expect readings.search(items, query) == hits
  expect readings.search(items, query, limit) == hits.first_items(limit)
}
