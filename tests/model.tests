// Compares the package with a model that does list every way to type a text. model/rules.tests is
// that model, model/worlds.tests makes its inputs, and model/checkers.tests compares the answers.
import random
import readings { Item, Match, Table }
import unicode
import ./model/checkers { check_query, check_search }
import ./model/rules { optional, separators, tones }
import ./model/worlds {
  clipped, compounds, joining_kana, loosely, random_compound_world, random_kana_world,
  random_sounds, random_ways, random_world, some_of, spelled_out, their_letters, with_strays, words,
  written, written_item,
}

test "a query gets the best of all the ways that it matches, or none" (seed: u64) {
  var rng = random.new(seed)
  for _ in 0..20 {
    sounds = random_sounds(edit rng)
    world = random_world(edit rng, sounds)
    typed = random_ways(edit rng, world, _ => true).flat_map(way => way.symbols)
    query = with_strays(edit rng, typed, sounds + words + optional + tones + [" "], 2)
    text = written(edit rng, world.text)
    check_query(edit rng, world, query, text, written_item(edit rng, world, text))
  }
}

test "a full reading never scores below its initials" (seed: u64) {
  var rng = random.new(seed)
  for _ in 0..20 {
    sounds = random_sounds(edit rng)
    world = random_world(edit rng, sounds)
    item = written_item(edit rng, world, world.text)
    ways = random_ways(edit rng, world, way => way.kind != :shortened)
    between = if rng.chance(0.5) { " " } else { "" }
    full = item.find(ways.map(way => way.symbols.join("")).join(between))
    initials = item.find(ways.map(way => way.symbols[0]).join(between))
    expect full is some(a) and initials is some(b) and not b.score.beats(a.score)
  }
}

test "initials that leave off a letter lose, whatever comes between them" (seed: u64) {
  var rng = random.new(seed)
  for _ in 0..20 {
    sounds = random_sounds(edit rng)
    world = random_world(edit rng, sounds)
    ways = random_ways(edit rng, world, way => way.kind != :shortened)
    if ways.all(way => way.symbols[1..].all(symbol => optional.has(symbol))) { continue }

    item = written_item(edit rng, world, world.text)
    full = item.find(loosely(edit rng, ways, ways.sum(way => way.symbols.size)))
    initials = item.find(loosely(edit rng, ways, 1))
    expect full is some(a) and initials is some(b) and a.score.beats(b.score)
  }
}

test "a search returns the best of the items that match, in order" (seed: u64, limit: u8) {
  var rng = random.new(seed)
  sounds = random_sounds(edit rng)
  worlds = List.filled_by(30, _ => random_world(edit rng, sounds))
  items = worlds.map(world => written_item(edit rng, world, world.text))
  query = some_of(edit rng, sounds + words[..1], 0, 3).join("")
  check_search(items, query, limit)
}

test "separators at the start of a query count wherever a text or a reading has them" (seed: u64) {
  var rng = random.new(seed)
  sounds = random_sounds(edit rng)
  items = List.filled_by(30, _ => {
    var world = random_world(edit rng, sounds + ["-", "'"])
    world.text = with_strays(edit rng, world.text, optional, 4)
    written_item(edit rng, world, written(edit rng, world.text))
  })

  for _ in 0..4 {
    lead = some_of(edit rng, some_of(edit rng, separators, 1, 4), 1, 12)
    query = lead + some_of(edit rng, sounds + words[..1], 0, 2)
    check_search(items, written(edit rng, query).join(""), rng.below(items.size))
  }
}

test "with romaji too, a query gets the best of all the ways that it matches" (seed: u64) {
  var rng = random.new(seed)
  table = Table.new(romaji: true)
  letters = "aiueobcfhkmnptwxy".chars.map(letter => "{letter}")
  for _ in 0..5 {
    var world = random_kana_world(edit rng)
    world.turn_romaji_on()
    text = written(edit rng, world.text)
    item = written_item(edit rng, world, text, table)
    for _ in 0..6 {
      var query = random_ways(edit rng, world, _ => true).flat_map(way => way.symbols)
      if query.size > 0 and rng.chance(0.3) { _ = query.remove(rng.below(query.size)) }
      query = with_strays(edit rng, query, letters + optional + world.text, 1)
      check_query(edit rng, world, query, text, item)
    }

    // Any kana's syllables may be tried with any letter, whether or not what follows allows it.
    start = rng.below(world.text.size)
    for letter in letters {
      check_query(edit rng, world, world.text[..start] + [letter], text, item)
    }
  }
}

test "a match in romaji never scores below the initials of its own pieces" (seed: u64) {
  var rng = random.new(seed)
  table = Table.new(romaji: true)
  for _ in 0..5 {
    var world = random_kana_world(edit rng)
    world.turn_romaji_on()
    item = written_item(edit rng, world, world.text, table)
    ways = random_ways(edit rng, world, way => way.kind != :shortened)
    query = ways.map(way => way.symbols.join("")).join(if rng.chance(0.5) { " " } else { "" })
    full = item.find(query) else panic("a spelling didn't find its title")
    initials =
      full.pieces.map(piece => "{unicode.graphemes(query[piece.query.start..]).list()[0]}").join("")
    expect item.find(initials) is some(found) and not found.score.beats(full.score)
  }
}

test "romaji takes nothing away, and adds nothing to a query with no Latin letter" (seed: u64) {
  var rng = random.new(seed)
  table = Table.new(romaji: true)
  for _ in 0..5 {
    world = random_kana_world(edit rng)
    (off, on) =
      (written_item(edit rng, world, world.text), written_item(edit rng, world, world.text, table))
    for _ in 0..10 {
      var typed = random_ways(edit rng, world, _ => true).flat_map(way => way.symbols)
      if typed.size > 0 and rng.chance(0.3) { _ = typed.remove(rng.below(typed.size)) }
      query = with_strays(edit rng, typed, joining_kana + optional, 1).join("")
      if off.find(query) is some(before) {
        expect on.find(query) is some(after) and not before.score.beats(after.score)
      }

      if not query.bytes.any(byte => byte.is_letter()) { expect on.find(query) == off.find(query) }
    }
  }
}

test "separators at the start of a query count where a reading in kana has them" (seed: u64) {
  var rng = random.new(seed)
  var table = Table.new(romaji: true)
  sounds: List<Text> = ["お", "ん", "ー", "-", "'"]
  for word in words + words { table.add(word, some_of(edit rng, sounds, 1, 3).join("")) }
  items = List.filled_by(30, _ => Item.new(table, some_of(edit rng, sounds + words, 0, 5).join("")))
  for _ in 0..4 {
    query = some_of(edit rng, separators, 1, 12) + some_of(edit rng, ["o", "n", "お"], 0, 2)
    check_search(items, query.join(""), rng.below(items.size))
  }
}

test "with compounds too, a query gets the best of all the ways that it matches" (seed: u64) {
  var rng = random.new(seed)
  has_romaji = rng.chance(0.2)
  table = Table.new(has_romaji)
  for _ in 0..5 {
    var world = random_compound_world(edit rng)
    if has_romaji { world.turn_romaji_on() }
    text = written(edit rng, world.text)
    item = written_item(edit rng, world, text, table)
    for _ in 0..6 {
      ways = random_ways(edit rng, world, _ => true)
      typed =
        ways.flat_map(way => if rng.chance(0.8) { spelled_out(way.symbols) } else { way.symbols })
      var query = clipped(edit rng, typed)
      if query.size > 0 and rng.chance(0.2) { _ = query.remove(rng.below(query.size)) }
      query = with_strays(edit rng, query, separators + separators + their_letters, 3)
      check_query(edit rng, world, query, text, item)
    }
  }
}

// This doesn't use the model's rules. A title's own letters say what the answer should be.
test "a query finds a title as it would with the compounds spelled out" (seed: u64) {
  var rng = random.new(seed)
  table = readings.parse_table("甲 fi 70%\n甲 -m 40%\n乙 i\n乙 - 10%\n甲乙 if 90%")
  symbols = their_letters + separators + ["甲", "乙", "·"]
  for _ in 0..20 {
    title = some_of(edit rng, compounds + compounds + symbols, 1, 5)
    spelled = spelled_out(title)
    (item, twin) = (Item.new(table, title.join("")), Item.new(table, spelled.join("")))
    typed = clipped(edit rng, spelled).filter(_ => rng.chance(0.9))
    query = with_strays(edit rng, typed, symbols + separators, 2).join("")
    (found, expected) = (item.find(query), twin.find(query))
    if title.has("㎙") {
      // A symbol can be passed over too, which may give a better match.
      if expected is some(other) { expect found is some(own) and merit(own) <= merit(other) }
    } else {
      expect found.map(merit) == expected.map(merit)
    }
  }
}

// The parts of a score's cost that don't count the title's characters.
fn merit(found: Match) -> (Int, Int, Int, Int) {
  (-found.score.complete, -found.score.marks, -found.score.joiners, found.score.rarity)
}

test "separators at the start of a query may fall inside a compound" (seed: u64) {
  var rng = random.new(seed)
  items = List.filled_by(30, _ => {
    var world = random_compound_world(edit rng)
    world.text = with_strays(edit rng, world.text, separators, 3)
    written_item(edit rng, world, world.text)
  })

  for _ in 0..4 {
    query = some_of(edit rng, separators, 1, 12) + some_of(edit rng, their_letters + ["-"], 0, 3)
    check_search(items, query.join(""), rng.below(items.size))
  }
}
