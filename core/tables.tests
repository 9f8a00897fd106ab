// Lists a text's readings as "first character..end spelling rarity", with each key that may be
// left off in parentheses.
fn found(table: Table, text: Str) -> List<Text> {
  lattice = lattice_of(table, text)
  var all = List<Text>()
  for start in 0..lattice.characters.size {
    for reading in lattice.readings_at(start) {
      :written(written) = reading.spellings else panic("romaji is off")
      keys = written.keys.map(key => {
        shown = if key is :single(c) { "{c}" } else { "?" }
        if written.optional.has(key) { "({shown})" } else { shown }
      })

      all.push("{start}..{start + reading.length} {keys.join("")} {reading.rarity}")
    }
  }

  all
}

test "a character has all of its readings, wherever it is" {
  var table = Table.new()
  table.add("行", "xing", 80)
  table.add("行", "hang", 20)
  expect found(table, "行a行") == ["0..1 xing 20", "0..1 hang 80", "2..3 xing 20", "2..3 hang 80"]
  expect found(table, "").is_empty()
}

test "a word's syllables apply only where the whole word is" {
  var table = Table.new()
  table.add("银行", "yin hang")
  expect found(table, "去银行") == ["1..2 yin 0", "2..3 hang 0"]
  expect found(table, "行银").is_empty()
}

test "a character takes one syllable, however many code points it has" {
  var table = Table.new()
  table.add("葛\u{e0100}か\u{3099}", "kuzu ga")
  expect found(table, "葛が") == ["0..1 kuzu 0", "1..2 ga 0"]
}

test "every degree of commonness is kept" {
  commonness = each(0..101)
  var table = Table.new()
  table.add("行", "xing", commonness)
  expect found(table, "行") == ["0..1 xing {100 - commonness}"]
}

test "words that overlap are all found" {
  var table = Table.new()
  table.add("今日", "kyou", 90)
  table.add("今日|は", "konnichi wa")
  table.add("日は", "hi wa")
  expect found(table, "今日は")
    == ["0..2 kyou 10", "0..2 konnichi 0", "1..2 hi 0", "2..3 wa 0", "2..3 wa 0"]
}

test "tones may be left off, and ü is typed as u or v" {
  var table = Table.new()
  table.add("绿", "Lǜ")
  table.add("女", "nü3")
  table.add("十", "10")
  table.add("一", "1")
  expect found(table, "绿") == ["0..1 lu 0", "0..1 lv 0"]
  expect found(table, "女") == ["0..1 nu(3) 0", "0..1 nv(3) 0"]
  expect found(table, "十一") == ["0..1 10 0", "1..2 1 0"]
}

test "an apostrophe or a hyphen in a reading may be left off" {
  var table = Table.new()
  table.add("禁煙", "kin'en")
  table.add("ー", "-")
  expect found(table, "禁煙") == ["0..2 kin(')en 0"]
  expect found(table, each("ー", "ｰ")) == ["0..1 (-) 0"]
}

test "every kind of apostrophe and hyphen may be left off, wherever it is" {
  (mark, plain) = each(("'", "'"), ("’", "'"), ("＇", "'"), ("-", "-"), ("－", "-"))
  var table = Table.new()
  table.add("禁煙", "{mark}kin{mark}en{mark}")
  expect found(table, "禁煙") == ["0..2 ({plain})kin({plain})en({plain}) 0"]
}

test "an entry that can't be lined up with its word is refused" {
  var table = Table.new()
  expect table.add("", each("a", "a b")) fails :empty_word
  expect table.add("北|", "bei jing") fails :empty_word
  expect table.add("北", each("", " \u{3000}")) fails :empty_reading
  expect table.add("北京", "bei jing shi") fails :uneven(2, 3)
  expect found(table, "北京").is_empty()
}

test "any word is found in itself, once its invisible characters are gone" (word: Text) {
  var table = Table.new()
  visible = entries.without_invisible(word)
  if visible.is_empty() {
    expect table.add(word, "a") fails :empty_word
    return
  }

  table.add(word, "a")
  expect found(table, visible) == ["0..{characters.split(visible).size} a 0"]
}
