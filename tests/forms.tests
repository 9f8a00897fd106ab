// Tables, titles and queries as they're printed in books or pasted from the web.
import random { Rng }
import readings { Item, Score, Table }
import unicode
import ./helpers { item, one_of, romaji_item, score, shown }

test "pinyin from a textbook is typed with plain keys" {
  text = item("中国好", "中 zhōnɡ\n国 ɡuó\n好 hɑ̌o")
  (query, complete) = each(("zhongguohao", 11), ("zgh", 0))
  expect shown(text, query) == "[中国好]" and score(text, query).complete == complete
}

test "a title or a query may have a textbook's letters" {
  expect shown(item("bɑɡ"), "bag") == "[bɑɡ]"
  expect shown(item("BAG"), "bɑɡ") == "[BAG]"
}

// Each way that pinyin prints the letter of a key. This asks no library what a letter is built on.
table shapes_of(key: Char) -> List<Text> {
  'a'  => ["a", "ɑ"]
  'e'  => ["e", "ê"]
  'g'  => ["g", "ɡ"]
  'u'  => ["u", "ü"]
  else => ["{key}"]
}

const tone_marks: List<Text> = ["", "\u{304}", "\u{301}", "\u{30c}", "\u{300}"]

fn as_printed(edit rng: Rng, keys: Str) -> Text {
  var printed = ""
  for key in keys.chars {
    letter = one_of(edit rng, shapes_of(key)) + one_of(edit rng, tone_marks)
    cased = if rng.chance(0.3) { unicode.upper(letter) } else { letter }
    printed.add(if rng.chance(0.5) { unicode.nfc(cased) } else { cased })
  }

  printed
}

test "however pinyin is printed, it matches as its plain letters do" (seed: u64) {
  var rng = random.new(seed)
  for key in "abcdefghijklmnopqrstuvwxyz".chars {
    plain = "{key}" + one_of(edit rng, ["", "ang", "eng", "ing", "ong", "uai"])
    reading = as_printed(edit rng, plain)
    title = as_printed(edit rng, plain)
    whole = Score { complete: plain.size, rarity: 0, unmatched: 0, leading: 0 }
    for query in [plain, as_printed(edit rng, plain)] {
      expect item("甲", "甲 {reading}").find(query)?.score == whole
      expect item(title).find(query)?.score == whole
    }
  }
}

test "Wade-Giles's ʽ is an apostrophe" {
  text = item("太", "太 tʽai")
  (query, joiners) = each(("tai", 0), ("t'ai", 1), ("tʽai", 1))
  expect shown(text, query) == "[太]"
  expect score(text, query) == Score { complete: 3, joiners, rarity: 0, unmatched: 0, leading: 0 }
}

// These are the keyboard's in full width, the curly quotes, and the three that romanizations print.
const apostrophes: List<Text> = ["＇", "‘", "’", "\u{2bb}", "\u{2bc}", "\u{2bd}"]

test "every form of apostrophe works as the plain one, in a table, a title and a query" {
  lines = "太 t'ai\n西 xi\n安 an\nd'|o de o 40%"
  (title, query) = each(
    ("太", "tai"),
    ("太", "t'ai"),
    ("太", "t'"),
    ("西安", "'xi'an'"),
    ("d'o", "deo"),
    ("Hawai'i", "hawaii"),
    ("Hawai'i", "hawai'i"),
    ("Hawaii", "hawai'i"),
    ("かんい", "kan'i"),
    ("Ⅶ", "v'ii"),
  )

  expected = score(romaji_item(title, lines), query)
  for written in apostrophes {
    text = romaji_item(title.replace("'", written), lines.replace("'", written))
    for typed in apostrophes + ["'"] {
      expect text.find(query.replace("'", typed))?.score == expected
    }
  }
}

test "a decorative ﾟ doesn't hide the character before it" {
  text = romaji_item("東京ﾟ･*:.｡", "東京 とう きょう")
  for query in ["東京", "tokyo"] {
    expect shown(text, query) == "[東京]ﾟ･*:.｡" and score(text, query).unmatched == 6
  }

  expect shown(text, "東京゜") == "[東京ﾟ]･*:.｡"
  expect score(text, "東京゜").complete == 2 and score(text, "東京゜").marks == 1
  expect shown(romaji_item("ありがとうﾟ+."), "arigatou") == "[ありがとう]ﾟ+."
  expect shown(romaji_item("Loveﾟ+."), "love") == "[Love]ﾟ+."

  face = romaji_item("(ﾟДﾟ)")
  expect shown(face, "д") == "(ﾟ[Д]ﾟ)"
  expect score(face, "д") == Score { complete: 1, rarity: 0, unmatched: 4, leading: 2 }
}

test "a half-width mark is a symbol after a kana that it can't voice" {
  text = romaji_item("あﾞー")
  expect shown(text, "あ") == "[あ]ﾞー" and score(text, "あ").unmatched == 2
}

test "a half-width mark still voices a kana that it can" {
  text = romaji_item("ﾊﾟﾝ")
  query = each("pan", "パン")
  expect shown(text, query) == "[ﾊﾟﾝ]" and score(text, query).unmatched == 0
  expect text.find("han") is none
}

// Each is one character, in half width and in full. None of them can take another voicing mark.
const widths: List<(Text, Text)> = [
  ("ﾟ", "゜"),
  ("ﾞ", "゛"),
  ("ﾟ\u{fe0f}", "゜"),
  ("ﾊﾟ", "パ"),
  ("ﾊﾞ", "バ"),
  ("かﾞ", "が"),
  ("ﾜﾞ", "ヷ"),
  ("は\u{309a}", "ぱ"),
  ("ｱ", "ア"),
  ("ｰ", "ー"),
  ("･", "・"),
  ("e\u{301}", "é"),
  ("東", "東"),
  ("Ⅶ", "Ⅶ"),
  ("🇯🇵", "🇯🇵"),
  ("👨‍👩‍👧", "👨‍👩‍👧"),
]

// Returns the same `count` characters in half width and in full.
fn in_both_widths(edit rng: Rng, count: Size) -> (List<Text>, List<Text>) {
  pairs =
    List.filled_by(count, _ => widths[rng.below(if rng.chance(0.4) { 2 } else { widths.size })])
  (pairs.map(pair => pair.0), pairs.map(pair => pair.1))
}

test "width makes no difference to a table, a title or a query, whatever marks it has" (seed: u64) {
  var rng = random.new(seed)
  for _ in 0..10 {
    (half, full) = in_both_widths(edit rng, 2 + rng.below(5))
    (half_reading, full_reading) = in_both_widths(edit rng, 3)
    lines = "{full[0]}{full[1]} x {full_reading.join("")}"
    half_lines = "{half[0]}{half[1]} x {half_reading.join("")}"
    start = rng.below(half.size)
    end = start + 1 + rng.below(half.size - start)
    for (half_query, query) in [
      (half[start..end], full[start..end]),
      (half_reading[..], full_reading[..]),
    ] {
      expected = score(item(full.join(""), lines), query.join(""))
      for text in [item(half.join(""), lines), item(full.join(""), half_lines)] {
        expect text.find(query.join(""))?.score == expected
        expect text.find(half_query.join(""))?.score == expected
      }
    }
  }
}

test "an entry isn't lost where joined files leave two byte order marks" {
  expect score(item("北京", "\u{feff}北 bei\n\u{feff}\u{feff}京 jing"), "beijing").complete == 7
}

test "an invisible mark doesn't spoil a word or a reading" {
  var table = Table.new()
  table.add("北\u{200e}", "bei")
  table.add("京", "\u{200b}jing")
  expect score(Item.new(table, "北京"), "beijing").complete == 7
  expect score(item("北京", "北\u{200e} bei\n京 \u{200b}jing"), "beijing").complete == 7
}

test "an invisible mark doesn't spoil a commonness, or fill a blank line" {
  text = item("大", each("", "\u{200b}\n") + "大 da\u{200b} 20%\u{200e}")
  expect score(text, "da") == Score { complete: 2, rarity: 80, unmatched: 0, leading: 0 }
}

test "the U+200D in a table's emoji stays" {
  expect shown(item("👨‍👩‍👧!", "👨‍👩‍👧|! kazoku a"), "kazoku") == "[👨‍👩‍👧]!"
  expect shown(item("👨‍👩‍👧家", "👨‍👩‍👧家 kazoku ie"), "kazoku") == "[👨‍👩‍👧]家"
}

test "an invisible mark in a title or a query is still a character" {
  expect item("今\u{200b}日", each("今日 kyou", "今\u{200b}日 kyou")).find("kyou") is none
  expect item("北", "北\u{200e} bei").find("bei\u{200e}") is none
  expect score(item("北\u{200e}", "北 bei"), "bei").unmatched == 1
}
