// Examples of typing Japanese in romaji.
import readings { Item, Score, Table }
import ./helpers { item, romaji_item, score, shown }

test "a reading in kana is typed in romaji, as itself or in a mixture" {
  (query, complete) =
    each(("toukyou", 7), ("tokyo", 5), ("Tōkyō", 5), ("東kyo", 4), ("とうky", 2), ("tk", 0))
  text = romaji_item("東京物語", "東京 とう きょう")
  expect shown(text, query) == "[東京]物語" and score(text, query).complete == complete
  expect item("東京物語", "東京 とう きょう").find(query) is none
}

test "romaji is off unless it's chosen when the table is made" {
  var plain = Table.new(), table = Table.new(romaji: true)
  reading = each("ねこ", "ネコ", "ﾈｺ")
  plain.add("猫", reading, 70)
  table.add("猫", reading, 70)
  expect Item.new(plain, "猫").find("neko") is none
  expect score(Item.new(table, "猫"), "neko").rarity == 30
}

test "a reading's other characters are typed as they are without romaji" {
  text = romaji_item("様甲", "様 -さま\n甲 Tシャツ2lü")
  expect shown(text, each("sama", "-sama", "-さma", "-")) == "[様]甲"
  expect score(text, "-sama").joiners == 1
  expect score(text, each("tshatsulv", "tsyatu2lu")).complete == 9
  expect text.find(each("shatsu", "tshatsu3")) is none
}

test "a long vowel can't be left off across syllables, or after a kana that's typed as itself" {
  expect romaji_item("子牛だ", "子牛 こ うし").find("koshi") is none
  expect romaji_item("東京", "東京 とうきょう").find(each("とkyo", "ときょ")) is none
}

test "a title's kana need no entries" {
  text = romaji_item("とうきょう")
  for query in ["tokyo", "tk", "toukyou", "toうkyoう"] {
    expect shown(text, query) == "[とうきょう]"
  }

  expect shown(text, "と") == "[と]うきょう"
  expect text.find("ときょ") is none and text.find("とkyo") is none
  expect shown(romaji_item("おおさか"), "osaka") == "[おおさか]"
}

test "a title's ー is left off, or typed as the vowel or a hyphen" {
  (query, complete, joiners) = each(("ramen", 5, 0), ("raamen", 6, 0), ("ra-men", 5, 1))
  text = romaji_item(each("ラーメン", "ﾗｰﾒﾝ"))
  expect shown(text, query) == "[{text.text}]"
  expect score(text, query) == Score { complete, joiners, rarity: 0, unmatched: 0, leading: 0 }
}

test "a title's pair is typed as one, or a kana at a time" {
  (title, query, complete) = each(
    ("しゃしん", "shashin", 7),
    ("しゃしん", "syasinn", 7),
    ("しゃしん", "sixyasin", 8),
    ("ファンタジー", "fantaji", 7),
    ("ファンタジー", "fuxantazi-", 9),
    ("ウィンドウ", "windo", 5),
  )

  text = romaji_item(title)
  expect shown(text, query) == "[{title}]" and score(text, query).complete == complete
}

test "a pair keeps its y, except after sh, ch or j" {
  expect romaji_item("しゃしん").find("sasin") is none
}

test "nn and n' tell ん from the start of the next kana" {
  lines = "禁煙 きん えん\n記念 き ねん"
  (smoking, memorial) = (romaji_item("禁煙", lines), romaji_item("記念", lines))
  expect score(smoking, "kinen") == score(memorial, "kinen")
  for query in ["kin'en", "kinnen"] {
    expect shown(smoking, query) == "[禁煙]" and memorial.find(query) is none
  }
}

test "a title's は alone is also wa, and its へ alone e, though less commonly" {
  text = romaji_item("君の名は。", "君 きみ\n名 な 80%")
  for (query, rarity) in [("kiminonaha", 20), ("kiminonawa", 70)] {
    expect shown(text, query) == "[君の名は]。"
    expect score(text, query) == Score { complete: 10, rarity, unmatched: 1, leading: 0 }
  }

  expect score(romaji_item("へ"), "e").rarity == 50
  expect romaji_item("ハー").find("waa") is none
  expect romaji_item("歯", "歯 は").find("wa") is none
}

test "an entry for a kana adds to its spellings" {
  text = romaji_item("ら", "ら la 40%")
  expect score(text, "la").rarity == 60 and score(text, "ra").rarity == 0
}

test "っ at the end of a reading's syllable doubles the next one's consonant" {
  text = romaji_item("学校", "学校 がっ こう")
  for (query, complete) in [("gakkou", 6), ("gakko", 5), ("gakou", 3)] {
    expect shown(text, query) == "[学校]" and score(text, query).complete == complete
  }

  expect text.find("gaskou") is none
}

test "a title's っ doubles the consonant of a reading in kana or in Latin letters" {
  text = romaji_item("引っ越し", "引 ひ\n越 {each("こ", "ko", "-ko", "-こ")}")
  expect shown(text, "hikkoshi") == "[引っ越し]"
  expect text.find("hipkoshi") is none
}

test "っ is c or t before ch" {
  text = romaji_item("マッチ")
  for (query, complete) in [("matchi", 6), ("macchi", 6), ("machi", 3)] {
    expect shown(text, query) == "[マッチ]" and score(text, query).complete == complete
  }
}

test "っ is t before a ch in Latin letters, and not before any other c" {
  (rest, is_found) = each(("cha", true), ("c-ha", true), ("cは", true), ("ca", false))
  expect (romaji_item("抹茶", "抹茶 まっ{rest}").find("matc") is not none) == is_found

  // Otherwise it's only the start of matsu.
  expect (score(romaji_item("抹茶", "抹茶 まっ {rest}"), "mat").complete == 3) == is_found
}

test "ん is m before b, m or p" {
  lines = "新聞 しん ぶん\n新宿 しん じゅく"
  expect shown(romaji_item("新聞", lines), "shimbun") == "[新聞]"
  expect romaji_item("新宿", lines).find("shimjuku") is none
  expect romaji_item("新聞", lines).find("shimbum") is none
}

test "っ doubles every consonant and no vowel, and ん is m before no other letter" {
  base = Table.new(romaji: true)
  for letter in "abcdefghijklmnopqrstuvwxyz".chars {
    var table = copy base
    table.add("甲", "{letter}")
    is_doubled = Item.new(table, "乙っ甲").find("乙{letter}甲")?.score.complete == 3
    expect is_doubled == (letter is not 'a' | 'e' | 'i' | 'o' | 'u')
    expect (Item.new(table, "乙ん甲").find("乙m甲") is not none) == (letter is 'b' | 'm' | 'p')
  }
}

test "a ch whose h is a っ only counts where that っ can be h" {
  (title, is_found) = each(("甲は", true), ("甲か", false))
  expect (romaji_item(title, "甲 っcっ").find("tc") is not none) == is_found
}

test "within a syllable, what follows is just the rest of it" {
  text = romaji_item("甲ば", "甲 さんぽ\n甲 きっと\n甲 しんー\n甲 てん-")
  for query in ["sampoba", "kittoba", "temba", "tem-ba"] { expect shown(text, query) == "[甲ば]" }
  for query in ["kibtoba", "shimーba"] { expect text.find(query) is none }
}

test "every reading of the next character counts, whichever is typed" {
  text = romaji_item("ん日", "日 び\n日 にち")
  expect score(text, "mnichi").complete == 6 and score(text, "m日").complete == 2
}

test "what follows may itself depend on what follows" {
  text = romaji_item("ん甲っぱ", "甲 っっ")
  expect score(text, "mppppa").complete == 6
  expect text.find("nkkkpa") is none
}

test "what follows is a reading of the very next character" {
  expect romaji_item("シン・ブン").find("shimbun") is none
  expect romaji_item("サンba").find("samba") is none
}

test "a syllable of 200 kana is one full piece" {
  text = romaji_item("歌", "歌 " + "しゃっちょうふじんー".repeat(20))
  for spelling in ["shatchofujinー", "syattyouhuzinnー"] {
    found = text.find(spelling.repeat(20)) else panic("no match")
    expect text.marked(found) == "[歌]" and found.pieces.map(piece => piece.kind) == [:full]
  }
}
