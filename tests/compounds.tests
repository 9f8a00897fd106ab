// Examples of typing a character such as Ⅶ, ⑫ or ﬁ as the letters and digits that it stands for.
import readings { Item, Score, Table, search }
import unicode
import ./helpers { item, romaji_item, score, shown }

test "a numeral is typed as its letters, or as itself" {
  text = romaji_item("ファイナルファンタジーⅦ")
  expect shown(text, "fantajivii") == "ファイナル[ファンタジーⅦ]"
  expect score(text, "fantajivii").complete == 10
  for (query, complete) in [("VII", 3), ("ｖｉｉ", 3), ("Ⅶ", 1)] {
    expect shown(text, query) == "ファイナルファンタジー[Ⅶ]"
    expect score(text, query).complete == complete
  }

  expect text.find("viii") is none and text.find("7") is none
}

test "a ligature's letters all have to be typed" {
  text = item("ﬁnal")
  expect shown(text, "final") == "[ﬁnal]"
  expect score(text, "final") == Score { complete: 5, rarity: 0, unmatched: 0, leading: 0 }
  expect text.find("fnal") is none
  expect shown(item("oﬃce"), "office") == "[oﬃce]" and score(item("oﬃce"), "office").complete == 6
  expect item("oﬃce").find(each("ofce", "ofice", "oice", "offce", "oce", "oi")) is none
}

test "a number's digits mix with readings, and count as one character in the ranking" {
  text = item("第⑫卷", "第 di\n卷 juan")
  for (query, complete) in [("di12juan", 8), ("d12j", 2)] {
    expect shown(text, query) == "[第⑫卷]" and score(text, query).complete == complete
  }

  expect text.find("di1juan") is none
  expect shown(text, "juan") == "第⑫[卷]"
  expect score(text, "juan") == Score { complete: 4, rarity: 0, unmatched: 2, leading: 2 }
}

test "a symbol is typed as its letters, or passed over as a whole" {
  mark = each("™", "™\u{fe0f}")
  text = item("Pokémon{mark} GO")
  expect shown(text, "pokemongo") == "[Pokémon]{mark} [GO]"
  expect score(text, "pokemongo").complete == 9
  expect shown(text, "pokemontmgo") == "[Pokémon{mark}] [GO]"
  expect score(text, "pokemontmgo").complete == 11
  expect text.find("pokemontgo") is none and text.find("pokemonmgo") is none
}

test "entries for the character apply, and those for its letters don't" {
  text = item("Ⅶ", "Ⅶ seven 40%\nV bui\nVII nana")
  expect score(text, "seven") == Score { complete: 5, rarity: 60, unmatched: 0, leading: 0 }
  expect score(text, "vii") == Score { complete: 3, rarity: 0, unmatched: 0, leading: 0 }
  expect text.find("buiii") is none and text.find("nana") is none
}

test "a title ties with its letters spelled out, but a query isn't spelled out" {
  items = ["Rocky Ⅵ", "Rocky Ⅶ", "Rocky VII"].map(text => item(text))
  hits = search(items, "rockyvii")
  expect hits.map(hit => hit.index) == [1, 2]
  expect hits.all(hit => hit.found.score.complete == 8 and hit.found.score.unmatched == 1)
  expect search(items, "Ⅶ").map(hit => hit.index) == [1]
  expect item("Ⅶ").find(each("vⅡ", "Ⅵ")) is none
}

test "other characters that stand for several still need entries" {
  (text, query) = each(("æ", "ae"), ("½", "12"), ("㌔", "キロ"), ("Ǆ", "dz"), ("⑴", "1"))
  expect item(text).find(query) is none
}

test "a match may begin or end among the letters, and highlights the whole character" {
  (text, query, marked, complete, unmatched, leading) = each(
    ("Rocky Ⅶ", "rockyv", "[Rocky] [Ⅶ]", 6, 2, 0),
    ("Rocky Ⅶ", "vi", "Rocky [Ⅶ]", 2, 7, 6),
    ("ﬁnal", "inal", "[ﬁnal]", 4, 1, 0),
    ("5㎉", "ca", "5[㎉]", 2, 2, 1),
    ("第⑫⑬卷", "21", "第[⑫⑬]卷", 2, 4, 1),
  )

  expect shown(item(text), query) == marked
  expect score(item(text), query) == Score { complete, rarity: 0, unmatched, leading }
}

// Each hit is shown with the number of characters that it leaves unmatched.
fn ranked_with_unmatched(items: [Item], query: Str, limit: Size? = none) -> List<Text> {
  search(items, query, limit).map(hit => {
    "{items[hit.index].marked(hit.found)} {hit.found.score.unmatched}"
  })
}

test "the sequel that was typed comes first" {
  rockies = ["Rocky Ⅷ", "Rocky Ⅶ"].map(text => item(text))
  expect ranked_with_unmatched(rockies, "rockyvii") == ["[Rocky] [Ⅶ] 1", "[Rocky] [Ⅷ] 2"]
  expect ranked_with_unmatched(rockies, "rockyvii", 1) == ["[Rocky] [Ⅶ] 1"]

  quests = ["Ⅷ", "Ⅶ", "Ⅵ", "Ⅴ"].map(number => romaji_item("ドラゴンクエスト{number}"))
  expect ranked_with_unmatched(quests, "kuesuto v") == [
    "ドラゴン[クエストⅤ] 4",
    "ドラゴン[クエストⅧ] 5",
    "ドラゴン[クエストⅦ] 5",
    "ドラゴン[クエストⅥ] 5",
  ]

  scores = search(quests, "kuesuto v").map(hit => hit.found.score)
  expect scores.all(each => each.complete == 8 and each.leading == 4)
  expect ranked_with_unmatched(quests, "kuesuto vii", 1) == ["ドラゴン[クエストⅦ] 4"]
}

test "the volume that was typed comes first" {
  volumes = ["第⑫卷", "第①卷"].map(text => item(text, "第 di\n卷 juan"))
  expect ranked_with_unmatched(volumes, "di1") == ["[第①]卷 1", "[第⑫]卷 2"]
  expect ranked_with_unmatched(volumes, "di12juan") == ["[第⑫卷] 0"]
}

test "a character is unmatched once, whichever of its letters are left off" {
  expect shown(item("Ⅷ"), "i") == "[Ⅷ]"
  for query in ["v", "i", "-i-"] {
    expect score(item("Ⅷ"), query) == Score { complete: 1, rarity: 0, unmatched: 1, leading: 0 }
  }
}

test "a character is matched by all of its letters, or by a shortened reading" {
  expect ranked_with_unmatched([item("Ⅶ", "Ⅶ seven")], each("v i i", "s", "Ⅶ")) == ["[Ⅶ] 0"]
}

// Each piece is shown as its kind, its part of the query and its part of the text.
fn pieces(text: Str, query: Str) -> List<Text> {
  found = item(text).find(query) else panic("no match")
  found.pieces.map(piece => {
    typed = query[piece.query.start..piece.query.end]
    "{piece.kind.name}({typed})({text[piece.text.start..piece.text.end]})"
  })
}

test "a character is one piece, with the separators that fall inside it" {
  expect pieces("Ⅶ", "-v i'i-") == ["separator(-)()", "itself(v i'i)(Ⅶ)", "separator(-)()"]
  expect pieces("㎉", "-ca-") == ["itself(-ca-)(㎉)"]
  expect score(item("Ⅶ"), "-v i'i-") == score(item("Ⅶ"), "vii")
}

test "a separator doesn't reach past letters that weren't typed" {
  text = item("甲 ㎉ 甲", "甲 - 10%")
  expect shown(text, each("- al", "kc -", "- ca -")) == "甲 [㎉] 甲"
  expect shown(text, "- kcal -") == "[甲 ㎉ 甲]"
}

test "ん and っ don't look at a character's letters, but do at its entries" {
  expect romaji_item("サン㎆").find("sammb") is none
  expect romaji_item("サン㎆").find("sanmb") is not none
  expect romaji_item("アッ㎞").find("akkm") is none
  expect romaji_item("サン㎆", "㎆ メガ").find("sammb") is not none
}

test "every covered character is found by each run of its letters" {
  table = Table.new()
  for code in 0x80..0x2_0000 {
    character = Char.of(u32(code)) else continue
    form = unicode.nfkc("{character}")
    if form.size < 2 or not form.bytes.all(byte => byte.is_letter() or byte.is_digit()) { continue }
    text = Item.new(table, "{character}")
    for start in 0..form.size {
      for end in start + 1..=form.size {
        expect score(text, form[start..end]).complete == end - start
      }
    }
  }
}
