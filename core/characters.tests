import text_search

test "a character is what a person sees, however many code points it has" {
  expect split("a北e\u{301}🇯🇵葛\u{e0100}").map(character => character.end) == [1, 4, 7, 15, 22]
  expect split("👨‍👩‍👧").size == 1
  expect split("").is_empty()
}

test "case, width, tone marks and the kind of kana make no difference" {
  expect keys("ＡBç") == keys("abc")
  expect keys("Lǜ") == keys("lu")
  expect keys("e\u{301}") == keys("é")
  expect keys("ｶﾞンダム") == keys("か\u{3099}んだむ")
  expect keys("葛\u{e0100}") == keys("葛")
}

fn chars_in(first: Int, last: Int) -> List<Char> {
  List.filled_by(last - first + 1, i => first + i).filter_map(code => Char.of(u32(code)))
}

test "each of these katakana is the same as its hiragana, and as no other" {
  katakana = "ァアィイゥウェエォオカガキギクグケゲコゴサザシジスズセゼソゾ"
    + "タダチヂッツヅテデトドナニヌネノハバパヒビピフブプヘベペホボポ"
    + "マミムメモャヤュユョヨラリルレロヮワヰヱヲンヴヵヶヽヾ"
  hiragana = "ぁあぃいぅうぇえぉおかがきぎくぐけげこごさざしじすずせぜそぞ"
    + "ただちぢっつづてでとどなにぬねのはばぱひびぴふぶぷへべぺほぼぽ"
    + "まみむめもゃやゅゆょよらりるれろゎわゐゑをんゔゕゖゝゞ"
  expect keys(katakana) == keys(hiragana)
  expect keys(hiragana) == hiragana.char_list().map(kana => Key.single(kana))
}

test "case makes no difference in any script" {
  expect keys("ДΣΣÆØẞԱ") == keys("дσςæøßա")
  for capital in chars_in(0, 0x1_ffff).filter(unicode.is_upper) {
    expect keys("{capital}") == keys(unicode.lower("{capital}"))
  }
}

test "every accent on a Latin letter is dropped" {
  expect keys("ąşőạơẵĄŻźÅ") == keys("asoaoaazza")
  letter = each("a", "z", "A", "Z")
  for accent in chars_in(0x300, 0x36f) { expect keys("{letter}{accent}") == keys(letter) }
}

test "any Latin letter ignores an accent, and is typed as the plain letter that it's built on" {
  for letter in chars_in(0, 0x1_ffff).filter(code => unicode.script(code) == :latin) {
    plain = text_search.fold("{letter}")
    if plain.size == 1 { expect keys("{letter}") == keys(plain) }
    expect keys("{letter}\u{301}") == keys("{letter}")
  }
}

test "a full-width character has the key and the role of its ASCII form" {
  wide = chars_in(0xff01, 0xff5e)
  for i, narrow in chars_in(0x21, 0x7e) {
    expect split("{narrow}{wide[i]}") is [a, b] and a.key == b.key and a.role == b.role
  }
}

test "a half-width ﾞ or ﾟ is the same as ゛ or ゜, except after a kana that it voices" {
  set_time_limit(120s)
  (mark, symbol, plain, voiced) = each(
    (
      "ﾞ",
      "゛",
      "うかきくけこさしすせそたちつてとはひふへほゝウカキクケコサシスセソタチツテトハヒフヘホワヰヱヲヽ",
      "ゔがぎぐげござじずぜぞだぢづでどばびぶべぼゞヴガギグゲゴザジズゼゾダヂヅデドバビブベボヷヸヹヺヾ",
    ),
    ("ﾟ", "゜", "はひふへほハヒフヘホ", "ぱぴぷぺぽパピプペポ"),
  )

  kana = plain.chars.map(code => "{code}")
  expect split(mark) == split(symbol)
  for before in chars_in(0, 0x1_ffff) {
    if kana.find(unicode.nfkc("{before}")) is some(at) {
      expect keys("{before}{mark}") == keys("{voiced.char_list()[at]}")
    } else {
      expect split("{before}{mark}") == split("{before}{symbol}")
    }
  }
}

test "a half-width mark voices a kana past its variation selector, but not past another character" {
  expect keys("は\u{fe00}ﾟ") == keys("ぱ")
  expect keys("は\u{200b}ﾟ") == keys("は\u{200b}゜")
}

test "an invisible code point is dropped from a character, and is optional by itself" {
  for invisible in ["\u{fe00}", "\u{fe0f}", "\u{200d}", "\u{e01ef}"] {
    expect keys("神{invisible}❤{invisible}") == keys("神❤")
  }

  alone: Char = each('\u{ad}', '\u{200b}', '\u{200e}', '\u{fe0f}', '\u{feff}')
  expect split("{alone}") is [only] and only.key == :single(alone) and only.role == :punctuation
}

test "marks that make another letter still count" {
  expect keys("a\u{20dd}") != keys("a")
  expect keys("が") != keys("か")
  expect keys("й") != keys("и")
  expect keys("🇯🇵") != keys("🇯🇲")
}

test "letters and digits have to be typed, and the rest needn't be" {
  expect split("a7北の々\u{e000}").all(character => character.role == :letter)
  expect split("·《!☆ーｰ™\u{200b}").all(character => character.role == :punctuation)
  expect split(" \u{a0}\u{2009}\u{3000}\r\n'’＇-－").all(character => character.role == :separator)
}

test "the only separators in ASCII are spaces, the apostrophe and the hyphen" {
  for ascii in chars_in(0x09, 0x0d) + chars_in(0x20, 0x7e) {
    expected: Role = match ascii {
      'a'..='z' | 'A'..='Z' | '0'..='9' => :letter
      '\t'..='\r' | ' ' | '\'' | '-' => :separator
      else => :punctuation
    }

    expect split("{ascii}")[0].role == expected
  }
}

test "whatever counts as the same as a separator is one" {
  separators = keys(" '-")
  for code in chars_in(0, 0x1_ffff) {
    character = split("{code}")[0]
    expect (character.role == :separator) == (code.is_space() or separators.has(character.key))
  }
}

fn letters_of(text: Str) -> List<Text> {
  split(text).map(character => character.letters().utf8_lossy())
}

test "a compound has the letters and digits that it stands for" {
  expect letters_of("Ⅶⅶ⑫ﬃ㎞™㎡Ǳ🆐") == ["vii", "vii", "12", "ffi", "km", "tm", "m2", "dz", "dj"]
  expect letters_of("aⅤ①æß½㌔⑴℃㎍Ǆ北\r\n").all(letters => letters.is_empty())
}

test "a compound may have a variation selector, but no accent or other mark" {
  expect letters_of("™\u{fe0f}Ⅶ\u{200d}") == ["tm", "vii"]
  expect letters_of(each("ﬁ\u{301}", "Ǳ\u{30c}", "⑫\u{20dd}", "ℹ\u{200d}Ⓜ")) == [""]
}

test "a code point is a compound just if its NFKC is two or more letters and digits of ASCII" {
  for code in chars_in(0, 0x1_ffff) {
    form = unicode.nfkc("{code}")
    is_covered =
      form.size >= 2 and form.chars.all(part => part is 'A'..='Z' | 'a'..='z' | '0'..='9')
    expect letters_of("{code}") == [if is_covered { form.lower_ascii() } else { "" }]
  }
}

test "the characters of any text cover all of it" (text: Text) {
  characters = split(text)
  expect offset_after(characters, characters.size) == text.size
  expect characters.map(character => character.key) == keys(text)
}
