test "a character is what a person sees, however many code points it has" {
  expect split("a北e\u{301}🇯🇵葛\u{e0100}").map(character => character.end) == [1, 4, 7, 15, 22]
  expect split("👨‍👩‍👧").size == 1
  expect split("").is_empty()
}

test "case, width, tone marks and the kind of kana make no difference" {
  expect keys("ＡBç") == keys("abc")
  expect keys("Lǜ") == keys("lu")
  expect keys("e\u{301}") == keys("é")
  expect keys("ｶﾞンダム") == keys("か\u{3099}んだむ")
  expect keys("葛\u{e0100}") == keys("葛")
}

test "marks that make another letter still count" {
  expect keys("が") != keys("か")
  expect keys("й") != keys("и")
  expect keys("🇯🇵") != keys("🇯🇲")
}

test "letters and digits have to be typed, and the rest needn't be" {
  expect split("a7北の々\u{e000}").all(character => character.role == :letter)
  expect split("·《!☆ーｰ™\u{200b}").all(character => character.role == :punctuation)
  expect split(" \u{3000}\r\n'’-").all(character => character.role == :separator)
}

test "the characters of any text cover all of it" (text: Text) {
  characters = split(text)
  expect offset_after(characters, characters.size) == text.size
  expect characters.map(character => character.key) == keys(text)
}
