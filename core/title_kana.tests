test "each kana and pair is a syllable alone, and with just its long vowels or っ" {
  words = Set.of(syllables().map(each_syllable => each_syllable.word))
  for (sounds, endings) in [
    ("あ ゃ きゃ ふぁ し てぃ ね しぇ", "ーっ"),
    ("く っ きゅ とぅ", "うーっ"),
    ("を ぉ きょ ふぉ", "うおーっ"),
    ("ん", "っ"),
  ] {
    for sound in sounds.words() {
      keys = characters.keys(sound)
      expect words.has(keys)
      expect characters.keys("あいうえおんーっ").filter(ending => words.has(keys + [ending]))
        == characters.keys(endings)
    }
  }
}
