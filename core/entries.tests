test "only the invisible marks that stand by themselves are taken out of a text" {
  kept = each("👨‍👩‍👧", "葛\u{e0100}", "❤\u{fe0f}", "a\u{200c}", "\u{1100}\u{1160}", "ﾊﾟ", "東ﾟ")
  expect without_invisible("\u{fe0f}\u{200d}{kept}\u{200b}\u{200d}{kept}\u{3164}") == kept + kept
  expect without_invisible("e\u{200b}\u{301}") == "e\u{301}"
}

test "u: has every spelling that ü would have, wherever it is, and also its own" {
  start = each("", "l", "u", "nü3")
  end = each("", "e4", ":", "\u{30c}")
  written = start + each("u:", "U:", "ｕ：") + end
  expect spellings("{start}ü{end}").all(keys => spellings(written).has(keys))
  expect spellings(written).has(characters.keys(written))
}

test "a colon that doesn't follow u is only a colon" {
  written = each("o:", ":u", "lv:", "lu4:")
  expect spellings(written) == [characters.keys(written)]
}

test "any tone may be left off, however it's written" {
  tone = each(
    "0",
    "1",
    "2",
    "3",
    "4",
    "5",
    "6",
    "7",
    "8",
    "9",
    "３",
    "³",
    "ˉ",
    "ˊ",
    "ˇ",
    "\u{02cb}",
    "˙",
  )
  expect spellings("si{tone}") == [characters.keys("si{tone}")]
  expect optional_keys(characters.keys("si{tone}")) == characters.keys(tone)
}

test "the digits of a number have to be typed" {
  expect optional_keys(characters.keys(each("1", "3d", "akb48", "10no1"))).is_empty()
}

test "a mark may be left off whatever else is in the reading" {
  mark = each("-", "'", "ˉ", "ˊ", "ˇ", "\u{2cb}", "˙")
  rest = characters.keys(each("b", "b52", "3d", "10", "きー", "จิง", "lu:"))
  for at in 0..=rest.size {
    optional = optional_keys(rest[..at] + characters.keys(mark) + rest[at..])
    expect optional.filter(key => not is_digit(key)) == characters.keys(mark)
  }
}

test "nothing but a mark may be left off, in any script" {
  set_time_limit(120s)
  marks = characters.keys("0123456789'-ˉˊˇ\u{2cb}˙")
  for code in 0..0x2_0000 {
    symbol = Char.of(u32(code)) else continue

    // A combining code point makes a cluster with what's before it.
    for base in ["จ", "˙"] {
      keys = characters.keys("{base}{symbol}")
      expect Set.of(optional_keys(keys)) == Set.of(keys.filter(key => marks.has(key)))
    }
  }
}
