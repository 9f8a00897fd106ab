fn spelled(text: Str) -> Text { spellings(characters.keys(text)).join(" ") }

test "each kana has just these spellings, as hiragana and as katakana" {
  // These are in Unicode's order, from ぁ to ゖ.
  expected = "a xa la,a,i xi li,i,u xu lu,u,e xe le,e,o xo lo,o,ka,ga,ki,gi,ku,gu,ke,ge,ko,go,"
    + "sa,za,shi si,ji zi,su,zu,se,ze,so,zo,ta,da,chi ti,ji di,tsu tu xtsu xtu ltsu ltu,tsu tu,"
    + "zu du,te,de,to,do,na,ni,nu,ne,no,ha,ba,pa,hi,bi,pi,fu hu,bu,pu,he,be,pe,ho,bo,po,"
    + "ma,mi,mu,me,mo,ya xya lya,ya,yu xyu lyu,yu,yo xyo lyo,yo,ra,ri,ru,re,ro,"
    + "wa xwa lwa,wa,wi,we,wo o,n nn n',vu,ka xka lka,ke xke lke"
  first = each(0x3041, 0x30a1)
  kana = List.filled_by(86, i => Char.of(u32(first + i)) else panic("not a character"))
  expect kana.map(each_kana => spelled("{each_kana}")).join(",") == expected
}

test "half-width and rare kana are spelled too" {
  expect ["ｶ", "ｶﾞ", "ｼｮ", "ヷ", "ｦﾞ", "ㇰ", "ㇷ゚"].map(text => spelled(text))
    == ["ka", "ga", "shyo syo sho", "va", "vo", "ku xku lku", "pu xpu lpu"]
}

test "any of a kana's spellings makes a pair with ゃ, ゅ or ょ" {
  (pair, expected) = each(
    ("きゃ", "kya"),
    ("しゃ", "shya sya sha"),
    ("ちょ", "chyo tyo cho"),
    ("じゃ", "jya zya ja"),
    ("ぢゅ", "jyu dyu ju"),
    ("ふゅ", "fyu hyu"),
    ("てゅ", "tyu"),
    ("うょ", "yo"),
    ("をゃ", "wya ya"),
  )

  expect spelled(pair) == expected
}

test "only Hepburn makes a pair with a small vowel" {
  (pair, expected) = each(
    ("ファ", "fa"),
    ("シェ", "she"),
    ("ツォ", "tso"),
    ("トゥ", "tu"),
    ("ウィ", "wi"),
    ("イェ", "ye"),
    ("アァ", "a"),
    ("クァ", "ka kwa"),
    ("グァ", "ga gwa"),
    ("ティ", "ti thi"),
    ("ディ", "di dhi"),
    ("ニェ", "ne nye"),
  )

  expect spelled(pair) == expected
}

test "nothing else is a kana or a pair" {
  expect spelled(
    each("", "ー", "ゝ", "a", "んゃ", "っぁ", "ゃぁ", "くゎ", "きや", "木ゃ", "きゃぁ")
  ) == ""
}

test "a long vowel is う after o or u, お after o, or ー after any vowel" {
  (spelling, expected) =
    each(("ka", "ー"), ("i", "ー"), ("tsu", "うー"), ("e", "ー"), ("kyo", "うおー"), ("n", ""))
  expect characters.keys("あいうえおぅぉー-").filter(key => is_long_vowel(key, spelling))
    == characters.keys(expected)
}
