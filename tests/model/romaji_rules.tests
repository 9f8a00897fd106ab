// The model's rules for romaji, which list every spelling. It knows a few kana of each kind.

// Hepburn comes first.
table own_spellings(kana: Str) -> List<Text> {
  "い" => ["i"]
  "う" => ["u"]
  "お" => ["o"]
  "く" => ["ku"]
  "じ" => ["ji", "zi"]
  "ち" => ["chi", "ti"]
  "と" => ["to"]
  "に" => ["ni"]
  "は" => ["ha"]
  "へ" => ["he"]
  "ぶ" => ["bu"]
  "ぽ" => ["po"]
  "ま" => ["ma"]
  "を" => ["wo", "o"]
  "ん" => ["n", "nn", "n'"]
  "っ" => ["tsu", "tu", "xtsu", "xtu", "ltsu", "ltu"]
  "ぁ" => ["a", "xa", "la"]
  "ぅ" => ["u", "xu", "lu"]
  "ょ" => ["yo", "xyo", "lyo"]
  else => []
}

fn pair_spellings(large: Str, small: Str) -> List<Text> {
  var all = List<Text>()
  if large is "ん" | "っ" | "ぁ" | "ぅ" | "ょ" { return all }
  for i, spelling in own_spellings(large) {
    stem = spelling[..spelling.size - 1]
    if small == "ょ" {
      all.push("{stem}yo")
      if stem is "sh" | "ch" | "j" { all.push("{stem}o") }
    } else if small is "ぁ" | "ぅ" and i == 0 {
      vowel = if small == "ぁ" { "a" } else { "u" }
      all.push((if large == "う" { "w" } else if large == "い" { "y" } else { stem }) + vowel)
      if large == "く" { all.push("kw{vowel}") }
      if large == "に" { all.push("ny{vowel}") }
    }
  }

  all
}

fn kana_or_pair(kana: [Text]) -> List<Text> {
  if kana.size == 1 { own_spellings(kana[0]) } else { pair_spellings(kana[0], kana[1]) }
}

fn lengthens(kana: Str, spelling: Str) -> Bool {
  "oう uう oお aー iー uー eー oー".words().any(long => long == spelling.last_bytes(1) + kana)
}

fn borrowed_spellings(kana: Str, follows: [Text]) -> List<Text> {
  var all = List<Text>()
  for spelling in follows {
    first = spelling.first_bytes(1)
    if kana == "ん" and first is "b" | "m" | "p" { all.push_unique("m") }
    if kana == "っ" and "a" <= first <= "z" and not "aeiou".contains(first) {
      all.push_unique(first)
    }

    if kana == "っ" and spelling.starts_with("ch") { all.push_unique("t") }
  }

  all
}

// `next` has the spellings of every reading at the title's next character. `marks` may be left off.
pub data Setting { next: List<Text>, marks: List<Text> = [], is_romaji_only: Bool = false }

pub fn spellings(syllable: [Text], setting: Setting) -> List<Text> {
  first = syllable.first() else return [""]
  rest = spellings(syllable[1..], setting)
  var heads = borrowed_spellings(first, if rest.has("") { rest + setting.next } else { rest })
  if not setting.is_romaji_only { heads.push(first) }
  if setting.marks.has(first) { heads.push("") }

  var all = joined(heads, rest)
  for size in 1..=min(2, syllable.size) {
    typed = kana_or_pair(syllable[..size])
    all += joined(typed, spellings(syllable[size..], setting))
    long = syllable.get(size) else continue
    for head in typed.filter(spelling => lengthens(long, spelling)) {
      vowels: List<Text> = if long == "ー" { ["", head.last_bytes(1), "-"] } else { [""] }
      all += joined(joined([head], vowels), spellings(syllable[size + 1..], setting))
    }
  }

  Set.of(all).keys()
}

fn joined(heads: [Text], tails: [Text]) -> List<Text> {
  heads.flat_map(head => tails.map(tail => head + tail))
}

// Returns the length of each syllable that the text begins with.
pub fn title_syllables(text: [Text]) -> List<Int> {
  var lengths = List<Int>()
  for size in 1..=min(2, text.size) {
    typed = kana_or_pair(text[..size])
    if typed.is_empty() { continue }
    lengths.push(size)
    after = text.get(size) else continue
    if after == "っ" or typed.any(spelling => lengthens(after, spelling)) { lengths.push(size + 1) }
  }

  lengths
}
