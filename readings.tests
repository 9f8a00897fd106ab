import ./tests/helpers { item, score, shown }

const sample_table = """
  北 běi
  京 jīng
  大 dà
  学 xué
  西 xī
  安 ān 90%
  先 xiān
  阿 ā
  银 yín
  行 xíng 80%
  行 háng 20%
  银行 yín háng
  杭 háng
  葛 gě
  今 ima 50%
  日 hi 50%
  今日 kyou 90%
  今日 きょう 90%
  鍵 きー 10%
  あ a
  い i
  お o
  な na
  の no
  ら ra
  め me
  ん n
  ん n' 50%
  """

fn sample(text: Str) -> Item { item(text, sample_table) }

test "full readings, initials and characters can be mixed" {
  query =
    each("beijingdaxue", "bjdx", "bejindx", "北jing大x", "北京大学", "BeiJing ＤＸ", "běijīngdx")
  expect shown(sample("北京大学"), query) == "[北京大学]"
}

test "plain keys find a Latin letter that has a stroke" {
  expect item("東", "東 đông").find("dong") is not none
  expect shown(sample("Łódź"), "lodz") == "[Łódź]"
}

test "a match can be anywhere in the text, but has no holes" {
  expect shown(sample("北京大学"), "jingda") == "北[京大]学"
  expect shown(sample("北京大学"), each("beida", "jingbei", "eijing", "beijingg")) is none
}

test "a word is typed as a whole, or a character at a time" {
  query = each("kyouno", "kno", "きょうの", "キョウノ", "imahino", "今hin")
  expect shown(sample("今日の"), query) == "[今日の]"
  expect shown(sample("今の"), "kyouno") is none
}

test "each of a reading's tones, apostrophes and hyphens may be left off" {
  (reading, query) = each(
    ("bei3jing1", "beijing"),
    ("pei3-ching1", "pei-ching"),
    ("t'ai4", "tai4"),
    ("jun'ichi-kun", "junichi-kun"),
    ("ㄅㄟˇㄐㄧㄥ", "ㄅㄟㄐㄧㄥ"),
    ("˙ㄉㄜ", "ㄉㄜ"),
  )

  found = item("甲乙", "甲乙 {reading}").find(query)
  expect found?.pieces is some([only]) and only.kind == :full
}

test "a hyphen may be left off a reading whose digits may not" {
  text = item("轰炸机", "轰炸机 b-52")
  found = text.find("b52") else panic("no match")
  expect text.marked(found) == "[轰炸机]" and found.score.complete == 3
  expect text.find("b2") is none
}

test "a letter with several code points can't be left off a reading" {
  expect shown(item("京", "京 จิง"), "จิง") == "[京]"
  expect shown(item("京", "京 จิง"), "ง") is none
}

test "a tone that's typed has to be the right one, in its place" {
  text = item("北京", "北京 bei3jing1")
  expect text.find(each("bei1jing", "beijing3", "be3ijing", "bei33jing", "b3")) is none
}

test "a reading may have u: for ü, as in CC-CEDICT" {
  text = item("策略", "策略 ce4 lu:e4")
  found = text.find(each("celue", "celve", "celüe")) else panic("no match")
  expect text.marked(found) == "[策略]" and found.score.complete == 5
  expect found.pieces.map(piece => piece.kind) == [:full, :full]
  expect text.find("celu:e4") is some(as_written) and text.marked(as_written) == "[策略]"
}

test "a tone number may follow u:" {
  text = item("女人", "女 nu:3\n人 ren2")
  expect text.find(each("nvren", "nuren"))?.score.complete == 5
  expect text.find("nv3ren")?.score.complete == 6
  expect text.find("nv2ren") is none
}

test "a commonness in full width isn't taken for a syllable" {
  text = item("今日中", "今日 kyou {each("90％", "９０％", "９０% ＃today")}")
  found = text.find("kyou") else panic("no match")
  expect text.marked(found) == "[今日]中" and found.score.rarity == 10
}

test "a comment isn't taken for a syllable" {
  expect shown(item("今日", "今日 kyou {each("#today", "＃today")}"), "kyou") == "[今日]"
}

test "a number can be a syllable, if it's the only one or has a commonness after it" {
  expect shown(item("第1十", "第1 dai 1 100%\n十 10"), "dai110") == "[第1十]"
}

test "an entry that's added by a call may have what would be a slip in a table's text" {
  var table = Table.new()
  table.add("第1", "dai 1")
  table.add("A|B", "ab")
  text = Item.new(table, "第1A|B")
  expect text.find("dai1ab") is some(found) and text.marked(found) == "[第1A|B]"
}

test "a full-width bar is a character of a word that's added by a call" {
  var table = Table.new()
  table.add("A｜B", "ab")
  table.add("C｜D", "x y z")
  text = Item.new(table, "A｜BC｜D")
  expect text.find("abxyz") is some(found) and text.marked(found) == "[A｜BC｜D]"
}

test "a character whose reading is only a hyphen still has to be typed" {
  text = item("a一b", "一 -")
  expect text.find("a-b") is not none
  expect text.find("ab") is none
}

test "a reading with 2^200 spellings is matched without listing them" {
  text = item("啊", "啊 {"a1-".repeat(100)}")
  expect text.find("a1a-".repeat(50))?.score.complete == 150
}

test "spaces and punctuation in the text needn't be typed" {
  expect shown(sample("《北京·大学》"), "bjdx") == "《[北京]·[大学]》"
  expect shown(sample("《北京·大学》"), "《bj·d") == "[《北京·大]学》"
  expect shown(sample("ラーメン"), "ramen") == "[ラ]ー[メン]"
  expect shown(sample("Café 北京"), "cafebj") == "[Café] [北京]"
}

test "a separator in the query can only come between characters" {
  expect shown(sample("西安"), each("xian", "xi'an", "xi an", " xi-an ")) == "[西安]"
  expect shown(sample("先"), "xi'an") is none
}

test "an apostrophe or a hyphen matches, whichever form of it the table or the keyboard has" {
  text = item("禁煙恋愛新大阪", "禁煙 kin’en\n恋愛 ren'ai\n新大阪 shin\u{2010}osaka")
  expect text.find(each("kin'en", "ren’ai", "shin-osaka", "shinosaka")) is not none
  expect shown(sample("西安"), each("xi‘an", "xiʼan")) == "[西安]"
  expect shown(sample("Hawaiʻi"), "hawaii") == "[Hawai]ʻ[i]"
}

test "the pieces say what each part of the query stands for" {
  expect sample("老北京大学").find("bei j大")?.pieces == some([
    Piece { kind: :full, query: Span { start: 0, end: 3 }, text: Span { start: 3, end: 6 } },
    Piece { kind: :separator, query: Span { start: 3, end: 4 }, text: Span { start: 6, end: 6 } },
    Piece { kind: :shortened, query: Span { start: 4, end: 5 }, text: Span { start: 6, end: 9 } },
    Piece { kind: :itself, query: Span { start: 5, end: 8 }, text: Span { start: 9, end: 12 } },
  ])
}

test "a highlight takes all of a character or none of it" {
  expect shown(sample("葛\u{e0100}西"), each("ge", "葛")) == "[葛\u{e0100}]西"
  expect shown(sample("cafe\u{301}s"), "cafe") == "[cafe\u{301}]s"
  expect shown(sample("👨‍👩‍👧"), "👩") is none
  expect shown(sample("🇯🇵🇪🇸"), "🇵🇪") is none
  expect shown(sample("か\u{3099}"), "か") is none
}

test "each highlight is marked with just what the caller gives" {
  text = sample("《北京·大学》")
  found = text.find("bjdx") else panic("no match")
  expect text.marked(found, "<em>", "</em>") == "《<em>北京</em>·<em>大学</em>》"
  expect text.marked(found, "【", "】") == "《【北京】·【大学】》"
  expect text.marked(found, "*") == "《*北京]·*大学]》"
  expect text.marked(found, after: "*") == "《[北京*·[大学*》"
  expect text.marked(found, "", "") == text.text
}

test "an empty query matches any text, and highlights nothing" {
  text = each("", "北京")
  expect shown(sample(text), each("", " ")) == text
}

// Generated texts repeat themselves, which is the slowest case, so this keeps them short.
type Title = Text where it.size <= 300

test "any text is found by its own characters" (text: Title) {
  expect shown(sample(text), text) == if text.is_empty() { "" } else { "[{text}]" }
}

test "a full reading beats initials that spell out a commoner character" {
  text = sample("安阿")
  expect text.find("an") is some(full)
    and text.find("a") is some(initial)
    and full.score.beats(initial.score)
}

test "separators and punctuation don't lift initials above a full reading" {
  initials = each("aoin", "a o i n", "a-o'i n ", "   aoin")
  expect score(sample("あおいの"), "aoino").beats(score(sample("あおいの"), initials))
  expect score(sample("あ お い の"), "aoino").beats(score(sample("あ お い の"), initials))
  expect score(sample("あ・お・い・の"), "aoino")
    .beats(score(sample("あ・お・い・の"), "a・o・i・n"))
  expect score(sample("《安》"), "an").beats(score(sample("《安》"), "《a》"))
}

test "a full reading beats initials that only leave off its punctuation" {
  expect score(sample("鍵のき"), "きー").beats(score(sample("鍵のき"), each("き", "き - ")))
  expect score(sample("んあのna"), "n'a").beats(score(sample("んあのna"), each("na", "n a")))
}

test "initials don't win by a hyphen that happens to complete another reading" {
  text = item("鍵絵と木絵", "鍵 きー 10%\n木 き-\n絵 え")
  expect text.find("きー-え") is some(full)
    and text.find("き-え") is some(initials)
    and full.score.beats(initials.score)
}

test "a separator that stands for nothing leaves the score as it was" {
  expect score(sample("あおい"), each("a o i", " aoi ", "a'o-i")) == score(sample("あおい"), "aoi")
  expect score(sample("《「あおい」》"), each(" aoi", "--a o i"))
    == score(sample("《「あおい」》"), "aoi")
}

test "of two full readings, a separator may favor either" {
  // A space that matches the text's own leaves less unmatched.
  expect score(sample("あ お"), "a o").beats(score(sample("あ お"), "ao"))

  // A space rules out 先, which leaves the rarer 西安.
  expect score(sample("西安先"), "xian").beats(score(sample("西安先"), "xi an"))
}

fn ranked_samples(texts: [Text], query: Str, limit: Size? = none) -> Text {
  items = texts.map(text => sample(text))
  search(items, query, limit).map(hit => items[hit.index].marked(hit.found)).join(" ")
}

test "a more complete match comes first, even if its reading is rarer" {
  expect ranked_samples(["先", "北京", "西安"], "xi") == "[西]安 [先]"
  expect ranked_samples(["阿の", "安"], "an") == "[安] [阿の]"
}

test "an apostrophe favors a reading that has it, and not a text that has it" {
  expect ranked_samples(["na", "n'a", "んあ"], "n'a") == "[んあ] [na] [n'a]"
}

test "a commoner reading comes first, and a word can make a rare one common" {
  expect ranked_samples(["行", "北京银行", "杭州"], "hang") == "[杭]州 北京银[行] [行]"
}

test "then come the items with less left over, and those that match earlier" {
  expect ranked_samples(["北京大学", "老北京", "北京人", "北京"], "bj")
    == "[北京] [北京]人 老[北京] [北京]大学"
}

test "items that tie stay in their order" {
  expect ranked_samples(["北3", "北1", "北2"], "bei") == "[北]3 [北]1 [北]2"
}

test "a limit keeps the best" {
  expect ranked_samples(["北京大学", "北3", "北1", "北"], "b", 2) == "[北] [北]3"
  expect ranked_samples(["北"], "b", 0) == ""
  expect ranked_samples(["北"], "b", 9) == "[北]"
  expect ranked_samples([], "b") == ""
}

test "each of a hundred spaces at the start of a query has its piece" {
  query = " ".repeat(100) + "bj"
  table = parse_table("北京 bei jing")
  items = ["新 北京", "北京"].map(text => Item.new(table, text))
  hits = search(items, query, each(none, some(2), some(10)))
  expect hits.map(hit => items[hit.index].marked(hit.found)) == ["[北京]", "新[ 北京]"]
  expect hits.map(hit => hit.found.pieces.size) == [102, 102]
}

test "where several leading separators could match the text's, a limit doesn't change which do" {
  (text, query, matched) = each(
    ("新 北京", " ".repeat(100) + "bj", "99"),
    ("新  北京", " ".repeat(100) + "bj", "97 98"),
    (" - 北京", " ".repeat(100) + "bj", "97 99"),
    ("a b 北京", " -".repeat(50) + "bj", "96"),
    ("a b 北京", " ".repeat(100), "98"),
  )

  hits = search([sample(text), sample("西安西安西安")], query, each(none, some(1)))
  entered = hits[0].found.pieces.filter(piece => piece.kind == :itself)
  expect entered.map(piece => "{piece.query.start}").join(" ") == matched
}
