// Examples of the finer rules in README.md and NOTES.md, and of the limits that README.md lists.
import readings { Item, Table, parse_table }
import ./helpers { item, score, shown }

// Returns the message that a table's text is refused with.
fn refusal(lines: Str) -> Text? {
  _ = parse_table(lines) catch error { return "{error}" }
  none
}

test "a word is refused if it has too many syllables, or too few" {
  expect refusal("北京 bei jing da xue")
    == "line 1: the word has 2 parts, but its reading has 4 syllables"
  expect refusal("北京大学 bei jing")
    == "line 1: the word has 4 parts, but its reading has 2 syllables"

  var table = Table.new()
  expect table.add("北京", "bei jing da xue") fails :uneven(2, 4)
}

test "a word is refused if it has an empty part, or no reading" {
  expect refusal("北| bei jing") == "line 1: the word, or a part of it, is empty"
  expect refusal("北 bei\n京") == "line 2: the word has no reading"
}

test "an item doesn't see an entry that's added later" {
  var table = Table.new()
  table.add("北", "bei")
  earlier = Item.new(table, "北京")
  table.add("京", "jing")
  expect shown(earlier, "bei") == "[北]京" and earlier.find("beijing") is none
  expect shown(Item.new(table, "北京"), "beijing") == "[北京]"
}

test "an en dash is punctuation, and not a hyphen" {
  text = item("A\u{2013}B")
  for query in ["ab", "a-b"] {
    expect shown(text, query) == "[A]\u{2013}[B]"
    expect score(text, query).complete == 2 and score(text, query).unmatched == 1
  }

  expect shown(text, "a\u{2013}b") == "[A\u{2013}B]" and score(text, "a\u{2013}b").marks == 1
}

test "another script's digit and a curly double quote aren't their forms in ASCII" {
  expect item("๓").find("3") is none
  expect item("“A”").find("\"a\"") is none
}

test "where entries give the same reading, the commonest counts" {
  expect score(item("行", "行 xing 30%\n行 xing 80%\n行 xing 10%"), "xing").rarity == 20
}

test "a word's entry doesn't take its characters' own readings away" {
  text = item("银行", "银 yin\n行 xing 80%\n银行 yin hang")
  (query, rarity) = each(("yinhang", 0), ("yinxing", 20))
  expect shown(text, query) == "[银行]"
  expect score(text, query).complete == 7 and score(text, query).rarity == rarity
}

test "a digit alone is a tone number, and two together have to be typed" {
  (reading, query, complete) = each(("mp3", "mp", 2), ("mp3", "mp3", 3), ("akb48x", "akb48x", 6))
  text = item("歌", "歌 {reading}")
  expect shown(text, query) == "[歌]" and score(text, query).complete == complete
  expect item("歌", "歌 akb48x").find("akbx") is none
}

test "a space doesn't stand for a reading's hyphen" {
  text = item("新大阪", "新大阪 shin-osaka")
  expect shown(text, "shinosaka") == "[新大阪]" and score(text, "shinosaka").complete == 9
  expect text.find("shin osaka") is none
}

test "a query's space may stand for nothing, but its punctuation has to match" {
  expect shown(item("北京大学"), "北京 大学") == "[北京大学]"
  expect item("北京大学").find("北京，大学") is none
}

test "an entry for Ⅹ also applies to x" { expect shown(item("Xbox", "Ⅹ ten"), "ten") == "[X]box" }

test "a comma doesn't separate readings" { expect item("行", "行 xing,hang").find("hang") is none }

test "a CR alone doesn't end a table's line" {
  text = item("北京", "北 bei # x\r京 jing")
  expect shown(text, "bei") == "[北]京" and text.find("jing") is none
}

test "a decorative ﾟ still voices a kana that can take it" {
  expect shown(item("はﾟ"), "ぱ") == "[はﾟ]"
}

test "some characters that look alike aren't the same" {
  expect item("ハ\u{301c}イ").find("ハ\u{ff5e}イ") is none
  expect item("❶").find("1") is none
}
