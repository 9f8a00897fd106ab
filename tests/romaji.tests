// Examples of typing Japanese in romaji.
import readings { Item, Score, Table, parse_table }

fn item(text: Str, lines: Str = "") -> Item { Item.new(parse_table(lines, romaji: true), text) }

fn shown(text: Item, query: Str) -> Text? { text.marked(try text.find(query)) }

fn score(text: Item, query: Str) -> Score { text.find(query)?.score else panic("no match") }

test "a reading in kana is typed in romaji, as itself or in a mixture" {
  (query, complete) =
    each(("toukyou", 7), ("tokyo", 5), ("Tōkyō", 5), ("東kyo", 4), ("とうky", 2), ("tk", 0))
  text = item("東京物語", "東京 とう きょう")
  expect shown(text, query) == "[東京]物語" and score(text, query).complete == complete
  expect Item.new(parse_table("東京 とう きょう"), "東京物語").find(query) is none
}

test "romaji is off unless it's chosen when the table is made" {
  var plain = Table.new(), table = Table.new(romaji: true)
  reading = each("ねこ", "ネコ", "ﾈｺ")
  plain.add("猫", reading, 70)
  table.add("猫", reading, 70)
  expect Item.new(plain, "猫").find("neko") is none
  expect score(Item.new(table, "猫"), "neko").rarity == 30
}

test "a reading's other characters are typed as they are without romaji" {
  text = item("様甲", "様 -さま\n甲 Tシャツ2lü")
  expect shown(text, each("sama", "-sama", "-さma", "-")) == "[様]甲"
  expect score(text, "-sama").joiners == 1
  expect score(text, each("tshatsulv", "tsyatu2lu")).complete == 9
  expect text.find(each("shatsu", "tshatsu3")) is none
}

test "a long vowel can't be left off across syllables, or after a kana that's typed as itself" {
  expect item("子牛だ", "子牛 こ うし").find("koshi") is none
  expect item("東京", "東京 とうきょう").find(each("とkyo", "ときょ")) is none
}
