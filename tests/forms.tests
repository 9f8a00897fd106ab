// Tables, titles and queries as they're printed in books or pasted from the web.
import readings { Item, Score, parse_table }

fn item(text: Str, lines: Str = "", romaji: Bool = false) -> Item {
  Item.new(parse_table(lines, romaji), text)
}

fn shown(text: Item, query: Str) -> Text? { text.marked(try text.find(query)) }

fn score(text: Item, query: Str) -> Score { text.find(query)?.score else panic("no match") }

test "pinyin from a textbook is typed with plain keys" {
  text = item("中国好", "中 zhōnɡ\n国 ɡuó\n好 hɑ̌o")
  (query, complete) = each(("zhongguohao", 11), ("zgh", 0))
  expect shown(text, query) == "[中国好]" and score(text, query).complete == complete
}

test "a title or a query may have a textbook's letters" {
  expect shown(item("bɑɡ"), "bag") == "[bɑɡ]"
  expect shown(item("BAG"), "bɑɡ") == "[BAG]"
}
