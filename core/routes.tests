import ./tables { Table }

fn route(text: Str, query: Str) -> Route? {
  var table = Table.new()
  table.add("长", "chang", 60)
  table.add("长", "zhang", 40)
  table.add("安", "an")
  best(tables.lattice_of(table, text), characters.split(query))
}

fn kinds(text: Str, query: Str) -> List<steps.Kind?>? {
  route(text, query).map(found => found.steps.map(step => step.kind))
}

test "a character is typed in full, shortened or as itself" {
  expect kinds("长长长", "zhangch长") is some([some(:full), some(:shortened), some(:itself)])
}

test "a route passes over punctuation, but not over a letter" {
  expect kinds("长·安", "c an") is some(found) and found.count(kind => kind is none) == 1
  expect route("长x安", "changan") is none
}

test "the longest reading isn't always the way through" {
  expect kinds("长安", "chan") is some([some(:shortened), some(:full)])
}

test "a query with a symbol left over has no route" {
  expect route("长安", each("changanx", "xchang", "anchang", "hang")) is none
}

test "the score counts whole symbols, rarity, and the characters that are left" {
  expect route("去长安了", "zhanga")?.score
    == Score { complete: 5, rarity: 60, unmatched: 2, leading: 1 }
}

test "a text with 3^200 readings is searched without listing them" {
  var table = Table.new()
  for reading in ["a", "aa", "aaa"] { table.add("啊", reading) }
  text = tables.lattice_of(table, "啊".repeat(200))
  query = characters.split("a".repeat(300) + "b")
  expect explore(text, query).size <= 201 * 301
  expect best(text, query) is none
  expect best(text, query[..300])?.score.complete == 300
}
