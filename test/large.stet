// Searches a large collection, a very long text and a very ambiguous one, and prints the times.
import random { Rng }
import readings { Item, Table }
import ./timing { best_of_three }

const character_count = 20_000
const title_count = 100_000

fn character(n: Int) -> Text {
  "{Char.of(u32(0x4e00 + n)) else panic("not a Han character")}"
}

fn syllable(n: Int) -> Text {
  initials = ["b", "ch", "d", "f", "g", "h", "j", "l", "m", "n", "sh", "x", "zh"]
  finals = ["a", "an", "ang", "ei", "i", "ian", "ing", "ong", "ou", "u"]
  "{initials[n % initials.size]}{finals[n % finals.size]}"
}

fn large_table(edit rng: Rng) -> Table {
  var table = Table.new()
  for n in 0..character_count {
    table.add(character(n), syllable(n), 90)
    if n % 4 == 0 { table.add(character(n), syllable(n + 1), 10) }
  }

  for _ in 0..100_000 {
    word = random_title(edit rng, 2)
    table.add(word.map(character).join(""), word.map(syllable).join(" "))
  }

  table
}

fn random_title(edit rng: Rng, size: Size) -> List<Int> {
  List.filled_by(size, _ => rng.below(character_count))
}

fn timed<T: Owned>(label: Str, work: fn() -> T) -> T {
  start = Clock.monotonic()
  answer = work()
  Console.print("{label}: {Clock.monotonic() - start}")
  answer
}

// The time is printed, but has no limit.
fn check_answer(label: Str, passes: fn() -> Bool) {
  if not timed(label, passes) { panic("the answer was wrong") }
}

fn check_leads(items: [Item]) {
  check_lead("spaces", items, " ".repeat(100))
  check_lead("hyphens", items, "-".repeat(100))
  check_lead("apostrophes", items, "'".repeat(100))
  check_lead("mixed separators", items, " －’\t\u{3000}".repeat(20))
}

// A search that takes 0.04 seconds may take a second with these separators before it. The limit is
// kept as a ratio, so that it means the same on a slower machine.
fn check_lead(label: Str, items: [Item], lead: Str) {
  allowed = time_to_search(items, "bj") * 25
  for rest in ["", "bj"] {
    taken = time_to_search(items, lead + rest)
    Console.print("{label}, then \"{rest}\": {taken}")
    if taken > allowed { panic("leading separators made the search slow") }
  }
}

fn time_to_search(items: [Item], query: Str) -> Duration {
  best_of_three(() => readings.search(items, query, limit: 10).size == 10)
}

// Every other title ends in a numeral, and then each one is nothing but compounds.
fn check_compounds(table: Table, items: [Item]) {
  numbered = List.filled_by(title_count, i => {
    Item.new(table, items[i].text + if i % 2 == 0 { "Ⅶ" } else { "" })
  })

  check_answer("numbered titles", () => readings.search(numbered, "vii").size == title_count / 2)
  check_lead("spaces and numerals", numbered[..20_000], " ".repeat(100))

  numerals = List.filled(title_count, Item.new(table, "ⅡⅢⅣⅥⅦⅧⅨⅪⅫ⑫"))
  check_answer("only numerals", () => readings.search(numerals, "xii12").size == title_count)

  long = Item.new(table, "ﬃⅧ".repeat(10_000) + "⑫")
  check_answer("a long text of compounds", () => long.find("viii12") is not none)

  repeated = Item.new(table, "Ⅱ".repeat(1000))
  check_answer("a repeated numeral", () => repeated.find("i".repeat(2000))?.score.unmatched == 0)
  check_answer("spaces in a numeral", () => repeated.find("i{" ".repeat(2000)}x") is none)
}

// Unicode takes a run of half-width voicing marks or of U+200D as one character, however long.
fn check_marks() {
  run = 200_000
  check_answer("a run of half-width marks", () => {
    Item.new(Table.new(), "ﾊ" + "ﾟ".repeat(run)).find("パ")?.score.unmatched == run - 1
  })

  marks = "\u{200d}".repeat(run) + "\u{feff}\u{200b}".repeat(run)
  check_answer("a run of invisible marks", () => {
    table = readings.parse_table("{marks}北 {marks}bei {marks}20%") catch _ { return false }
    Item.new(table, "北").find("bei")?.score.rarity == 80
  })
}

fn main() {
  var rng = random.new(1)
  var table = large_table(edit rng)
  titles = List.filled_by(title_count, _ => random_title(edit rng, 10))
  items = timed(
    "preparing the titles",
    () => titles.map(title => Item.new(table, title.map(character).join(""))),
  )

  last = titles[title_count - 1]
  for query in [
    last.map(syllable).join(""),
    last.map(n => copy syllable(n).first_bytes(1)).join(""),
  ] {
    check_answer(
      query,
      () => readings.search(items, query, limit: 10).first()?.index == title_count - 1,
    )
  }

  check_answer("one letter", () => readings.search(items, "s", limit: 10).size == 10)
  check_answer("a pasted page", () => readings.search(items, "ba ".repeat(100_000)).is_empty())
  check_answer(
    "a hundred spaces",
    () => readings.search(items[..10_000], " ".repeat(100) + "v").is_empty(),
  )

  check_leads(items)
  check_compounds(table, items)
  check_marks()

  // Each of these titles has a use for a separator, as one of its characters or in a reading.
  table.add("様", "-sama")
  table.add("ー", "-")
  extras = [" ", "-", "'", "様", "ー"]
  check_leads(List.filled_by(20_000, i => {
    text = items[i].text
    Item.new(table, "{text[..15]}{extras[i % extras.size]}{text[15..]}")
  }))

  book = random_title(edit rng, 100_000)
  text = book.map(character).join("")
  for query in [text, book.map(syllable).join("")] {
    check_answer("a long text", () => Item.new(table, text).find(query)?.score.unmatched == 0)
  }

  for reading in ["a", "aa", "aaa"] { table.add("あ", reading) }
  ambiguous = Item.new(table, "あ".repeat(1000))
  check_answer("an ambiguous text", () => ambiguous.find("a".repeat(2000))?.score.unmatched == 0)
}
