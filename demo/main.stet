// Searches a few titles for each query on the command line, or for some samples if there are none.
import readings { Item }

const table_file: [u8] = embed "table.txt"
const titles_file: [u8] = embed "titles.txt"

const samples: List<Text> = [
  "bj", "北jingdx", "hang", "xi'an", "sentochihiro", "kyounoramen", "kiminonawa", "hikkoshi",
]

fn main() {
  table = readings.parse_table(table_file.utf8_lossy(), romaji: true)
  items = titles_file.utf8_lossy().lines().map(title => Item.new(table, title))

  typed = Env.args().map(argument => argument.utf8_lossy())
  for query in if typed.is_empty() { samples } else { typed } {
    hits = readings.search(items, query, limit: 10)
    titles = hits.map(hit => items[hit.index].marked(hit.found))
    Console.print("{query}: {if hits.is_empty() { "no match" } else { titles.join("  ") }}")
  }
}
