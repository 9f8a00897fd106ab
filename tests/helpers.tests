// What the tests of several files share.
import random { Rng }
import readings { Item, Score, parse_table }

// `lines` is the text of a table, which has romaji off.
pub fn item(text: Str, lines: Str = "") -> Item { Item.new(parse_table(lines), text) }

pub fn romaji_item(text: Str, lines: Str = "") -> Item {
  Item.new(parse_table(lines, romaji: true), text)
}

// Returns the item's text with its highlights in brackets, or none if the query doesn't find it.
pub fn shown(text: Item, query: Str) -> Text? { text.marked(try text.find(query)) }

pub fn score(text: Item, query: Str) -> Score { text.find(query)?.score else panic("no match") }

pub fn one_of(edit rng: Rng, choices: [Text]) -> Text { choices[rng.below(choices.size)] }
