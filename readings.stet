// Finds Chinese or Japanese text by the sounds that someone types. Each character may be typed in
// full, shortened or entered as itself, so "beijing", "bj" and "北j" all find 北京.
//
//     var table = readings.Table.new()
//     table.add("北京", "bei jing")
//     found = readings.Item.new(table, "老北京").find("bj")

pub module

import ./core/characters { Character }
import ./core/lattice { Lattice }
import ./core/pieces
import ./core/routes
import ./core/scores
import ./core/steps
import ./core/tables

pub type Table = tables.Table
pub type Commonness = tables.Commonness
pub type EntryError = tables.EntryError
pub type Score = scores.Score
pub type Piece = pieces.Piece
pub type Kind = steps.Kind
pub type Span = pieces.Span

// A text that's ready to be searched. Make it once, and use it for every query.
pub type Item { pub readonly text: Text, lattice: Lattice }

pub data Match {
  score: Score,
  // What each part of the query stands for. Their query spans cover the query, in order.
  pieces: List<Piece>,
  // The matched parts of the item's text, in order, with neighbors joined.
  highlights: List<Span>,
}

// Looks up the text's readings. Entries that are added to the table later don't affect the item.
pub fn Item.new(table: Table, text: Str) -> Item {
  Item { text, lattice: tables.lattice_of(table, text) }
}

// Returns the best way that the query matches this item, or none if it doesn't.
pub fn Item.find(self, query: Str) -> Match? { @find_symbols(characters.split(query)) }

fn Item.find_symbols(self, query: [Character]) -> Match? {
  route = try routes.best(@lattice, query)
  matched = pieces.of_steps(route.steps, @lattice.characters, query)
  Match { score: route.score, highlights: pieces.highlights(matched), pieces: matched }
}

// Returns the text with `before` and `after` around each highlight of one of its matches. Nothing
// is escaped, so for HTML, build the markup from the highlights yourself.
pub fn Item.marked(self, found: Match, before: Str = "[", after: Str = "]") -> Text {
  var marked = "", done = 0
  for span in found.highlights {
    marked.add("{@text[done..span.start]}{before}{@text[span.start..span.end]}{after}")
    done = span.end
  }

  marked + @text[done..]
}
