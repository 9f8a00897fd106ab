// Finds Chinese or Japanese text by the sounds that someone types. Each character may be typed in
// full, shortened or entered as itself, so "beijing", "bj" and "北j" all find 北京.
//
//     var table = readings.Table.new()
//     table.add("北京", "bei jing")
//     items = titles.map(title => readings.Item.new(table, title))
//     for hit in readings.search(items, "bj") { Console.print(items[hit.index].marked(hit.found)) }

pub module

import ./core/characters { Character, are_in_order }
import ./core/entries
import ./core/lattice { Lattice }
import ./core/leads { Lead }
import ./core/matches { points_at_what_matched }
import ./core/pieces { account_for, is_whole, pieces_of }
import ./core/proofs/own_characters_match { own_characters_match }
import ./core/routes
import ./core/scores
import ./core/steps
import ./core/table_lines
import ./core/tables

pub type Table = tables.Table
pub type Commonness = entries.Commonness
pub type EntryError = entries.EntryError
pub type LineError = table_lines.LineError
pub type LineProblem = table_lines.LineProblem
pub type Match = matches.Match
pub type Score = scores.Score
pub type Piece = pieces.Piece
pub type Kind = steps.Kind
pub type Span = pieces.Span

// A text that's ready to be searched. Make it once, and use it for every query.
pub type Item { pub readonly text: Text, lattice: Lattice }
  claim @lattice.characters == characters.split(@text)
  claim are_in_order(@lattice.characters)

// `index` is the item's position in the list that was searched.
pub data Hit { index: Size, found: Match }

// Reads a table with an entry on each line: a word, its reading as for `Table.add`, and perhaps its
// commonness. A field that starts with # begins a comment. The commonness, the # and a word's bars
// may be in full width. Two likely slips are refused: a last field that's a bare number and follows
// a syllable, and a word with a bar whose reading has only one syllable. Invisible marks that stand
// by themselves, such as a byte order mark, are ignored.
//
//     行    hang 20%
//     银行  yin hang   # 100% if it's left out
//
// `romaji` is as for `Table.new`.
pub fn parse_table(text: Str, romaji: Bool = false) -> Table fails LineError {
  table_lines.parse(text, romaji)
}

// Returns the items that match, best first, or only the best `limit` of them. Items with equal
// scores stay in their order.
pub fn search(items: [Item], query: Str, limit: Size? = none) -> List<Hit> {
  claim every hit in result {
    hit.index < items.size and items[hit.index].find(query) == hit.found
  }

  claim every i in 0..result.size {
    every j in 0..i { not result[i].found.score.beats(result[j].found.score) }
  }

  // No item is listed twice, and those that tie stay in their order.
  claim every i in 0..result.size {
    every j in 0..i {
      result[j].index != result[i].index
        and result[j].outranks(result[i].index, result[i].found.score)
    }
  }

  // An item is only left out when the limit is reached, by hits that all outrank it.
  claim if limit is some(count) { result.size <= count }
  claim every index, item in items {
    if item.find(query) is some(found) {
      (any hit in result { hit.index == index })
        or (result.size == limit and every hit in result { hit.outranks(index, found.score) })
    }
  }

  symbols = characters.split(query)
  lead = Lead.worth_cutting(symbols, items.size, limit)
  var hits = draft_hits(items, symbols, lead)
  hits.sort_with((a, b) => a.found.score.beats(b.found.score))
  if limit is some(count) { hits.truncate(count) }
  finish_hits(edit hits, items, symbols, lead)
  hits
}

// Returns a hit for each item that matches, in the items' order. A draft has the right score, and
// may be quicker to find than the whole match.
fn draft_hits(items: [Item], query: [Character], lead: Lead) -> List<Hit> {
  proved require are_in_order(query) and lead.begins(query)
  claim every hit in result {
    hit.index < items.size and lead.draft(items[hit.index].lattice, query) == hit.found
  }

  claim every i in 0..result.size {
    every j in 0..i { result[j].index < result[i].index }
  }

  claim every index, item in items {
    if matches.best(item.lattice, query) is some(found) {
      any hit in result { hit.index == index and hit.found.score == found.score }
    }
  }

  var hits = List<Hit>()
  for index, item in items {
    invariant every hit in hits {
      hit.index < index and lead.draft(items[hit.index].lattice, query) == hit.found
    }

    if lead.draft(item.lattice, query) is some(found) { hits.push(Hit { index, found }) }
  }

  hits
}

// Turns each hit's draft into its item's whole match.
fn finish_hits(edit hits: List<Hit>, items: [Item], query: [Character], lead: Lead) {
  proved require are_in_order(query) and lead.begins(query)
  proved require every hit in hits {
    hit.index < items.size and lead.draft(items[hit.index].lattice, query) == hit.found
  }

  spec drafts = old hits
  claim hits.size == drafts.size and every i in 0..hits.size {
    hits[i].index == drafts[i].index and hits[i].found.score == drafts[i].found.score
  }

  claim every hit in hits { matches.best(items[hit.index].lattice, query) == hit.found }

  for edit hit in hits { lead.finish(edit hit.found, items[hit.index].lattice, query) }
}

spec fn Hit.outranks(self, index: Int, score: Score) -> Bool {
  @found.score.beats(score) or (@found.score == score and @index < index)
}

// Looks up the text's readings. Entries that are added to the table later don't affect the item.
pub fn Item.new(table: Table, text: Str) -> Item {
  claim result.text == text and identical(result.lattice, tables.lattice_of(table, text))

  Item { text, lattice: tables.lattice_of(table, text) }
}

// Returns the best way that the query matches this item, or none if it doesn't.
pub fn Item.find(self, query: Str) -> Match? {
  spec symbols = characters.split(query)
  spec best = routes.best(@lattice, symbols)

  // The score and the pieces both come from the best route.
  claim result?.score == best?.score
  claim if best is some(route) {
    result is some(found) and found.pieces == pieces_of(route.steps, @lattice.characters, symbols)
  }

  claim if query == @text { result is not none }
  claim if result is some(found) { account_for(found.pieces, query.size) }
  claim if result is some(found) { points_at_what_matched(@lattice, symbols, found) }
  claim if result is some(found) {
    every piece in found.pieces { is_whole(symbols, piece.query) }
  }

  claim if result is some(found) {
    every span in found.highlights { is_whole(characters.split(@text), span) }
  }

  proof own_characters_match(@lattice)
  matches.best(@lattice, characters.split(query))
}

// Returns the text with `before` and `after` around each highlight of one of its matches. Nothing
// is escaped, so for HTML, build the markup from the highlights yourself.
pub fn Item.marked(self, found: Match, before: Str = "[", after: Str = "]") -> Text {
  spec last_end = found.highlights.last()?.end else 0
  claim result.bytes
    == marked_so_far(@text, found.highlights, before, after) + @text.bytes[last_end..]

  var marked = "", done = 0
  for i, span in found.highlights {
    invariant marked.bytes == marked_so_far(@text, found.highlights[..i], before, after)
    invariant done == (found.highlights[..i].last()?.end else 0)

    marked.add("{@text[done..span.start]}{before}{@text[span.start..span.end]}{after}")
    done = span.end
  }

  marked + @text[done..]
}

// The text up to the end of the last span, with `before` and `after` around each span.
spec fn marked_so_far(text: [u8], spans: [Span], before: [u8], after: [u8]) -> [u8] {
  last = spans.last() else return []
  earlier = spans[..spans.size - 1]
  plain = text.slice(earlier.last()?.end else 0, last.start) else return []
  lit = text.slice(last.start, last.end) else return []
  marked_so_far(text, earlier, before, after) + plain + before + lit + after
}
