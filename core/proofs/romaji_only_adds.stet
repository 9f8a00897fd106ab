// Why turning romaji on only adds matches, each of which needs a Latin letter.
import ../characters { Character, has_latin_letter }
import ../entries { Commonness }
import ../lattice { Lattice }
import ../routes
import ../steps { Step, is_route, is_step }
import ../tables { Table }

pub data Addition { word: Text, reading: Text, commonness: Commonness }

// Two tables get the same entries, one with romaji and one without. It only fails if one of the
// entries is refused.
pub fn romaji_only_adds(additions: [Addition], text: Str, query: [Character]) -> Bool {
  claim if succeeds { result }

  var off = Table.new(), on = Table.new(romaji: true)
  for entry in additions {
    invariant on.adds_romaji_to(off)

    off.add(entry.word, entry.reading, entry.commonness)
    on.add(entry.word, entry.reading, entry.commonness)
  }

  proof tables.romaji_moves_no_reading(off, on, characters.split(text))
  scores_are_kept(tables.lattice_of(off, text), tables.lattice_of(on, text), query)
}

fn scores_are_kept(off: Lattice, on: Lattice, query: [Character]) -> Bool {
  proved require on.adds_romaji_to(off)
  claim result

  (without, with_romaji) = (routes.best(off, query), routes.best(on, query))
  if without is some(before) {
    proof routes_are_kept(off, on, query, before.start(), before.steps)
    after = with_romaji else return false
    if before.score.beats(after.score) { return false }
  }

  if query.any(symbol => symbol.key is :single('a'..='z')) { return true }
  proof if with_romaji is some(after) {
    routes_are_kept(off, on, query, after.start(), after.steps)
  }

  without?.score == with_romaji?.score
}

proof fn routes_are_kept(off: Lattice, on: Lattice, query: [Character], start: Int, route: [Step]) {
  require on.adds_romaji_to(off)
  claim if is_route(off, query, start, route) { is_route(on, query, start, route) }
  claim if is_route(on, query, start, route) and not has_latin_letter(query) {
    is_route(off, query, start, route)
  }

  if route.last() is some(last) {
    routes_are_kept(off, on, query, start, route[..route.size - 1])
    step_is_kept(off, on, query, last)
  }
}

proof fn step_is_kept(off: Lattice, on: Lattice, query: [Character], step: Step) {
  require on.adds_romaji_to(off)
  claim if is_step(off, query, step) { is_step(on, query, step) }
  claim if is_step(on, query, step) and not has_latin_letter(query) { is_step(off, query, step) }
}
