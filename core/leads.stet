// The separators at the start of a query. They can be typed anywhere in any text, so each one costs
// a step at every character. But a text has a use for few of them, and is ranked without the rest.
import ./characters { Character, Key, are_in_order, fit_in_a_list, without_separators }
import ./compounds
import ./lattice { Lattice }
import ./matches { Match }
import ./reading { only_the_key_counts, spellings_begin_the_reading }
import ./routes { Walk }
import ./scores { Total, starting_total, total_of }
import ./steps { Position, Step, ends_at, is_match, is_route, is_step }

part proofs/cut_keeps_the_rank

// The first `size` symbols of a query, which are separators. `keys` has each of their keys once.
pub data Lead { size: Size = 0, keys: List<Key> = [] }

// Cutting a lead means matching each hit twice, for its draft and to finish it. That pays if the
// limit leaves most items out, or if the lead is long and the rest of the query may rule items out.
// Otherwise this returns a lead of no separators, so each draft is already the whole match.
pub fn Lead.worth_cutting(query: [Character], item_count: Size, limit: Size?) -> Lead {
  claim result.begins(query)

  lead = Lead.of(query)
  keeps_few = limit is some(count) and count <= item_count / 2
  if keeps_few or long_lead <= lead.size < query.size { lead } else { Lead {} }
}

// With this many separators, cutting breaks even on a query that two thirds of the items match.
const long_lead = 4

fn Lead.of(query: [Character]) -> Lead {
  claim result.begins(query)

  size = query.find_where(symbol => symbol.role != :separator) else query.size
  Lead { size, keys: Set.of(query[..size].map(symbol => symbol.key)).keys() }
}

pub spec fn Lead.begins(self, query: [Character]) -> Bool {
  @size <= query.size
    and fit_in_a_list(query)
    and every i in 0..@size { query[i].role == :separator and @keys.has(query[i].key) }
}

// Returns a match with the whole query's score, whose pieces leave out the spare separators.
pub fn Lead.draft(self, lattice: Lattice, query: [Character]) -> Match? {
  proved require are_in_order(query) and are_in_order(lattice.characters) and @begins(query)
  claim if matches.best(lattice, query) returns whole { result?.score == whole?.score }

  rest = query[@spare(lattice, query)..]
  proof best_scores_agree(lattice, query, rest)
  matches.best(lattice, rest)
}

// Turns a draft into the whole query's match, which has a piece for every separator.
pub fn Lead.finish(self, edit draft: Match, lattice: Lattice, query: [Character]) {
  proved require are_in_order(query) and are_in_order(lattice.characters) and @begins(query)

  if @spare(lattice, query) > 0 {
    draft = matches.best(lattice, query) else panic("spare separators rule no match out")
  }
}

// Returns how many symbols can be cut from the start of the query without changing its best score.
// Going back through the text, each character keeps the last separator left that it could match.
fn Lead.spare(self, lattice: Lattice, query: [Character]) -> Size {
  proved require @begins(query)
  claim result <= query.size and rank_alike(lattice, query, query[result..])

  if @size == 0 { return 0 }

  var spare = @size
  spec var bounds: [Size] = range_list(0, lattice.characters.size + 1).map(_ => @size)
  for at in reverse 0..lattice.characters.size {
    invariant @is_shared_out(lattice, query, bounds, at) and bounds[at] == spare

    spec high = spare
    for i, key in @keys {
      invariant spare <= high
      invariant every done in @keys[..i] { @keeps_key(lattice, query, at, spare, high, done) }

      match @use_of(lattice, at, key) {
        :unused => {}
        :alone => spare = query[..spare].find_last_where(symbol => symbol.key == key) else spare
        :in_a_row => return 0
      }
    }

    spec bounds[at] = spare
  }

  proof cut_keeps_the_rank(self, lattice, query, bounds)
  spare
}

// How a character can be typed, starting with one of the lead's keys.
type Use =
  | unused
  | alone     // as the character itself, or to begin a reading such as -san
  | in_a_row  // to begin a reading such as --, for which the order of the separators matters

fn Lead.use_of(self, lattice: Lattice, at: Size, key: Key) -> Use {
  claim (result != :unused) == can_begin(lattice, at, key)
  claim if can_go_on(lattice, at, key, @keys) { result == :in_a_row }

  var is_used = lattice.characters[at].key == key
  for reading in lattice.readings_at(at) {
    if not reading.begins_with(key) { continue }
    if @keys.any(next => reading.begins_with_both(key, next)) { return :in_a_row }
    is_used = true
  }

  if is_used { :alone } else { :unused }
}
