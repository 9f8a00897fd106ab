// The separators at the start of a query. They can be typed anywhere in any text, so each one costs
// a step at every character. But a text has a use for few of them, and is ranked without the rest.
import ./characters { Character, Key, fit_in_a_list, without_separators }
import ./compounds
import ./lattice { Lattice }
import ./reading { only_the_key_counts, spellings_begin_the_reading }
import ./routes { Walk }
import ./scores { Total, starting_total, total_of }
import ./steps { Position, Step, ends_at, is_match, is_route, is_step }

part proofs/cut_keeps_the_rank

// The first `size` symbols of a query, which are separators. `keys` has each of their keys once.
pub data Lead { size: Size = 0, keys: List<Key> = [] }

pub fn Lead.of(query: [Character]) -> Lead {
  claim result.begins(query)

  size = query.find_where(symbol => symbol.role != :separator) else query.size
  Lead { size, keys: Set.of(query[..size].map(symbol => symbol.key)).keys() }
}

pub spec fn Lead.begins(self, query: [Character]) -> Bool {
  @size <= query.size
    and fit_in_a_list(query)
    and every i in 0..@size { query[i].role == :separator and @keys.has(query[i].key) }
}

// Returns how many symbols can be cut from the start of the query without changing its best score.
// Going back through the text, each character keeps the last separator left that it could match.
pub fn Lead.spare(self, lattice: Lattice, query: [Character]) -> Size {
  proved require @begins(query)
  claim result <= query.size and rank_alike(lattice, query, query[result..])

  if @size == 0 { return 0 }

  var spare = @size
  spec var bounds: [Size] = range_list(0, lattice.characters.size + 1).map(_ => @size)
  for at in reverse 0..lattice.characters.size {
    invariant @is_shared_out(lattice, query, bounds, at) and bounds[at] == spare

    spec high = spare
    for i, key in @keys {
      invariant spare <= high
      invariant every done in @keys[..i] { @keeps_key(lattice, query, at, spare, high, done) }

      match @use_of(lattice, at, key) {
        :unused => {}
        :alone => spare = query[..spare].find_last_where(symbol => symbol.key == key) else spare
        :in_a_row => return 0
      }
    }

    spec bounds[at] = spare
  }

  proof cut_keeps_the_rank(self, lattice, query, bounds)
  spare
}

// How a character can be typed, starting with one of the lead's keys.
type Use =
  | unused
  | alone     // as the character itself, or to begin a reading such as -san
  | in_a_row  // to begin a reading such as --, for which the order of the separators matters

fn Lead.use_of(self, lattice: Lattice, at: Size, key: Key) -> Use {
  claim (result != :unused) == can_begin(lattice, at, key)
  claim if can_go_on(lattice, at, key, @keys) { result == :in_a_row }

  var is_used = lattice.characters[at].key == key
  for reading in lattice.readings_at(at) {
    if not reading.begins_with(key) { continue }
    if @keys.any(next => reading.begins_with_both(key, next)) { return :in_a_row }
    is_used = true
  }

  if is_used { :alone } else { :unused }
}
