// How a compound, such as Ⅶ, is typed as the letters and digits that it stands for.
//
// In the title spelled out, a match could begin, end or have a separator between any two of them.
// But a piece can't cut through a character, so one step takes all the symbols that fall inside it.
import ./characters { Character, without_separators }

// The symbols `start..end` of the query are just those that fall inside a compound.
pub spec fn is_typed(letters: [u8], query: [Character], start: Int, end: Int) -> Bool {
  any first in 0..letters.size { is_typed_from(letters, first, query, start, end) }
}

// Letters are only left untyped before the query's start, or after its end.
pub spec fn is_typed_from(
  letters: [u8],
  first: Int,
  query: [Character],
  start: Int,
  end: Int,
) -> Bool {
  if not (0 <= start < end <= query.size) { return false }
  typed = without_separators(query[start..end])
  typed.size > 0
    and come_at(letters, first, typed)
    and (if first == 0 { query[start].role != :separator } else { start == 0 })
    and if first + typed.size == letters.size {
      query[end - 1].role != :separator
    } else {
      end == query.size
    }
}

// The symbols are a run of the letters, from the one at `first`.
spec fn come_at(letters: [u8], first: Int, symbols: [Character]) -> Bool {
  0 <= first
    and first + symbols.size <= letters.size
    and every i, symbol in symbols { symbol.key == :single(Char(letters[first + i])) }
}

// Returns where the symbols that fall inside a compound end, if those from `start` type its letters
// from the one at `first`.
pub fn end_of(letters: [u8], first: Size, query: [Character], start: Size) -> Size? {
  proved require first < letters.size and start < query.size
  claim every end: Int {
    (result == end) == is_typed_from(letters, first, query, start, end)
  }

  can_begin = if first == 0 { query[start].role != :separator } else { start == 0 }
  if not can_begin { return none }

  var done = first
  for at in start..query.size {
    invariant done < letters.size and done == first + without_separators(query[start..at]).size
    invariant come_at(letters, first, without_separators(query[start..at]))

    if query[at].role == :separator { continue }
    if query[at].key != :single(Char(letters[done])) { return none }
    done += 1
    if done == letters.size { return at + 1 }
  }

  if done > first { query.size } else { none }
}
