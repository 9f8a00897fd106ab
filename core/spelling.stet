// A reading as it's written, and the symbols that spell it.
import ./characters { Character, Key }

// A key that's in `optional`, such as a tone number, may be typed or left off wherever it comes.
pub data Written { keys: List<Key>, optional: List<Key> } where keys.size > 0

// Returns how many of the keys lie behind, once `key` is typed after the first `done` of them.
pub inline fn Written.after(self, done: Size, key: Key) -> Size? {
  claim @comes_next(done, key, result)

  for i in done..@keys.size {
    if @keys[i] == key { return i + 1 }
    if not @optional.has(@keys[i]) { return none }
  }

  none
}

pub fn Written.is_finished(self, done: Size) -> Bool {
  claim result == @can_skip(done, @keys.size)

  @keys[done..].all(key => @optional.has(key))
}

// The symbols are the first `count` keys, with any of the optional ones left off.
pub spec fn Written.is_spelled(self, count: Int, symbols: [Character]) -> Bool {
  decreases count
  claim if result {
    every symbol in symbols { @keys.has(symbol.key) }
  }

  key = @keys.get(count - 1) else return count == 0 and symbols.is_empty()
  (@optional.has(key) and @is_spelled(count - 1, symbols))
    or (symbols.last()?.key == key and @is_spelled(count - 1, symbols[..symbols.size - 1]))
}

pub spec fn Written.is_begun(self, symbols: [Character]) -> Bool {
  any count in 0..@keys.size + 1 { @is_spelled(count, symbols) }
}

// The symbols spell the first `done` keys, with any optional ones that follow, and nothing else.
pub spec fn Written.is_spelled_up_to(self, done: Int, symbols: [Character]) -> Bool {
  0 <= done <= @keys.size
    and every count in 0..@keys.size + 1 { @is_spelled(count, symbols) == @can_skip(done, count) }
}

// `next` follows the first such key that can be reached from `done`, or is none if there isn't one.
spec fn Written.comes_next(self, done: Size, key: Key, next: Size?) -> Bool {
  (if next is some(after) { @can_skip(done, after - 1) and @keys.get(after - 1) == key })
    and every i in done..@keys.size {
      if @keys[i] == key and @can_skip(done, i) { next is some(after) and after <= i + 1 }
    }
}

spec fn Written.can_skip(self, start: Int, end: Int) -> Bool {
  0 <= start <= end <= @keys.size and every i in start..end { @optional.has(@keys[i]) }
}

// `after` never has to go back. If a symbol could also stand for a later key, that one is optional.
pub proof fn spelling_goes_on(
  written: Written,
  done: Size,
  symbols: [Character],
  next: Size?,
  limit: Size,
) {
  decreases limit
  require symbols.size > 0 and written.is_spelled_up_to(done, symbols[..symbols.size - 1])
  require written.comes_next(done, symbols[symbols.size - 1].key, next)
    and limit <= written.keys.size
  claim every count in 0..limit + 1 {
    written.is_spelled(count, symbols) == (next is some(after) and written.can_skip(after, count))
  }

  if limit > 0 { spelling_goes_on(written, done, symbols, next, limit - 1) }
}

pub spec fn Written.begins_with(self, key: Key) -> Bool {
  any i in 0..@keys.size { @can_skip(0, i) and @keys[i] == key }
}

pub spec fn Written.begins_with_both(self, first: Key, second: Key) -> Bool {
  any i in 0..@keys.size {
    @can_skip(0, i)
      and @keys[i] == first
      and any j in i + 1..@keys.size { @can_skip(i + 1, j) and @keys[j] == second }
  }
}

pub spec fn Written.begins_as(self, symbols: [Character]) -> Bool {
  (symbols.size < 1 or @begins_with(symbols[0].key))
    and (symbols.size < 2 or @begins_with_both(symbols[0].key, symbols[1].key))
}

pub proof fn spellings_begin_the_reading(written: Written, symbols: [Character]) {
  require written.is_begun(symbols)
  claim written.begins_as(symbols)

  prove every count: Size {
    if written.is_spelled(count, symbols) { written.begins_as(symbols) }
  } by {
    first_keys_are_reached(written, count, symbols)
  }
}

proof fn first_keys_are_reached(written: Written, count: Size, symbols: [Character]) {
  decreases count
  require written.is_spelled(count, symbols)
  claim written.begins_as(symbols)
  claim if symbols.is_empty() { written.can_skip(0, count) }
  claim if symbols.size == 1 {
    any i in 0..count {
      written.can_skip(0, i)
        and written.keys.get(i) == symbols[0].key
        and written.can_skip(i + 1, count)
    }
  }

  if count > 0 {
    spec is_left_off =
      written.optional.has(written.keys[count - 1]) and written.is_spelled(count - 1, symbols)
    first_keys_are_reached(
      written,
      count - 1,
      if is_left_off { symbols } else { symbols[..symbols.size - 1] },
    )
  }
}

pub proof fn only_the_key_is_spelled(
  written: Written,
  count: Size,
  a: [Character],
  b: [Character],
) {
  decreases count
  require a.size == 1 and b.size == 1 and a[0].key == b[0].key
  claim written.is_spelled(count, a) == written.is_spelled(count, b)

  if count > 0 { only_the_key_is_spelled(written, count - 1, a, b) }
}
