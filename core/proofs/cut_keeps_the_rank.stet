// Why cutting the spare separators keeps the best score. A match of what's left is a match of the
// whole query, once they're put back. And in a match of the whole query, each separator that stands
// for a character can be swapped for the one that was kept for that character.
part of leads

// Each query can match with as good a score as any match of the other.
spec fn rank_alike(lattice: Lattice, a: [Character], b: [Character]) -> Bool {
  does_as_well(lattice, a, b) and does_as_well(lattice, b, a)
}

spec fn does_as_well(lattice: Lattice, query: [Character], other: [Character]) -> Bool {
  opaque
  every start: Int {
    every route: List<Step> {
      if is_match(lattice, other, start, route) {
        can_score(lattice, query, total_of(lattice.characters.size, other, start, route))
      }
    }
  }
}

spec fn can_score(lattice: Lattice, query: [Character], least: Total) -> Bool {
  opaque
  any walk: Walk {
    is_match(lattice, query, walk.start, walk.steps)
      and not least.is_above(total_of(lattice.characters.size, query, walk.start, walk.steps))
  }
}

// Some route ends at this character and symbol, with just this total.
spec fn reaches(lattice: Lattice, query: [Character], at: Int, symbol: Int, total: Total) -> Bool {
  opaque
  any walk: Walk {
    is_route(lattice, query, walk.start, walk.steps)
      and (walk.steps.last()?.end.character else walk.start) == at
      and (walk.steps.last()?.end.symbol else 0) == symbol
      and total_of(lattice.characters.size, query, walk.start, walk.steps) == total
  }
}

spec fn are_separators(query: [Character], start: Int, end: Int) -> Bool {
  0 <= start <= end <= query.size and every i in start..end { query[i].role == :separator }
}

spec fn can_begin(lattice: Lattice, at: Size, key: Key) -> Bool {
  opaque
  lattice.characters.get(at)?.key == key
    or any reading in lattice.readings_from(at) { reading.begins_with(key) }
}

spec fn can_go_on(lattice: Lattice, at: Size, key: Key, keys: [Key]) -> Bool {
  opaque
  any reading in lattice.readings_from(at) {
    any next in keys { reading.begins_with_both(key, next) }
  }
}

spec fn has_key(query: [Character], start: Int, end: Int, key: Key) -> Bool {
  any i in start..end { query.get(i)?.key == key }
}

// Any separator before `low` that begins this character is typed alone, and is in `low..high` too.
spec fn Lead.is_kept(
  self,
  lattice: Lattice,
  query: [Character],
  at: Size,
  low: Int,
  high: Int,
) -> Bool {
  opaque
  every key in @keys { @keeps_key(lattice, query, at, low, high, key) }
}

spec fn Lead.keeps_key(
  self,
  lattice: Lattice,
  query: [Character],
  at: Size,
  low: Int,
  high: Int,
  key: Key,
) -> Bool {
  not can_go_on(lattice, at, key, @keys)
    and if can_begin(lattice, at, key) and has_key(query, 0, low, key) {
      has_key(query, low, high, key)
    }
}

// Each character i, from `start` on, has the separators `bounds[i]..bounds[i + 1]` kept for it.
spec fn Lead.is_shared_out(
  self,
  lattice: Lattice,
  query: [Character],
  bounds: [Size],
  start: Size,
) -> Bool {
  bounds.size == lattice.characters.size + 1
    and (every i in start..bounds.size {
      every j in i..bounds.size { bounds[i] <= bounds[j] <= @size }
    })
    and every at in start..lattice.characters.size {
      @is_kept(lattice, query, at, bounds[at], bounds[at + 1])
    }
}

proof fn best_scores_agree(lattice: Lattice, a: [Character], b: [Character]) {
  require rank_alike(lattice, a, b) and fit_in_a_list(a) and fit_in_a_list(b)
  claim if routes.best(lattice, a) returns first and routes.best(lattice, b) returns second {
    first?.score == second?.score
  }
}

proof fn cut_keeps_the_rank(lead: Lead, lattice: Lattice, query: [Character], bounds: [Size]) {
  require lead.begins(query) and lead.is_shared_out(lattice, query, bounds, 0)
  claim rank_alike(lattice, query, query[bounds[0]..])

  spec size = lattice.characters.size
  spec rest = query[bounds[0]..]
  prove every start: Int {
    every route: List<Step> {
      if is_match(lattice, rest, start, route) {
        can_score(lattice, query, total_of(size, rest, start, route))
      }
    }
  } by {
    route_can_be_padded(lattice, query, bounds[0], start, route)
  }

  prove every start: Int {
    every route: List<Step> {
      if is_match(lattice, query, start, route) {
        can_score(lattice, rest, total_of(size, query, start, route))
      }
    }
  } by {
    route_can_be_cut(lead, lattice, query, bounds, start, route)
  }
}

proof fn route_can_be_padded(
  lattice: Lattice,
  query: [Character],
  cut: Size,
  start: Int,
  route: [Step],
) {
  require fit_in_a_list(query)
    and are_separators(query, 0, cut)
    and is_route(lattice, query[cut..], start, route)

  spec size = lattice.characters.size
  spec rest = query[cut..]
  spec at = route.last()?.end.character else start
  spec symbol = route.last()?.end.symbol else 0
  claim reaches(lattice, query, at, cut + symbol, total_of(size, rest, start, route))

  if route.last() is some(last) {
    spec earlier = route[..route.size - 1]
    route_can_be_padded(lattice, query, cut, start, earlier)
    spec total = total_of(size, rest, start, earlier)
    if last.types_letters(lattice, rest) {
      letters_can_be_padded(lattice, query, cut, last, total)
    } else {
      step_can_move(lattice, rest, last, query, cut + last.start.symbol, total)
    }
  } else {
    separators_are_free(lattice, query, start, 0, cut, starting_total(size, start))
  }
}

// What the cut query can do, where the whole one reaches this character and symbol with this total.
spec fn keeps_up(
  lattice: Lattice,
  query: [Character],
  bounds: [Size],
  at: Int,
  symbol: Int,
  total: Total,
) -> Bool {
  size = lattice.characters.size
  cut = bounds.first() else return false
  rest = query.slice(cut, query.size) else return false
  bound = bounds.get(min(at, size)) else return false
  used = max(symbol, bound) - cut
  (used > 0 or total == starting_total(size, at))
    and if used == rest.size {
      can_score(lattice, rest, total)
    } else {
      reaches(lattice, rest, at, used, total)
    }
}

proof fn route_can_be_cut(
  lead: Lead,
  lattice: Lattice,
  query: [Character],
  bounds: [Size],
  start: Int,
  route: [Step],
) {
  require lead.begins(query) and lead.is_shared_out(lattice, query, bounds, 0)
  require is_route(lattice, query, start, route)

  spec size = lattice.characters.size
  spec at = route.last()?.end.character else start
  spec symbol = route.last()?.end.symbol else 0
  claim keeps_up(lattice, query, bounds, at, symbol, total_of(size, query, start, route))

  if route.last() is some(last) {
    spec earlier = route[..route.size - 1]
    route_can_be_cut(lead, lattice, query, bounds, start, earlier)
    spec total = total_of(size, query, start, earlier)
    if last.types_letters(lattice, query) {
      letters_can_be_cut(lead, lattice, query, bounds, last, total)
    } else {
      step_can_be_cut(lead, lattice, query, bounds, last, total)
    }
  } else {
    catches_up(lead, lattice, query, bounds, start, 0, 0, starting_total(size, start))
  }
}

proof fn step_can_be_cut(
  lead: Lead,
  lattice: Lattice,
  query: [Character],
  bounds: [Size],
  step: Step,
  total: Total,
) {
  require lead.begins(query) and lead.is_shared_out(lattice, query, bounds, 0)
  require is_step(lattice, query, step) and not step.types_letters(lattice, query)
  require keeps_up(lattice, query, bounds, step.start.character, step.start.symbol, total)

  spec end = step.end
  spec after = total.plus(query, step)
  claim keeps_up(lattice, query, bounds, end.character, end.symbol, after)

  spec at = step.start.character
  spec symbol = step.start.symbol
  spec cut = bounds[0]
  spec rest = query[cut..]
  spec low = bounds[min(at, lattice.characters.size)]
  spec used = max(symbol, low) - cut
  if step.kind is none {
    if used == 0 {
      start_is_reached(lattice, rest, at + 1)
    } else if used < rest.size {
      step_can_move(lattice, query, step, rest, used, total)
    }

    if used < rest.size {
      catches_up(lead, lattice, query, bounds, end.character, end.symbol, used, after)
    }
  } else if symbol >= low {
    step_can_move(lattice, query, step, rest, used, total)
    catches_up(lead, lattice, query, bounds, end.character, end.symbol, end.symbol - cut, after)
  } else if step.kind != :separator {
    step_has_a_stand_in(lead, lattice, query, step, low, bounds[at + 1])
    spec offset = query[low..bounds[at + 1]].find_where(each => each.key == query[symbol].key)
    spec kept = used + (offset else 0)
    separators_are_free(lattice, rest, at, used, kept, total)
    step_can_move(lattice, query, step, rest, kept, total)
    catches_up(lead, lattice, query, bounds, end.character, end.symbol, kept + 1, after)
  }
}

// The cut query passes over the separators that were kept for the characters before `at`.
proof fn catches_up(
  lead: Lead,
  lattice: Lattice,
  query: [Character],
  bounds: [Size],
  at: Size,
  symbol: Size,
  used: Size,
  total: Total,
) {
  require lead.begins(query) and lead.is_shared_out(lattice, query, bounds, 0)

  spec size = lattice.characters.size
  spec cut = bounds[0]
  spec goal = max(symbol, bounds[min(at, size)])

  require symbol <= cut + used <= goal <= query.size
  require reaches(lattice, query[cut..], at, used, total)
  require used > 0 or total == starting_total(size, at)

  claim keeps_up(lattice, query, bounds, at, symbol, total)

  separators_are_free(lattice, query[cut..], at, used, goal - cut, total)
}

proof fn step_has_a_stand_in(
  lead: Lead,
  lattice: Lattice,
  query: [Character],
  step: Step,
  low: Size,
  high: Size,
) {
  require lead.begins(query) and step.start.symbol < low <= high <= lead.size
  require lead.is_kept(lattice, query, step.start.character, low, high)
  require is_step(lattice, query, step) and step.kind is not none and step.kind != :separator
  require not step.types_letters(lattice, query)

  spec key = query[step.start.symbol].key
  claim step.end.symbol == step.start.symbol + 1 and has_key(query, low, high, key)

  spec typed = step.typed(query)
  prove every reading in lattice.readings_from(step.start.character) {
    if reading.is_begun(typed, lattice.consonants_after(step.start.character, reading)) {
      reading.begins_as(typed)
    }
  } by {
    spellings_begin_the_reading(
      reading,
      typed,
      lattice.consonants_after(step.start.character, reading),
    )
  }
}

// A step can be taken wherever another query has the same symbols, or one with the same key.
proof fn step_can_move(
  lattice: Lattice,
  query: [Character],
  step: Step,
  other: [Character],
  symbol: Size,
  total: Total,
) {
  spec end = symbol + step.end.symbol - step.start.symbol
  spec typed = step.typed(query)

  require is_step(lattice, query, step)
    and symbol < other.size
    and symbol <= end <= other.size
    and fit_in_a_list(other)
  require (step.kind is not none or symbol > 0) and not step.types_letters(lattice, query)
  require other[symbol..end] == typed or are_one_key(other[symbol..end], typed)
  require reaches(lattice, other, step.start.character, symbol, total)

  claim reaches(lattice, other, step.end.character, end, total.plus(query, step))

  spec moved = Step {
    ..step,
    start: Position { ..step.start, symbol },
    end: Position { ..step.end, symbol: end },
  }

  prove every reading in lattice.readings_from(step.start.character) {
    reading.takes_alike(
      moved.typed(other),
      typed,
      lattice.consonants_after(step.start.character, reading),
    )
  } by {
    if other[symbol..end] != typed {
      only_the_key_counts(
        reading,
        other[symbol..end],
        typed,
        lattice.consonants_after(step.start.character, reading),
      )
    }
  }

  // So the step is allowed there too, and adds the same to the score.
  prove is_step(lattice, other, moved) and total.plus(other, moved) == total.plus(query, step)
  step_is_reached(lattice, other, moved, total)
}

// A step that begins inside a compound takes the separators that are put back.
proof fn letters_can_be_padded(
  lattice: Lattice,
  query: [Character],
  cut: Size,
  step: Step,
  total: Total,
) {
  require fit_in_a_list(query) and are_separators(query, 0, cut)

  spec rest = query[cut..]
  spec at = step.start.character

  require is_step(lattice, rest, step) and step.types_letters(lattice, rest)
  require reaches(lattice, query, at, cut + step.start.symbol, total)
  require step.start.symbol > 0 or total == starting_total(lattice.characters.size, at)

  spec end = cut + step.end.symbol
  claim reaches(lattice, query, step.end.character, end, total.plus(rest, step))

  spec letters = lattice.characters[at].letters()
  if compounds.is_typed(letters, query, cut + step.start.symbol, end) {
    letters_can_move(lattice, rest, step, query, cut + step.start.symbol, end, total)
  } else {
    start_is_reached(lattice, query, at)
    letters_can_move(lattice, rest, step, query, 0, end, total)
  }
}

// A step that begins inside a compound has the whole lead, and any other comes after it.
proof fn letters_can_be_cut(
  lead: Lead,
  lattice: Lattice,
  query: [Character],
  bounds: [Size],
  step: Step,
  total: Total,
) {
  spec at = step.start.character
  spec symbol = step.start.symbol

  require lead.begins(query) and lead.is_shared_out(lattice, query, bounds, 0)
  require is_step(lattice, query, step) and step.types_letters(lattice, query)
  require keeps_up(lattice, query, bounds, at, symbol, total)
  require symbol > 0 or total == starting_total(lattice.characters.size, at)

  spec end = step.end
  spec after = total.plus(query, step)
  claim keeps_up(lattice, query, bounds, end.character, end.symbol, after)

  spec cut = bounds[0]
  spec rest = query[cut..]
  prove end.symbol > lead.size and (symbol == 0 or symbol >= lead.size)
  if symbol == 0 {
    start_is_reached(lattice, rest, at)
    letters_can_move(lattice, query, step, rest, 0, end.symbol - cut, total)
  } else {
    letters_can_move(lattice, query, step, rest, symbol - cut, end.symbol - cut, total)
  }
}

// The same letters add the same to the score, whatever separators are among them.
proof fn letters_can_move(
  lattice: Lattice,
  query: [Character],
  step: Step,
  other: [Character],
  start: Size,
  end: Size,
  total: Total,
) {
  require is_step(lattice, query, step) and step.types_letters(lattice, query)
  require compounds.is_typed(lattice.characters[step.start.character].letters(), other, start, end)
  require without_separators(other[start..end]) == without_separators(step.typed(query))
  require reaches(lattice, other, step.start.character, start, total)
  claim reaches(lattice, other, step.end.character, end, total.plus(query, step))

  spec moved = Step {
    ..step,
    start: Position { ..step.start, symbol: start },
    end: Position { ..step.end, symbol: end },
  }

  scores.separators_are_not_counted(step.typed(query))
  scores.separators_are_not_counted(moved.typed(other))
  step_is_reached(lattice, other, moved, total)
}

spec fn are_one_key(a: [Character], b: [Character]) -> Bool {
  a.size == 1 and b.size == 1 and a[0].key == b[0].key and a[0].role == b[0].role
}

proof fn separators_are_free(
  lattice: Lattice,
  query: [Character],
  at: Size,
  from: Size,
  to: Size,
  total: Total,
) {
  decreases to
  require are_separators(query, from, to) and reaches(lattice, query, at, from, total)
  claim reaches(lattice, query, at, to, total)

  if to > from {
    spec start = Position { character: at, symbol: to - 1 }
    spec step = Step { kind: :separator, start, end: Position { ..start, symbol: to }, rarity: 0 }
    separators_are_free(lattice, query, at, from, to - 1, total)
    step_is_reached(lattice, query, step, total)
  }
}

proof fn start_is_reached(lattice: Lattice, query: [Character], start: Size) {
  require start <= lattice.characters.size
  claim reaches(lattice, query, start, 0, starting_total(lattice.characters.size, start))

  end_is_reached(lattice, query, Walk { start, steps: [] })
}

proof fn step_is_reached(lattice: Lattice, query: [Character], step: Step, total: Total) {
  require is_step(lattice, query, step)
  require reaches(lattice, query, step.start.character, step.start.symbol, total)
  claim reaches(lattice, query, step.end.character, step.end.symbol, total.plus(query, step))

  prove every walk: Walk {
    if is_route(lattice, query, walk.start, walk.steps)
        and ends_at(walk.start, walk.steps, step.start)
        and total_of(lattice.characters.size, query, walk.start, walk.steps) == total {
      reaches(lattice, query, step.end.character, step.end.symbol, total.plus(query, step))
    }
  } by {
    end_is_reached(lattice, query, Walk { ..walk, steps: walk.steps + [step] })
  }
}

proof fn end_is_reached(lattice: Lattice, query: [Character], walk: Walk) {
  require is_route(lattice, query, walk.start, walk.steps)

  spec at = walk.steps.last()?.end.character else walk.start
  spec total = total_of(lattice.characters.size, query, walk.start, walk.steps)
  claim reaches(lattice, query, at, walk.steps.last()?.end.symbol else 0, total)
}
