// The rules of matching: the steps by which a query can move through a text.
import ./characters { Character, is_latin_letter, without_separators }
import ./compounds
import ./graphs { Graph }
import ./lattice { Lattice }
import ./reading { Rarity, Reading }
import ./spelling { Written }

pub type Kind =
  | itself     // the character was entered as it is, or as the letters that it stands for
  | full       // a whole reading was typed
  | shortened  // only the start of a reading was typed, such as its initial
  | separator  // a space, apostrophe or hyphen in the query, which stands for nothing in the text

// How many characters of the text, and how many symbols of the query, lie behind.
pub data Position { character: Size, symbol: Size }

// A step with no kind passes over a space or punctuation in the text, and uses none of the query.
// A partial one types only some of the letters that a compound stands for.
pub data Step {
  kind: Kind?,
  start: Position,
  end: Position,
  rarity: Rarity,
  is_partial: Bool = false,
}

// The symbols of the query that a step uses.
pub spec fn Step.typed(self, query: [Character]) -> [Character] {
  if @start.symbol <= @end.symbol <= query.size { query[@start.symbol..@end.symbol] } else { [] }
}

// The step types some or all of the letters that a compound stands for.
pub spec fn Step.types_letters(self, lattice: Lattice, query: [Character]) -> Bool {
  @kind == :itself
    and lattice.characters.get(@start.character) is some(character)
    and @types_among(character.letters(), query)
}

spec fn Step.types_among(self, letters: [u8], query: [Character]) -> Bool {
  compounds.is_typed(letters, query, @start.symbol, @end.symbol)
    and @is_partial == (without_separators(@typed(query)).size < letters.size)
}

// Says which steps are allowed. The claims are written in terms of this.
pub spec fn is_step(lattice: Lattice, query: [Character], step: Step) -> Bool {
  opaque
  text = lattice.characters
  at = step.start
  length = step.end.character - at.character
  typed = step.end.symbol - at.symbol
  if at.symbol >= query.size { return false }
  if step.is_partial and not step.types_letters(lattice, query) { return false }
  if step.kind == :separator {
    return query[at.symbol].role == :separator and length == 0 and typed == 1 and step.rarity == 0
  }

  if at.character >= text.size { return false }
  if step.kind is none {
    is_optional = text[at.character].role != :letter and at.symbol > 0
    return is_optional and length == 1 and typed == 0 and step.rarity == 0
  }

  if step.kind == :itself {
    is_same = text[at.character].key == query[at.symbol].key and typed == 1
    return (is_same or step.types_letters(lattice, query)) and length == 1 and step.rarity == 0
  }

  any reading in lattice.readings_from(at.character) {
    types_reading(lattice, query, step, reading)
  }
}

// Each step is allowed, and begins where the last one ended. `start` is a character of the text.
pub spec fn is_route(lattice: Lattice, query: [Character], start: Int, steps: [Step]) -> Bool {
  claim if result { are_joined(steps) }

  last = steps.last() else return 0 <= start <= lattice.characters.size
  earlier = steps[..steps.size - 1]
  is_route(lattice, query, start, earlier)
    and ends_at(start, earlier, last.start)
    and is_step(lattice, query, last)
}

pub spec fn ends_at(start: Int, steps: [Step], at: Position) -> Bool {
  if steps.last() is some(last) { at == last.end } else { at.character == start and at.symbol == 0 }
}

// The steps go forward from the start of the query, and just those with a kind use some of it.
pub spec fn are_joined(steps: [Step]) -> Bool {
  every i, step in steps {
    (if i == 0 { step.start.symbol == 0 } else { step.start == steps[i - 1].end })
      and step.start.character <= step.end.character
      and step.start.symbol <= step.end.symbol
      and (step.kind is none) == (step.start.symbol == step.end.symbol)
  }
}

// A match is a route that uses up the query.
pub spec fn is_match(lattice: Lattice, query: [Character], start: Int, steps: [Step]) -> Bool {
  is_route(lattice, query, start, steps) and (steps.last()?.end.symbol else 0) == query.size
}

spec fn types_reading(lattice: Lattice, query: [Character], step: Step, reading: Reading) -> Bool {
  typed = step.typed(query)
  next = lattice.consonants_after(step.start.character, reading)
  kind: Kind = if reading.is_spelled(typed, next) { :full } else { :shortened }
  typed.size > 0
    and reading.is_begun(typed, next)
    and step.kind == kind
    and step.end.character == step.start.character + reading.length
    and step.rarity == reading.rarity
    and not step.is_partial
}

// Returns every step that can be taken from a position.
pub inline fn steps_from(lattice: Lattice, query: [Character], at: Position) -> List<Step> {
  claim every step: Step {
    result.has(step) == (step.start == at and is_step(lattice, query, step))
  }

  var steps = List<Step>()
  symbol = query.get(at.symbol) else return steps
  if symbol.role == :separator { steps.push(at.step(:separator, 0, 1)) }

  character = lattice.characters.get(at.character) else return steps
  if character.key == symbol.key { steps.push(at.step(:itself, 1, 1)) }
  if character.role != :letter and at.symbol > 0 { steps.push(at.step(none, 1, 0)) }
  add_compound_steps(edit steps, query, at, character.letters())

  spec plain = steps
  readings = lattice.readings_at(at.character)
  for i, reading in readings {
    invariant every step: Step {
      steps.has(step)
        == (plain.has(step)
          or (step.start == at
            and any j in 0..i { types_reading(lattice, query, step, readings[j]) }))
    }

    match reading.spellings {
      :written(written) => add_written_steps(edit steps, lattice, query, at, reading, written)
      :romaji(graph) => add_romaji_steps(edit steps, lattice, query, at, reading, graph)
    }
  }

  steps
}

// Adds a step for each of a compound's letters that the query can go on from.
fn add_compound_steps(edit steps: List<Step>, query: [Character], at: Position, letters: [u8]) {
  proved require at.symbol < query.size
  claim every step: Step {
    steps.has(step)
      == ((old steps).has(step) or (at.enters(step) and step.types_among(letters, query)))
  }

  for first in 0..letters.size {
    end = compounds.end_of(letters, first, query, at.symbol) else continue
    is_partial = query[at.symbol..end].count(symbol => symbol.role != :separator) < letters.size
    steps.push(Step { ..at.step(:itself, 1, end - at.symbol), is_partial })
  }
}

// The step enters just the character at this position, with no reading.
spec fn Position.enters(self, step: Step) -> Bool {
  step.kind == :itself
    and step.start == self
    and step.end.character == @character + 1
    and step.rarity == 0
}

// Adds a step for each beginning of the reading that the query has next.
fn add_written_steps(
  edit steps: List<Step>,
  lattice: Lattice,
  query: [Character],
  at: Position,
  reading: Reading,
  written: Written,
) {
  proved require at.symbol <= query.size and reading.spellings == :written(written)
  claim every step: Step {
    steps.has(step)
      == ((old steps).has(step)
        or (step.start == at and types_reading(lattice, query, step, reading)))
  }

  var done: Size = 0
  for end in at.symbol..query.size {
    // One position in the reading stands for every way to leave keys off so far.
    invariant written.is_spelled_up_to(done, query[at.symbol..end])
    invariant every step: Step {
      steps.has(step)
        == ((old steps).has(step)
          or (step.start == at
            and step.end.symbol <= end
            and types_reading(lattice, query, step, reading)))
    }

    next = written.after(done, query[end].key)
    spec typed = query[at.symbol..end + 1]
    proof spelling.spelling_goes_on(written, done, typed, next, written.keys.size)
    prove every stop in end + 1..query.size + 1 {
      if written.is_begun(query[at.symbol..stop]) { written.is_begun(typed) }
    }

    prove written.is_begun(typed) == (next is not none)

    done = next else return
    kind: Kind = if written.is_finished(done) { :full } else { :shortened }
    steps.push(at.step(kind, reading.length, end + 1 - at.symbol, reading.rarity))
  }
}

fn add_romaji_steps(
  edit steps: List<Step>,
  lattice: Lattice,
  query: [Character],
  at: Position,
  reading: Reading,
  graph: Frozen<Graph>,
) {
  proved require at.symbol < query.size and reading.spellings == :romaji(graph)
  claim every step: Step {
    steps.has(step)
      == ((old steps).has(step)
        or (step.start == at and types_reading(lattice, query, step, reading)))
  }

  next = lattice.consonants_after(at.character, reading)
  prove every stop in at.symbol + 1..query.size + 1 {
    if graph.is_begun(query[at.symbol..stop], next) { graph.has_edge(0, query[at.symbol].key) }
  } by {
    graphs.beginnings_are_begun(graph.value, query[at.symbol..stop], next, 1)
  }

  // Most readings end here, before anything is allocated.
  if not graph.has_edge(0, query[at.symbol].key) { return }

  var states: List<Size> = [0], has_letter = false
  for end in at.symbol..query.size {
    invariant every state: Size {
      states.has(state) == graph.reaches(query[at.symbol..end], next, state)
    }

    invariant has_letter == characters.has_latin_letter(query[at.symbol..end])
    invariant every step: Step {
      steps.has(step)
        == ((old steps).has(step)
          or (step.start == at
            and step.end.symbol <= end
            and types_reading(lattice, query, step, reading)))
    }

    states = graph.after(states, query[end].key, next)
    spec typed = query[at.symbol..end + 1]
    prove every state: Size { states.has(state) == graph.reaches(typed, next, state) }
    prove every stop in end + 1..query.size + 1 {
      if graph.is_begun(query[at.symbol..stop], next) { graph.is_begun(typed, next) }
    } by {
      graphs.beginnings_are_begun(graph.value, query[at.symbol..stop], next, typed.size)
    }

    if states.is_empty() { return }
    has_letter = has_letter or is_latin_letter(query[end].key)
    if not has_letter { continue }

    kind: Kind = if states.any(state => graph.states[state].is_end) { :full } else { :shortened }
    steps.push(at.step(kind, reading.length, end + 1 - at.symbol, reading.rarity))
  }
}

fn Position.step(self, kind: Kind?, length: Size, typed: Size, rarity: Rarity = 0) -> Step {
  end = Position { character: @character + length, symbol: @symbol + typed }
  Step { kind, start: self, end, rarity }
}
