// The rules of matching: the steps by which a query can move through a text.
import ./characters { Character, Key }
import ./lattice { Lattice, Rarity }

pub type Kind =
  | itself     // the character was entered as it is
  | full       // a whole reading was typed
  | shortened  // only the start of a reading was typed, such as its initial
  | separator  // a space, apostrophe or hyphen in the query, which stands for nothing in the text

// How many characters of the text, and how many symbols of the query, lie behind.
pub data Position { character: Size, symbol: Size }

// A step with no kind passes over a space or punctuation in the text, and uses none of the query.
pub data Step { kind: Kind?, start: Position, end: Position, rarity: Rarity }

// Returns every step that can be taken from a position.
pub fn steps_from(lattice: Lattice, query: [Character], at: Position) -> List<Step> {
  var steps = List<Step>()
  symbol = query.get(at.symbol) else return steps
  if symbol.role == :separator { steps.push(at.step(:separator, 0, 1)) }

  character = lattice.characters.get(at.character) else return steps
  if character.key == symbol.key { steps.push(at.step(:itself, 1, 1)) }
  if character.role != :letter and at.symbol > 0 { steps.push(at.step(none, 1, 0)) }

  for reading in lattice.readings_at(at.character) {
    for typed in 1..shared_prefix(reading.keys, query[at.symbol..]) + 1 {
      kind: Kind = if typed == reading.keys.size { :full } else { :shortened }
      steps.push(at.step(kind, reading.length, typed, reading.rarity))
    }
  }

  steps
}

fn Position.step(self, kind: Kind?, length: Size, typed: Size, rarity: Rarity = 0) -> Step {
  end = Position { character: @character + length, symbol: @symbol + typed }
  Step { kind, start: self, end, rarity }
}

fn shared_prefix(keys: [Key], symbols: [Character]) -> Size {
  var size: Size = 0
  while size < keys.size and size < symbols.size and keys[size] == symbols[size].key { size += 1 }
  size
}
