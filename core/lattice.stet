// A text with all the readings that can start at each of its characters. Every way to read the text
// is a path through these, so the combinations never have to be listed.
import ./characters { Character }
import ./consonants { Consonants }
import ./reading { Reading }

// Readings are shared with the table, since a large collection has the same ones many times over.
pub data Placed { start: Size, reading: Frozen<Reading> }

pub type Lattice {
  pub readonly characters: List<Character>,
  // The readings that start at character i are readings[bounds[i]..bounds[i + 1]].
  readings: List<Frozen<Reading>>,
  bounds: List<Size>,
  // What the readings at each character can begin with. Only romaji asks, so it's empty without.
  consonants: List<Consonants> = [],
}

pub fn Lattice.new(take characters: List<Character>, take placed: List<Placed>) -> Lattice {
  claim result.characters == old characters
  claim every at in 0..result.characters.size {
    every reading: Frozen<Reading> {
      result.readings_from(at).has(reading) == (old placed).has(Placed { start: at, reading })
    }
  }

  placed.sort_by(each => each.start)
  bounds: List<Size> =
    List.filled_by(characters.size + 1, i => placed.partition_point(each => each.start < i))
  Lattice { characters, readings: placed.map(each => each.reading), bounds }
}

// Works out what follows each syllable, which is how its last ん or っ may be typed. That goes back
// from the end of the text, since what follows may be another っ.
pub fn Lattice.look_ahead(edit self) {
  claim @characters == old @characters
  claim every at: Size { @readings_from(at) == (old self).readings_from(at) }

  var found = List.filled(@characters.size + 1, Consonants.new())
  for at in reverse 0..@characters.size {
    for reading in @readings_at(at) {
      next = found[at + reading.length]
      reading.add_first_consonants(edit found[at], next)
    }
  }

  @consonants = found
}

pub fn Lattice.consonants_after(self, start: Size, reading: Reading) -> Consonants {
  @consonants.get(start + reading.length) else Consonants.new()
}

pub fn Lattice.readings_at(self, start: Size) -> [Frozen<Reading>] {
  claim result == @readings_from(start)

  @readings[@bounds[start]..@bounds[start + 1]]
}

// The same for claims, which need an answer for any start.
pub spec fn Lattice.readings_from(self, start: Size) -> [Frozen<Reading>] {
  is_inside = start + 1 < @bounds.size and @bounds[start] <= @bounds[start + 1] <= @readings.size
  if is_inside { @readings[@bounds[start]..@bounds[start + 1]] } else { [] }
}

// Apart from its readings in romaji, this has just the characters and readings of `plain`.
pub spec fn Lattice.adds_romaji_to(self, plain: Lattice) -> Bool {
  @characters == plain.characters and every at in 0..@characters.size {
    every reading: Frozen<Reading> {
      plain.readings_from(at).has(reading)
        == (@readings_from(at).has(reading) and reading.spellings is :written(_))
    }
  }
}

// This is `plain`, except that none of the characters there is a compound.
pub spec fn Lattice.adds_compounds_to(self, plain: Lattice) -> Bool {
  identical(plain, Lattice { ..self, characters: plain.characters })
    and plain.characters.size == @characters.size
    and every i, character in @characters {
      plain.characters[i] == Character { ..character, is_compound: false }
    }
}
