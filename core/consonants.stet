// A set of consonants, small enough to keep one for each character of a title.

pub const all = "bcdfghjklmnpqrstvwxyz"

pub type Consonants { bits: u32 }

pub fn Consonants.new() -> Consonants { Consonants { bits: 0 } }

// Does nothing if the letter isn't a consonant.
pub fn Consonants.add(edit self, letter: Char) { @bits |= bit_of(letter) }

pub fn Consonants.has(self, letter: Char) -> Bool { (@bits & bit_of(letter)) != 0 }

pub fn is_consonant(letter: Char) -> Bool {
  letter is 'a'..='z' and letter is not 'a' | 'e' | 'i' | 'o' | 'u'
}

fn bit_of(letter: Char) -> u32 {
  if is_consonant(letter) { u32(1) << (Int(letter) - Int('a')) } else { 0 }
}
