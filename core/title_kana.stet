// The syllables by which a title's kana are typed in romaji, with no entries from the user.
import ./characters { Key }
import ./graphs { Graph }
import ./kana
import ./reading { Rarity, Reading }
import ./romaji

pub data Syllable { word: List<Key>, spellings: Frozen<Graph>, rarity: Rarity = 0 }

pub fn Syllable.reading(self) -> Reading {
  Reading { spellings: :romaji(@spellings), length: @word.size, rarity: @rarity }
}

// Each kana and each pair, alone and with each long vowel or っ that may follow it.
pub fn syllables() -> List<Syllable> {
  var found: List<Syllable> = [particle('は', 'わ'), particle('へ', 'え')]
  endings = characters.keys("うおーっ")
  for sound in kana_and_pairs() {
    found.push(syllable(sound))
    hepburn = kana.spellings(sound)[0]
    for ending in endings {
      if ending == :single('っ') or kana.is_long_vowel(ending, hepburn) {
        found.push(syllable(sound + [ending]))
      }
    }
  }

  found
}

fn kana_and_pairs() -> List<List<Key>> {
  var sounds = List<List<Key>>()
  seconds = characters.keys("ゃゅょぁぃぅぇぉ")
  for first in kana.all() {
    sounds.push([first])
    for second in seconds {
      if not kana.spellings([first, second]).is_empty() { sounds.push([first, second]) }
    }
  }

  sounds
}

fn syllable(word: [Key]) -> Syllable {
  Syllable { word, spellings: Frozen.of(romaji.of_title(word)) }
}

fn particle(written: Char, sound: Char) -> Syllable {
  Syllable { ..syllable([:single(sound)]), word: [:single(written)], rarity: 50 }
}
