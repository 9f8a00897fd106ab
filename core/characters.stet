// Splits text into the characters that a person sees, and says which of them count as the same.
// Items, queries and readings all go through here, so they always agree.
import text_search
import unicode
import ./graphemes

// What a character is compared by. Nearly every key is one code point, and needs no allocation.
pub type Key = single(Char) | cluster(Frozen<Text>)

pub type Role =
  | letter       // has to be typed
  | punctuation  // may be left out of a query
  | separator    // may be left out of a query, or added to one between two characters

// `end` is a byte offset in the text that the character came from. A compound, such as Ⅶ, ⑫ or ﬁ,
// stands for several letters or digits. Its key alone doesn't say so, since Ǆ has the key of Ǳ.
pub data Character { key: Key, role: Role, end: Size, is_compound: Bool = false }

// Returns the letters and digits that a compound stands for, in lower case. Other characters have
// none.
pub fn Character.letters(self) -> [u8] {
  if @is_compound and @key is :cluster(folded) { folded.bytes } else { [] }
}

pub fn split(text: Str) -> List<Character> {
  claim are_in_order(result) and offset_after(result, result.size) == text.size

  var characters = List<Character>()
  spec var covered = 0
  graphemes.for_each(text, (grapheme, end) => {
    // The characters so far cover just the bytes before this one.
    invariant are_in_order(characters) and offset_after(characters, characters.size) == covered

    key = key_of(grapheme)
    role = role_of(key, first_char(grapheme))
    characters.push(Character { key, role, end, is_compound: is_compound(key, grapheme) })
    spec covered = end
  })

  characters
}

pub fn keys(text: Str) -> List<Key> {
  var found = List<Key>()
  graphemes.for_each(text, (grapheme, _) => found.push(key_of(grapheme)))
  found
}

// Returns the byte offset that follows the first `count` characters.
pub fn offset_after(characters: [Character], count: Size) -> Size {
  if count == 0 { 0 } else { characters[count - 1].end }
}

// No character is empty, and none overlaps another.
pub spec fn are_in_order(characters: [Character]) -> Bool {
  every i, character in characters {
    character.end > 0 and every j in 0..i { characters[j].end < character.end }
  }
}

// Stet's lists hold at most 2^48 items, so this is true of every text and query. But a proof's own
// lists have no limit, so it needs this of one before it can pass it to running code.
pub spec fn fit_in_a_list(characters: [Character]) -> Bool { characters.size <= 1 << 48 }

// The byte offset doesn't cut through a character.
pub spec fn is_between(characters: [Character], offset: Int) -> Bool {
  offset == 0 or any character in characters { character.end == offset }
}

// A joiner is an apostrophe or a hyphen, in any of its forms.
pub fn is_joiner(key: Key) -> Bool { key is :single('\'' | '-') }

pub fn is_latin_letter(key: Key) -> Bool { key is :single('a'..='z') }

// These are most of any input. None is invisible, and none has another form but by its case, so
// they need no lookup in Unicode's tables.
pub fn is_ascii_or_common_han(code: Char) -> Bool {
  code is '\0'..='\u{7f}' | '\u{4e00}'..='\u{9fff}'
}

pub spec fn has_latin_letter(symbols: [Character]) -> Bool {
  any symbol in symbols { is_latin_letter(symbol.key) }
}

pub spec fn without_separators(query: [Character]) -> [Character] {
  query.filter(symbol => symbol.role != :separator)
}

fn role_of(key: Key, first: Char) -> Role {
  if first.is_space() or is_joiner(key) { return :separator }

  // Unicode calls ー a letter, but people type ラーメン as "ramen".
  is_silent = first is 'ー' | 'ｰ'
    or unicode.is_punctuation_or_symbol(first)
    or unicode.is_default_ignorable(first)

  if is_silent { :punctuation } else { :letter }
}

// Only what's invisible, such as the variation selector of an emoji, may follow a compound.
fn is_compound(key: Key, grapheme: Str) -> Bool {
  // The key rules out nearly every character, at no cost.
  if not (key is :cluster(folded) and are_letters_or_digits(folded[..])) { return false }

  size = first_char(grapheme).utf8_size()
  are_letters_or_digits(unicode.nfkc(grapheme[..size]))
    and grapheme[size..].chars.all(unicode.is_default_ignorable)
}

fn are_letters_or_digits(text: Str) -> Bool {
  text.bytes.all(byte => byte.is_letter() or byte.is_digit())
}

fn key_of(grapheme: Str) -> Key {
  first = first_char(grapheme)
  if first.utf8_size() == grapheme.size and is_ascii_or_common_han(first) {
    return :single(first.lower_ascii())
  }

  folded = fold(grapheme)
  if folded.char_count() == 1 { :single(first_char(folded)) } else { :cluster(Frozen.of(folded)) }
}

// Drops the differences that plain keystrokes don't show: case, width, accents on Latin letters,
// variation selectors, the forms of apostrophe and hyphen, and katakana against hiragana. The rest
// of a character stays, so か isn't が.
fn fold(grapheme: Str) -> Text {
  parts = unicode.nfkd(with_plain_letter(grapheme))
  drops_accents = is_latin(first_char(grapheme)) or is_latin(first_char(parts))
  var folded = ""
  for part in parts.chars {
    is_accent = drops_accents and part is '\u{300}'..='\u{36f}'
    if folded.is_empty() or not (is_accent or unicode.is_default_ignorable(part)) {
      folded.push_char(plain_form(part))
    }
  }

  unicode.nfc(folded)
}

// Unicode doesn't take letters such as đ and ł apart, though they're typed as d and l. One that's
// typed as two letters, such as æ, stays as it is.
fn with_plain_letter(grapheme: Str) -> Text {
  letter = first_char(grapheme)
  if not is_latin(letter) { return grapheme }
  plain = text_search.fold("{letter}")
  if plain.size == 1 { plain + grapheme[letter.utf8_size()..] } else { grapheme }
}

fn is_latin(letter: Char) -> Bool { unicode.script(letter) == :latin }

fn plain_form(part: Char) -> Char {
  match part {
    '‘' | '’' | '\u{2bb}' | '\u{2bc}' | '\u{2bd}' => '\''
    '\u{2010}' => '-'
    '\u{251}' | '\u{2c6d}' => 'a'  // Textbooks print pinyin with ɑ and ɡ.
    '\u{261}' | '\u{a7ac}' => 'g'
    'ァ'..='ヶ' | 'ヽ' | 'ヾ' => to_hiragana(part)
    else => unicode.fold_char(part)
  }
}

fn to_hiragana(kana: Char) -> Char {
  Char.of(u32(Int(kana) - Int('ァ') + Int('ぁ')))
    else panic("each of these katakana has a hiragana")
}

fn first_char(grapheme: Str) -> Char {
  (first, _) = grapheme.decode_char(0) else panic("a grapheme is never empty")
  first
}
