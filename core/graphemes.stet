// Says where each of a text's characters ends. That's as Unicode has it, apart from the half-width
// voicing marks, ﾞ and ﾟ.
import unicode

// Visits the code points of each character, along with the byte offset at which it ends in `text`.
pub fn for_each(text: Str, visit: fn(Str, Size)) {
  apart = with_voicing_marks_apart(text)
  var graphemes = unicode.graphemes(apart else text), end = 0
  while end < text.size {
    grapheme = graphemes.next() else panic("graphemes cover all of a text")
    end += grapheme.size
    visit(grapheme, end)
  }
}

// Unicode joins a half-width ﾞ or ﾟ to whatever comes before it, even as a decoration. So each one
// that doesn't voice a kana becomes ゛ or ゜, which stands alone and has as many bytes. A text with
// neither of them gives none, to save a copy.
fn with_voicing_marks_apart(text: Str) -> Text? {
  claim if result is some(apart) { apart.size <= text.size }

  // Both begin with this byte, which few texts have.
  if not (text.bytes.has(0xef) and text.chars.any(code => code is 'ﾞ' | 'ﾟ')) { return none }
  var apart = "", before = ' '
  for code in text.chars {
    apart.push_char(match code {
      'ﾞ' if not can_voice(before, code) => '゛'
      'ﾟ' if not can_voice(before, code) => '゜'
      else => code
    })

    if not is_invisible_part(code) { before = code }
  }

  apart
}

fn can_voice(kana: Char, voicing: Char) -> Bool {
  // These are nearly all of the pairs in any text, and need no normalizing.
  if kana is 'ﾊ'..='ﾎ' or (kana is 'ｶ'..='ﾄ' and voicing == 'ﾞ') { return true }
  unicode.nfkc("{kana}{voicing}").char_count() == 1
}

// Returns true for a variation selector, U+200D or the like, which belongs to what's before it.
fn is_invisible_part(code: Char) -> Bool {
  unicode.is_default_ignorable(code) and unicode.grapheme_count("a{code}") == 1
}
