// The romaji of each kana and each pair, apart from the spellings that depend on what follows.
import ./characters { Key }

// Each kana's Hepburn spelling comes first. A katakana has the key of its hiragana.
const chart = """
  あ:a   い:i       う:u       え:e   お:o
  か:ka  き:ki      く:ku      け:ke  こ:ko
  が:ga  ぎ:gi      ぐ:gu      げ:ge  ご:go
  さ:sa  し:shi:si  す:su      せ:se  そ:so
  ざ:za  じ:ji:zi   ず:zu      ぜ:ze  ぞ:zo
  た:ta  ち:chi:ti  つ:tsu:tu  て:te  と:to
  だ:da  ぢ:ji:di   づ:zu:du   で:de  ど:do
  な:na  に:ni      ぬ:nu      ね:ne  の:no
  は:ha  ひ:hi      ふ:fu:hu   へ:he  ほ:ho
  ば:ba  び:bi      ぶ:bu      べ:be  ぼ:bo
  ぱ:pa  ぴ:pi      ぷ:pu      ぺ:pe  ぽ:po
  ま:ma  み:mi      む:mu      め:me  も:mo
  や:ya             ゆ:yu             よ:yo
  ら:ra  り:ri      る:ru      れ:re  ろ:ro
  わ:wa  ゐ:wi                 ゑ:we  を:wo:o
  ヷ:va  ヸ:vi      ゔ:vu      ヹ:ve  ヺ:vo
  ん:n:nn:n'
  """

// Each small kana, and then its large one.
const small_and_large = "ぁあぃいぅうぇえぉおっつゃやゅゆょよゎわゕかゖけ"
  + "ㇰクㇱシㇲスㇳトㇴヌㇵハㇶヒㇷフㇷ゚プㇸヘㇹホㇺムㇻラㇼリㇽルㇾレㇿロ"
  + "\u{1b132}こ\u{1b150}ゐ\u{1b151}ゑ\u{1b152}を"
  + "\u{1b155}コ\u{1b164}ヰ\u{1b165}ヱ\u{1b166}ヲ\u{1b167}ン"

// A constant can't hold a Key, so this goes by each key's text.
const spellings_by_kana: Map<Text, List<Text>> = read_chart()

fn read_chart() -> Map<Text, List<Text>> {
  var found = Map<Text, List<Text>>()
  for cell in chart.words() {
    fields: List<Text> = cell.split(':').map(field => copy field)
    found[text_of(characters.keys(fields[0])[0])] = fields[1..]
  }

  for sizes in characters.keys(small_and_large).map(text_of).chunks(2) {
    large = found.get(sizes[1]) else panic("every large kana is in the chart")
    found[sizes[0]] = ["", "x", "l"].flat_map(prefix => large.map(spelling => prefix + spelling))
  }

  found
}

fn text_of(key: Key) -> Text {
  match key {
    :single(code) => "{code}"
    :cluster(codes) => codes.value
  }
}

pub fn all() -> List<Key> {
  spellings_by_kana.keys().flat_map(text => characters.keys(text))
}

pub fn is_kana(key: Key) -> Bool { spellings_by_kana.has(text_of(key)) }

// Returns the spellings of one kana or one pair. Anything else has none.
pub fn spellings(keys: [Key]) -> List<Text> {
  match keys {
    [only] => own_spellings(only)
    [first, :single(second)] => pair_spellings(first, second)
    else => []
  }
}

fn own_spellings(kana: Key) -> List<Text> { spellings_by_kana.get(text_of(kana)) else [] }

fn pair_spellings(first: Key, second: Char) -> List<Text> {
  is_glide = second is 'ゃ' | 'ゅ' | 'ょ'
  if not (is_glide or second is 'ぁ' | 'ぃ' | 'ぅ' | 'ぇ' | 'ぉ') { return [] }
  if not is_kana(first) or is_small(first) or first == :single('ん') { return [] }

  ending = own_spellings(:single(second))[0]
  stems: List<Text> = own_spellings(first).map(spelling => copy spelling[..spelling.size - 1])
  if not is_glide {
    return stems_before_a_vowel(first, stems[0]).map(stem => stem + ending)
  }

  stems.map(stem => stem + ending)
    + stems.filter(stem => stem is "sh" | "ch" | "j").map(stem => stem + ending.trim_prefix("y"))
}

fn is_small(kana: Key) -> Bool {
  own_spellings(kana).any(spelling => spelling.starts_with("x"))
}

fn stems_before_a_vowel(kana: Key, hepburn: Str) -> List<Text> {
  match kana {
    :single('う') => ["w"]
    :single('い') => ["y"]
    :single('く') => [hepburn, "kw"]
    :single('ぐ') => [hepburn, "gw"]
    :single('て') => [hepburn, "th"]
    :single('で') => [hepburn, "dh"]
    :single('に') => [hepburn, "ny"]
    else => [hepburn]
  }
}

// Returns true if `key` only lengthens the vowel that the spelling ends with.
pub fn is_long_vowel(key: Key, spelling: Str) -> Bool {
  require not spelling.is_empty()

  last = spelling[spelling.size - 1]
  match key {
    :single('う') => last is 'o' | 'u'
    :single('お') => last == 'o'
    :single('ー') => last is 'a' | 'e' | 'i' | 'o' | 'u'
    else => false
  }
}
