import random { Rng }
import /tests/helpers { one_of }

test "each line is added as an entry" {
  var expected = Table.new()
  expected.add("行", "háng", 20)
  expected.add("银行", "yin hang")
  expected.add("今日|は", "kyou wa", 0)
  expected.add("C#", "csharp")
  expected.add("1%", "yi")
  lines = "\u{feff}行\tháng\t20%\r\n\n# Words\n银行\u{3000}yin hang # a bank\n今日|は kyou wa 0%\n"
  expect parse(lines + "C# csharp\n1% yi") == expected
}

test "a byte order mark isn't part of a word, even where two files were joined" {
  expect parse("北 bei\n\u{feff}京 jing") == parse("北 bei\n京 jing")
}

test "a line means the same wherever it is in the text" {
  start = each("", " ", "\u{feff}", "\u{feff} ")
  line = start + each("", "# two words", "行 hang 20%", "银行 yin hang")
  earlier = each("\n", "\r\n", "\u{feff}# A title\n")
  expect parse(earlier + line) == parse(line)
}

test "a comment runs from its first # to the end of the line" {
  expect parse("北 bei # north, #1 20%") == parse("北 bei")
}

test "a comment begins at any field that starts with #, whatever follows the #" {
  entry = each("", "今日 kyou ", "今日 kyou 90%\t", "今日|は kyou wa\u{3000}")
  comment = each("#", "＃") + each("", "today", "#", "90", "90%", "今日 kyou", "\u{fe0f}\u{20e3}")
  expect parse(entry + comment) == parse(entry)
}

test "a # that's later in a field is part of it" {
  field = "c" + each("#", "＃") + each("", "m")
  var expected = Table.new()
  expected.add(field, field)
  expect parse("{field} {field}") == expected
}

test "a bad line is reported by its number" {
  percent =
    each("101%", "-1%", "0.5%", "%", "99999999999999999999%", "１０１％", "０．５％", "％", "²%")
  expect parse("北 bei\n\n行 hang {percent}") fails LineError { line: 3, problem: :bad_commonness }
  expect parse(each("北", "北 20%")) fails LineError {
    line: 1,
    problem: :bad_entry(:empty_reading),
  }
}

test "a commonness and a comment may be in full width" {
  line = each("今日 kyou 90％", "今日 kyou ９０％", "今日 kyou ９０% ＃today")
  expect parse(line) == parse("今日 kyou 90%")
}

test "a commonness without its % is refused" {
  line =
    each("今日 kyou 90", "今日 kyou ９０", "今日 kyou 0.9", "今日 kyou 90 # today", "行 hang 20")
  expect parse("北 bei\n{line}") fails LineError { line: 2, problem: :bad_commonness }
}

test "a word with a bar is refused if it has one syllable" {
  expect parse("北 bei\n今日|は kyouwa") fails LineError {
    line: 2,
    problem: :bad_entry(:uneven(2, 1)),
  }
}

test "a word's bar may be in full width" {
  expect parse("今日｜は kyou wa") == parse("今日|は kyou wa")
  expect parse("a｜b|c｜d e f g h") == parse("a|b|c|d e f g h")
  expect parse("今日｜は kyouwa") fails LineError { line: 1, problem: :bad_entry(:uneven(2, 1)) }
}

const words: List<Text> = ["今", "今日", "今日|は", "a|b|c", "|", "今｜日", "９０", "C＃", "1％"]
const numbers: List<Text> = ["0", "90", "９0", "1234567890", "０.９", "0．9", ".5", "5."]

const sounds: List<Text> = [
  "kyou", "bei3", "3d", ".", "．", "1.2．3", "-1", "九", "²", "c#", "％a", "a|b", "a｜b",
]

fn in_mixed_width(edit rng: Rng, ascii: Str) -> Text {
  var mixed = ""
  for narrow in ascii.chars {
    wide = Char.of(u32(Int(narrow) + 0xfee0)) else panic("not a character")
    mixed.push_char(if rng.chance(0.5) { wide } else { narrow })
  }

  mixed
}

test "a line means the entry that it was written from, or is refused by its number" (seed: u64) {
  var rng = random.new(seed)
  for line in 1..=50 {
    word = one_of(edit rng, words)
    syllables = List.filled_by(rng.below(4), _ => one_of(edit rng, sounds + numbers))
    commonness: Commonness? = if rng.chance(0.5) { rng.below(101) } else { none }
    var text = "\n".repeat(line - 1) + "{word} {syllables.join(" ")}"
    if commonness is some(percent) { text += " " + in_mixed_width(edit rng, "{percent}%") }
    if rng.chance(0.5) { text += " " + in_mixed_width(edit rng, "#") + " a comment" }

    var expected = Table.new(), problem: LineProblem? = none
    meant = word.replace("｜", "|")
    expected.add(meant, syllables.join(" "), commonness else 100) catch error {
      problem = :bad_entry(error)
    }

    if meant.has('|') and syllables.size == 1 {
      problem = :bad_entry(:uneven(meant.count("|") + 1, 1))
    }

    if commonness is none and syllables.size > 1 and numbers.has(syllables[syllables.size - 1]) {
      problem = :bad_commonness
    }

    parsed = parse(text) catch error {
      expect error.line == line and error.problem == problem
      continue
    }

    expect problem is none and parsed == expected
  }
}

// Picks a range first, since nearly all of these code points are in the last one.
fn invisible_mark(edit rng: Rng, ranges: [Int]) -> Text {
  at = 2 * rng.below(ranges.size / 2)
  code = ranges[at] + rng.below(ranges[at + 1] - ranges[at] + 1)
  mark = Char.of(u32(code)) else panic("not a character")
  expect unicode.is_default_ignorable(mark)
  "{mark}"
}

// Puts runs of marks between the text's code points. One that would join the character before it,
// as a variation selector does, only begins a run at the start of a field or of a word's part.
fn with_invisible_marks(edit rng: Rng, text: Str) -> Text {
  ranges = unicode.property_ranges("Default_Ignorable_Code_Point") else panic("no such property")
  var marked = "", is_at_start = true
  for code in text.chars.map(each => "{each}") + [""] {
    run = List.filled_by(rng.below(4), _ => invisible_mark(edit rng, ranges))
    if run.first() is some(first) and (is_at_start or unicode.grapheme_count("a{first}") == 2) {
      marked.add(run.join(""))
    }

    marked.add(code)
    is_at_start = code is " " | "\u{3000}" | "\n" | "|" | "｜"
  }

  marked
}

const odd_fields: List<Text> = ["", "20%", "９０％", "#", "lu:3", "ﾊﾟ", "ﾟ", "北|", "|ﾟ"]

fn outcome(text: Str) -> (Table?, LineError?) {
  table = parse(text) catch error { return (none, error) }
  (table, none)
}

test "invisible marks never change a table's text's entries, or its error" (seed: u64) {
  var rng = random.new(seed)
  for _ in 0..20 {
    var text = ""
    for _ in 0..1 + rng.below(2) {
      rest = List.filled_by(rng.below(4), _ => one_of(edit rng, sounds + numbers + odd_fields))
      text += one_of(edit rng, words + odd_fields) + one_of(edit rng, [" ", "\u{3000}"])
      text += rest.join(" ") + one_of(edit rng, ["\n", "\r\n", "\n\n"])
    }

    expect outcome(with_invisible_marks(edit rng, text)) == outcome(text)
  }
}

fn outcome_of_adding(word: Str, reading: Str) -> (Table, EntryError?) {
  var table = Table.new()
  table.add(word, reading) catch error { return (table, error) }
  (table, none)
}

test "invisible marks never change an entry that's added alone, or its error" (seed: u64) {
  var rng = random.new(seed)
  for _ in 0..20 {
    word = one_of(edit rng, words + odd_fields)
    reading = List.filled_by(rng.below(4), _ => one_of(edit rng, sounds + odd_fields)).join(" ")
    marked = (with_invisible_marks(edit rng, word), with_invisible_marks(edit rng, reading))
    expect outcome_of_adding(marked.0, marked.1) == outcome_of_adding(word, reading)
  }
}

test "an error says what's wrong" {
  (line, expected) = each(
    ("北京 bei jing shi", "line 1: the word has 2 parts, but its reading has 3 syllables"),
    ("今日|は kyouwa", "line 1: the word has 2 parts, but its reading has 1 syllable"),
    ("北京 bei jing 20", "line 1: the commonness has to be a whole number from 0% to 100%"),
  )

  message = {
    _ = parse(line)
    ""
  } catch error {
    "{error}"
  }

  expect message == expected
}

test "no text makes the parser panic" (fields: List<Text>) {
  _ = parse(fields.join(" ")) catch _ { return }
}
