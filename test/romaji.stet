// Times romaji on very long syllables and on large collections, against the limits in NOTES.md.
import random { Rng }
import readings { Item, Table }
import ./timing { best_of_three }

const title_count = 100_000

fn check_answer_within(label: Str, allowed: Duration, passes: fn() -> Bool) {
  best = best_of_three(passes)
  Console.print("{label}: {best}")
  if best > allowed { panic("that was too slow") }
}

fn check_syllable(kana: Str, typed: Str) {
  times = 200 / kana.char_count()
  check_answer_within("{kana} {times} times", 1s, () => {
    table = readings.parse_table("歌 {kana.repeat(times)}", romaji: true) catch _ { return false }
    Item.new(table, "歌").find(typed.repeat(times))?.pieces is some([only]) and only.kind == :full
  })
}

fn random_title(edit rng: Rng, kana: [Char]) -> Text {
  List.filled_by(10, _ => "{kana[rng.below(kana.size)]}").join("")
}

// Each query has to find the last title, which is given.
fn check_titles(kana: Str, last: Str, queries: [Text]) {
  var rng = random.new(1)
  (table, choices) = (Table.new(romaji: true), kana.char_list())
  var items = List.filled_by(title_count - 1, _ => Item.new(table, random_title(edit rng, choices)))
  items.push(Item.new(table, last))
  for query in queries {
    check_answer_within(
      query,
      500ms,
      () => readings.search(items, query).any(hit => hit.index == title_count - 1),
    )
  }
}

fn main() {
  check_syllable("しゃっちょうふじんー", "shatchofujinー")
  check_syllable("しゃっちょうふじんー", "syattyouhuzinnー")
  check_syllable("おおおう", "ooo")
  check_syllable("んん", "nnn")
  check_syllable("っっっつ", "ttsuttu")

  every_kana = "ぁあぃいぅうぇえぉおかがきぎくぐけげこごさざしじすずせぜそぞただちぢっつづてでとど"
    + "なにぬねのはばぱひびぴふぶぷへべぺほぼぽまみむめもゃやゅゆょよらりるれろゎわゐゑをんゔー"
  check_titles(every_kana, "とうきょうのラーメン", ["tokyonoramen", "tknrmn", "t", "u", "とうky"])
  check_titles("とうきょうのラーメン", "とうきょうのラーメン", ["tokyonoramen", "tknrmn", "t", "n"])
  check_titles("しゃっちょうふじんー", "しゃっちょうふじんー", ["shatchofujin", "t", "tt"])

  // What follows each っ here depends on all the rest.
  check_answer_within("a long title", 1s, () => {
    Item.new(Table.new(romaji: true), "あ" + "っ".repeat(50_000) + "か").find("akk") is not none
  })
}
