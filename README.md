# readings
A Stet package that finds Chinese or Japanese titles by the sounds that someone types. Each character may be typed in full, shortened or entered as itself, so `beijingdaxue`, `bjdx` and `北jingdx` all find 北京大学. You provide the table of readings, and get ranked results with positions to highlight.

## Start here
Add the package to your project with `stet add PATH_TO_THIS_FOLDER local/readings`.

```stet
import local/readings { Item, Table }

fn main() {
  var table = Table.new()
  table.add("行", "xíng", 80)
  table.add("行", "háng", 20)
  table.add("银行", "yín háng")
  table.add("人", "rén")

  // Make the items once, and search them on every keystroke.
  items = ["行人", "人民银行"].map(title => Item.new(table, title))

  for hit in readings.search(items, "hang", limit: 10) {
    Console.print(items[hit.index].marked(hit.found))
  }
}
```
```text
人民银[行]
[行]人
```

demo/ has a larger table, with Japanese in romaji too. In this folder:

    stet build demo/main.stet -o tmp/demo
    tmp/demo bj sentochihiro

| Call | What it does |
|-|-|
| `Table.new(romaji = false)` | Makes a table with no entries. See [Romaji](#romaji) for the option. |
| `table.add(word, reading, commonness = 100)` | Adds a reading, or fails with an `EntryError`. |
| `parse_table(text, romaji = false)` | Reads a whole table, or fails with a `LineError` that names the line. |
| `Item.new(table, text)` | Prepares a text. It doesn't see entries that are added later. |
| `search(items, query, limit = none)` | Returns a `Hit { index, found }` for each item that matches, best first. |
| `item.find(query)` | Returns one item's best `Match`, or none. |
| `item.marked(found, before = "[", after = "]")` | Marks the highlights of one of this item's matches in plain text. It escapes nothing, so it isn't for HTML. |

A `Match` has a `score`, its `highlights`, and the `pieces` that say what each part of the query stands for. Positions are byte offsets, so a highlight is `item.text[span.start..span.end]`.

## The table
`parse_table` takes lines like these, and `add` takes these words and readings too.
```text
行       háng 20%   # How common the reading is, from 0% to 100%, which is the default.
银行     yín háng   # A syllable for each character, so "yh" and "银h" work too.
今日     kyou       # One syllable for the whole word, which is highlighted as a whole.
今日|は  kyou wa    # A syllable for each part between bars.
```
People may leave off any of a reading's tone marks (Latin or Zhuyin), tone numbers, apostrophes and hyphens, and may type ü as u or v. A reading may have `u:` for ü, as CC-CEDICT does, and can then be typed with the colon too. Readings can be in any script. Unless romaji is on, none is built in, so kana need entries too, though one entry serves both hiragana and katakana.

A table is read as if it had no invisible marks that stand by themselves, such as U+200B, U+200E or a byte order mark, whether it comes from `parse_table` or `add`. That covers each of Unicode's default ignorable code points. One that's part of another character, such as the joiner in an emoji, stays.

In a table's text:
- A field that starts with # begins a comment.
- A full-width ％ or ＃ works as % or # does, and a word's ｜ as | does. A commonness may have full-width digits.
- A line is refused as a bad commonness if its last field, before any comment, follows a syllable and is a bare number: digits of either width, with at most one decimal point. So `今日 kyou 90` is refused. If you mean the number as a syllable, put a commonness after it, as in `第1 dai 1 100%`.
- A line is refused if its word has a bar but its reading has only one syllable, as in `今日|は kyouwa`.

`add` refuses neither. It takes the number as a syllable, and the bar as a character of the word. To `add`, ｜ is never a bar.

## Romaji
With `Table.new(romaji: true)` or `parse_table(text, romaji: true)`, kana can be typed in Latin letters. Then `東京 とう きょう` is found by `toukyou`, `tokyo`, `東kyo` and `とうky`, and ラーメン is found by `ramen` with no entry. It covers hiragana, and katakana of either width.

**Spellings**
1. A kana has its Hepburn spelling, with ぢ ji, づ zu, ゐ wi, ゑ we, を wo and ゔ vu. し, ち, つ, ふ, じ, ぢ, づ and を are also si, ti, tu, hu, zi, di, du and o.
2. A small kana, including っ, is spelled as its large one, with or without x or l in front.
3. A large kana other than ん also makes a pair with a following ゃ, ゅ, ょ or small vowel, and drops its own vowel.
   - Before ゃ, ゅ or ょ, any of its spellings serves: kya, sya, jya, dyu. After sh, ch or j, the y may go: sha.
   - Before a small vowel, only Hepburn serves: ファ fa, ティ ti, シェ she. Here う gives w, and い y. く, ぐ, て, で and に may also give kw, gw, th, dh and ny.
4. ん is n, nn or n'. It's also m if what follows can begin with b, m or p.
5. っ is also any consonant (a to z, except a, e, i, o and u) that what follows can begin with, and t if that can begin with ch.
6. "What follows" is the rest of the syllable. At a syllable's end, it's every reading that starts at the title's next character, whichever one is then typed.
7. After a kana or pair that's typed in romaji, within one syllable, a long vowel may be left off: う after o or u, お after o, or ー after any vowel. That ー may also be typed as the vowel, or as a hyphen.

**In a table's readings,** each kana or pair may be typed as itself or in romaji, in any mixture. The entry's commonness applies. A reading's other characters are typed as they are without romaji.

**In a title,** kana need no entries. Each kana, each pair, and either of those together with a following long vowel or っ, is a syllable, with commonness 100. These syllables are typed in romaji only, though each character can still be entered as itself. は alone is also wa, and へ alone e, with commonness 50. Entries for kana still add their readings.

**Scores.** Each spelling is a reading like any other, and may be shortened. One that only leaves off long vowels is full. Completeness counts what was typed, so `toukyou` has 7 and `tokyo` 5, and a match's initials are those of its own pieces.

## Matching and ranking
- A character is what a person sees as one, with its accents or variation selector. Case, width, accents on Latin letters, the kind of kana and the form of an apostrophe or a hyphen make no difference. The ɑ and ɡ of pinyin textbooks count as a and g, and Wade-Giles's ʻ, ʼ and ʽ are apostrophes.
- A half-width ﾞ or ﾟ is a character of its own, the same symbol as ゛ or ゜, unless Unicode has a single character for it with the one before, as for ﾊﾟ. So `東京` finds 東京ﾟ･*:.｡.
- A reading can be shortened to any beginning of it: `z`, `zh` or `zhon` for zhong.
- A match can start anywhere, and may pass over spaces, punctuation, symbols and ー, but not over letters or digits.
- The query may have spaces, apostrophes and hyphens between characters. `xi'an` finds 西安, and not 先.
- A title's character such as Ⅶ, ⑫, ﬃ, ㎞ or ™ can be typed as the letters and digits that it stands for, with no entry, and with romaji on or off. That covers each character whose compatibility form (NFKC) is two or more of A to Z, a to z and 0 to 9, and nothing else but a variation selector or another invisible mark. So it doesn't cover æ, ½ or ㌔.
  - Its letters match as a title's own do. A query that would find the title spelled out finds this one, with the same completeness and rarity, so `final`, `f` and `inal` find ﬁnal, and `fnal` doesn't.
  - Entries for the separate letters don't apply to it, and those for the character do. It can still be entered as itself, and a symbol such as ™ can still be passed over. The best match counts.
  - It's one character in the ranking, and one piece. It's highlighted as a whole, even if only some of its letters were typed. But then it counts as one character left unmatched, so `rockyvii` puts Rocky Ⅶ before Rocky Ⅷ.
  - A query's own characters aren't spelled out, so `Ⅶ` doesn't find VII.

Results are ordered by these, each of which breaks the ties of the one before. Items that still tie stay in their order.
1. More of the query's letters and digits are whole readings or the characters themselves.
2. More of its punctuation is, apart from spaces, apostrophes and hyphens.
3. More of its apostrophes and hyphens are part of a whole reading, as in `kin'en`.
4. The readings are commoner: the sum of 100 minus each one's commonness is less. Each syllable of a word counts as a reading.
5. Fewer of the item's characters are left unmatched. One that's typed as only some of its letters counts as unmatched, but one with a shortened reading doesn't.
6. The match starts earlier.

## Limits
- Some rare Latin letters, such as ɦ, ɫ and ꝁ, don't count as their plain letters, though đ, ł and ɠ do.
- A decorative ﾟ or ﾞ still voices a kana that can take it, so はﾟ is ぱ.
- The emoji flags of England, Scotland and Wales count as one character, so each finds the others.
- An entry for Ⅹ or ① also applies to x or 1.
- A CR alone doesn't end a table's line, and a comma or a slash doesn't separate readings.
- ～ isn't 〜, a spacing ゛ doesn't voice a kana, and ❶ isn't 1.
- An invisible mark in a title hides the reading of a word around it, and one in a query has to match.
- Many separators at the end of a query are slow, even with a `limit`.

## Speed
A query over 100,000 titles of ten characters takes one or two tenths of a second. The combinations of readings are never listed. At worst, the time and memory for an item grow with its length times the query's, as when one character is repeated: 1,000 of those against 2,000 keystrokes take about 3 seconds and 175 MB. The package sets no limit on either length, so a server should.

Romaji's spellings are never listed either. A table with it takes about 7 ms to make, and a syllable of 200 kana is then added, prepared and matched in a millisecond or two. A query over 100,000 titles of ten kana takes one or two tenths of a second. Repetition is the worst case here too: if every title is お ten times, `ooo` takes about a second, and ten of that letter take nearly two. Each of a table's readings in kana gets a second reading beside it, so titles that use them take longer to prepare and search than with romaji off.

With a `limit`, a hundred spaces, apostrophes or hyphens at the start of a query add little. Each item is ranked with just the end of that run, from the first separator that it needs. Each separator that isn't cut adds about a microsecond for a title of ten characters. That leaves some searches slow:
- Every hit that's returned is matched against all of them. So a hundred spaces alone, with no limit, take about 7 seconds over those titles.
- Few or none are cut for an item that needs one from early in the run, as a title with a space does if one space is followed by 99 hyphens, or for an item with a reading that begins with two of them, such as `--`.

## What's proved, and what's tested
Proved, for every call that returns:
- **Table.** An entry adds its readings to its own word, takes none away, and changes no other word. One that's refused leaves the table as it was. An item gets the readings of every table word that's in it, and no others. Any reading in romaji that an entry gets has that entry's commonness.
- **Matches.** Given those readings, no match is missed or made up, and the item gets the best one's score and pieces. Typing an item's own text finds it.
- **Pieces.** They cover the query in order, with no gap or overlap. Each is an allowed way to type the characters that it points at, and no letter or digit of the text lies between two of them.
- **Highlights.** They cover just the pieces' text, in order and with neighbors joined, and begin and end between characters. There's at least one, unless the query is only separators (spaces, apostrophes and hyphens). `marked` returns the text with your marks around each.
- **Initials.** On any one item, a query that can match with nothing shortened scores above every query with fewer letters and digits, or with as many and less punctuation. No separators in either change that. So `aoino` beats `a o i n`, and `きー` beats `き`.
  - Initials may leave off only an apostrophe or a hyphen, as `n` does for `n'`. If the rest of the query is the same, they don't score higher, unless it has another separator that could also be part of one of the item's readings. So `n-a` can beat `n'-a`, as NOTES.md shows. With romaji, those readings include n' for ん and a hyphen for ー.
  - If none of a match's separators stands for anything in the text, the query without them scores at least as well.
- **Search.** Each hit is its item's best match, and no item is listed twice. No hit comes after a worse one, and ties stay in order. There are at most `limit` hits, and an item that matches is only left out if that many rank above it. All of this holds however many separators the query starts with.
- **Romaji.** All of the above holds with it on or off. Turning it on never loses an item's match or lowers its score, and a query with no Latin letter matches the same items with the same scores. That's proved for a table that's made with `add`, and not for `parse_table`, which calls it.
- **Characters such as Ⅶ.** All of the above holds for them too. A match may begin or end partway through such a character, but skips none of its letters in between. Letting it be typed as its letters never loses an item's match or lowers its score. If some of its letters are left off, it counts as one character unmatched, and every other character in a piece counts as matched. So where a query matches two titles of one length in the same way, except that it has all of a character's letters in one and just some in the other, the first match ranks higher. That a title matches as it would spelled out is only tested, by comparing the two.

The proofs take three things as given, which are only tested:
- How a text is split into characters, which of those count as the same, which are letters, punctuation or separators, and which stand for several letters, and for which. The tests try every capital letter, every Latin letter, the katakana from ァ to ヶ, the accents from U+0300 to U+036F, all of full-width ASCII, and every code point up to U+1FFFF, for its compatibility form and with ﾞ or ﾟ after it. But they take the plain form of a letter such as đ from the same library as the code does, so they miss those that it doesn't know. Pinyin's letters are tested from a list of their own.
- How an entry or a table's text becomes a word and its readings: syllables, tones, ü and `u:`, which marks may be left off, commonness, comments, invisible marks, and which entries are refused.
- Which spellings romaji gives: that each reading with kana gets them, the seven rules, what follows a syllable, and the syllables that a title's own kana make, which the proofs treat as table words.

tests/model.tests compares the package with a model that does list every combination, on tables, texts and queries in mixed case, width, accents and kana. The model has its own rules for romaji, on 19 kana of every kind, and for five characters such as Ⅶ. Speed is only tested too. It isn't proved that a call never panics: indexes and arithmetic are checked at run time.
