# readings
This Stet package finds Chinese or Japanese titles by the sounds that someone types on a Latin keyboard. Each character may be typed in full, shortened or entered as itself, so `beijingdaxue`, `bjdx` and `北jingdx` all find 北京大学. You provide a table of readings, and get ranked results with positions to highlight.

## Start here
Add the package to your project with `stet add PATH_TO_THIS_FOLDER local/readings`. Then make a table, prepare each title as an item, and search the items.

```stet
import local/readings { Item, Table }

fn main() {
  var table = Table.new()
  table.add("行", "xíng", 80)
  table.add("行", "háng", 20)
  table.add("银行", "yín háng")
  table.add("人", "rén")

  // Make the items once, and search them on every keystroke.
  items = ["行人", "人民银行"].map(title => Item.new(table, title))

  for hit in readings.search(items, "hang", limit: 10) {
    Console.print(items[hit.index].marked(hit.found))
  }
}
```
```text
人民银[行]
[行]人
```

demo/ has a larger table, with Japanese in romaji too. To try it, run these in this folder:

    stet build demo/main.stet -o tmp/demo
    tmp/demo bj sentochihiro

## The calls
- `Table.new(romaji = false)` makes a table with no entries. [Romaji](#romaji) explains the option.
- `table.add(word, reading, commonness = 100)` adds a reading, or fails with an `EntryError`.
- `parse_table(text, romaji = false)` reads a whole table, or fails with a `LineError` that names the line.
- `Item.new(table, text)` prepares a text. The item doesn't see entries that are added later.
- `search(items, query, limit = none)` returns a `Hit { index, found }` for each item that matches, best first.
- `item.find(query)` returns one item's best `Match`, or none.
- `item.marked(found, before = "[", after = "]")` returns the item's text with the highlights of one of its matches marked. It escapes nothing, so it isn't for HTML.

A `Match` has a `score`, its `highlights`, and the `pieces` that say what each part of the query stands for. Positions are byte offsets, so a highlight is `item.text[span.start..span.end]`.

## The table
`parse_table` takes lines like these, and `add` takes the same words and readings.
```text
行       háng 20%   # How common the reading is, from 0% to 100%, which is the default.
银行     yín háng   # A syllable for each character, so "yh" and "银h" work too.
今日     kyou       # One syllable for the whole word, which is highlighted as a whole.
今日|は  kyou wa    # A syllable for each part between bars.
```
Readings can be in any script. Unless romaji is on, none is built in, so kana need entries too, though one entry serves both hiragana and katakana.

People may leave off any of a reading's tone marks (Latin or Zhuyin), tone numbers, apostrophes and hyphens, and may type ü as u or v. A reading may have `u:` for ü, as CC-CEDICT does, and can then be typed with the colon too.

A table is read as if it had no invisible marks that stand by themselves, whether it comes from `parse_table` or `add`. Those are Unicode's default ignorable code points, such as U+200B, U+200E and the byte order mark. One that's part of another character, such as the U+200D in an emoji, stays.

These rules apply only to `parse_table`:
- A field that starts with # begins a comment.
- A full-width ％ or ＃ works as % or # does, and a word's ｜ as | does. A commonness may have full-width digits.
- A line is refused as a bad commonness if its last field, before any comment, follows a syllable and is a bare number, which is digits of either width with at most one decimal point. So `今日 kyou 90` is refused. If you mean the number as a syllable, put a commonness after it, as in `第1 dai 1 100%`. `add` always takes it as a syllable.
- A line is refused if its word has a bar but its reading has only one syllable, as in `今日|は kyouwa`. `add` takes that bar as a character of the word.

## Matching
- A reading can be shortened to any beginning of it, so `z`, `zh` and `zhon` all stand for zhong.
- A match can start anywhere. It may pass over spaces, punctuation, symbols and ー, but not over letters or digits.
- A query may have *separators* between characters, which are spaces, apostrophes and hyphens. `xi'an` finds 西安, and not 先.
- A character is what a person sees as one, with its accents or variation selector.
- Case, width, accents on Latin letters, the kind of kana and the form of an apostrophe or a hyphen make no difference. The ɑ and ɡ of pinyin textbooks count as a and g, and Wade-Giles's ʻ, ʼ and ʽ are apostrophes.
- A half-width ﾞ or ﾟ is a character of its own, the same symbol as ゛ or ゜, unless Unicode has a single character for it with the one before, as for ﾊﾟ. So `東京` finds 東京ﾟ･*:.｡.

## Ranking
Results are ordered by these fields of their scores, each of which breaks the ties of the one before. Items that still tie stay in their order. One match ranks above another if:
1. More of the query's letters and digits are whole readings or the characters themselves (`complete`).
2. More of its punctuation is, apart from separators (`marks`).
3. More of its apostrophes and hyphens are part of a whole reading, as in `kin'en` (`joiners`).
4. Its readings are commoner, so that the sum of 100 minus each one's commonness is less (`rarity`). Each syllable of a word counts as a reading.
5. Fewer of the item's characters are left unmatched (`unmatched`). One with a shortened reading counts as matched.
6. It starts earlier (`leading`).

## Romaji
With `Table.new(romaji: true)` or `parse_table(text, romaji: true)`, kana can be typed in Latin letters. Then the entry `東京 とう きょう` is found by `toukyou`, `tokyo`, `東kyo` and `とうky`, and ラーメン is found by `ramen` with no entry. This covers hiragana, and katakana of either width.

In a table's readings, each kana or pair may be typed as itself or in romaji, in any mixture, and the entry's commonness applies. A reading's other characters are typed as they are without romaji.

In a title, kana need no entries, though entries for them still add their readings. Each kana, each pair, and either of those together with a following long vowel or っ, is a syllable with commonness 100. These syllables are typed in romaji only, though each character can still be entered as itself. は alone is also wa, and へ alone e, with commonness 50.

Each spelling is a reading like any other, and may be shortened. One that only leaves off long vowels is full. Completeness counts what was typed, so `toukyou` has 7 and `tokyo` 5.

These rules give the spellings:
1. A kana has its Hepburn spelling, with ぢ ji, づ zu, ゐ wi, ゑ we, を wo and ゔ vu. し, ち, つ, ふ, じ, ぢ, づ and を are also si, ti, tu, hu, zi, di, du and o.
2. A small kana, including っ, is spelled as its large one, with or without x or l in front.
3. A large kana other than ん also makes a pair with a following ゃ, ゅ, ょ or small vowel, and drops its own vowel.
   - Before ゃ, ゅ or ょ, any of its spellings serves: kya, sya, jya, dyu. After sh, ch or j, the y may go: sha.
   - Before a small vowel, only Hepburn serves: ファ fa, ティ ti, シェ she. Here う gives w, and い y. く, ぐ, て, で and に may also give kw, gw, th, dh and ny.
4. ん is n, nn or n'. It's also m if what follows can begin with b, m or p.
5. っ is also any consonant (a to z, except a, e, i, o and u) that what follows can begin with, and t if that can begin with ch.
6. "What follows" is the rest of the syllable. At a syllable's end, it's every reading that starts at the title's next character, whichever one is then typed.
7. After a kana or pair that's typed in romaji, within one syllable, a long vowel may be left off: う after o or u, お after o, or ー after any vowel. That ー may also be typed as the vowel, or as a hyphen.

## Compounds, such as Ⅶ
A title's character such as Ⅶ, ⑫, ﬃ, ㎞ or ™ is a *compound*, and can be typed as the letters and digits that it stands for, with no entry. That covers each character whose compatibility form (NFKC) is two or more of A to Z, a to z and 0 to 9, and nothing else but a variation selector or another invisible mark. So `tm` finds the emoji ™️, but æ, ½, ㌔ and Ǆ aren't compounds.
- Its letters match as a title's own do. A query that would find the title spelled out finds this one, with the same completeness and rarity, so `final`, `f` and `inal` find ﬁnal, and `fnal` doesn't.
- It's one character in the ranking, and one piece. It's highlighted as a whole, even if only some of its letters were typed. But then it counts as one character left unmatched, so `rockyvii` puts Rocky Ⅶ before Rocky Ⅷ.
- Entries for the separate letters don't apply to it, and those for the compound do. It can still be entered as itself, and a symbol such as ™ can still be passed over. The best match counts.
- A query's own characters aren't spelled out, so `Ⅶ` doesn't find VII.

## Speed
A query over 100,000 titles of ten characters takes one or two tenths of a second, in romaji too. Combinations of readings and spellings are never listed, so even a syllable of 200 kana is added, prepared and matched in a millisecond or two.

A table with romaji takes about 7 ms to make. Titles that use its readings in kana take longer to prepare and search than with romaji off.

Two kinds of input are slow. The package sets no limit on the length of a title or a query, so a server should.
- **Repetition.** At worst, the time and memory for an item grow with its length times the query's. One character repeated 1,000 times, against 2,000 keystrokes, takes about 3 seconds and 175 MB. If all 100,000 titles are お ten times, `ooo` takes about a second, and ten of that letter take nearly two.
- **Long runs of separators.** Each separator in a query can add about a microsecond for a title of ten characters, so a hundred spaces alone take about 7 seconds over 100,000 titles. A `limit` doesn't help with a run at the end of the query. It makes one at the start cheap, except on the hits that are returned, on an item with a reading that begins with two separators, such as `--`, and on an item that needs one from early in the run, as a title with a space does if one space is followed by 99 hyphens.

## Limits
- Some rare Latin letters, such as ɦ, ɫ and ꝁ, don't count as their plain letters, though đ, ł and ɠ do.
- A decorative ﾟ or ﾞ still voices a kana that can take it, so はﾟ is ぱ.
- The emoji flags of England, Scotland and Wales count as one character, so each finds the others.
- An entry for Ⅹ or ① also applies to x or 1.
- A CR alone doesn't end a table's line, and a comma or a slash doesn't separate readings.
- ～ isn't 〜, a spacing ゛ doesn't voice a kana, and ❶ isn't 1.
- An invisible mark in a title hides the reading of a word around it, and one in a query has to match.

## What's proved
These are proved for every call that returns, with romaji on or off, and for titles with compounds or without. They take as given how a text becomes characters and how an entry becomes readings, which are [only tested](#whats-only-tested).
- **Matches.** No match is missed or made up, and an item gets the best one's score and pieces. Typing an item's own text finds it.
- **Search.** Each hit is its item's best match for the whole query, and no item is listed twice. No hit comes after a worse one, and ties stay in order. There are at most `limit` hits, and an item that matches is only left out if that many rank above it.
- **Pieces.** They cover the query in order, with no gap or overlap. Each is an allowed way to type the characters that it points at, and no letter or digit of the text lies between two of them. A match may begin or end partway through a compound, but skips none of its letters in between.
- **Highlights.** They cover just the pieces' text, in order and with neighbors joined, and begin and end between characters. There's at least one, unless the query is only separators. `marked` returns the text with `before` and `after` around each.
- **The table.** `add` gives an entry's readings to its own word, takes none away, and changes no other word. Any reading in romaji that the entry gets has the entry's commonness. An entry that's refused leaves the table as it was. An item gets the readings of every table word that's in it, and no others.
- **Full readings win.** On any one item, a query that can match with nothing shortened scores above every query with fewer letters and digits, or with as many and less punctuation, whatever separators are in either. So `aoino` beats `a o i n`, and `きー` beats `き`. Initials that leave off only an apostrophe or a hyphen, as `n` does for `n'`, don't score higher if the rest of the query is the same. The exception is a query with another separator that could also be part of one of the item's readings, such as romaji's n' for ん or its hyphen for ー.
- **Separators add nothing.** If none of a match's separators stands for anything in the text, the query without them scores at least as well as that match.
- **No match is taken away.** Neither turning romaji on nor letting a compound be typed as its letters loses an item's match or lowers its score. A query with no Latin letter matches the same items with the same scores, with romaji on as off. For romaji, this is proved of a table that's made with `add`, and not of `parse_table`, which calls it.
- **All of a compound's letters beat some.** A compound with letters left off counts as one character unmatched, and every other character in a piece counts as matched. So where a query matches two titles of one length in the same way, except that it has all of a compound's letters in one and just some in the other, the first match ranks higher.

It isn't proved that a call never panics, since indexes and arithmetic are checked at run time.

## What's only tested
- **Characters.** Tests check how a text is split into characters, which of those count as the same, which are letters, punctuation or separators, and which are compounds, and of what. They try every capital letter, every Latin letter, the katakana from ァ to ヶ, the accents from U+0300 to U+036F, all of full-width ASCII, and every code point up to U+1FFFF, for its compatibility form and with ﾞ or ﾟ after it. But they take the plain form of a letter such as đ from the same library as the code does, so they miss those that it doesn't know. Pinyin's letters are tested from a list of their own.
- **Entries.** Tests check how an entry or a table's text becomes a word and its readings. That covers syllables, tones, ü and `u:`, what may be left off, commonness, comments, invisible marks, and which entries are refused.
- **Romaji's spellings.** Tests check that each reading with kana gets them, the seven rules, what follows a syllable, and the syllables that a title's own kana make, which the proofs treat as table words.
- **Compounds spelled out.** A test checks that a title matches as it would with its compounds spelled out, by comparing the two.
- **Speed.** The scripts in test/ time large and repetitive inputs.

tests/model.tests also compares the whole package with a model that does list every combination, on tables, texts and queries in mixed case, width, accents and kana. The model has its own rules for romaji, on 19 kana of every kind, and for five compounds.

## Changing the package
readings.stet is what callers import, and core/ has the rest of the code, with each function's claims. Nothing in core/proofs/ runs, and each file there is named for the promise that it proves. tests/model/rules.tests is the model, which can be read beside this page. NOTES.md has the rules that must always hold, and some finer ones that aren't here.

To check a change, run `stet prove --thorough` and then `stet test --thorough --scripts`.
