# Reviews

## 2027-01-08
Read the spec, the code, the claims and the guards. Tried readings as dictionaries write them (numbered pinyin, Wade-Giles, Zhuyin, Hepburn and Vietnamese), each gap that README.md and NOTES.md named, every code point as a title and as a reading, five minutes of generated tests, and large or repetitive tables, texts and queries. Nothing panicked.

Bugs, worst first. Each is fixed.

| Table, and text if it's another | Query | Right answer | What it did |
|-|-|-|-|
| `北京 bei3jing1`, `純一君 jun'ichi-kun`, `的 ˙ㄉㄜ` | `beijing`, `junichi-kun`, `ㄉㄜ` | A match, since tones, apostrophes and hyphens may be left off | No match |
| `禁煙 kin’en`, `恋愛 ren'ai`, `太 tʻai` | `kin'en`, `ren’ai`, `tai` | A match, since these are all apostrophes | No match |
| `鍵 きー 10%`, `木 き-` and `絵 え`, on 鍵絵と木絵 | `きー-え` and `き-え` | The full reading doesn't score below its initials | The initials won |
| `東 đông` | `dong` | A match, since accents make no difference | No match |
| Two files joined, the second with a byte order mark | Its first entry | A match, as when that file is read alone | The entry was lost, with no error |

Left for the owner, and since settled or mended:
- The open questions in NOTES.md. The cases that they give were tried, and left as they are.
- Separators at the start of a query are slow, since each is tried at every character of every item. A hundred spaces over 100,000 titles take 12 seconds, even with a `limit`. That's within README.md's bound, and a caller can trim the query. Doing it in the package would take a special case in the search, since each space needs a piece.

## 2027-01-08, after romaji and characters such as Ⅶ
Read the spec, the code and the claims, and called the package from another project. Compared 180,000 scores with a separate model of README.md's rules, on random tables, titles and queries that mix all of the common kana, separators and six characters such as Ⅶ. They all agreed. Also tried the case and compatibility forms of every code point to U+2FFFF, Latin letters of other shapes, each gap that README.md and NOTES.md name, a table given twice, 300,000 ties, syllables of 200 or more repeated kana, and 100,000 titles against 315,000 entries. Nothing panicked.

Bugs, worst first. Both have since been fixed, apart from the rarer letters, which README.md gives as a limit.

| Table, and text if it's another | Query | Right answer | What it did |
|-|-|-|-|
| `中 zhōnɡ`, `国 ɡuó` and `爸爸 bà bɑ`, with the ɡ (U+0261) and ɑ (U+0251) that textbooks print pinyin with | `zhong`, `guo` or `g`, `baba` | A match, since NOTES.md says that a Latin letter with a stroke or another variant shape counts as its plain letter | No match, and no error for the table. Rarer letters such as ɦ, ɫ and ꝁ aren't found by h, l and k either, though ɠ, ɛ and ł are found by g, e and l |
| `太 tʽai`, with ʽ (U+02BD), one of the ways that Wade-Giles prints its apostrophe | `tai`, `t'ai` | A match, as with `tʻai`, since README.md says that an apostrophe may be left off, and that its form makes no difference | No match |

Left for the owner, who has since had the first mended, and kept the rest as they are:
- **A numeral that's partly typed ties with the one that was meant.** This follows from the first open question in NOTES.md. Among `Rocky Ⅷ` and `Rocky Ⅶ`, in that order, `rockyvii` puts Ⅷ first, and with a limit of 1 it drops Ⅶ. With the titles spelled out, VII comes first. Likewise `di1` ties 第⑪卷 with 第①卷. Should a character that's typed in full rank higher?
- **A table whose lines end in CR alone can lose entries with no error.** It's read as one line, so a comment hides all that follows it: `北 bei # x`, CR, `京 jing` loads, and `jing` finds nothing. Should such a table be read, or refused?
- **Marks that look alike don't match.** `ハ～イ` (U+FF5E) doesn't find ハ〜イ (U+301C), though keyboards differ in which they type, and a query's punctuation can't be passed over. `it´s` doesn't find It's, `A−B` (U+2212) doesn't find A-B, and `tai` doesn't find the reading ``t`ai``.
- **A spacing ゛ doesn't voice its kana.** Neither `ヴァ` nor `vaiorin` finds ウ゛ァイオリン, and `haka` finds は゛か where `baka` doesn't. The half-width ﾞ works.
- **Some characters stop a match.** `top10` doesn't find Top 1️⃣0️⃣. As NOTES.md says, `bijna` doesn't find bĳ́na, with its accent on the ĳ, and `kokoro` doesn't find こゝろ without an entry.
- **Separators at the end of a query are slow, even with a limit.** `k` and a hundred spaces took 5.5 seconds over those 100,000 titles, against 0.6 for `k` alone and 0.9 with the spaces first. That's within README.md's bound, and a caller can trim the query.

## 2027-01-08, a second look at the same code
The last review compared scores, so this one checked the rest of an answer, through a caller in another project. It built 12,000 queries from known answers, with words, bars, romaji, emoji and characters such as Ⅶ. Each found its title, and its pieces, highlights, `unmatched` and `leading` agreed with each other and cut no character. A limit kept just the first hits, and stopping a query early lost none. No score changed with the query's case, width or kana, or with the table shuffled, doubled and in NFD. Also tried README.md's example, the demo, 32 tasks searching the same items, a text of a million characters, runs of 80,000 accents, flags or joiners, a word and a reading of that length, and text as it's pasted from the web or a PDF. Nothing panicked. README.md's times held for 100,000 titles of kana, and for 1,000 repeated characters. Only contrived tables were slow: ten characters that each read as お 200 times took 3 seconds against 2,000 keystrokes, and an entry given 80,000 times took 4 over 100 titles.

Bugs, worst first. The first two have since been fixed, and README.md gives the third as a limit.

| Table, and text if it's another | Query | Right answer | What it did |
|-|-|-|-|
| `東京 とう きょう` with romaji on, on `東京ﾟ･*:.｡`, `ありがとうﾟ+.` and `Loveﾟ+.`, where the half-width ﾟ (U+FF9F) is a decoration | `東京` or `tokyo`, `ありがとう` or `arigatou`, `love` | A match, since these are the title's own characters and readings, and README.md says that width makes no difference. Each query finds its title in full width, as in `東京゜・＊：．。` | No match. Likewise `д` finds (゜Д゜) but not (ﾟДﾟ) |
| Three files joined, each with a byte order mark, and the middle one otherwise empty: U+FEFF, `北 bei`, LF, U+FEFF twice, `京 jing`. The text is 北京 | `jing` | A match, as when the empty file is left out | The entry was lost, with no error |
| No entries, on three titles: the emoji flags of Scotland, Wales and England, in that order, each followed by ` Cup` | England's flag (U+1F3F4, the tags for `gbeng`, U+E007F) | Only the third, since a person sees three different characters, as with 🇯🇵 and 🇯🇲, and NOTES.md's rule 5 says that nothing else finds an item | All three tied, and a limit of 1 returned only Scotland. It finds a plain 🏴 too |

Left for the owner, who has since had a table's invisible marks ignored, and kept the rest as they are:
- **An entry for Ⅰ, Ⅴ or Ⅹ applies to every i, v or x.** With `Ⅰ one` and `Ⅹ ten`, `ten` puts `[X]box` above `[Ten]nis Club`, and `one` puts `L[i]ve` above `St[one] Age`. An entry for Ⅶ stays with Ⅶ, so someone who gives all the numerals their readings wouldn't expect it. Likewise `① まる` applies to each 1, and `² jijou` to each 2. README.md's list of what makes no difference doesn't have these forms. Should their entries be kept apart?
- **An invisible mark in a table spoils its entry, with no error.** Text that's pasted from the web often has one. With U+200E after the word of `北 bei`, or U+200B before the reading of `京 jing`, neither reading finds anything. After the reading of `大 da`, it makes `da` score as shortened. In a title, U+200B inside 今日 hides the word's reading, and a query that ends in U+200E finds no title that lacks it. Should such marks be ignored everywhere?
- **Some slips in a table load with no error.** `行 xing,hang` and `长 chang/zhang` are each one reading, so `hang` and `zhang` find nothing, and `xing` scores as shortened. A comment with no space before it joins the reading, as README.md implies: with `今日 kyou 90%#x`, `kyou` gives `[今]日`. Should these be refused, as a bare number is?
- **A radical that stands for a character can be passed over.** Text from a PDF often has ⽂ (U+2F42) for 文. It's found as 文 is, but it's also a symbol, so `zhongxue` finds 中⽂学 and not 中文学, and `ac` finds AⒷC. Other radicals aren't found as their characters: neither `xian` nor `西安` finds ⻄安 (U+2EC4).
- **Only some numbers in circles or brackets can be typed.** `di1juan` finds neither 第❶卷 nor 第⑴卷, and `di12juan` doesn't find 第⓬卷. They can't be passed over either. The ticket's rule leaves them out.
