# Notes

## Open questions
None.

## Rules that must always hold
These hold with romaji on or off.

1. Every symbol that I type is accounted for by exactly one matched piece, in order.
2. Typing an item's own characters always finds it.
3. A full reading never scores below its initials, which are those of the match's own pieces. If they leave off a letter, no separators or punctuation in either query change that. If they leave off punctuation such as ー, no separators do.
4. The highlights show just the characters that I matched, and never cut through one.
5. Any mixture of full readings, shortened readings, the characters themselves and the letters that they stand for finds the item, and nothing else does. That takes in every spelling that README.md allows in romaji, and for a reading with `u:`, all that would find it with ü. A title with Ⅶ, ⑫ or ﬁ is found as it would be spelled out, with the same completeness and rarity, unless it has a better match or the query needs entries for the separate letters.
6. A search gives the hits, scores, pieces and highlights of each item's best match for the whole query, whatever the limit and whatever separators the query starts with. It lists each item once, puts none after a worse one, keeps ties in order, and drops only the worst to meet a limit.
7. Romaji and typing a character as its letters only add matches, so neither loses one or lowers an item's score. A query with no Latin letter gets the same hits and scores with romaji on as off.
8. Where two matches differ only in that one types all of a character's letters and the other just some, the first ranks higher.
9. A text with a vast number of combined readings is still quick to search. A syllable of 200 kana is added, prepared and matched within a second, however many spellings it has. A query over 100,000 ordinary titles of ten kana takes under half a second, though titles of one kana repeated may take longer.
10. A table's line that's refused is named by its number.
11. Invisible marks that stand by themselves never change whether a table loads, or what it finds.

## Other rules
**Tables**
- A word's syllables apply wherever the whole word is in the text. A query may use just some of them, or mix them with other readings, so `yinxing` still finds 银行, with a lower score.
- Where two entries give the same reading, the commoner one counts.
- A reading's digits are tone numbers unless one of them comes first or two come together, as in `3d` and `akb48`. So `mp` counts as all of `mp3`. A tone number that's typed has to be the right one, after the whole syllable, and counts toward completeness like any digit.
- A reading's `u:` may be in either case and width. If its colon is typed, that scores as punctuation. Typing `u:` doesn't find a reading that's written with ü.
- To give #, ＃, | or ｜ itself a reading, use `Table.add`.
- A bare number has at least one digit, and its decimal point may be in either width, so `.5` and `０．９` are bare numbers. `-1` and `1.2.3` are syllables.
- In a table, U+200D or a variation selector stands by itself if it comes after a space, a word's bar or an invisible mark such as U+200B, even inside an emoji. After any other character it's part of that one, so `20%` with a selector isn't a commonness.

**Characters**
- A Latin letter with a stroke or another variant shape counts as its plain letter, so `dong` finds đông, apart from the rare ones in README.md's limits. One that Unicode doesn't take apart, such as æ or ß, needs an entry to be typed as several.
- Whether a half-width ﾞ or ﾟ voices a kana goes by the kana as it's written, apart from its width or a variation selector. So ﾜﾞ is ヷ, but わﾞ and ㇷﾟ are two characters each, since Unicode has no single one for them.

**Queries**
- An empty query, or one of only spaces, apostrophes and hyphens, matches every item. The usual ranking applies, so short items come first.
- A space doesn't stand for a reading's hyphen, so `shin osaka` doesn't find the one syllable `shin-osaka`. A query's other punctuation has to match something, so `北京，大学` doesn't find 北京大学.
- A space, apostrophe or hyphen that stands for nothing in the text is a piece of its own, with no highlight, and adds nothing to the score. If the next character's reading begins with it, as `-san` does, it may match that character instead.
- The piece for a character that's typed as its letters is of kind `itself`. A separator that falls inside the character is part of that piece, as on Ⅶ in `v i i`, `-ii` and `vi-`, and still adds nothing to the score.
- Where each reading is one letter, or only an apostrophe or a hyphen is left off, a query and its initials are both full readings, and needn't tie. So `a o` beats `ao` on "あ お", and `n-a` can beat `n'-a` on a text that also has a commoner reading `n-`.

**Romaji**
- ヷ, ヸ, ヹ and ヺ are va, vi, ve and vo, and rare small kana such as ゎ, ヶ and ㇰ are spelled as their large ones. Repeat marks such as ゝ, and ligatures such as ゟ, need entries.
- A pair's two kana are next to each other, and so are a kana and its long vowel. So the う of the reading と-う has to be typed, and only the first of several long vowels in a row may be left off: `ra` is all of the reading らー, but only the start of らーー.
- ん and っ don't look past punctuation, or at a title's own letters, including those that a character such as ㎆ stands for. So `shimbun` doesn't find シン・ブン, and `samba` doesn't find サンba, though `shinbun` and `sanba` do.
- If the rest of a syllable may all be left off, as in しん-, what follows its ん or っ is the title's next character.
- A reading with ü is two readings, one with u and one with v. So っü in one syllable is `vv`, and not `vu`.
- A query's Latin letters include whatever counts as the same as one, such as ō, ｏ and ⓞ.
