# Notes

## Open questions
None.

## Rules that must always hold
1. Every symbol that I type is accounted for by exactly one matched piece, in order.
2. Typing an item's own characters always finds it.
3. A full reading never scores below its initials. If they leave off a letter, no separators or punctuation in either query change that. If they leave off a mark such as ー, no separators do.
4. A highlight never cuts through a character.
5. Any mixture of full readings, shortened readings, the characters themselves and the letters that they stand for finds the item, and nothing else does.
6. An item is ranked by the best way to read it, and no result comes after a worse one.
7. A text with a vast number of combined readings is still quick to search.
8. The highlights show just the characters that I matched.
9. A search lists each item once, keeps ties in order, and drops only the worst to meet a limit.
10. A reading with `u:` is found by all that would find it with ü.
11. A table's line that's refused is named by its number.
12. Separators at the start of a query give the same hits, scores, pieces and highlights as matching each item against the whole query, whatever the limit.
13. With romaji on, every spelling that README.md's rules allow finds its title, and rules 1, 3, 4 and 8 hold for it. A match's initials are those of its own pieces.
14. Turning romaji on never loses a match, or lowers an item's score.
15. A query with no Latin letter gets the same hits and scores with romaji on as off.
16. A syllable of 200 kana is added, prepared and matched within a second, however many spellings it has. A query over 100,000 ordinary titles of ten kana takes under half a second. Titles of one kana repeated may take longer.
17. A query that would find a title with its Ⅶ, ⑫ or ﬁ spelled out finds the title, with the same completeness and rarity, unless it has a better match. Entries for the separate letters are the exception.
18. Typing a character as its letters only adds matches, so it never loses one or lowers an item's score. Titles with no such character get the same answers as without that rule, as fast.
19. Where two matches differ only in that one types all of a character's letters and the other just some, the first ranks higher.
20. Invisible marks that stand by themselves never change whether a table loads, or what it finds.

## Other rules
- Where each reading is one letter, or only an apostrophe or a hyphen is left off, both queries are full readings, and needn't tie. So `a o` beats `ao` on "あ お", and `n-a` can beat `n'-a` on a text that also has a commoner reading `n-`.
- A tone number that's typed counts toward completeness, like any digit.
- A space doesn't stand for a reading's hyphen, so `shin osaka` doesn't find the one syllable `shin-osaka`. A query's other punctuation has to match something, so `北京，大学` doesn't find 北京大学.
- A reading's `u:` may be in either case and width. If its colon is typed, that scores as punctuation. Typing `u:` doesn't find a reading that's written with ü.
- An empty query, or one of only spaces, apostrophes and hyphens, matches every item. The usual ranking applies, so short items come first.
- A space, apostrophe or hyphen that stands for nothing in the text is a piece of its own, with no highlight, and adds nothing to the score. If the next character's reading begins with that mark, as `-san` does, it may match that character instead.
- A character that's typed as its letters is one piece, of kind `itself`. A separator that falls inside the character is part of that piece, as on Ⅶ in `v i i`, `-ii` and `vi-`, and still adds nothing to the score.
- A variation selector doesn't stop a character from being typed as its letters, so `tm` finds the emoji ™️. An accent does, as on Ǆ.
- A word's entry adds readings and takes none away, so `yinxing` still finds 银行, with a lower score. Where two entries give the same reading, the commoner one counts.
- A word's syllables apply wherever the whole word is in the text. A query may use just some of them, or mix them with other readings.
- A reading's digits are tone numbers unless one of them comes first or two come together, as in `3d` and `akb48`. So `mp` counts as all of `mp3`. A tone number that's typed has to be the right one, after the whole syllable.
- Whether a half-width ﾞ or ﾟ voices a kana goes by the kana as it's written, apart from its width or a variation selector. So ﾜﾞ is ヷ, but わﾞ and ㇷﾟ are two characters each, since Unicode has no single one for them.
- A Latin letter with a stroke or another variant shape counts as its plain letter, so `dong` finds đông, apart from the rare ones in README.md's limits. One that Unicode doesn't take apart, such as æ or ß, needs an entry to be typed as several.
- To give #, ＃, | or ｜ itself a reading, use `Table.add`. Only a table's text takes a word's ｜ as a bar.
- In a table, a joiner or a variation selector stands by itself if it comes after a space, a word's bar or a mark such as U+200B, even inside an emoji. After any other character it's part of that one, so `20%` with a selector isn't a commonness.
- A bare number has at least one digit, and its decimal point may be in either width, so `.5` and `０．９` are bare numbers. `-1` and `1.2.3` are syllables.
- In romaji, ヷ, ヸ, ヹ and ヺ are va, vi, ve and vo, and rare small kana such as ゎ, ヶ and ㇰ are spelled as their large ones. Repeat marks such as ゝ, and ligatures such as ゟ, need entries.
- Only the first of several long vowels in a row may be left off. `ra` is all of the reading らー, but only the start of らーー.
- ん and っ don't look past punctuation, or at a title's own letters, including those that a character such as ㎆ stands for. So `shimbun` doesn't find シン・ブン, and `samba` doesn't find サンba, though `shinbun` and `sanba` do.
- A pair's two kana are next to each other, and so are a kana and its long vowel. So the う of the reading と-う has to be typed.
- If the rest of a syllable may all be left off, as in しん-, what follows its ん or っ is the title's next character.
- A reading with ü is two readings, one with u and one with v. So っü in one syllable is `vv`, and not `vu`.
- A query's Latin letters include whatever counts as the same as one, such as ō, ｏ and ⓞ.
