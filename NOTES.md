# Notes

## Open questions
- **May a query leave out characters in the middle?** The spec lists three ways to type a character, and skipping isn't one of them. So a match is one unbroken stretch of the text, apart from spaces and punctuation: `daxue` finds 北京大学, and `beida` doesn't.
- **What is "completeness"?** It's taken to be how many of the query's letters spell characters out in full, and then how much of its punctuation does. It comes before how common the readings are. How much of the text is covered comes after both, or a short title with an unlikely reading would beat a longer one with the right reading. One result is that Latin letters which match as they are beat initials: for `wj`, "ZWJ" comes before 文件.
- **Are they still "initials" if they leave nothing off?** When each reading is one letter, `ao` and `a o` are both taken to be full readings, so rule 3 doesn't order them. Usually they tie. But `a o` scores higher on "あ お", where it matches the space too, and a separator can lower a score by ruling out a better match. Likewise `n` is a full way to type `n'`, so `n-a` can beat `n'-a` on a text that also has a commoner reading `n-`. They could only always tie if separators were ignored, and then `xi'an` would find 先.
- **Should a typed tone number count toward completeness?** It does, like any digit. So with 啊 a1 and 北 bei3, `a1a1a1a1b` scores above `aaaabei` on 啊啊啊啊北, though below `a1a1a1a1bei`. If it didn't count, `bei3` would favor the title "北3" over "北".
- **Should a word's commonness count once?** It counts for each syllable that's used, since a query may use just some of them. So for `asu`, `明日 asu 30%` comes before `亜酢 a su 60%`. It could be shared out among the syllables, but then one syllable of a rare word would look common.
- **Should a query be forgiven more?** `shin osaka` doesn't find a word whose one syllable is `shin-osaka`, and `北京，大学` doesn't find 北京大学. Each could be allowed, at the cost of more matches.

## Rules that must always hold
1. Every symbol that I type is accounted for by exactly one matched piece, in order.
2. Typing an item's own characters always finds it.
3. A full reading never scores below its initials. If they leave off a letter, no separators or punctuation in either query change that. If they leave off a mark such as ー, no separators do.
4. A highlight never cuts through a character.
5. Any mixture of full readings, shortened readings and the characters themselves finds the item, and nothing else does.
6. An item is ranked by the best way to read it, and no result comes after a worse one.
7. A text with a vast number of combined readings is still quick to search.
8. The highlights show just the characters that I matched.
9. A search lists each item once, keeps ties in order, and drops only the worst to meet a limit.

## Other rules
- An empty query, or one of only spaces, apostrophes and hyphens, matches every item. The usual ranking applies, so short items come first.
- A space, apostrophe or hyphen that stands for nothing in the text is a piece of its own, with no highlight, and adds nothing to the score. If the next character's reading begins with that mark, as `-san` does, it may match that character instead.
- A word's entry adds readings and takes none away, so `yinxing` still finds 银行, with a lower score. Where two entries give the same reading, the commoner one counts.
- A word's syllables apply wherever the whole word is in the text. A query may use just some of them, or mix them with other readings.
- A reading's digits are tone numbers unless one of them comes first or two come together, as in `3d` and `akb48`. So `mp` counts as all of `mp3`. A tone number that's typed has to be the right one, after the whole syllable.
- A Latin letter with a stroke or another variant shape counts as its plain letter, so `dong` finds đông. One that stands for several, such as æ, ß or Ⅲ, needs an entry to be typed as them.
- A table's text can't give a reading to #, ＃ or |. Use `Table.add` for those.
- A bare number has at least one digit, and its decimal point may be in either width, so `.5` and `０．９` are bare numbers. `-1` and `1.2.3` are syllables.
- Only | is a bar. A full-width ｜ is a character of the word.
