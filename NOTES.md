# Notes

## Open questions
- **May a query leave out characters in the middle?** The spec lists three ways to type a character, and skipping isn't one of them. So a match is one unbroken stretch of the text, apart from spaces and punctuation: `daxue` finds 北京大学, and `beida` doesn't.
- **What is "completeness"?** It's taken to be how much of the query spells characters out in full, and it comes before how common the readings are. How much of the text is covered comes after both, or a short title with an unlikely reading would beat a longer one with the right reading.

## Rules that must always hold
1. Every symbol that I type is accounted for by exactly one matched piece, in order.
2. Typing an item's own characters always finds it.
3. A full reading never scores below its initials.
4. A highlight never cuts through a character.
5. Any mixture of full readings, shortened readings and the characters themselves finds the item, and nothing else does.
6. An item is ranked by the best way to read it, and no result comes after a worse one.
7. A text with a vast number of combined readings is still quick to search.
