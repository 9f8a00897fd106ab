# Reviews

## 2027-01-08
Read the spec, the code, the claims and the guards. Tried readings as dictionaries write them (numbered pinyin, Wade-Giles, Zhuyin, Hepburn and Vietnamese), each gap that README.md and NOTES.md named, every code point as a title and as a reading, five minutes of generated tests, and large or repetitive tables, texts and queries. Nothing panicked.

Bugs, worst first. Each is fixed.

| Table, and text if it's another | Query | Right answer | What it did |
|-|-|-|-|
| `北京 bei3jing1`, `純一君 jun'ichi-kun`, `的 ˙ㄉㄜ` | `beijing`, `junichi-kun`, `ㄉㄜ` | A match, since tones, apostrophes and hyphens may be left off | No match |
| `禁煙 kin’en`, `恋愛 ren'ai`, `太 tʻai` | `kin'en`, `ren’ai`, `tai` | A match, since these are all apostrophes | No match |
| `鍵 きー 10%`, `木 き-` and `絵 え`, on 鍵絵と木絵 | `きー-え` and `き-え` | The full reading doesn't score below its initials | The initials won |
| `東 đông` | `dong` | A match, since accents make no difference | No match |
| Two files joined, the second with a byte order mark | Its first entry | A match, as when that file is read alone | The entry was lost, with no error |

Left for the owner, and since settled or mended:
- The open questions in NOTES.md. The cases that they give were tried, and left as they are.
- Separators at the start of a query are slow, since each is tried at every character of every item. A hundred spaces over 100,000 titles take 12 seconds, even with a `limit`. That's within README.md's bound, and a caller can trim the query. Doing it in the package would take a special case in the search, since each space needs a piece.
