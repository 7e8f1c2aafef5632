# Reviews

## 2027-01-09, of 5cadbd9
**No bug found.**

### What was tried, on the built program
- 3,341 generated puzzles, against a separately written model of README.md's rules, under `check` and `grid`, with and without `--brief`, in both houses. They mixed points, final forms, abbreviations, hyphens, spellings, `as-written`, kinds of line end and every kind of fault. Every line and exit code agreed.
- Odd answers: ligatures, initials, ellipses, invisible characters, spellings that undo each other, and characters that only look Hebrew. The edges of the numbers, and a spelling that grows past column 100.
- Options in each place and twice. Links, pipes, a folder, odd file names, a byte order mark, UTF-16 and Windows-1255. A puzzle cut at every byte, one pasted twice, and a report or a house file given as a puzzle.
- A full or closed output, twelve runs at once, and an old helper that raises an exception.
- An answer of a million letters (1 s), 500 answers in one place (1.4 s), and 20,000 answers with 200,000 spellings (6 s).

### For the owner to decide
Each of these was seen, and looks deliberate.
1. **A replaced old helper isn't used until the next `stet build`.** NOTES.md says that hers can take the stand-in's place, but not that it needs a build. After legacy/letter_count.py was changed, tmp/main went on using the earlier one, with no warning. The verdict is still right, but the comparison is with the wrong helper.
2. **`check` passes an answer that a mistyped row has stranded,** and `--brief` then prints just `is sound`. `1 across 1 1 (4) שלום` with `2 down 11 4 (3) דוד` is sound under `check`, though in row 1 they would clash. Only `grid` lists it. README.md warns of this, but a year of puzzles is safer rechecked with `--brief grid`.
3. **A file that has lost its last lines can be sound.** samples/sound.txt, cut after any whole answer, passes `check`, and cut after the first it passes `grid` too. The only sign is the number of answers checked.
4. **A soft hyphen (U+00AD) or a zero-width space (U+200B) doesn't end a word.** With either between בית and ספר, the hint `(6)` is called right. That suits an editor that hides them, but some terminals show a soft hyphen as a hyphen, and she'd then expect `(3,3)`.
5. **A sound puzzle's brief report can be more than one line,** although the ticket asks for one. With samples/house.txt, `1 across 1 1 (5) שלחן` also gets `Spellings substituted:`. This is the open question in NOTES.md.
6. **A direction mark in a file's name is printed as an escape.** A puzzle named with U+200F before תשבץ is reported as `\xe2\x80\x8fתשבץ…`. It's checked correctly.
