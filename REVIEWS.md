# Reviews

## 2027-01-09, of 5cadbd9
**No bug found.**

### What was tried, on the built program
- 3,341 generated puzzles, against a separately written model of README.md's rules, under `check` and `grid`, with and without `--brief`, in both houses. They mixed points, final forms, abbreviations, hyphens, spellings, `as-written`, kinds of line end and every kind of fault. Every line and exit code agreed.
- Odd answers: ligatures, initials, ellipses, invisible characters, spellings that undo each other, and characters that only look Hebrew. The edges of the numbers, and a spelling that grows past column 100.
- Options in each place and twice. Links, pipes, a folder, odd file names, a byte order mark, UTF-16 and Windows-1255. A puzzle cut at every byte, one pasted twice, and a report or a house file given as a puzzle.
- A full or closed output, twelve runs at once, and an old helper that raises an exception.
- An answer of a million letters (1 s), 500 answers in one place (1.4 s), and 20,000 answers with 200,000 spellings (6 s).

### For the owner to decide
Each of these was seen, and looks deliberate.
1. **A replaced old helper isn't used until the next `stet build`.** NOTES.md says that hers can take the stand-in's place, but not that it needs a build. After legacy/letter_count.py was changed, tmp/main went on using the earlier one, with no warning. The verdict is still right, but the comparison is with the wrong helper.
2. **`check` passes an answer that a mistyped row has stranded,** and `--brief` then prints just `is sound`. `1 across 1 1 (4) שלום` with `2 down 11 4 (3) דוד` is sound under `check`, though in row 1 they would clash. Only `grid` lists it. README.md warns of this, but a year of puzzles is safer rechecked with `--brief grid`.
3. **A file that has lost its last lines can be sound.** samples/sound.txt, cut after any whole answer, passes `check`, and cut after the first it passes `grid` too. The only sign is the number of answers checked.
4. **A soft hyphen (U+00AD) or a zero-width space (U+200B) doesn't end a word.** With either between בית and ספר, the hint `(6)` is called right. That suits an editor that hides them, but some terminals show a soft hyphen as a hyphen, and she'd then expect `(3,3)`.
5. **A sound puzzle's brief report can be more than one line,** although the ticket asks for one. With samples/house.txt, `1 across 1 1 (5) שלחן` also gets `Spellings substituted:`. This is the open question in NOTES.md.
6. **A direction mark in a file's name is printed as an escape.** A puzzle named with U+200F before תשבץ is reported as `\xe2\x80\x8fתשבץ…`. It's checked correctly.

## 2027-01-09, a second review, of 067730c
**No bug found.** It looked where the first one didn't.

### What was tried, on the built program
- 3,650 dense puzzles in one run (3 s), each built from a known grid of 9 to 21 squares a side, with shuffled lines, points, Hebrew directions and an editor's invisible marks. Also one of 100 by 100, with 2,617 answers (0.2 s). Under `--brief grid`, every verdict and both drawings were right.
- 3,000 of those with one slip each, such as a wrong row, direction, number or letter, or a missing answer. The ones called sound were just those that a separately written model accepts. `stet release`'s build printed the same as `stet build`'s on all of these.
- How the output looks on a screen, as laid out by FriBidi. All 9,383 rows of drawings kept column 1 on the right, whether the line runs left to right, right to left or by its first letter. Reports and messages stay readable with Hebrew file names.
- The Python side: an empty environment, other Python settings, another letter_count.py in the current folder, and the program moved, linked or without main.foreign. Eight replacement helpers, built in a scratch copy.
- In the middle of a long run: the helper killed (it's restarted, and the output is the same), a pause, a reader that stalls for 70 s, and Ctrl-C.
- House files with odd text or cut at every byte, text that resembles a comment or a marker, README.md's examples, and the owner's 23 cases.

### For the owner to decide
Each of these was seen, and none gives an answer that the rules forbid. The six above still stand.

7. **A spelling is easy to enter backward.** A left-to-right editor that lays out Hebrew shows the two sides of `spelling WRITTEN = USED` swapped, with USED next to `spelling`. If she types it so that it looks like README.md's form, the rule runs from שולחן to שלחן. It's accepted, and `1 across 1 1 (4) שלחן` is then sound, with no spelling listed, though she meant it to need `(5)`.
8. **A hint's numbers can appear in either order after a Hebrew direction or `ככתוב`.** There `(4,3)` and `(4-3)` show the 4 on the left, but with a space, a maqaf or an en dash the 4 is on the right. All are read with the 4 first, and reports show it on the left. So a hint that's called right may look reversed, and a reversed one may look right.
9. **Nothing says which house rules were used.** With `--house` forgotten, or a house file that's empty or has lost its last lines, `1 across 1 1 (4) שלחן` is sound and gets a blank grid. With samples/house.txt it needs `(5)`.
10. **Initials with no space run into the name.** For א.ב.יהושע, `(7)` is called right and `(1,1,5)` wrong. With a space after each period it needs `(1,1,5)`. That follows README.md's rule for single periods.
11. **An answer of one letter can go to print.** `1 across 1 1 (3) בית` with `2 down 1 2 (1) י` is sound under `grid`, and the blank grid has a 2 in a square with no white square above or below it.
12. **Having `strip_known` and `count` isn't quite enough for her own helper,** though NOTES.md says so. One that asks for input as it loads, or reads a file beside it that requirements.txt doesn't list, fails the build. One whose `strip_known` returns a list builds, and stops `check` with code 101. Each fails with a message, and none gives a wrong verdict.
