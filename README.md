# Hebrew Answers Into Squares
`squares` rechecks a columnist's saved Hebrew crosswords. It works out which squares each answer fills, and lists the wrong length hints and the *clashes*, where two answers put different letters in one square.

She used to count letters with a small Python script, which is called *the old helper* here. It takes vowel points for letters, and doesn't know that a final letter matches its ordinary form. So each report also says which mistakes the old helper missed, and which false alarms it raised. The program can also convert a single answer, and draw a puzzle's grid for the paper. It never changes a file.

## Rechecking a saved puzzle
Run `stet build` in the project's top folder. It needs Python 3.11 or later and a C compiler. It writes the program as tmp/main, which needs the folder tmp/main.foreign beside it.

A puzzle is a text file with a line for each answer. The line gives the clue's number and direction, the row and column of the first letter, the printed length hint and the answer.

    $ cat samples/puzzle.txt
    # clue, direction, row, column from the right, (hint), answer
    1 across 1 1 (4) שלום
    3 across 3 1 (4) חלום
    4 across 5 1 (3,4) נווה צדק
    1 down 1 1 (4) שלחן
    2 down 1 4 (3) מים
    5 down 5 5 (3) צה״ל

A *house file* holds her conventions. This one says that each part of a hyphenated phrase gets its own length in a hint, and that two words go in the grid in their full spelling.

    $ cat samples/house.txt
    # Her house conventions.
    hyphens split

    # The full spelling goes in the grid.
    spelling שלחן = שולחן
    spelling אמא = אימא

The command `check` rechecks the puzzle under those conventions.

    $ tmp/main --house samples/house.txt check samples/puzzle.txt
    samples/puzzle.txt needs mending: 6 answers checked
      Wrong length hints:
        4 across has (3,4) but needs (4,3), which is the reverse, and the old helper missed it: נווה צדק
        1 down has (4) but needs (5), and the old helper missed it: שלחן
      Newly exposed clashes:
        row 3, column 1: 3 across has ח but 1 down has ל
      False clashes, which only the old helper sees:
        row 1, column 4: 1 across has ם but 2 down has מ
      Right hints that the old helper disputes:
        5 down has (3), but the old helper counts 4: צה״ל
      Spellings substituted:
        1 down: שלחנ is filled as שולחנ

The first line says whether the puzzle *is sound* or *needs mending*. This one has two wrong hints, one of which has its lengths in reverse order, and a real clash. A real clash is listed as newly exposed if the old helper missed it, and in another section if the old helper sees it too. The false clashes and the disputed hints are the old helper's false alarms, which don't fail a puzzle. The last section lists each word that a house spelling changed.

You can name several puzzles, and one that's refused doesn't stop the others. The exit code is 0 if all is well, 1 if a puzzle needs mending, 2 if any input is refused, and 3 if output was lost.

### What to watch for
- **Without `--house`, no spelling applies, and no report says so.** A puzzle that needs mending under her spellings may then be called sound.
- **A file that has lost its last lines can be sound,** so look at the count of answers in the report's first line.
- **An editor may show the two sides of a `spelling` line, or a hint's numbers, swapped.** They're read in the order in which they were typed. To see which way a spelling runs, give the word to `convert`, as shown below.
- **`check` doesn't look at the puzzle's shape.** A puzzle that it calls sound may still have answers that touch, or one that crosses nothing. The command `grid` finds those.

### A brief report
With `--brief`, a report leaves out the old helper's false alarms and nothing else. So substituted spellings are still listed, even for a sound puzzle.

    $ tmp/main --house samples/house.txt --brief check samples/sound.txt samples/puzzle.txt
    samples/sound.txt is sound: 4 answers checked
    samples/puzzle.txt needs mending: 6 answers checked
      Wrong length hints:
        4 across has (3,4) but needs (4,3), which is the reverse, and the old helper missed it: נווה צדק
        1 down has (4) but needs (5), and the old helper missed it: שלחן
      Newly exposed clashes:
        row 3, column 1: 3 across has ח but 1 down has ל
      Spellings substituted:
        1 down: שלחנ is filled as שולחנ

Like `--house`, it may go before or after the command. It works with `grid` too, and changes neither the exit code nor anything that `convert` prints.

## Converting an answer
The command `convert` shows the squares and word lengths of each answer that it's given, and any spelling that it substituted. An answer that's refused gives exit code 2, and doesn't stop the others.

    $ tmp/main --house samples/house.txt convert 'שֻׁלְחָן עָרוּךְ'
    answer: שֻׁלְחָן עָרוּךְ
    squares: ש ו ל ח נ ע ר ו כ
    lengths: (5,4)
    spelling: שלחנ is filled as שולחנ

## Drawing the grid
The command `grid` does all that `check` does. It also checks the puzzle's shape, and draws it.

    $ tmp/main grid samples/sound.txt
    samples/sound.txt is sound: 4 answers checked
      False clashes, which only the old helper sees:
        row 1, column 4: 1 across has ם but 2 down has מ
      Grid:
        ‏ש ל ו מ‏
        ‏מ # # י‏
        ‏ש מ י מ‏
      Blank grid:
        ‏1 _ _ 2‏
        ‏_ # # _‏
        ‏3 _ _ _‏

`Grid:` shows each square's letter, `#` if it's black, or `?` if it has a real clash. Only a sound puzzle also gets `Blank grid:`, which has the clue numbers, and `_` in the other white squares. Each row is between two invisible right-to-left marks, which keep column 1 on the right.

The grid goes from row 1 and column 1 to the last row and column that an answer fills, after house spellings. **Black rows or columns past the last answer aren't drawn.** A puzzle that fills a square past row or column 100 is refused as too big to draw.

Squares that an answer fills are white. A *run* is an unbroken line of them, across or down, with a black square or the edge at each end. A puzzle needs mending if it has any of these *shape faults*:
1. **An answer falls short of its run,** in its own direction.
2. **A run has no clue.** It has two or more squares, and no answer of its direction.
3. **An answer is cut off from the main piece.** White squares that share a side are in one piece. The main piece has the most squares, and a tie goes to the one that starts first in reading order, which is row by row from the top, each from column 1.
4. **An answer has one letter,** after house spellings. It's listed even if another section has it too. `check` and `convert` accept it.
5. **A clue has the wrong number.** The squares where answers start are numbered from 1 in reading order. Wrong numbers are only listed once the other four faults are mended, since that shifts the numbers. A wrong hint or a clash doesn't hold them back.

## Writing the files
Both kinds of file are UTF-8 text, in which blank lines and lines that start with `#` are skipped.

**Each line of a puzzle** has the form `CLUE DIRECTION ROW COLUMN (HINT) ANSWER`. The direction is `across` or `down`, or in Hebrew `מאוזן` or `מאונך`. Row 1 and column 1 are at the top right. To keep the house spellings off one answer, put `as-written` or `ככתוב` before its hint.

The hint has the printed word lengths, first word first, with a comma, maqaf, hyphen or dash between each two. Only the lengths are compared, and reports print every hint with commas. So `(3-3)` and `(3,3)` are the same hint, and under `hyphens join` both are wrong for בית-ספר, which needs `(6)`.

**Each line of a house file** is `hyphens split`, which is the default, `hyphens join`, or `spelling WRITTEN = USED`, which fills the second word wherever an answer has the first. No spelling is built in. Whether the house splits or joins, a spelling is looked up for each part between hyphens, and never matches across one.

## How an answer fills squares
- Each letter fills one square, and a final letter is filled as its ordinary form. A ligature fills two.
- Vowel points, cantillation and invisible characters (direction marks, joiners, soft hyphens and zero-width spaces) take no square, and don't end a word. The same goes for the geresh, gershayim, quotes and most single periods, so an abbreviation is one word.
- Spaces, `, ; : ! ? …`, two or more periods in a row, the paseq and the sof pasuq end a word. So does a maqaf, a hyphen or a dash. Under `hyphens join`, words with only hyphens between them share one length in the hint, and nothing else changes.
- A single period ends a word, as a space does, if it has exactly one letter before it and two or more after it. So א.ב.יהושע needs `(2,5)`, while ת.ד. needs `(2)` and בי.בי.סי needs `(6)`. This rule only knows initials, so פרופ.כהן is still one word, unless a space is typed after the period.
- The letters on each side of such a period are counted up to the nearest period, hyphen, word break or end of the answer. Points, abbreviation marks and invisible marks don't count, and a ligature counts as two letters. Spellings are looked up afterward, for the words that result.
- An answer with any other character, such as a digit or a Latin letter, is refused.

## Putting in her own helper
legacy/letter_count.py is a stand-in for the columnist's old helper. **The program runs the copy that was made when it was built,** so any change to the helper or its files needs a new build.
1. Save her helper as legacy/letter_count.py, in UTF-8, and make it do what's listed below.
2. If it imports or reads other files of hers, put them in legacy/ too, and add them to the line in requirements.txt, as in `# files: legacy/letter_count.py legacy/marks.txt`.
3. Run `stet build` in the project's top folder, and see that it ends with `build: passed.` If it fails, tmp/main goes on using the earlier helper, with no warning.
4. If the program is kept somewhere else, copy both tmp/main and tmp/main.foreign there again.
5. Try `tmp/main check` on a puzzle with a wrong hint, such as `1 across 1 1 (9) צה״ל`. The report says what the old helper counts, which is 4 for the stand-in and 3 for this one:

```python
def strip_known(answer):
    return "".join(character for character in answer if character not in " -'\".״")

def count(answer):
    return len(strip_known(answer))

if __name__ == "__main__":
    print(count(input("Answer: ")))
```

The helper has to:
- **Have `strip_known(answer)`, which returns the characters that it keeps as one string,** in order. A list won't do, so join one with `"".join(kept)`.
- **Have `count(answer)`, which returns an `int` of 0 or more,** and not a float or a string.
- **Answer for every answer, without raising an exception.** Both functions get it as a string, as it was typed, with any points and invisible marks. The program waits for as long as they take.
- **Load in Python 3.11 or later without asking for input, reading the command line or exiting.** Put any such code under `if __name__ == "__main__":`, which the program doesn't run. The two functions can't do those things either. What it prints goes to standard error, and not into a report.
- **Use only Python's standard library and the files from step 2.** It has to open such a file beside itself, as `Path(__file__).with_name("marks.txt")` does, and not in the current folder. It runs in a sandbox, so it can't write files, run other programs or use the network. To use another package, see `stet doc FOREIGN`.

A helper that asks for input or raises an exception as it loads fails the build. One that exits as it loads may build, and then every command stops with code 2. If a function is missing, raises an exception or returns anything else, the build passes, but `check` or `grid` stops with code 101, and that puzzle and the later ones go unchecked.

The project's tests expect the stand-in's counts, so `stet test` and `stet release` may fail with hers. `stet build` doesn't run them.

## What's proved, and what's only tested
`stet prove --thorough` checks the proofs, which cover every input, and `stet test --thorough --scripts` runs the tests. The proofs don't rule out a hang or a crash, as when the old helper raises an exception.

**Converting.** It's proved that adding vowel points, or swapping final and ordinary forms, never changes an answer's squares or word lengths. The lengths add up to the squares, in reading order, and joining at hyphens changes only the lengths. Just the words that a spelling changed are listed, and if there are none, the squares are the answer's own letters. A single period ends a word just as the rule above says. An answer is refused just when it has no letters or has an unknown character.

Which characters are points, marks, hyphens and word breaks is only tested, on every character in Unicode. So is what any letter but the 27 ordinary and final ones stands for, such as a ligature or a single character for a pointed letter.

**Rechecking.** It's proved that each line of an accepted puzzle, other than blanks and comments, gives one answer with that line's clue, place and hint. The real clashes are just the squares where two answers put different letters, and a final letter matches its ordinary form there. A puzzle is called sound just when every hint is right and there's no real clash. Each section of the full report has a line for everything that belongs there and for nothing else, whatever the old helper says.

Splitting a file into lines, reading the house file, which puzzles are refused, and what the old helper is given are only tested.

**The grid.** It's proved that `grid` calls a puzzle sound just when `check` does and no shape fault is found. Every run of two or more squares is then exactly one answer, and each answer fills one whole such run. It finds just the shape faults described above, except that finding the answers that are cut off is only tested. Every fault that it finds is listed, after all of `check`'s sections. It refuses as too big just the puzzles that go past row or column 100. The drawing has each answer's own letters, `?` just at the real clashes and `#` everywhere else, and a puzzle that needs mending gets no blank grid.

Joining the squares into lines, what the blank grid shows, and that no other shape fault is listed are only tested.

**Reports and exit codes.** It's proved that `--brief` leaves out the two sections of false alarms and changes nothing else in a report. Unless output is lost, each argument is taken in turn, its whole report is printed if it's accepted, and `check` and `grid` choose 0, 1 or 2 as described above.

What a report's lines say, their order and how often each is listed are only tested. That includes the file's name, and the answer, squares and lengths that `convert` prints. The tests compare whole reports with those of two separate, slow models, on generated puzzles. The command line, passing its options to a command and its code to the shell, `convert`'s exit code, code 3, this page's examples and the steps for putting in her own helper are only tested too.

## Finding your way in the code
src/main.stet reads the command line and the files. An answer is read by words.stet and converted by answers.stet, and a puzzle is read by puzzles.stet and checked by recheck.stet. What `grid` adds is in src/grid/. reviews.stet gathers what either command finds, and report.stet words it.

Each module's tests are beside it. The tests that run whole commands are in src/command_tests/, with the two models, and the scripts in test/ run the built program. NOTES.md has the rules that must always hold, and the finer ones that this page leaves out.
