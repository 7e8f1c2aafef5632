# Hebrew Answers Into Squares
`squares` converts Hebrew crossword answers to the squares that they fill. It also rechecks the length hints and crossings of saved puzzles, and compares them with the columnist's old Python helper, legacy/letter_count.py. And it checks a puzzle's shape, and draws its grid for the paper.

## Running it
Build it with `stet build`, which needs Python 3.11 or later and a C compiler. That writes tmp/main, which needs the folder tmp/main.foreign beside it.

    $ tmp/main --house samples/house.txt convert 'שֻׁלְחָן עָרוּךְ'
    answer: שֻׁלְחָן עָרוּךְ
    squares: ש ו ל ח נ ע ר ו כ
    lengths: (5,4)
    spelling: שלחנ is filled as שולחנ

    $ tmp/main --house samples/house.txt check samples/puzzle.txt
    samples/puzzle.txt needs mending: 6 answers checked
      Wrong length hints:
        4 across has (3,4) but needs (4,3), which is the reverse, and the old helper missed it: נווה צדק
        1 down has (4) but needs (5), and the old helper missed it: שלחן
      Newly exposed clashes:
        row 3, column 1: 3 across has ח but 1 down has ל
      False clashes, which only the old helper sees:
        row 1, column 4: 1 across has ם but 2 down has מ
      Right hints that the old helper disputes:
        5 down has (3), but the old helper counts 4: צה״ל
      Spellings substituted:
        1 down: שלחנ is filled as שולחנ

    $ tmp/main grid samples/sound.txt
    samples/sound.txt is sound: 4 answers checked
      False clashes, which only the old helper sees:
        row 1, column 4: 1 across has ם but 2 down has מ
      Grid:
        ‏ש ל ו מ‏
        ‏מ # # י‏
        ‏ש מ י מ‏
      Blank grid:
        ‏1 _ _ 2‏
        ‏_ # # _‏
        ‏3 _ _ _‏

Each command takes several arguments, and never changes a file. The exit code is 0 if all is well, 1 for a wrong hint, a real clash or, under `grid`, a shape fault, 2 for input that's refused, and 3 if output was lost. A puzzle that's refused doesn't stop the others. A hint whose lengths are in reverse order is wrong, and is marked as reversed. The old helper's false alarms don't fail a puzzle. `check` doesn't look at the shape, so a puzzle that it calls sound may still have answers that touch, or one that crosses nothing.

## A brief report
With `--brief`, which goes wherever `--house` may, `check` and `grid` leave out the old helper's false alarms, which are the false clashes and the right hints that it disputes.

    $ tmp/main --house samples/house.txt --brief check samples/sound.txt samples/puzzle.txt
    samples/sound.txt is sound: 4 answers checked
    samples/puzzle.txt needs mending: 6 answers checked
      Wrong length hints:
        4 across has (3,4) but needs (4,3), which is the reverse, and the old helper missed it: נווה צדק
        1 down has (4) but needs (5), and the old helper missed it: שלחן
      Newly exposed clashes:
        row 3, column 1: 3 across has ח but 1 down has ל
      Spellings substituted:
        1 down: שלחנ is filled as שולחנ

Each puzzle still gets its first line, what needs mending and, under `grid`, its drawings. **Substituted spellings are still listed,** even for a sound puzzle, since a spelling is never substituted without being listed. The exit code doesn't change, and nor does anything that `convert` prints.

## The grid
`grid` does all that `check` does, and adds the shape faults and the drawings to each report.

The grid goes from row 1 and column 1 to the last row and column that an answer fills, after house spellings. **Black rows or columns past the last answer aren't drawn.** A puzzle that fills a square past row or column 100 is refused as too big to draw.

Squares that an answer fills are white. A *run* is an unbroken line of them, across or down, with a black square or the edge at each end. The shape faults are:
1. **Answers that fall short of their run,** in their own direction.
2. **Runs with no clue,** which have two or more squares and no answer of their direction.
3. **Answers cut off from the rest.** White squares that share a side are in one piece. The main piece has the most squares, and a tie goes to the one that starts first in reading order, which is row by row from the top, each from column 1.
4. **Answers of one letter,** which fill just one square after house spellings. They're listed even if another section has them too. `check` and `convert` accept them.
5. **Wrong clue numbers.** The squares where answers start are numbered from 1 in reading order. These are only listed once the other four are mended, since that shifts the numbers. A wrong hint or a clash doesn't hold them back.

`Grid:` shows each square's letter, `#` if it's black, or `?` if it has a real clash. Only a sound puzzle also gets `Blank grid:`, with its clue numbers, and `_` in the other white squares. Each row is between two invisible right-to-left marks, which keep column 1 on the right.

## The rules
- Each letter fills one square, and a final letter is filled as its ordinary form. A ligature fills two.
- Vowel points, cantillation and invisible characters (direction marks, joiners, soft hyphens and zero-width spaces) take no square, and don't end a word. The same goes for the geresh, gershayim, quotes and most single periods, so an abbreviation is one word.
- **A single period ends a word, as a space does, if it has exactly one letter before it and two or more after it.** Each side is counted up to the nearest period, hyphen, word break or end of the answer, before house spellings. Points, abbreviation marks and invisible marks don't count, and a ligature counts as two letters. Spellings are looked up for the words that result. So א.ב.יהושע needs `(2,5)`, while ת.ד. needs `(2)` and בי.בי.סי needs `(6)`. The rule's limit is that it only knows initials, so פרופ.כהן is still one word, unless a space is typed after the period.
- Spaces, `, ; : ! ? …`, two or more periods in a row, the paseq and the sof pasuq end a word. So does a maqaf, a hyphen or a dash. If the house joins at those, words with only hyphens between them share one length in the hint, and nothing else changes.
- Anything else, such as a digit or a Latin letter, is refused.

## The files
Both kinds are UTF-8 text, in which blank lines and lines that start with `#` are skipped.

**A house file** is optional, and samples/house.txt is one. No spelling is built in. A line is `hyphens split` (the default), `hyphens join`, or `spelling WRITTEN = USED`, which fills the second word wherever an answer has the first. In both houses it's looked up for each part between hyphens, and never matches across one.

**A puzzle** has a line for each answer, as samples/puzzle.txt does:

    CLUE DIRECTION ROW COLUMN (HINT) ANSWER

The direction is `across` or `down`, or in Hebrew `מאוזן` or `מאונך`. The row and column are those of the first letter, with 1 1 at the top right. The hint has the printed word lengths, first word first, with a comma, maqaf, hyphen or dash between each two. Only the lengths are compared, and not what's between them, and reports print every hint with commas. So `(3-3)` and `(3,3)` are the same hint, and under `hyphens join` both are wrong for בית-ספר, which needs `(6)`. To keep the house spellings off one answer, put `as-written` or `ככתוב` before its hint.

## Putting in her own helper
legacy/letter_count.py is a stand-in for her old helper. **The program runs the copy that was made when it was built,** so any change to the helper or its files needs a new build.
1. Save her helper as legacy/letter_count.py, in UTF-8, and make it do what's listed below.
2. If it imports or reads other files of hers, put them in legacy/ too, and add them to the line in requirements.txt, as in `# files: legacy/letter_count.py legacy/marks.txt`.
3. Run `stet build` in the project's top folder, and see that it ends with `build: passed.` If it fails, tmp/main goes on using the earlier helper, with no warning.
4. If the program is kept somewhere else, copy both tmp/main and tmp/main.foreign there again.
5. Try `tmp/main check` on a puzzle with a wrong hint, such as `1 across 1 1 (9) צה״ל`. The report says what the old helper counts, which is 4 for the stand-in and 3 for this one:

```python
def strip_known(answer):
    return "".join(character for character in answer if character not in " -'\".״")

def count(answer):
    return len(strip_known(answer))

if __name__ == "__main__":
    print(count(input("Answer: ")))
```

The helper has to:
- **Have `strip_known(answer)`, which returns the characters that it keeps as one string,** in order. A list won't do, so join one with `"".join(kept)`.
- **Have `count(answer)`, which returns an `int` of 0 or more,** and not a float or a string.
- **Answer for every answer, without raising an exception.** Both functions get it as a string, as it was typed, with any points and invisible marks. The program waits for as long as they take.
- **Load in Python 3.11 or later without asking for input, reading the command line or exiting.** Put any such code under `if __name__ == "__main__":`, which the program doesn't run. The two functions can't do those things either. What it prints goes to standard error, and not into a report.
- **Use only Python's standard library and the files from step 2.** It has to open such a file beside itself, as `Path(__file__).with_name("marks.txt")` does, and not in the current folder. It runs in a sandbox, so it can't write files, run other programs or use the network. To use another package, see `stet doc FOREIGN`.

A helper that asks for input or raises an exception as it loads fails the build. One that exits as it loads may build, and then every command stops with code 2. If a function is missing, raises an exception or returns anything else, the build passes, but `check` or `grid` stops with code 101, and that puzzle and the later ones go unchecked.

The project's tests expect the stand-in's counts, so `stet test` and `stet release` may fail with hers. `stet build` doesn't run them.

## What's proved
Of converting an answer:
- Adding vowel points never changes its squares or word lengths, or whether it's accepted, also where it has initials.
- A single period ends a word just when it has one letter before it and two or more after it.
- Changing a final letter to its ordinary form never changes the squares or word lengths either.
- Whether the house splits or joins at hyphens never changes the squares, or the spellings that are listed.
- In both houses, the word lengths add up to the squares filled, and both come from the same words, in reading order.
- The words that are listed as respelled are just those that a house spelling changed, in reading order, also inside a joined phrase. If there are none, the squares are the answer's letters, in order.
- It's refused just when it has no letters, or has a character that the rules don't know.

Of a puzzle that `check` accepts, whatever the old helper makes of it:
- Each line that isn't blank or a comment gives one answer, with that line's clue, place and hint. Its squares follow from its typed text and the house rules, and `as-written` turns off only the spellings.
- The real clashes are just the squares in which two answers put different letters.
- A final letter matches its ordinary form at a crossing. Unless one of the two answers is respelled, they clash just if the letters that she typed there differ in more than that.
- Adding or removing points, or swapping final and ordinary forms, changes neither the real clashes nor whether the puzzle is sound, even with house spellings.
- The puzzle is called sound just when every hint is right and there's no real clash.
- Each section of the full report has a line for everything that belongs there, and for nothing else. So every wrong hint, real clash and substitution is listed, and no real clash is among the false ones.

Of `grid`, on such a puzzle:
- It's too big to draw just when it fills a square past row or column 100. Otherwise the grid ends at the last row and column that are filled.
- The drawing has `?` just at the real clashes, each answer's own letters in the rest of its squares, and `#` in every other square. Joining those squares into lines is only tested.
- It's called sound only if `check` calls it sound, every run of two or more squares is exactly one answer, and each answer fills exactly one whole run of two or more squares.
- It finds just the answers that fall short, the runs that have no clue and the answers of one letter. If it finds no other shape fault, it finds just the wrong clue numbers, and otherwise it holds them back.
- Every shape fault that it finds is listed. That no others are listed is only tested.
- It's called sound just when `check` calls it sound and no shape fault is found. Finding the answers that are cut off is only tested.
- Its report has all of `check`'s sections, and has no blank grid if it needs mending.

Of `--brief`, on a puzzle that's accepted:
- The report's first line, which says whether the puzzle is sound, is the same as without it.
- It leaves out the two sections of false alarms, and nothing else. So every wrong hint, real clash and substitution is still listed in the same words, and so is every shape fault that's found.
- Under `check`, a sound puzzle's report is one line just when no spelling was substituted.

Of the commands, unless output is lost:
- Each argument is taken in turn, and its whole report is printed if it's accepted. That a report names the right file, or repeats the right answer, is only tested.
- Checking or drawing the puzzles gives code 2 if one is refused, or else 0 if all are sound, or else 1, with or without `--brief`.

## Where the proofs stop
- They don't say which characters are points, marks, hyphens or word breaks, or what any letter but the 27 ordinary and final ones stands for.
- The rules about points and typed letters don't cover a single character that stands for a pointed letter or for two letters.
- They say that a finding of `check` or `grid` gets its line, but not what that line or its heading says, nor in what order or how often it's listed. Nor do they say that the squares and lengths that `convert` prints are those that it worked out.
- They hold for any house, and don't say that it's the one in her house file.
- They start from a file's lines, and don't say that a well-formed puzzle is accepted.
- They don't rule out a hang or a crash, as when the old helper raises an exception.

## What's only tested
- Which characters are letters, points, marks, hyphens or word breaks. Every character in Unicode is tried, against separate lists and Unicode's own tables. The letters that a ligature or an already pointed character stands for are compared with Unicode's, where it gives them.
- That an answer has the same words after a word processor has replaced its quotes, dashes or `...`.
- Splitting a file into lines, which puzzles are refused and why, and the old helper and what it's given.
- That a hint is accepted with any mix of commas and hyphens, and which message a bad one gets.
- Reading the house file, which is compared with a model on generated files.
- Which answers are cut off from the rest, and what the blank grid shows.
- How a report shows a file's name, on generated names.
- The wording and order of the reports. The whole output of `check`, and all that `grid` adds to it, are compared with separate models' on generated puzzles, with and without `--brief`.
- The steps for putting in her own helper, with the one that's shown and with several that can't work.
- The command line, passing the house and `--brief` to a command and its code to the shell, `convert`'s exit code, and code 3.
