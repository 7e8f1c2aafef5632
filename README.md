# Hebrew Answers Into Squares
`squares` converts Hebrew crossword answers to the squares that they fill. It also rechecks the length hints and crossings of saved puzzles, and compares them with the columnist's old Python helper, legacy/letter_count.py.

## Running it
Build it with `stet build`, which needs Python 3.11 or later and a C compiler. That writes tmp/main, which needs the folder tmp/main.foreign beside it.

    $ tmp/main --house samples/house.txt convert 'שֻׁלְחָן עָרוּךְ'
    answer: שֻׁלְחָן עָרוּךְ
    squares: ש ו ל ח נ ע ר ו כ
    lengths: (5,4)
    spelling: שלחנ is filled as שולחנ

    $ tmp/main --house samples/house.txt check samples/puzzle.txt
    samples/puzzle.txt needs mending: 6 answers checked
      Wrong length hints:
        4 across has (3,4) but needs (4,3), which is the reverse, and the old helper missed it: נווה צדק
        1 down has (4) but needs (5), and the old helper missed it: שלחן
      Newly exposed clashes:
        row 3, column 1: 3 across has ח but 1 down has ל
      False clashes, which only the old helper sees:
        row 1, column 4: 1 across has ם but 2 down has מ
      Right hints that the old helper disputes:
        5 down has (3), but the old helper counts 4: צה״ל
      Spellings substituted:
        1 down: שלחנ is filled as שולחנ

Both commands take several arguments, and never change a file. The exit code is 0 if all is well, 1 for a wrong hint or a real clash, 2 for input that's refused, and 3 if output was lost. The old helper's false alarms don't fail a puzzle.

## The rules
- Each letter fills one square, and a final letter is filled as its ordinary form. A ligature fills two.
- Vowel points, cantillation and invisible direction marks take no square. Nor do the geresh, gershayim, quotes and periods, so an abbreviation is one word.
- Spaces, `, ; : ! ? …`, the paseq and the sof pasuq end a word. So does a maqaf, a hyphen or a dash, unless the house joins at those.
- Anything else, such as a digit or a Latin letter, is refused.

## The files
Both kinds are UTF-8 text, in which blank lines and lines that start with `#` are skipped.

**A house file** is optional, and samples/house.txt is one. A line is `hyphens split` (the default), `hyphens join`, or `spelling WRITTEN = USED`, which fills the second word wherever an answer has the first.

**A puzzle** has a line for each answer, as samples/puzzle.txt does:

    CLUE DIRECTION ROW COLUMN (HINT) ANSWER

The direction is `across` or `down`, or in Hebrew `מאוזן` or `מאונך`. The row and column are those of the first letter, with 1 1 at the top right. The hint has the printed word lengths, first word first, with commas between them. To keep the house spellings off one answer, put `as-written` or `ככתוב` before its hint.

## What's proved
- Adding vowel points, as characters of their own, never changes an answer's squares or word lengths, or whether it's accepted.
- Changing a final letter to its ordinary form never changes the squares or word lengths either.
- The word lengths add up to the squares filled, and both come from the same words, in reading order.
- Each word that's respelled gets a line in the report of either command. If none is, the squares are just the answer's letters, in order.
- A hint is judged wrong exactly when it differs from the word lengths.
- The clashes that are found are exactly the squares in which two answers put different things. Whatever Python returns, a real one is never classed as false, and a puzzle with a real clash or a wrong hint never passes.

## What's only tested
- Which characters are points, marks, hyphens or word breaks, and which letters a ligature or an already pointed character stands for. The points and those characters are compared with Unicode's tables.
- Reading the two kinds of file, the old helper, and placing each line's answer in the grid.
- The wording of the reports, their lines for hints and clashes, printing and the exit codes. The whole output of `check` is compared with a separate model's on generated puzzles.
