# Hebrew Answers Into Squares
`squares` converts Hebrew crossword answers to the squares that they fill. It also rechecks the length hints and crossings of saved puzzles, and compares them with the columnist's old Python helper, legacy/letter_count.py.

## Running it
Build it with `stet build`, which needs Python 3.11 or later and a C compiler. That writes tmp/main, which needs the folder tmp/main.foreign beside it.

    $ tmp/main --house samples/house.txt convert 'שֻׁלְחָן עָרוּךְ'
    answer: שֻׁלְחָן עָרוּךְ
    squares: ש ו ל ח נ ע ר ו כ
    lengths: (5,4)
    spelling: שלחנ is filled as שולחנ

    $ tmp/main --house samples/house.txt check samples/puzzle.txt
    samples/puzzle.txt needs mending: 6 answers checked
      Wrong length hints:
        4 across has (3,4) but needs (4,3), which is the reverse, and the old helper missed it: נווה צדק
        1 down has (4) but needs (5), and the old helper missed it: שלחן
      Newly exposed clashes:
        row 3, column 1: 3 across has ח but 1 down has ל
      False clashes, which only the old helper sees:
        row 1, column 4: 1 across has ם but 2 down has מ
      Right hints that the old helper disputes:
        5 down has (3), but the old helper counts 4: צה״ל
      Spellings substituted:
        1 down: שלחנ is filled as שולחנ

Both commands take several arguments, and never change a file. The exit code is 0 if all is well, 1 for a wrong hint or a real clash, 2 for input that's refused, and 3 if output was lost. The old helper's false alarms don't fail a puzzle. The shape of the grid isn't checked, so a sound puzzle may still have answers that touch, or one that crosses nothing.

## The rules
- Each letter fills one square, and a final letter is filled as its ordinary form. A ligature fills two.
- Vowel points, cantillation and invisible direction marks take no square. Nor do the geresh, gershayim, quotes and single periods, so an abbreviation is one word.
- Spaces, `, ; : ! ? …`, two or more periods in a row, the paseq and the sof pasuq end a word. So does a maqaf, a hyphen or a dash. If the house joins at those, words with only hyphens between them share one length in the hint, and nothing else changes.
- Anything else, such as a digit or a Latin letter, is refused.

## The files
Both kinds are UTF-8 text, in which blank lines and lines that start with `#` are skipped.

**A house file** is optional, and samples/house.txt is one. A line is `hyphens split` (the default), `hyphens join`, or `spelling WRITTEN = USED`, which fills the second word wherever an answer has the first. In both houses it's looked up for each part between hyphens, and never matches across one.

**A puzzle** has a line for each answer, as samples/puzzle.txt does:

    CLUE DIRECTION ROW COLUMN (HINT) ANSWER

The direction is `across` or `down`, or in Hebrew `מאוזן` or `מאונך`. The row and column are those of the first letter, with 1 1 at the top right. The hint has the printed word lengths, first word first, with a comma, maqaf, hyphen or dash between each two. Only the lengths are compared, and not what's between them, and reports print every hint with commas. So `(3-3)` and `(3,3)` are the same hint, and under `hyphens join` both are wrong for בית-ספר, which needs `(6)`. To keep the house spellings off one answer, put `as-written` or `ככתוב` before its hint.

## What's proved
Of converting an answer:
- Adding vowel points, as characters of their own, never changes its squares or word lengths, or whether it's accepted.
- Changing a final letter to its ordinary form never changes the squares or word lengths either.
- Whether the house splits or joins at hyphens never changes the squares, or the spellings that are listed.
- In both houses, the word lengths add up to the squares filled, and both come from the same words, in reading order.
- The words that are listed as respelled are just those that a house spelling changed, in reading order, also inside a joined phrase. If there are none, the squares are the answer's letters, in order.
- It's refused just when it has no letters, or has a character that the rules don't know.

Of a puzzle that `check` accepts, whatever Python returns:
- Each line that isn't blank or a comment gives one answer, with that line's clue, place and hint. Its squares follow from its typed text and the house rules, and `as-written` turns off only the spellings.
- A real clash is a square in which two answers put different letters. Where an across and a down answer cross, and neither is respelled, they clash just if the letters that she typed there differ, taking a final form as its ordinary one.
- Retyping answers with other points, as characters of their own, or other final forms changes neither the real clashes nor whether the puzzle passes, even with house spellings.
- The puzzle is called sound just when every hint is right and there's no real clash.
- Each section of the report has a line for everything that belongs there, and for nothing else. So every wrong hint, real clash and substitution is listed, and no real clash is listed as false.

Of the commands, unless output is lost:
- Each argument is taken in turn, and its whole report is printed if it's accepted.
- Checking the puzzles gives code 2 if one is refused, or else 0 if all are sound, or else 1.

## Where the proofs stop
- They take the character tables as given, apart from the 27 ordinary and final letters. The rule about the letters that she typed at a crossing is proved for those 27, and not for ligatures or already pointed characters.
- They say that a finding gets its line, but not what that line says, nor in what order or how often `check` lists it. Nor do they say that the squares and lengths that `convert` prints are those that it worked out.
- They hold for any house, and don't say that it's the one in her house file.
- They start from a file's lines, and don't say that a well-formed puzzle is accepted.
- They're about runs that end, and don't rule out a crash, as when the old helper raises an exception.

## What's only tested
- Which characters are letters, points, marks, hyphens or word breaks. Every character in Unicode is tried, against separate lists and Unicode's own tables. The letters that a ligature or an already pointed character stands for are compared with Unicode's, where it gives them.
- That an answer has the same words after a word processor has replaced its quotes, dashes or `...`.
- Splitting a file into lines, which puzzles are refused and why, and the old helper and what it's given.
- That a hint is accepted with any mix of commas and hyphens, and which message a bad one gets.
- Reading the house file, which is compared with a model on generated files.
- The wording and order of the reports. The whole output of `check` is compared with a separate model's on generated puzzles.
- The command line, passing the house to a command and its code to the shell, `convert`'s exit code, and code 3.
