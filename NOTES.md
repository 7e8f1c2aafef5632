# Notes

## Rules that must always hold
1. Adding vowel points never changes an answer's squares or word lengths.
2. A final letter matches its ordinary form at a crossing.
3. No letter of an answer is lost or made up. A character that the rules don't know is refused, not skipped.
4. The word lengths add up to the squares filled, in reading order. Whether the house splits or joins at hyphens changes only those lengths, and never the squares or the spellings that are listed.
5. Every wrong hint, real clash and substituted spelling is listed, whatever the old helper says. That includes a spelling inside a joined phrase. A real clash is never called false.
6. `--brief` never changes whether a puzzle is called sound, or the exit code. It keeps every wrong hint, real clash, substituted spelling and shape fault of the full report, in the same words.
7. The drawing shows each answer's own letters in its own squares, with `?` just at the real clashes, and every other square is black.
8. `grid` calls a puzzle sound only if `check` does, every run of two or more squares is exactly one answer, and each answer fills exactly one whole run of two or more squares.

## Other rules
### Answers and spellings
- A house spelling matches a whole word by its squares alone. So it applies whatever the points or abbreviation marks, and not to the word with a prefix. It doesn't tell an abbreviation from a word, so a rule for ת״א also respells תא.
- A spelling is applied once, even if its result has a rule of its own. It's listed as squares, so it shows no final forms.
- A space beside a hyphen keeps two words apart, even under `hyphens join`.

### Files that are read
- In both kinds of file, any of Unicode's line breaks ends a line, including a CR by itself.
- Each side of a spelling has to be one word, so one with an initial and a name, such as ש.עגנון, is refused. Two rules for one word have to agree. A bad house file stops everything, and so does a second `--house`, while a second `--brief` changes nothing.
- A puzzle is refused at its first bad line, or if it's empty or repeats a clue's number and direction. Its numbers run from 1 to 1,000,000,000.
- A hint's commas and hyphens may be mixed, and have spaces around them. A hint of any other form, such as `(3-)` or `(3 3)`, is refused for its form, and a length that's all digits but out of range for its range. If it has both troubles, the first decides.

### Checking a puzzle
- The old helper gets each answer less the spaces around it, and with no house spelling. It's taken to accept a hint whose numbers add up to its count, and to put each character that it keeps in a square.
- An answer is laid out at its own length, not its hint's. One that runs into another in the same direction clashes wherever their letters differ.
- A report's first line leaves the direction marks out of the file's name, so two names that differ only in those look the same. It shows a tab or any other kind of space as a plain space, and a line break or another control character as an escape, such as `\x0a`. A message on standard error shows direction marks as escapes too.

### The grid
- A puzzle that's too big to draw is refused like any other, with code 2, so `grid` lists none of its hints, clashes or spellings. `check` still does. The message names the first answer in the file that goes too far, and a bad line anywhere in the file is reported instead.
- A square with a real clash is white, so it's part of its runs and its piece.
- An answer of one letter also falls short if a white square is next to it in its own direction.
- Two answers that each fill the same run are a fault. They can't have the same clue number, so at least one is listed as misnumbered.
