# Notes

## Open questions
- **What are her house conventions?** SPEC.md doesn't list them. Squares hold only ordinary forms, and a geresh takes no square even in ג׳ירפה. Hyphens and alternative spellings vary most between papers, so she sets those in a house file. No spelling is built in.
- **Should a spelling tell an abbreviation from a word?** It goes by squares alone, so a rule for ת״א also respells תא, and a rule for צ׳ל respells צל. Each is listed, and `as-written` undoes it. Abbreviation marks could be made to count. Points can't, since adding them must never change the squares.
- **How are her puzzles saved?** None were given, so README.md defines a text format.
- **Should the shape of the grid be checked?** The format has no black squares, so it isn't. A puzzle is called sound even if a mistyped row takes an answer away from all its crossings, or if two answers in one row touch, or overlap with the same letters. That can happen when a spelling makes an answer longer and she mends only its hint. Touching and overlapping could be listed, unless her grids have bars between answers.
- **What does her old helper strip?** It wasn't given either. legacy/letter_count.py is written from SPEC.md's one sentence, and hers can take its place if it has `strip_known` and `count`. If hers raises an exception, `check` stops with a traceback and code 101, and the later puzzles go unchecked. It could go on without the comparison instead.
- **In which order does she type a hint?** The first number in the file is taken to be the first word's. A right-to-left editor shows `(2,4)` with the 2 on the left, so she may have typed hints backwards to make them print well. Those are listed as wrong, and marked as reversed.

## Rules that must always hold
1. Adding vowel points never changes my answer's squares.
2. A final letter matches its ordinary form at a crossing.
3. The word lengths add up to the squares filled, in reading order, whether my house splits or joins at hyphens.
4. An alternative spelling is never substituted without being listed, also inside a joined phrase.
5. No letter of my answer is lost or made up. A character that the rules don't know is refused, not skipped.
6. Every wrong hint and every real clash is listed, whatever the old helper says, and a real clash is never called false.
7. Whether my house splits or joins at hyphens never changes an answer's squares, or the spellings that are listed for it.

## Other rules
- A house spelling matches a whole word by its squares alone. So it applies whatever the points or abbreviation marks, and not to the word with a prefix.
- A spelling is applied once, even if its result has a rule of its own. Each side has to be one word, and two rules for one word have to agree.
- A space beside a hyphen keeps two words apart, even under `hyphens join`.
- A substitution is listed as squares, so it shows no final forms.
- The old helper gets each answer as it was typed, less the spaces around it, and with no house spelling. It's taken to accept a hint whose numbers add up to its count, and to put each character that it keeps in a square.
- An answer is laid out at its own length, not its hint's. One that runs into another in the same direction clashes wherever their letters differ.
- In both kinds of file, any of Unicode's line breaks ends a line, including a CR by itself.
- A puzzle is refused at its first bad line, or if it's empty or repeats a clue's number and direction. The other puzzles are still checked, but a bad house file stops everything.
- A run has at most one house file, and a second `--house` is refused.
- A hint's commas and hyphens may be mixed, and have spaces around them. A hint of any other form, such as `(3-)` or `(3 3)`, is refused for its form, and a length that's all digits but out of range for its range. If it has both troubles, the first decides.
- A puzzle's numbers run from 1 to 1,000,000,000.
