# Notes

## Open questions
None.

## Rules that must always hold
1. Adding vowel points never changes my answer's squares.
2. A final letter matches its ordinary form at a crossing.
3. The word lengths add up to the squares filled, in reading order, whether my house splits or joins at hyphens.
4. An alternative spelling is never substituted without being listed, also inside a joined phrase.
5. No letter of my answer is lost or made up. A character that the rules don't know is refused, not skipped.
6. Every wrong hint and every real clash is listed, whatever the old helper says, and a real clash is never called false.
7. Whether my house splits or joins at hyphens never changes an answer's squares, or the spellings that are listed for it.

## Other rules
- A house spelling matches a whole word by its squares alone. So it applies whatever the points or abbreviation marks, and not to the word with a prefix. It doesn't tell an abbreviation from a word, so a rule for ת״א also respells תא. No spelling is built in.
- A spelling is applied once, even if its result has a rule of its own. Each side has to be one word, and two rules for one word have to agree.
- A space beside a hyphen keeps two words apart, even under `hyphens join`.
- A substitution is listed as squares, so it shows no final forms.
- legacy/letter_count.py is a stand-in for her old helper, and hers can take its place if it has `strip_known` and `count`. If hers raises an exception, `check` stops with code 101, and the later puzzles go unchecked.
- The old helper gets each answer as it was typed, less the spaces around it, and with no house spelling. It's taken to accept a hint whose numbers add up to its count, and to put each character that it keeps in a square.
- An answer is laid out at its own length, not its hint's. One that runs into another in the same direction clashes wherever their letters differ.
- In both kinds of file, any of Unicode's line breaks ends a line, including a CR by itself.
- A puzzle is refused at its first bad line, or if it's empty or repeats a clue's number and direction. The other puzzles are still checked, but a bad house file stops everything.
- A run has at most one house file, and a second `--house` is refused.
- A hint whose lengths are in reverse order is wrong, and is marked as reversed.
- A hint's commas and hyphens may be mixed, and have spaces around them. A hint of any other form, such as `(3-)` or `(3 3)`, is refused for its form, and a length that's all digits but out of range for its range. If it has both troubles, the first decides.
- A puzzle's numbers run from 1 to 1,000,000,000.
