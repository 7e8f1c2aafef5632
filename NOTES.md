# Notes

## Open questions
- **What are her house conventions?** SPEC.md doesn't list them. Squares hold only ordinary forms, and a geresh takes no square even in ג׳ירפה. Hyphens and alternative spellings vary most between papers, so she sets those in a house file. No spelling is built in.
- **How are her puzzles saved?** None were given, so README.md defines a text format. It has no black squares, so the shape of the grid isn't checked.
- **What does her old helper strip?** It wasn't given either. legacy/letter_count.py is written from SPEC.md's one sentence, and hers can take its place.
- **In which order does she type a hint?** The first number in the file is taken to be the first word's. A right-to-left editor shows `(2,4)` with the 2 on the left, so she may have typed hints backwards to make them print well. Those are listed as wrong, and marked as reversed.

## Rules that must always hold
1. Adding vowel points never changes my answer's squares.
2. A final letter matches its ordinary form at a crossing.
3. The word lengths add up to the squares filled, in reading order.
4. An alternative spelling is never substituted without being listed.
5. No letter of my answer is lost or made up. A character that the rules don't know is refused, not skipped.
6. Every wrong hint and every real clash is listed, whatever the old helper says, and a real clash is never called false.
