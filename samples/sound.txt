# clue, direction, row, column from the right, (hint), answer
1 across 1 1 (4) שלום
3 across 3 1 (4) שמים
1 down 1 1 (3) שמש
2 down 1 4 (3) מים
