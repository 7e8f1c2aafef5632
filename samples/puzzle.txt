# clue, direction, row, column from the right, (hint), answer
1 across 1 1 (4) שלום
3 across 3 1 (4) חלום
4 across 5 1 (3,4) נווה צדק
1 down 1 1 (4) שלחן
2 down 1 4 (3) מים
5 down 5 5 (3) צה״ל
