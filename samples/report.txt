puzzle.txt needs mending: 6 answers checked
  Wrong length hints:
    4 across has (3,4) but needs (4,3), which is the reverse, and the old helper missed it: נווה צדק
    1 down has (4) but needs (5), and the old helper missed it: שלחן
  Newly exposed clashes:
    row 3, column 1: 3 across has ח but 1 down has ל
  False clashes, which only the old helper sees:
    row 1, column 4: 1 across has ם but 2 down has מ
  Right hints that the old helper disputes:
    5 down has (3), but the old helper counts 4: צה״ל
  Spellings substituted:
    1 down: שלחנ is filled as שולחנ
