#!/usr/bin/env python3
"""Runs the built program's `grid` on puzzles that reach row 100 and column 100."""
import os
import subprocess

ALPHABET = "אבגדהוזחטיכלמנסעפצקרשת"
LINES = range(1, 101)
SQUARES = [(row, column) for row in LINES for column in LINES]


def letter(row, column):
    return ALPHABET[(3 * row + column) % 22]


def drawing(title, show):
    rows = [" ".join(show(row, column) for column in LINES) for row in LINES]
    return [f"  {title}:"] + [f"    \u200f{row}\u200f" for row in rows]


def expect_report(answers, exit_code, report):
    with open("p", "w", encoding="utf-8") as file:
        for number, direction, row, column, word in answers:
            file.write(f"{number} {direction} {row} {column} ({len(word)}) {word}\n")
    # The old helper raises no false alarm on these, so a brief report has just as much.
    for options in [[], ["--brief"]]:
        command = [os.environ["PROGRAM"], *options, "grid", "p"]
        ran = subprocess.run(command, capture_output=True, encoding="utf-8")
        assert ran.returncode == exit_code, (options, ran.returncode, ran.stderr)
        assert ran.stdout.splitlines() == report, (options, ran.stdout[:300])


def expect_sound(white, width):
    """Makes an answer of each run of the white squares."""
    answers, numbers = [], {}
    for row, column in sorted(white):
        for direction, down, left in [("across", 0, 1), ("down", 1, 0)]:
            if (row - down, column - left) in white or (row + down, column + left) not in white:
                continue
            word = ""
            while (square := (row + down * len(word), column + left * len(word))) in white:
                word += letter(*square)
            number = numbers.setdefault((row, column), len(numbers) + 1)
            answers.append((number, direction, row, column, word))

    def blank(*square):
        return str(numbers.get(square, ("_" if square in white else "#") * width)).rjust(width)

    report = [f"p is sound: {len(answers):,} answers checked"]
    report += drawing("Grid", lambda *square: letter(*square) if square in white else "#")
    expect_report(answers, 0, report + drawing("Blank grid", blank))


# The longest runs and the largest piece, and then thousands of short answers.
expect_sound(set(SQUARES), width=3)
expect_sound({(row, column) for row, column in SQUARES if (row + 2 * column) % 5 != 4}, width=4)

# The most pieces.
islands = [(row, column) for row, column in SQUARES if (row + column) % 2 == 0]
expect_report(
    [(number, "down", *square, letter(*square)) for number, square in enumerate(islands, 1)],
    1,
    ["p needs mending: 5,000 answers checked", "  Answers cut off from the rest:"]
    + [f"    {number} down" for number in range(2, 5001)]
    + ["  Answers of one letter:"]
    + [f"    {number} down" for number in range(1, 5001)]
    + drawing("Grid", lambda row, column: "#" if (row + column) % 2 else letter(row, column)),
)

# Every square is an answer by itself.
expect_report(
    [(number, "across", *square, letter(*square)) for number, square in enumerate(SQUARES, 1)],
    1,
    ["p needs mending: 10,000 answers checked", "  Answers that fall short of their run:"]
    + [f"    {number} across fills 1 of 100 squares" for number in range(1, 10_001)]
    + ["  Runs with no clue:"]
    + [f"    row 1, column {column}: 100 squares down" for column in LINES]
    + ["  Answers of one letter:"]
    + [f"    {number} across" for number in range(1, 10_001)]
    + drawing("Grid", letter),
)
