#!/usr/bin/env python3
"""Runs the built program on twenty years of weekly puzzles, and on one far larger than any page."""
import os
import subprocess

ALPHABET = "אבגדהוזחטיכלמנסעפצקרשת"
FINALS = dict(zip("כמנפצ", "ךםןףץ"))


def entry(number, direction, row, column, pointed):
    """A four-letter answer, in a grid whose every square's letter follows from its place."""
    letters = [ALPHABET[(row + column + step) % 22] for step in range(4)]
    letters[-1] = FINALS.get(letters[-1], letters[-1])
    answer = ("\u05b8" if pointed else "").join(letters)
    return f"{number} {direction} {row} {column} (4) {answer}\n"


def write_puzzle(name, side):
    """Returns how many answers it wrote. All of them fit, and those across have points."""
    starts = [(line, start) for line in range(1, side + 1) for start in range(1, side, 5)]
    with open(name, "w", encoding="utf-8") as file:
        for number, (line, start) in enumerate(starts, 1):
            file.write(entry(number, "across", line, start, pointed=True))
            file.write(entry(number, "down", start, line, pointed=False))
    return 2 * len(starts)


def expect_sound(names, answers):
    command = [os.environ["PROGRAM"], "check", *names]
    lines = subprocess.run(command, check=True, capture_output=True, encoding="utf-8").stdout.splitlines()
    verdicts = [line for line in lines if not line.startswith(" ")]
    assert verdicts == [f"{name} is sound: {answers:,} answers checked" for name in names], verdicts[:3]
    disputed = sum("the old helper counts 7" in line for line in lines)
    assert disputed == len(names) * answers // 2, disputed
    brief = subprocess.run([*command, "--brief"], check=True, capture_output=True, encoding="utf-8")
    assert brief.stdout.splitlines() == verdicts, brief.stdout[:300]


weeks = [f"week{week}" for week in range(1040)]
for week in weeks:
    weekly_answers = write_puzzle(week, 15)
expect_sound(weeks, weekly_answers)
expect_sound(["giant"], write_puzzle("giant", 150))
