"""The columnist's old helper: strips a few known characters and counts the rest.

    python3 letter_count.py ANSWER...

It's kept with its faults, because the new rules are compared against it. It counts vowel points
and Hebrew punctuation as letters, takes a final letter to differ from its ordinary form, and gives
one total for a phrase.
"""
import sys

KNOWN = " -'\"."


def strip_known(answer):
    return "".join(character for character in answer if character not in KNOWN)


def count(answer):
    return len(strip_known(answer))


if __name__ == "__main__":
    for argument in sys.argv[1:]:
        print(count(argument), argument)
