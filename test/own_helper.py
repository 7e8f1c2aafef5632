#!/usr/bin/env python3
"""Follows README.md's steps for putting in her own helper, in a copy of the project."""
import re
import shutil
import subprocess
from pathlib import Path

project = Path(__file__).resolve().parent.parent
readme = (project / "README.md").read_text(encoding="utf-8")
shown = re.search(r"```python\n(.*?)```", readme, re.DOTALL)
assert shown, "README.md doesn't show a helper"
SAMPLE = shown.group(1)

for folder in ["src", "legacy"]:
    shutil.copytree(project / folder, folder)
for name in ["package.stet", "requirements.txt"]:
    shutil.copyfile(project / name, name)
Path("p").write_text("1 across 1 1 (9) צה״ל\n", encoding="utf-8")


def run(*command):
    return subprocess.run(command, stdin=subprocess.DEVNULL, capture_output=True, encoding="utf-8")


def put_in(helper):
    Path("legacy/letter_count.py").write_text(helper, encoding="utf-8")


def expect_build(passes=True):
    ran = run("stet", "build")
    assert (ran.returncode == 0) == passes, ran


def expect_count(count):
    ran = run("tmp/main", "check", "p")
    assert ran.returncode == 1 and ran.stdout.splitlines() == [
        "p needs mending: 1 answer checked",
        "  Wrong length hints:",
        f"    1 across has (9) but needs (3), and the old helper counts {count}: צה״ל",
    ], ran


# Hers is only used after a new build.
expect_build()
put_in(SAMPLE)
expect_count(4)
expect_build()
expect_count(3)

# These fail the build, which leaves the earlier helper in use.
Path("legacy/beside.py").write_text("", encoding="utf-8")
Path("legacy/data.txt").write_text("7", encoding="utf-8")
READS_FILE = """
from pathlib import Path
total = int(Path(__file__).with_name("data.txt").read_text())
def count(answer): return total
"""
for slip in ["input()", "import sys; sys.argv[1]", "import beside", READS_FILE]:
    put_in(SAMPLE + slip)
    expect_build(passes=False)
    expect_count(3)

# It may use the files that are listed, print, and ask for input when it's run by itself.
Path("requirements.txt").write_text(
    "# files: legacy/letter_count.py legacy/beside.py legacy/data.txt\n", encoding="utf-8"
)
put_in(SAMPLE + READS_FILE + "import beside\nprint('hello')\nif __name__ == '__main__': input()")
expect_build()
expect_count(7)

# These build, and then stop the program.
for exit_code, slip in [
    (101, "def strip_known(answer): return list(answer)"),
    (101, "def count(answer): return 3.0"),
    (101, "def count(answer): return -1"),
    (101, "def count(answer): raise ValueError(answer)"),
    (101, "def count(answer): return open('log', 'w').write(answer)"),
    (101, "del count"),
    (2, "import sys; sys.exit()"),
]:
    put_in(SAMPLE + slip)
    expect_build()
    ran = run("tmp/main", "check", "p")
    assert (ran.returncode, ran.stdout) == (exit_code, ""), (slip, ran)
