#!/usr/bin/env python3
"""Plants each mistake in mistakes.txt in a copy of the project, and sees that a test fails.

No claim says what a view draws, so this is how we know that the page's tests would notice a slip.
Give it words, such as `answer.stet`, to plant only the mistakes whose lines have one of them.
"""
import shutil
import subprocess
import sys
import tempfile
from concurrent.futures import ThreadPoolExecutor
from pathlib import Path
from queue import Queue

PROJECT = Path(__file__).resolve().parent.parent
COPIES = 3


def listed_mistakes():
    """Yields a file in site/src, its tests, some right text in it, and the wrong text for that."""
    for line in (PROJECT / "slow/mistakes.txt").read_text().splitlines():
        if line.startswith("  "):
            yield (name, tests, *line.strip().split("  =>  "))
        elif line and not line.startswith("#"):
            name, *others = line.split()
            tests = others or [name.replace(".stet", ".tests")]


def stet(folder, *arguments):
    return subprocess.run(["stet", *arguments], cwd=folder, capture_output=True, text=True)


def try_mistake(folder, name, tests, right, wrong):
    file = folder / "site/src" / name
    source = file.read_text()
    if source.count(right) != 1:
        return "OUT OF DATE"

    file.write_text(source.replace(right, wrong))
    try:
        if stet(folder, "check").returncode != 0:
            return "DOESN'T COMPILE"
        passes = all(stet(folder, "test", f"site/src/{test}").returncode == 0 for test in tests)
        return "MISSED" if passes else "caught"
    finally:
        file.write_text(source)


def main(words):
    mistakes = [m for m in listed_mistakes() if not words or any(w in str(m) for w in words)]
    idle = Queue()

    def plant(mistake):
        folder = idle.get()
        outcome = try_mistake(folder, *mistake)
        idle.put(folder)
        print("{0}: {1}: {3}  =>  {4}".format(outcome, *mistake), flush=True)
        return outcome == "caught"

    with tempfile.TemporaryDirectory() as scratch, ThreadPoolExecutor(COPIES) as pool:
        for folder in [Path(scratch, str(number)) for number in range(COPIES)]:
            shutil.copytree(PROJECT, folder, ignore=shutil.ignore_patterns(".git", "tmp", "dist"))
            idle.put(folder)
        if stet(folder, "test").returncode != 0:
            sys.exit("The tests fail with nothing planted.")
        caught = sum(pool.map(plant, mistakes))

    print(f"The tests caught {caught} of {len(mistakes)}.")
    sys.exit(caught != len(mistakes))


main(sys.argv[1:])
