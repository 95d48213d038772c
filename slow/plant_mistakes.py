#!/usr/bin/env python3
"""Plants each mistake in mistakes.txt in a copy of the project, and sees that a test fails.

No claim says what a view draws, so this is how we know that the page's tests would notice a slip.
A mistake is caught only by a test that fails with it, and passes without it. One that runs out of
time, or can't be run, has noticed nothing.

Give it words, such as `answer.stet`, to plant only the mistakes whose lines have one of them.
"""
import json
import os
import shutil
import subprocess
import sys
import tempfile
from concurrent.futures import ThreadPoolExecutor
from pathlib import Path
from queue import Queue

PROJECT = Path(__file__).resolve().parent.parent

# Each copy runs one test at a time, so that no test is slowed into running out of time.
COPIES = os.cpu_count() or 1


def listed_mistakes():
    """Yields a file in site/src, its tests, some right text in it, and the wrong text for that."""
    for line in (PROJECT / "slow/mistakes.txt").read_text().splitlines():
        if line.startswith("  "):
            yield (name, tests, *line.strip().split("  =>  "))
        elif line and not line.startswith("#"):
            name, *others = line.split()
            tests = others or [name.replace(".stet", ".tests")]


def tests_in(folder, names):
    """Gives each page test as FILE:LINE, so that the first to fail can end the search.

    Those with generated inputs take minutes, so they're last. A rule's tests are run as one.
    """
    quick, generated = [], []
    for name in names:
        path = f"site/src/{name}"
        if name.startswith("rules/"):
            quick.append(path)
            continue
        for number, line in enumerate((folder / path).read_text().splitlines(), start=1):
            if line.startswith("test "):
                (generated if '" (' in line else quick).append(f"{path}:{number}")
    return quick + generated


def stet(folder, *arguments):
    return subprocess.run(["stet", *arguments], cwd=folder, capture_output=True, text=True)


def verdict_of(folder, test):
    """Gives "passed" or "failed", or None if the test came to neither."""
    run = stet(folder, "test", test, "--json")
    try:
        verdicts = [item["verdict"] for item in json.loads(run.stdout)["items"]]
    except (ValueError, KeyError):
        return None
    if "failed" in verdicts:
        return "failed"
    return "passed" if "passed" in verdicts and run.returncode == 0 else None


def try_mistake(folder, name, tests, right, wrong):
    file = folder / "site/src" / name
    source = file.read_text()
    if source.count(right) != 1:
        return "OUT OF DATE"

    file.write_text(source.replace(right, wrong))
    try:
        if stet(folder, "check").returncode != 0:
            return "DOESN'T COMPILE"
        outcome = "MISSED"
        for test in tests_in(folder, tests):
            verdict = verdict_of(folder, test)
            if verdict == "failed":
                break
            if verdict is None:
                outcome = f"MISSED, WITH NO VERDICT FROM {test}"
        else:
            return outcome
    finally:
        file.write_text(source)

    if verdict_of(folder, test) != "passed":
        return f"{test} DOESN'T PASS WITH NOTHING PLANTED"
    return f"caught by {test}"


def main(words):
    mistakes = [m for m in listed_mistakes() if not words or any(w in str(m) for w in words)]
    if not mistakes:
        sys.exit("No mistake has any of those words.")
    idle = Queue()

    def plant(mistake):
        folder = idle.get()
        try:
            outcome = try_mistake(folder, *mistake)
        finally:
            idle.put(folder)
        print("{0}: {1}: {3}  =>  {4}".format(outcome, *mistake), flush=True)
        return outcome.startswith("caught")

    with tempfile.TemporaryDirectory() as scratch, ThreadPoolExecutor(COPIES) as pool:
        for folder in [Path(scratch, str(number)) for number in range(COPIES)]:
            shutil.copytree(PROJECT, folder, ignore=shutil.ignore_patterns(".git", "tmp", "dist"))
            idle.put(folder)
        caught = sum(pool.map(plant, mistakes))

    print(f"The tests caught {caught} of {len(mistakes)}.")
    sys.exit(caught != len(mistakes))


if __name__ == "__main__":
    main(sys.argv[1:])
