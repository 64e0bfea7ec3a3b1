#!/usr/bin/env python3
"""Tries `back` on an old packed script, and on the longest routes."""
import os
import subprocess
from pathlib import Path

import reference
from stories import render

FROZEN = Path(__file__).parent / "frozen" / "maze.pack"


def run(*arguments):
    """Returns what a run printed, and the processor's seconds that it took."""
    with open("out", "wb") as out:
        child = subprocess.Popen([os.environ["PROGRAM"], *arguments], stdout=out)
    _, status, usage = os.wait4(child.pid, 0)
    assert status == 0, arguments[:10]
    return Path("out").read_bytes(), usage.ru_utime + usage.ru_stime


def pack(texts, choices):
    Path("story").write_text(render(texts, choices))
    run("pack", "story", "-o", "packed")


def check(steps, route, *options):
    printed, seconds = run("play", "packed", *steps, *options)
    assert printed == "".join(texts[scene] for scene in route).encode()
    assert seconds < 5, seconds


# A proofreader tries each branch of each fork, in a file that was packed before there was `back`.
frames = reference.read(FROZEN.read_bytes())[1]
for frame, (name, text, save) in zip(frames, reference.saves(FROZEN.read_bytes())):
    steps = [step for index in range(len(frame.choices)) for step in (str(index + 1), "back")]
    expected = text + b"".join(frames[choice].entries[0] + text for choice in frame.choices)
    assert run("play", FROZEN, *steps, "--from", name, "--save", "slot")[0] == expected
    assert Path("slot").read_bytes() == save

# These routes take about 1 MB of command line. Going back mustn't start again from the first scene.
count, length = 100_000, 40_000
texts = [f"Step {scene}.\n" for scene in range(count)]
pack(texts, [[(scene + 1) % count, max(scene - 3, 0)] for scene in range(count)])
there = list(range(count - length - 1, count))
check(["1"] * length + ["back"] * length, there + there[-2::-1], "--from", f"s{there[0]}")
check(["2", "back"] * length, [99_999] + [99_996, 99_999] * length, "--from", "s99999")

# This choice lets every dominator go, so they all have to be unpacked again.
check(["1", "back", "2"], [99_999, 0, 99_999, 99_996], "--from", "s99999")
