#!/usr/bin/env python3
"""Tries `back` on an old packed script, and on the longest routes."""
from pathlib import Path

import reference
from program import FROZEN_PACK, pack, succeed
from stories import long_line, render


def check(steps, route, *options):
    result = succeed("play", "packed", *steps, *options)
    assert result.stdout == "".join(texts[scene] for scene in route).encode()
    assert result.seconds < 5, result.seconds


# A proofreader tries each branch of each fork, in a file that was packed before there was `back`.
frames = reference.read(FROZEN_PACK.read_bytes())[1]
for frame, (name, text, save) in zip(frames, reference.saves(FROZEN_PACK.read_bytes())):
    steps = [step for index in range(len(frame.choices)) for step in (str(index + 1), "back")]
    expected = text + b"".join(frames[choice].entries[0] + text for choice in frame.choices)
    assert succeed("play", FROZEN_PACK, *steps, "--from", name, "--save", "slot").stdout == expected
    assert Path("slot").read_bytes() == save

# These routes take about 1 MB of command line. Going back mustn't start again from the first scene.
texts, choices = long_line(back_to=lambda scene: max(scene - 3, 0))
pack(render(texts, choices))
count, length = len(texts), 40_000
there = list(range(count - length - 1, count))
check(["1"] * length + ["back"] * length, there + there[-2::-1], "--from", f"s{there[0]}")
check(["2", "back"] * length, [99_999] + [99_996, 99_999] * length, "--from", "s99999")

# This choice lets every dominator go, so they all have to be unpacked again.
check(["1", "back", "2"], [99_999, 0, 99_999, 99_996], "--from", "s99999")
