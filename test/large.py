#!/usr/bin/env python3
"""Packs stories of real size, and of awkward shapes, with the built program."""
import os
import re
import subprocess
from pathlib import Path

import reference
from stories import noise, novel, render, rivals, rng


def run(*arguments):
    return subprocess.run(
        [os.environ["PROGRAM"], *arguments], capture_output=True, check=True, timeout=120
    )


def check(texts, choices, limit=None):
    """Packs a story, plays a long route and unpacks it. Returns the size and what lifting saved."""
    script = render(texts, choices)
    with open("story", "w") as file:
        file.write(script)

    options = ["--memory", str(limit)] if limit else []
    report = run("pack", "story", "-o", "packed", *options).stderr.decode().replace(",", "")
    assert limit is None or int(re.search(r"memory  (\d+)", report)[1]) <= limit, report
    assert run("unpack", "packed").stdout.decode() == script

    scene, route, expected = 0, [], [texts[0]]
    while choices[scene] and len(route) < 5000:
        choice = rng.randrange(len(choices[scene]))
        scene = choices[scene][choice]
        route.append(str(choice + 1))
        expected.append(texts[scene])
    assert run("play", "packed", *route).stdout.decode() == "".join(expected)
    return os.path.getsize("packed"), int(re.search(r"saving (\d+)", report)[1])


texts, choices = novel(5000)
for limit, share in [(None, 0.35), (16384, 0.42)]:
    size, saved = check(texts, choices, limit)
    assert size < share * sum(map(len, texts)) and saved > size / 10, (limit, size, saved)
    script, frames = reference.read(Path("packed").read_bytes())
    assert script == Path("story").read_bytes() and reference.fewest_uses(frames) >= 2

# The work is spread over the cores, but the file is always the same.
first = Path("packed").read_bytes()
run("pack", "story", "-o", "packed", "--memory", "16384")
assert Path("packed").read_bytes() == first

# A line of 100,000 scenes, each of which can also go a long way back.
count = 100_000
check(
    [f"Step {scene}.\n" for scene in range(count)],
    [[(scene + 1) % count, scene // 2] for scene in range(count)],
)

# These have a quadratic number of repeats, or very long ones.
assert check(*rivals(["a" * 500_000] * 2))[0] < 200
check(*rivals(["a" * size for size in range(1000)]))
assert check(*rivals([noise(200_000)] * 2))[0] < 130_000
assert check(*rivals([noise(400)] * 10_000))[0] < 100_000
