#!/usr/bin/env python3
"""Packs stories of real size, and of awkward shapes, with the built program."""
import os
import re
from pathlib import Path

import reference
from program import pack, succeed
from stories import long_line, noise, novel, render, rivals, rng


def check(texts, choices, limit=None):
    """Packs a story, plays a long route and unpacks it. Returns the size and what lifting saved."""
    script = render(texts, choices)
    report = pack(script, limit).stderr.replace(",", "")
    assert limit is None or int(re.search(r"memory  (\d+)", report)[1]) <= limit, report
    assert succeed("unpack", "packed").stdout.decode() == script

    scene, route, expected = 0, [], [texts[0]]
    while choices[scene] and len(route) < 5000:
        choice = rng.randrange(len(choices[scene]))
        scene = choices[scene][choice]
        route.append(str(choice + 1))
        expected.append(texts[scene])
    assert succeed("play", "packed", *route).stdout.decode() == "".join(expected)
    return os.path.getsize("packed"), int(re.search(r"saving (\d+)", report)[1])


texts, choices = novel(5000)
for limit, share in [(None, 0.35), (16384, 0.42)]:
    size, saved = check(texts, choices, limit)
    assert size < share * sum(map(len, texts)) and saved > size / 10, (limit, size, saved)
    script, frames = reference.read(Path("packed").read_bytes())
    assert script == Path("story").read_bytes() and reference.fewest_uses(frames) >= 2

# The work is spread over the cores, but the file is always the same.
first = Path("packed").read_bytes()
succeed("pack", "story", "-o", "packed", "--memory", "16384")
assert Path("packed").read_bytes() == first

# Each of these scenes can also go a long way back.
check(*long_line())

# These have a quadratic number of repeats, or very long ones.
assert check(*rivals(["a" * 500_000] * 2))[0] < 200
check(*rivals(["a" * size for size in range(1000)]))
assert check(*rivals([noise(200_000)] * 2))[0] < 130_000
assert check(*rivals([noise(400)] * 10_000))[0] < 100_000
