"""Compares the time that a story takes to pack with an ordinary novel's.

Times are the processor's, and are only compared with each other, so a slow machine passes too.
"""
import functools
import re
import sys
from pathlib import Path

from program import pack, run, succeed
from stories import novel, render

# How many times as long as a novel a story may take, for each byte.
SLOWEST = 3

# How many rounds of stories a script draws.
ROUNDS = int(sys.argv[1]) if len(sys.argv) > 1 else 2


def least_limit(script):
    Path("story").write_text(script)
    refusal = run("pack", "story", "-o", "packed", "--memory", "0").stderr
    return int(re.search(r"at least (\d+)", refusal)[1])


def seconds_per_mb(story, spare):
    """Packs a story with this much more than the least memory, or with no limit if that's None."""
    script = render(*story)
    limit = None if spare is None else least_limit(script) + spare
    seconds = pack(script, limit, timeout=300).user_seconds
    assert succeed("unpack", "packed").stdout.decode() == script
    return seconds / len(script) * 1e6


NOVEL = novel(2000)
usual_time = functools.cache(lambda spare: seconds_per_mb(NOVEL, spare))


def check(name, story, spare):
    """Fails if the story packs too slowly. Leaves the story's file in `packed`."""
    usual = usual_time(spare)
    ratio = seconds_per_mb(story, spare) / usual
    print(f"{name}, with {spare} spare: {ratio:.1f} times a novel's time")
    assert ratio <= SLOWEST, (name, spare, ratio)
