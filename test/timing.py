"""Compares the time that a story takes to pack with an ordinary novel's.

Times are the processor's, and are only compared with each other, so a slow machine passes too.
"""
import functools
import os
import re
import resource
import subprocess
import sys
from pathlib import Path

from stories import novel, render

# How many times as long as a novel a story may take, for each byte.
SLOWEST = 3

# How many rounds of stories a script draws.
ROUNDS = int(sys.argv[1]) if len(sys.argv) > 1 else 2


def run(*arguments):
    return subprocess.run([os.environ["PROGRAM"], *arguments], capture_output=True, timeout=300)


def seconds_per_mb(story, spare):
    """Packs a story with this much more than the least memory, or with no limit if that's None."""
    script = render(*story)
    Path("story").write_text(script)
    command = ["pack", "story", "-o", "packed"]
    if spare is not None:
        least = int(re.search(rb"at least (\d+)", run(*command, "--memory", "0").stderr)[1])
        command += ["--memory", str(least + spare)]

    before = resource.getrusage(resource.RUSAGE_CHILDREN).ru_utime
    run(*command).check_returncode()
    seconds = resource.getrusage(resource.RUSAGE_CHILDREN).ru_utime - before
    assert run("unpack", "packed").stdout.decode() == script
    return seconds / len(script) * 1e6


NOVEL = novel(2000)
usual_time = functools.cache(lambda spare: seconds_per_mb(NOVEL, spare))
too_slow = []


def check(name, story, spare):
    """Leaves the story's file in `packed`."""
    usual = usual_time(spare)
    ratio = seconds_per_mb(story, spare) / usual
    print(f"{name}, with {spare} spare: {ratio:.1f} times a novel's time")
    if ratio > SLOWEST:
        too_slow.append(name)
