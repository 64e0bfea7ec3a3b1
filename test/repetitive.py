#!/usr/bin/env python3
"""A story whose scenes are much alike has to pack about as fast as an ordinary novel does.

Times are the processor's, and are only compared with each other, so a slow machine passes too.
For a longer search, pass the number of rounds to draw.
"""
import functools
import os
import re
import resource
import subprocess
import sys
from pathlib import Path

from stories import noise, novel, render, rivals, rng

# How many times as long as a novel a story may take, for each byte.
SLOWEST = 3


def run(*arguments):
    return subprocess.run([os.environ["PROGRAM"], *arguments], capture_output=True, timeout=300)


def seconds_per_mb(story, spare):
    """Packs a story with this much more than the least memory, or with no limit if that's None."""
    script = render(*story)
    Path("story").write_text(script)
    command = ["pack", "story", "-o", "packed"]
    if spare is not None:
        least = int(re.search(rb"at least (\d+)", run(*command, "--memory", "0").stderr)[1])
        command += ["--memory", str(least + spare)]

    before = resource.getrusage(resource.RUSAGE_CHILDREN).ru_utime
    run(*command).check_returncode()
    seconds = resource.getrusage(resource.RUSAGE_CHILDREN).ru_utime - before
    assert run("unpack", "packed").stdout.decode() == script
    return seconds / len(script) * 1e6


NOVEL = novel(2000)
usual_time = functools.cache(lambda spare: seconds_per_mb(NOVEL, spare))
too_slow = []


def check(name, story, spare):
    """Leaves the story's file in `packed`."""
    usual = usual_time(spare)
    ratio = seconds_per_mb(story, spare) / usual
    print(f"{name}, with {spare} spare: {ratio:.1f} times a novel's time")
    if ratio > SLOWEST:
        too_slow.append(name)


def edits(passage, count):
    """Copies of the passage, each with a letter changed in two places."""
    texts = []
    for _ in range(count):
        letters = list(passage)
        for _ in range(2):
            letters[rng.randrange(len(letters))] = noise(1)
        texts.append("".join(letters))
    return texts


def excerpts(passage, count):
    """Parts of the passage that all take in its middle."""
    half = len(passage) // 2
    return [passage[rng.randrange(half) : half + rng.randrange(half)] for _ in range(count)]


def wordings(passage, count):
    """Copies of the passage, with one of two words at each of twenty places."""
    step = len(passage) // 20
    parts = [(passage[at : at + step], [noise(5), noise(5)]) for at in range(0, len(passage), step)]
    return ["".join(part + rng.choice(words) for part, words in parts) for _ in range(count)]


def refrains(passage, count):
    """Parts of a text that says one line over and over."""
    line = passage[: rng.randint(20, 400)]
    return excerpts(line * (2 * len(passage) // len(line)), count)


def maps(count, marks):
    """Copies of a map of 1,000 squares, each with a few marks on it."""
    plan, texts = rng.choices(".#", [4, 1], k=1000), []
    for _ in range(count):
        squares = plan[:]
        for _ in range(marks):
            squares[rng.randrange(1000)] = rng.choice("@go")
        texts.append("".join("".join(squares[at : at + 50]) + "\n" for at in range(0, 1000, 50)))
    return texts


def ring(texts):
    return texts, [[(at + 1) % len(texts)] for at in range(len(texts))]


def tree(texts):
    """Each scene forks in two."""
    forks = [range(2 * at + 1, min(2 * at + 3, len(texts))) for at in range(len(texts))]
    return [text + "\n" for text in texts], forks


def crowded_out(texts, passage):
    """Rivals, and on another branch a longer scene that has the passage and fills the memory."""
    longest = passage + noise(len(passage)) + "\n"
    count = len(texts)
    choices = [[1, 2], [], range(3, count + 3)] + [[]] * count
    return ["\n", longest, "\n"] + [text + "\n" for text in texts], choices


check("1,500 edits of one scene", rivals(edits(noise(1500), 1500)), None)
passage = noise(4000)
check("2,000 excerpts with no room to lift", crowded_out(excerpts(passage, 2000), passage), 0)

# Each way of being alike, with any size of scene, shape of story and limit.
for _ in range(int(sys.argv[1]) if len(sys.argv) > 1 else 2):
    for likeness in [edits, excerpts, wordings, refrains]:
        count = rng.randint(500, 3000)
        passage = noise(2_000_000 // count)
        texts = likeness(passage, count)
        shapes = dict(rivals=rivals(texts), tree=tree(texts), crowded=crowded_out(texts, passage))
        shape = rng.choice(list(shapes))
        check(f"{count} {likeness.__name__}, {shape}", shapes[shape], rng.choice([None, 0, 4096]))

passage = noise(1000)
check("2,000 edits with no room to lift", crowded_out(edits(passage, 2000), passage), 0)

rng.seed(1)
check("2,000 maps in a ring", ring(maps(2000, 3)), 4096)
assert os.path.getsize("packed") <= 68_917 * 1.05

assert not too_slow, too_slow
