#!/usr/bin/env python3
"""Scenes that show nearly the same map have to pack about as fast as an ordinary novel does.

For a longer search, pass the number of rounds to draw.
"""
import os

from stories import rng
from timing import ROUNDS, check


def maps(count, marks):
    """Copies of a map of 1,000 squares, each with a few marks on it."""
    plan, texts = rng.choices(".#", [4, 1], k=1000), []
    for _ in range(count):
        squares = plan[:]
        for _ in range(marks):
            squares[rng.randrange(1000)] = rng.choice("@go")
        texts.append("".join("".join(squares[at : at + 50]) + "\n" for at in range(0, 1000, 50)))
    return texts


def ring(texts):
    return texts, [[(at + 1) % len(texts)] for at in range(len(texts))]


def line(texts, endings):
    """Scenes in a line, some of which can also lead to one of this many endings."""
    length = len(texts) - endings
    choices = [[at + 1] for at in range(length - 1)] + [[] for _ in range(endings + 1)]
    for ending in range(length, len(texts)):
        choices[rng.randrange(length // 2, length)].append(ending)
    return texts, choices


rng.seed(1)
check("2,000 maps in a ring", ring(maps(2000, 3)), 4096)
assert os.path.getsize("packed") <= 68_917 * 1.05

# Maps have a great many short repeats. The fewer rivals there are, the fewer of those get lifted.
for _ in range(ROUNDS):
    for endings in [rng.randint(0, 2), rng.randint(3, 100)]:
        count, marks = rng.randint(500, 1000), rng.randint(1, 4)
        story = line(maps(count, marks), endings)
        check(f"{count} maps, {marks} marks, {endings} endings", story, rng.choice([None, 4096]))
