#!/usr/bin/env python3
"""A story whose scenes are much alike has to pack about as fast as an ordinary novel does.

For a longer search, pass the number of rounds to draw.
"""
from stories import noise, rivals, rng
from timing import ROUNDS, check


def edits(passage, count):
    """Copies of the passage, each with a letter changed in two places."""
    texts = []
    for _ in range(count):
        letters = list(passage)
        for _ in range(2):
            letters[rng.randrange(len(letters))] = noise(1)
        texts.append("".join(letters))
    return texts


def excerpts(passage, count):
    """Parts of the passage that all take in its middle."""
    half = len(passage) // 2
    return [passage[rng.randrange(half) : half + rng.randrange(half)] for _ in range(count)]


def wordings(passage, count):
    """Copies of the passage, with one of two words at each of twenty places."""
    step = len(passage) // 20
    parts = [(passage[at : at + step], [noise(5), noise(5)]) for at in range(0, len(passage), step)]
    return ["".join(part + rng.choice(words) for part, words in parts) for _ in range(count)]


def refrains(passage, count):
    """Parts of a text that says one line over and over."""
    line = passage[: rng.randint(20, 400)]
    return excerpts(line * (2 * len(passage) // len(line)), count)


def tree(texts):
    """Each scene forks in two."""
    forks = [range(2 * at + 1, min(2 * at + 3, len(texts))) for at in range(len(texts))]
    return [text + "\n" for text in texts], forks


def crowded_out(texts, passage):
    """Rivals, and on another branch a longer scene that has the passage and fills the memory."""
    longest = passage + noise(len(passage)) + "\n"
    count = len(texts)
    choices = [[1, 2], [], range(3, count + 3)] + [[]] * count
    return ["\n", longest, "\n"] + [text + "\n" for text in texts], choices


check("1,500 edits of one scene", rivals(edits(noise(1500), 1500)), None)
passage = noise(4000)
check("2,000 excerpts with no room to lift", crowded_out(excerpts(passage, 2000), passage), 0)

# Each way of being alike, with any size of scene, shape of story and limit.
for _ in range(ROUNDS):
    for likeness in [edits, excerpts, wordings, refrains]:
        count = rng.randint(500, 3000)
        passage = noise(2_000_000 // count)
        texts = likeness(passage, count)
        shapes = dict(rivals=rivals(texts), tree=tree(texts), crowded=crowded_out(texts, passage))
        shape = rng.choice(list(shapes))
        check(f"{count} {likeness.__name__}, {shape}", shapes[shape], rng.choice([None, 0, 4096]))

passage = noise(1000)
check("2,000 edits with no room to lift", crowded_out(edits(passage, 2000), passage), 0)
