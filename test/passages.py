#!/usr/bin/env python3
"""A long passage that many scenes share has to be stored once, if the limit has room for it."""
import os

from program import pack, succeed
from stories import novel, render

# 3,001 bytes of prose, which take about 1,500 when they're packed.
PASSAGE = "".join(novel(20)[0])[:3000] + "\n"


def size(story, limit):
    script = render(*story)
    pack(script, limit)
    assert succeed("unpack", "packed").stdout.decode() == script
    return os.path.getsize("packed")


def expect_sizes(name, story, limits, most):
    sizes = {limit: size(story, limit) for limit in limits}
    assert max(sizes.values()) <= most, (name, most, sizes)


# At the least of these limits, the last day just has room for the first.
days = [f"{PASSAGE}Day {day}.\n" for day in range(1, 301)] + [""]
line = [[day] for day in range(1, 301)] + [[]]
expect_sizes("days", (days, line), [10818, 10900, 65536, 131072, 524288], 5000)

# Each of 60 chapters forks in three and merges again, and each fork has the passage.
chapters = [[at + 1, at + 2, at + 3] if at % 4 == 0 else [at // 4 * 4 + 4] for at in range(240)]
chapters.append([])
prose = novel(241)[0][:241]
own = [text if at % 4 else f"Chapter {at // 4 + 1}.\n" for at, text in enumerate(prose)]
forks = [text if at % 4 else PASSAGE + text for at, text in enumerate(own)]
for spare in [1024, 16384, 65536]:
    most = size((own, chapters), 1500 + spare) * 1.05 + 2000
    expect_sizes("chapters", (forks, chapters), [7000 + spare], most)

# The least of these limits is what's reported with none, and has no byte to spare.
endings = [""] + [PASSAGE] * 100
fan = [range(1, 101)] + [[]] * 100
expect_sizes("endings", (endings, fan), [6038, 6039, 6200], size((endings, fan), 1 << 30) * 1.02)

# Each ending's own line begins as the others do, which doesn't fit along with the passage.
endings = [""] + [f"{PASSAGE}Ending {number:03}.\n" for number in range(100)]
most = size((endings, fan), 1 << 30) * 1.1
expect_sizes("own lines", (endings, fan), [6058, 6200], most)
expect_sizes("just the passage", (endings, fan), [6050], most + 100 * len("Ending "))

# The passage is in one branch of each chapter, and the deepest of those sets the least limit.
branches = [PASSAGE + text if at % 4 == 1 else text for at, text in enumerate(own)]
fits = max(16 * (at // 4 + 2) + len(branches[at]) for at in range(1, 240, 4)) + len(PASSAGE) + 4
least = max(16 * (at // 4 + 1 + (at % 4 > 0)) + len(text) for at, text in enumerate(own))
most = size((own, chapters), least) + 2000
expect_sizes("branches", (branches, chapters), [fits, fits + 5, fits + 300], most)
