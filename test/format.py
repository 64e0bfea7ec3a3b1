#!/usr/bin/env python3
"""Holds the built program to FORMAT.md, and to the files that it has packed in the past."""
import pathlib

import reference
from program import FROZEN_PACK, succeed

story = FROZEN_PACK.with_suffix(".story")


def dominators(frames, goal):
    """The scenes that no route to the goal can skip, by a plain search."""

    def can_skip(skipped):
        seen, waiting = {skipped}, [0]
        while waiting:
            scene = waiting.pop()
            if scene not in seen:
                seen.add(scene)
                waiting += frames[scene].choices
        return goal in seen - {skipped}

    return {scene for scene in range(len(frames)) if not can_skip(scene)}


def check(file):
    """Both readers have to get the story back. Returns its frames."""
    script, frames = reference.read(file.read_bytes())
    assert script == succeed("unpack", file).stdout == story.read_bytes()
    for frame in frames:
        assert {copy.scene for copy in frame.copies} <= dominators(frames, frame.scene)
    return frames


# The frozen file has whole and partial copies, of texts and phrases, with levels counted both ways.
frames = check(FROZEN_PACK)
copies = [copy for frame in frames for copy in frame.copies]
assert len({(copy.is_whole, copy.entry == 0) for copy in copies}) == 4
assert len({(copy.is_whole, copy.counts_down) for copy in copies}) == 4
assert any(copy.overlaps for copy in copies) and any(copy.entry > 8 for copy in copies)
assert {frame.is_kept for frame in frames} == {False, True}

for limit in [1_000_000, 1500, 1000, 700]:
    succeed("pack", story, "-o", "fresh", "--memory", str(limit))
    check(pathlib.Path("fresh"))
