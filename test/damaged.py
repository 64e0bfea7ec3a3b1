#!/usr/bin/env python3
"""Forges the top two bytes of the memory field, which ask for a buffer of up to 4 GiB."""
import pathlib
import resource
import zlib

from program import FROZEN_PACK, Result, run, succeed

ROUTE = ["1", "1", "1"]


def forge(*changes):
    file = bytearray(FROZEN_PACK.read_bytes())
    for at, byte in changes:
        file[at] = byte
    file[4:8] = zlib.crc32(file[8:]).to_bytes(4, "little")
    pathlib.Path("forged").write_bytes(file)


DAMAGED = "storypack: the packed script is damaged"
honest = succeed("play", FROZEN_PACK, *ROUTE)
wrong_header = Result(1, stderr=f"{DAMAGED}: its header is wrong\n")

# The player can't tell that it has more room than it needs, but `unpack` visits every scene.
for at in [14, 15]:
    for byte in range(1, 256):
        forge((at, byte))
        assert run("play", "forged", *ROUTE) == honest, (at, byte)
        assert run("unpack", "forged") == wrong_header, (at, byte)

# This has the largest buffer of all, and the first block is spoiled part of the way through.
forge(*[(at, 255) for at in range(12, 16)], *[(at, 255) for at in range(400, 600)])
assert run("play", "forged") == Result(1, stderr=f"{DAMAGED} at scene 1\n")

# The buffer is only reserved, and the part that isn't needed is never touched.
assert resource.getrusage(resource.RUSAGE_CHILDREN).ru_maxrss < 256 * 1024
