"""A second reader of packed scripts, which follows FORMAT.md and shares no code with the program.

It's plain and slow, and fails an assertion on anything that FORMAT.md doesn't allow.
"""
import pathlib
import re
import struct
import zlib
from collections import Counter, namedtuple

FORMAT = (pathlib.Path(__file__).parent.parent / "FORMAT.md").read_text()
ALPHABETS = re.findall(r"^\| `(\w+)` \| (\d+) \|$", FORMAT, re.MULTILINE)

# A frame's entries are its text and then its phrases.
Frame = namedtuple("Frame", "scene is_kept choices entries copies")
Copy = namedtuple("Copy", "scene entry is_whole counts_down overlaps")


class Packed:
    def __init__(self, file):
        magic, checksum, self.count, self.memory, width = struct.unpack_from("<4sIIIB", file)
        assert magic == b"BSC1" and checksum == zlib.crc32(file[8:]) and 1 <= width <= 57
        self.bits, self.at = "".join(f"{byte:08b}" for byte in file[17:]), 0
        self.codes = {name: self.code(int(size)) for name, size in ALPHABETS}
        index = [self.plain(width) for _ in range(self.count + 1)]
        self.starts = [self.at + offset for offset in index]
        assert index[0] == 0

    def plain(self, width):
        self.at += width
        assert self.at <= len(self.bits)
        return int("0" + self.bits[self.at - width : self.at], 2)

    def code(self, size):
        lengths = []
        while len(lengths) < size:
            length = self.plain(4)
            lengths += [length] if length else [0] * (1 + self.plain(5))
        assert len(lengths) == size

        words, word, previous = {}, 0, 0
        for length, symbol in sorted((n, symbol) for symbol, n in enumerate(lengths) if n):
            word <<= length - previous
            words[f"{word:0{length}b}"] = symbol
            word, previous = word + 1, length
        return words

    def symbol(self, alphabet):
        for length in range(1, 16):
            symbol = self.codes[alphabet].get(self.bits[self.at : self.at + length])
            if symbol is not None:
                self.at += length
                return symbol
        raise AssertionError(f"no word of {alphabet} at bit {self.at}")

    def in_bucket(self, bucket):
        if bucket < 8:
            return bucket
        power, quarter = divmod(bucket - 8, 4)
        return (8 << power) + quarter * (2 << power) + self.plain(power + 1)

    def number(self, alphabet):
        return self.in_bucket(self.symbol(alphabet))

    def link(self, alphabet, scene):
        number = self.number(alphabet)
        return scene + (-(number + 1) // 2 if number % 2 else number // 2)

    def enter(self, stack, scene):
        """Returns the stack of frames after a move to this scene."""
        self.at = self.starts[scene]
        below = []
        if scene != 0:
            below = stack[: [frame.scene for frame in stack].index(self.link("parent", scene)) + 1]
            if not below[-1].is_kept:
                below[-1] = below[-1]._replace(entries=[b""] + below[-1].entries[1:])

        is_kept = self.plain(1) == 1
        choices = [self.link("choice", scene) for _ in range(self.number("choice_count"))]
        phrase_count = self.number("phrase_count")
        stack = below + [Frame(scene, is_kept, choices, [None] * (phrase_count + 1), [])]
        for entry in range(1, phrase_count + 1):
            self.fill(stack, entry, self.number("phrase_size"))
        self.fill(stack, 0, self.number("text_size"))
        assert self.at == self.starts[scene + 1]
        return stack

    def fill(self, stack, own_entry, own_size):
        out = stack[-1].entries[own_entry] = bytearray()
        while len(out) < own_size:
            token = self.symbol("token")
            if token < 256:
                out.append(token)
                continue

            kind = "whole" if token == 256 else "part"
            length = None if kind == "whole" else self.in_bucket(token - 257)
            bucket, counts_down = divmod(self.symbol(f"{kind}_level"), 2)
            level = self.in_bucket(bucket)
            frame = stack[-1 - level] if counts_down else stack[level]
            entry = self.number(f"{kind}_entry")
            source = frame.entries[entry]
            size = own_size if source is out else len(source)
            length = size if kind == "whole" else length
            offset = self.plain((size - length).bit_length())
            assert length > 0 and offset + length <= size
            overlaps = offset + length > len(source)
            stack[-1].copies.append(Copy(frame.scene, entry, kind == "whole", counts_down, overlaps))
            for at in range(offset, offset + length):
                out.append(source[at])
        assert len(out) == own_size

    def names(self):
        self.at = self.starts[-1]
        names, name = [], b""
        for _ in range(self.count):
            name = name[: self.number("name_size")]
            name += bytes(self.symbol("name_byte") for _ in range(self.number("name_size")))
            names.append(name.decode())
        assert self.bits[self.at :] == "0" * (-self.at % 8)
        return names


def read(file):
    """Returns a packed script's text, as a script, and each scene's frame."""
    packed = Packed(file)
    frames, most_memory, waiting = [None] * packed.count, 0, [([], 0)]
    while waiting:
        stack, scene = waiting.pop()
        if frames[scene] is None:
            stack = packed.enter(stack, scene)
            frames[scene] = stack[-1]
            memory = sum(12 + sum(4 + len(entry) for entry in frame.entries) for frame in stack)
            most_memory = max(most_memory, memory)
            waiting += [(stack, choice) for choice in stack[-1].choices]
    assert most_memory == packed.memory

    names, script = packed.names(), b""
    for name, frame in zip(names, frames):
        targets = "".join(f" {names[choice]}" for choice in frame.choices)
        script += f"== {name}{' ->' if targets else ''}{targets}\n".encode() + frame.entries[0]
    return script, frames


def fewest_uses(frames):
    """How often the least used phrase is copied."""
    uses = Counter((copy.scene, copy.entry) for frame in frames for copy in frame.copies)
    return min(uses[frame.scene, entry] for frame in frames for entry in range(1, len(frame.entries)))


def saves(file):
    """Returns each scene's name, its text and its save."""
    packed, frames = Packed(file), read(file)[1]
    names = packed.names()
    for frame in frames:
        chain = [frame.scene]
        while chain[-1] != 0:
            packed.at = packed.starts[chain[-1]]
            chain.append(packed.link("parent", chain[-1]))
        yield names[frame.scene], frame.entries[0], save([names[scene] for scene in chain])


def save(names):
    body = b"".join(struct.pack("<I", len(name)) + name for name in map(str.encode, names))
    body = struct.pack("<I", len(names)) + body
    return b"BSS1" + struct.pack("<I", zlib.crc32(body)) + body
