#!/usr/bin/env python3
"""Holds saves to FORMAT.md, and tries them on an old packed script and on the deepest stories."""
import os
import resource
import subprocess
from pathlib import Path

import reference
from stories import render

FROZEN = Path(__file__).parent / "frozen" / "maze.pack"
slot = Path("slot")


def run(*arguments):
    done = subprocess.run([os.environ["PROGRAM"], *arguments], capture_output=True, timeout=120)
    return done.returncode, done.stdout.decode(), done.stderr.decode()


def play(*arguments):
    """The ticket allows two seconds. They're the processor's, so a busy machine passes too."""
    before = sum(resource.getrusage(resource.RUSAGE_CHILDREN)[:2])
    result = run("play", *arguments)
    seconds = sum(resource.getrusage(resource.RUSAGE_CHILDREN)[:2]) - before
    assert seconds < 2, (arguments, seconds)
    return result


def pack(name, script, *options):
    Path("story").write_text(script)
    assert run("pack", "story", "-o", name, *options)[0] == 0


for name, text, save in reference.saves(FROZEN.read_bytes()):
    assert play(FROZEN, "--from", name, "--save", slot) == (0, text.decode(), "")
    assert slot.read_bytes() == save
    assert play(FROZEN, "--resume", slot) == (0, text.decode(), "")

# A line of 100,000 scenes, each of which can also go a long way back.
count = 100_000
texts = [f"Step {scene}.\n" for scene in range(count)]
line = render(texts, [[(scene + 1) % count, scene // 2] for scene in range(count)])
pack("line", line)
assert play("line", "--from", "s99999", "--save", slot) == (0, texts[-1], "")
assert slot.read_bytes() == reference.save([f"s{scene}" for scene in reversed(range(count))])
assert play("line", "2", "--resume", slot) == (0, texts[-1] + texts[49_999], "")

# Only one name is left, and it's the last to be tried. Its scene is now at the far end.
renamed = line.replace(" s", " t").replace(" t99999", " s0")
pack("renamed", renamed, "--memory", str(16 * count + len(texts[-1])))
notice = "storypack: the saved scene s99999 is gone, so you're back at s0\n"
assert play("renamed", "--resume", slot, "--save", slot) == (0, texts[-1], notice)
assert slot.read_bytes() == reference.save(["s0"] + [f"t{n}" for n in reversed(range(count - 1))])

# A dominator fills the whole buffer, and has a great many choices.
texts = ["\n", "a" * 100_000 + "\n"] + texts[:1000]
choices = [[1], [2] * 500_000] + [[scene + 1] for scene in range(2, 1001)] + [[]]
pack("full", render(texts, choices), "--memory", str(32 + len(texts[1])))
assert play("full", "--from", "s1001") == (0, texts[-1], "")

# The command line escapes this character, and the name still has to match.
pack("odd", "== a -> \U0010fe80\n== \U0010fe80\nFound.\n")
assert play("odd", "--from", "\U0010fe80".encode()) == (0, "Found.\n", "")

# A file that's larger than any save isn't read.
Path("huge").touch()
os.truncate("huge", 1 << 36)
assert play("odd", "--resume", "huge") == (1, "", "storypack: this isn't a save\n")
Path("huge").unlink()

# A link doesn't hide the packed script, and a reader whose text was lost keeps their place.
os.link("odd", "hard")
os.symlink("odd", "soft")
for link in ["hard", "soft"]:
    assert play("odd", "--save", link)[:2] == (2, "")

before = slot.read_bytes()
reader, writer = os.pipe()
os.close(reader)
command = [os.environ["PROGRAM"], "play", "odd", "1", "--save", slot]
done = subprocess.run(command, stdout=writer, stderr=subprocess.DEVNULL, timeout=120)
assert done.returncode == 2 and slot.read_bytes() == before

# Devices and pipes aren't replaced, and nor is a file that a standard stream leads to.
save = reference.save(["a"])
command = [os.environ["PROGRAM"], "play", "odd", "--save"]
assert play("odd", "--save", "/dev/null") == (0, "", "")
assert subprocess.check_output(command + ["/dev/stdout"], timeout=120) == save
log = Path("log")
for stream in ["/dev/stdout", "/dev/stderr", "/dev/fd/1", "/dev/fd/2"]:
    log.write_bytes(b"Earlier.\n")
    with log.open("ab") as out:
        subprocess.run(command + [stream], stdout=out, stderr=out, check=True, timeout=120)
    assert log.read_bytes() == b"Earlier.\n" + save

# Any other descriptor's file would be emptied.
with log.open("ab") as out:
    command.append(f"/dev/fd/{out.fileno()}")
    done = subprocess.run(command, pass_fds=[out.fileno()], capture_output=True, timeout=120)
assert done.returncode == 2 and log.read_bytes() == b"Earlier.\n" + save

# A file that's written while the scenes are printed is spared too. This scene fills the pipe.
text = "a" * 2_000_000 + "\n"
pack("long", "== a\n" + text)
command = [os.environ["PROGRAM"], "play", "long", "--save", "late"]
with subprocess.Popen(command, stdout=subprocess.PIPE, stderr=subprocess.DEVNULL) as playing:
    first = playing.stdout.read(1)
    Path("late").write_text("A new chapter.\n")
    assert first + playing.stdout.read() == text.encode()
assert playing.returncode == 2 and Path("late").read_text() == "A new chapter.\n"

# Only a file's first bytes are read, so a damaged save of any size is replaced at once.
Path("huge").write_bytes(b"BSS1")
os.truncate("huge", 1 << 36)
assert play("odd", "--save", "huge")[0] == 0 and Path("huge").read_bytes() == save
