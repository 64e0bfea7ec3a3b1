"""Runs the built program for the scripts."""
import os
import resource
import subprocess
from dataclasses import dataclass, field
from pathlib import Path

PROGRAM = os.environ["PROGRAM"]

# Users have files like this one, so it must never be packed again to make a test pass.
FROZEN_PACK = Path(__file__).parent / "frozen" / "maze.pack"


@dataclass
class Result:
    """How a run ended. Its times are the processor's, so a busy machine doesn't add to them."""

    exit_code: int = 0
    stdout: bytes = b""
    stderr: str = ""
    user_seconds: float = field(default=0, compare=False)
    seconds: float = field(default=0, compare=False)  # The user's and the system's together.


def run(*arguments, timeout=120):
    before = resource.getrusage(resource.RUSAGE_CHILDREN)
    done = subprocess.run([PROGRAM, *arguments], capture_output=True, timeout=timeout)
    after = resource.getrusage(resource.RUSAGE_CHILDREN)
    user, system = after.ru_utime - before.ru_utime, after.ru_stime - before.ru_stime
    return Result(done.returncode, done.stdout, done.stderr.decode(), user, user + system)


def succeed(*arguments, timeout=120):
    result = run(*arguments, timeout=timeout)
    assert result.exit_code == 0, (arguments[:10], result.exit_code, result.stderr)
    return result


def pack(script, limit=None, timeout=120):
    """Writes a script to `story`, and packs it to `packed`."""
    Path("story").write_text(script)
    options = [] if limit is None else ["--memory", str(limit)]
    return succeed("pack", "story", "-o", "packed", *options, timeout=timeout)
