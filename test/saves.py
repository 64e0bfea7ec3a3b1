#!/usr/bin/env python3
"""Holds saves to FORMAT.md, and tries them on an old packed script and on the deepest stories."""
import os
import subprocess
from pathlib import Path

import reference
from program import FROZEN_PACK, PROGRAM, Result, pack, run
from stories import long_line, render

# Beginning at a scene, saving and resuming each have to take less than this, in any story.
MOST_SECONDS = 2

# The start has no text, and the command line escapes the character that names the other scene.
ODD_NAME = "\U0010fe80"
TWO_SCENES = f"== a -> {ODD_NAME}\n== {ODD_NAME}\nFound.\n"

HUGE_SIZE = 1 << 36
slot = Path("slot")


def check(function):
    """Runs a check at once, in an empty folder that's named after it."""
    os.mkdir(function.__name__)
    os.chdir(function.__name__)
    function()
    os.chdir("..")


def play(*arguments):
    result = run("play", *arguments)
    assert result.seconds < MOST_SECONDS, (arguments, result.seconds)
    return result


def printed(text):
    return Result(stdout=text.encode())


def save_to(path, *steps):
    """The command, for the checks that give it streams of their own."""
    return [PROGRAM, "play", "packed", *steps, "--save", path]


@check
def each_scene_of_an_old_file_is_saved_and_resumed():
    for name, text, save in reference.saves(FROZEN_PACK.read_bytes()):
        assert play(FROZEN_PACK, "--from", name, "--save", slot) == Result(stdout=text)
        assert slot.read_bytes() == save
        assert play(FROZEN_PACK, "--resume", slot) == Result(stdout=text)


@check
def the_deepest_scene_is_saved_and_resumed_even_after_renaming():
    texts, choices = long_line()
    count, script = len(texts), render(texts, choices)
    pack(script)
    assert play("packed", "--from", "s99999", "--save", slot) == printed(texts[-1])
    assert slot.read_bytes() == reference.save([f"s{scene}" for scene in reversed(range(count))])
    assert play("packed", "2", "--resume", slot) == printed(texts[-1] + texts[49_999])

    # Only one name is left, and it's the last to be tried. Its scene is now at the far end.
    pack(script.replace(" s", " t").replace(" t99999", " s0"), 16 * count + len(texts[-1]))
    notice = "storypack: the saved scene s99999 is gone, so you're back at s0\n"
    assert play("packed", "--resume", slot, "--save", slot) == Result(0, texts[-1].encode(), notice)
    renamed = [f"t{scene}" for scene in reversed(range(count - 1))]
    assert slot.read_bytes() == reference.save(["s0"] + renamed)


@check
def play_begins_below_a_dominator_that_fills_the_buffer_and_has_many_choices():
    texts = ["\n", "a" * 100_000 + "\n"] + [f"Step {scene}.\n" for scene in range(1000)]
    choices = [[1], [2] * 500_000] + [[scene + 1] for scene in range(2, 1001)] + [[]]
    pack(render(texts, choices), 32 + len(texts[1]))
    assert play("packed", "--from", "s1001") == printed(texts[-1])


@check
def a_name_that_the_command_line_escapes_still_matches():
    pack(TWO_SCENES)
    assert play("packed", "--from", ODD_NAME.encode()) == printed("Found.\n")


@check
def a_file_that_is_larger_than_any_save_is_not_read():
    pack(TWO_SCENES)
    slot.touch()
    os.truncate(slot, HUGE_SIZE)
    assert play("packed", "--resume", slot) == Result(1, stderr="storypack: this isn't a save\n")
    slot.unlink()


@check
def a_damaged_save_of_any_size_is_replaced_at_once():
    pack(TWO_SCENES)
    slot.write_bytes(b"BSS1")
    os.truncate(slot, HUGE_SIZE)
    assert play("packed", "--save", slot).exit_code == 0
    assert slot.read_bytes() == reference.save(["a"])


@check
def a_link_does_not_hide_the_packed_script():
    pack(TWO_SCENES)
    os.link("packed", "hard")
    os.symlink("packed", "soft")
    for link in ["hard", "soft"]:
        result = play("packed", "--save", link)
        assert result.exit_code == 2 and result.stdout == b""


@check
def a_reader_whose_text_was_lost_keeps_their_place():
    pack(TWO_SCENES)
    before = reference.save(["a"])
    slot.write_bytes(before)
    reader, writer = os.pipe()
    os.close(reader)
    done = subprocess.run(save_to(slot, "1"), stdout=writer, stderr=subprocess.DEVNULL, timeout=120)
    os.close(writer)
    assert done.returncode == 2 and slot.read_bytes() == before


@check
def a_device_or_a_pipe_takes_a_save():
    pack(TWO_SCENES)
    assert play("packed", "--save", "/dev/null") == Result()
    assert subprocess.check_output(save_to("/dev/stdout"), timeout=120) == reference.save(["a"])


@check
def a_file_that_a_standard_stream_leads_to_is_added_to():
    pack(TWO_SCENES)
    log = Path("log")
    for stream in ["/dev/stdout", "/dev/stderr", "/dev/fd/1", "/dev/fd/2"]:
        log.write_bytes(b"Earlier.\n")
        with log.open("ab") as out:
            subprocess.run(save_to(stream), stdout=out, stderr=out, check=True, timeout=120)
        assert log.read_bytes() == b"Earlier.\n" + reference.save(["a"])


@check
def any_other_descriptor_is_refused_since_its_file_would_be_emptied():
    pack(TWO_SCENES)
    log, before = Path("log"), b"Earlier.\n" + reference.save(["a"])
    log.write_bytes(before)
    with log.open("ab") as out:
        command = save_to(f"/dev/fd/{out.fileno()}")
        done = subprocess.run(command, pass_fds=[out.fileno()], capture_output=True, timeout=120)
    assert done.returncode == 2 and log.read_bytes() == before


@check
def a_file_that_is_written_while_the_scenes_are_printed_is_spared():
    text = "a" * 2_000_000 + "\n"  # This fills the pipe.
    pack("== a\n" + text)
    command = save_to(slot)
    with subprocess.Popen(command, stdout=subprocess.PIPE, stderr=subprocess.DEVNULL) as child:
        first = child.stdout.read(1)
        slot.write_text("A new chapter.\n")
        assert first + child.stdout.read() == text.encode()
    assert child.returncode == 2 and slot.read_text() == "A new chapter.\n"
