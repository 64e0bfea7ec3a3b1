# storypack

storypack compresses a branching story, such as a visual novel, for a player program that has little
memory. Each scene copies text only from its *dominators*, the scenes that lie on every route to it.
Phrases that rival branches share are lifted into a hidden *preface* at their common dominator. The
command writes a packed script, reports the most memory that any route needs, and can play it.

## Writing a story
A script is a list of scenes. This one is examples/key.story:

    == harbor -> cliff tavern
    Fog sits on the harbor.
    == cliff -> door harbor
    On the path you find a brass key on a loop of red string.
    == tavern -> door
    The landlady hands you a brass key on a loop of red string.
    == door
    The key turns. The end.

A heading gives a scene's name, which is one word, and the scenes that its choices lead to. Its text
is every byte up to the next heading. To start a line of text with `== `, write `\== `. The story
starts at the first scene, and if no route reaches some scene, `pack` names it and refuses the
script.

## Packing and playing
Build the program with `stet build -o storypack`. Then pack the story, and play it by giving the
number of each choice, counting from 1.

    $ ./storypack pack examples/key.story -o key.pack
    story   4 scenes, 166 bytes of text
    packed  253 bytes
    lifted  1 phrase, saving 12 bytes
    memory  158 bytes at most, on reaching tavern
    $ ./storypack play key.pack 2 1
    Fog sits on the harbor.
    The landlady hands you a brass key on a loop of red string.
    The key turns. The end.

The report goes to standard error. A story this short gains nothing, because of the file's code
tables, so try examples/lighthouse.story too. To limit the player's memory, add `--memory BYTES` to
`pack`. `inspect key.pack` lists each scene's dominator, memory and preface, and `unpack key.pack`
prints the script again.

[FORMAT.md](FORMAT.md) describes the files, for anyone who writes another player.

### Taking a choice back
The word `back`, in lower case, undoes the latest choice that hasn't been undone, and prints again
the scene where that was taken. It works at an ending too, and counts as a step in messages.

    $ ./storypack play key.pack 1 back 2
    Fog sits on the harbor.
    On the path you find a brass key on a loop of red string.
    Fog sits on the harbor.
    The landlady hands you a brass key on a loop of red string.

Only this run's choices can be undone. At a `back` with nothing to undo, or at a choice that isn't
there, `play` stops and names the step.

### Saving a reader's place
`--save` records the last scene printed, once the rest of the run has succeeded. `--resume` begins
at a saved scene, and `--from NAME` at any scene, so give only one of them. That scene is printed,
and then the steps are taken.

    $ ./storypack play key.pack --from cliff --save key.save
    On the path you find a brass key on a loop of red string.
    $ ./storypack play key.pack 1 --resume key.save --save key.save
    On the path you find a brass key on a loop of red string.
    The key turns. The end.

A save has just the names of its scene and of that scene's dominators, so it works with a later
edition too. If its scene is gone, the reader is moved back to the nearest of those that's left, and
standard error names both. Any steps were meant for another scene, so if there are some, `play`
prints that one scene, saves nothing and fails. If no name is left, it prints nothing and fails.

## Limits to know
- **The reported memory and `--memory` cover only the player's buffer.** `play` also holds the whole
  packed script, about 1 KB of code tables, its steps, and 4 bytes for each choice that a `back`
  could undo. Looking up names, and reading or writing a save, take more.
- **Saves go only by names.** So a renamed scene counts as cut, and another story's save is accepted
  if it shares a name.
- `--save` replaces a regular file only if that's empty or begins with `BSS1`, as even a damaged
  save does. Any other, or one that can't be read, is refused before anything is printed.
- A *forged* file is one that has been changed and given a checksum to match. It can print wrong
  text or ask for gigabytes of memory, so don't take packed scripts from strangers.
- A script can have up to 1 GiB, but the packer takes 70 to 260 times its size in memory.
- A `back` usually costs what a choice does, but it has to unpack each dominator that the choice let
  go. Undoing a jump over 100,000 scenes takes 0.06 s each time.

## When a run fails
The exit code is 1 for a bad script, a limit that can't be met, a damaged file, a scene that isn't
there, or a step that can't be taken. It's 2 for a bad command line, a refused output, or a failed
read or write.

A run that fails leaves the earlier packed script or save as it was. If only the last sync to the
disk fails, the new file is in place, so the run warns that it may not outlast a power cut, and
exits with 0. **The exception** is when the disk then can't say which file is there. `pack` exits
with 2 in that case, although the new file may be in place, and so does `play --save`.

## Size and speed
test/large.py packs a novel of 5,000 scenes, with 1,637 KB of made-up words. These are its figures
on four cores. For comparison, `gzip -9` makes 596 KB of it, but can't start at a scene.

| Memory limit | Memory needed | Packed | Without lifting | Time to pack |
|-|-|-|-|-|
| none | 164 KB | 431 KB | 593 KB | 4 s |
| 65,536 | 51 KB | 428 KB | 610 KB | 7 s |
| 16,384 | 16 KB | 492 KB | 670 KB | 5 s |

A script of 14 MB packs in about 45 s. A story that repeats a long passage can take up to twice as
long as usual, since finding room to store it once can take a second search.

## What's proved, and what's only tested
`pack` checks its file on every run, and it's proved that the packer gives no file that fails the
check. For any file that has passed, the three main promises are proved:

1. **Every scene unpacks to its exact text by any route.** `play` prints that text and nothing else,
   from any scene, and with or without loops or `back`.
2. **A scene never refers to one that the player could have skipped.**
3. **A phrase is lifted only if the total shrinks and the memory limit still holds.** Each phrase is
   copied at least twice, and the file would be a byte longer without it, although the sum that
   gives that length is only tested. The player's buffer is the reported size and is within the
   limit, and the scene that the report names fills it.

It's also proved that `play` begins such a file at the named scene, or at the first of a save's
names that the edition has, and that a reader who's moved back takes no step. Resuming shows what
the reader would have seen without stopping, unless they try to go back past that scene. The names
chosen for a save are its scene's, and then only those of scenes that can't be skipped.

The rules for steps are proved too. After a `back`, they lead where they would have without the
undone choice. `play` stops at the first that can't be taken, having printed just the scenes before
it. Once it has read its files, only such a step, a missing name, a moved reader's steps or a
failure to print can stop it before it saves.

Some things are proved of any file, even a forged one. Reading a script or a save can't crash, and
nor can playing, short of running out of memory. Opening a file, finding the first scene and taking
a step never loop forever. The player's buffer is the size that the file asks for, and holds the
same bytes at a scene by any route. The player allocates nothing more to reach a scene. No save is
written until every scene has been printed.

The proofs run from the scenes that were read to the file's bytes, and from those to what `play`
prints. The rest is only tested:
- **The search.** A valid story packs at any limit down to the least that a refusal names, and
  always to the same file. No dominator is missed, and some route needs all the reported memory. A
  long passage is stored once if there's room, unless other uses of that room make a smaller file,
  but a short phrase that would pay may be missed. A bug here would show as a worse file, or as a
  `pack` that writes nothing.
- **The command.** Its words, options, messages, exit codes and report are right, and `unpack` gives
  back the script that was read. The reported saving is proved not to be negative, but nothing
  checks its amount.
- **The formats.** Files follow FORMAT.md, by a second reader in test/reference.py, and an older
  file still plays. A damaged file is refused, and a forged one doesn't crash `unpack` or `inspect`.
- **Saves.** They name every dominator, are written and read back faithfully, show no trace of an
  undone choice, and replace only what they may.
- **The disk.** The file that was checked is the one that's written. A kill or a power cut leaves
  the old file or the new, and if the disk fails once, the exit code says which is there.
- **Speed.** A story whose scenes are much alike packs within three times a novel's time. Beginning
  at a scene unpacks only that scene and its dominators. That, saving and going back all stay quick
  among 100,000 scenes.
