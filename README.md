# storypack

Compresses a branching story for a player program that has little memory. Each scene copies text
only from its *dominators*, the scenes that lie on every route to it. Phrases that rival branches
share are lifted into a hidden *preface* at their common dominator.

## Running it
Build it with `stet build -o storypack`.

    $ ./storypack pack examples/lighthouse.story -o lighthouse.pack
    story   6 scenes, 1,233 bytes of text
    packed  702 bytes
    lifted  7 phrases, saving 83 bytes
    memory  927 bytes at most, on reaching bell

    $ ./storypack pack examples/lighthouse.story -o lighthouse.pack --memory 512
    $ ./storypack play lighthouse.pack 1 2 2 1 1   # the scenes along a route, by choice number
    $ ./storypack inspect lighthouse.pack          # each scene's dominator, memory and preface
    $ ./storypack unpack lighthouse.pack           # the script again

The report goes to standard error. **The reported memory leaves out the packed script and its code
tables,** and so does `--memory`. `play` holds those too: the whole file, and about 1 KB of tables.

The exit code is 1 for a bad script, a limit that can't be met, a damaged file or save, or a scene
or a choice that isn't there, even one to undo. It's 2 for a bad command line or a failed read or
write. If `pack` fails, the earlier packed script is as it was. If only the very last sync fails,
the new one is in place, so `pack` warns that it may not outlast a power cut, and exits with 0.

## Taking a choice back
    $ ./storypack play lighthouse.pack 1 2 back 1   # prints five scenes, and ends where 1 1 does

The word `back`, in lower case, can stand wherever a choice's number can. It undoes the latest
choice that hasn't been undone yet, and prints again the scene where that was taken. It works at an
ending too, and several in a row go further back. Each counts as a step in messages.

Only this run's choices can be undone, so there are none at first, even after `--from` or
`--resume`. With none left, `play` stops there, names the step and exits with 1.

The scenes are unpacked again in the reported memory. A run with `back` also keeps a list with 4
bytes for each choice that it could undo. Like the command line, **that list isn't counted.**

## Saving a reader's place
    $ ./storypack play lighthouse.pack 1 2 --save slot              # save at the last scene printed
    $ ./storypack play lighthouse.pack 2 --resume slot --save slot  # go on from there
    $ ./storypack play lighthouse.pack 1 --from cliff               # begin at any scene

`--from` and `--resume` print their scene, and then follow the choices. Give one or the other.
`--save` is only written if the rest of the run succeeds, and can't be the packed script.
It replaces a regular file only if that's empty or begins with `BSS1`, as even a damaged save does.
Any other, or one that can't be read, is refused before anything is printed, with exit code 2.

A save has the names of its scene and of that scene's dominators, and no text. It also works with a
later edition, however that was rewritten or packed:
- If the edition has a scene of the saved name, play begins there.
- Otherwise the reader is moved back to the nearest of the saved dominators whose name is left, and
  standard error names both scenes. Any choices were meant for another scene, so then the scene is
  printed, no choice or `back` is taken, nothing is saved and the exit code is 1.
- If none of those names is left, nothing is printed and the exit code is 1.

**Only names are compared.** So a renamed scene counts as cut, and another story's save is accepted
if it shares a name.

## The script
    == harbor -> cliff tavern
    Fog sits on the harbor.
    == cliff -> harbor
    The path is slick with spray.
    == tavern
    The end.

A heading gives a scene's name, which is one word, and the scenes that its choices lead to. The story
starts at the first scene. A scene's text is every byte up to the next heading. To start a line of
text with `== `, write `\== `.

[FORMAT.md](FORMAT.md) describes the packed script and saves, for anyone who writes a player, and
src/player.stet is one that works in a single buffer of the reported size.

## Size and speed
These are for the novel that test/large.py packs, on four cores. It has 5,000 scenes that fork and
merge, with 1,637 KB of made-up words. For comparison, `gzip -9` makes 596 KB of the whole script,
but can't start at a scene.

| Memory limit | Memory needed | Packed | Without lifting | Time to pack |
|-|-|-|-|-|
| none | 164 KB | 431 KB | 593 KB | 4 s |
| 65,536 | 51 KB | 428 KB | 610 KB | 7 s |
| 16,384 | 16 KB | 492 KB | 670 KB | 5 s |

A long passage that many scenes repeat is stored once, if the limit has room for it wherever it
could be needed, unless other uses of that room make a smaller file. Finding that out can take a
second search, and so up to twice as long.

The packer itself takes 70 to 260 times the script's size in memory. A script of 14 MB packs in
about 45 s, and unpacks in 0.3 s.

At the end of 100,000 scenes in a line, `--from`, `--save` and `--resume` take about 0.1 s, and the
save has 1 MB of names. Getting to a scene takes the reported memory and a few fixed variables.
Looking up names, and reading and writing a save, take more memory, which isn't counted.

A `back` usually costs what a choice does, and 88,000 choices and as many `back`s take 0.4 s. But it
has to unpack each dominator that the undone choice let go. Undoing a jump from the end of that line
to its start takes 0.06 s, each time.

## How sure it is
**Checked on every run of `pack`.** It's proved that the packer gives no file that fails these.
- No route can skip a scene that's counted as a dominator.
- The real player visits each scene once, and gets its exact name, choices and text.
- The player's buffer is just the size that's reported and is within the limit, and the scene that
  the report names fills it.
- Each phrase in the file is copied at least twice, and the file would be a whole byte longer without
  that one phrase. The sum that gives that length is only tested, against really writing the file.

**Proved of any file that has passed those checks**
- From any scene and by any route, with or without loops or `back`, `play` prints each scene's exact
  text and nothing else. So a reader who begins again at a scene sees what they'd have seen without
  stopping, unless they try to go back past it.
- A scene copies only from its own text and preface, and from those of scenes that no route to it
  can skip.
- After going back, a reader's steps lead to the same scenes as if they'd never taken the choices
  that were undone.
- `play` begins at the scene that's named, or at the first of a save's names that the edition has. A
  reader who's moved back sees that one scene, and takes no step.
- Once `play` has accepted its command line and read its files, only these can stop it before it
  saves: a failure to print, a name or a choice that the story doesn't have, a `back` with nothing to
  undo, or steps given by a reader who's moved back.
- If `play` stops at a step, that's the first that can't be taken, and it has printed just the scenes
  before it.
- The names chosen for a scene's save are its own, and then only those of scenes that no route to it
  can skip. Writing them to the file and reading them back are only tested.
- The reported saving isn't negative. Nothing checks that it's the right amount.

**Proved of any file at all.** That includes a *forged* one, which has been changed and given a
checksum to match. A forged file can still print wrong text, or ask for gigabytes of memory.
- Reading a script or a save can't crash, and nor can playing, short of running out of memory.
  Reading the command line, printing error messages and writing a save are only tested.
- Opening the file, finding the first scene and taking a step never loop forever.
- The player's buffer is always the size that the file asks for. At a scene, it holds the same bytes
  by any route, with or without `back`, or if play began there.
- The player allocates nothing more to take a choice, to go back, or to get to its first scene. That
  leaves out `play`'s list of the choices to undo.
- No save is written until all the scenes have been printed.

**Where the proofs stop.** They run from the scenes that were read to the file's bytes, and from
those bytes to what `play` prints. They're about this program's player, and not about FORMAT.md.
Nothing is proved of how the packer searches, so a bug there would show as a worse file, or as a
`pack` that stops and writes nothing. In particular, a short phrase that would pay and would fit may
not be lifted, and storing a long passage only once is only tested.

**Only tested**
- A valid story does pack, at any limit down to the least that a refusal names, and always to the
  same file.
- A long passage that scenes repeat is stored once if the limit has room for it, even with no byte
  to spare. That's tried by the file's size, on lines, fans, and stories that fork and merge.
- `--memory` is the limit that's checked, and the report prints the memory that was checked.
- The command line's words are read as the right steps, and a step that can't be taken gives exit
  code 1 and its message.
- After going back, the save is the same as if the undone choices had never been taken.
- Going back stays quick in a deep story. That's tried with 80,000 steps among 100,000 scenes.
- `--from` and `--resume` pass on the name or the save that was given.
- `--save` writes the names for the last scene printed, nearest first and with no dominator missing,
  and `--resume` reads back the same names. Saves follow FORMAT.md.
- `--save` replaces no regular file but an empty one or a save.
- A damaged save is refused. A run that fails leaves the earlier save, and a kill or a power cut
  leaves the old one or the new.
- Beginning at a scene unpacks no scene that could be skipped, and takes under two seconds at the
  end of 100,000 scenes.
- A story whose scenes are much alike takes at most three times as long to pack as a novel of its
  size. That's tried on stories of 0.5 to 4 MB, of letters and of maps.
- Files follow FORMAT.md: test/reference.py is a second reader that shares no code with the program.
  Both readers also unpack an older file, which is kept in test/frozen/.
- Each single lift shrinks the file and keeps to the limit. Tests write and unpack the file after
  each one.
- No dominator is missed, and every scene has a route, so some route needs all the reported memory.
- A script is read as it's written, and `unpack` gives it back.
- A damaged packed script is refused by its checksum, and one with a forged checksum doesn't crash
  `unpack` or `inspect`. The part of a buffer that isn't needed is never touched.
- The file that was checked is the one that's saved. A kill or a power cut leaves the old output or
  the new one. If any one call to the disk fails, `pack` exits with 0 just if it replaced the old.
