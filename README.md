# storypack

Compresses a branching story for a player program that has little memory. Each scene copies text
only from its *dominators*, the scenes that lie on every route to it. Phrases that rival branches
share are lifted into a hidden *preface* at their common dominator.

## Running it
Build it with `stet build -o storypack`.

    $ ./storypack pack examples/lighthouse.story -o lighthouse.pack
    story   6 scenes, 1,233 bytes of text
    packed  702 bytes
    lifted  7 phrases, saving 80 bytes
    memory  927 bytes at most, on reaching bell

    $ ./storypack pack examples/lighthouse.story -o lighthouse.pack --memory 512
    $ ./storypack play lighthouse.pack 1 2 2 1 1   # the scenes along a route, by choice number
    $ ./storypack inspect lighthouse.pack          # each scene's dominator, memory and preface
    $ ./storypack unpack lighthouse.pack           # the script again

The report goes to standard error. The exit code is 1 for a bad script, a limit that can't be met, a
damaged file or a choice that isn't there, and 2 for a bad command line or a failed read or write.

## The script
    == harbor -> cliff tavern
    Fog sits on the harbor.
    == cliff -> harbor
    The path is slick with spray.
    == tavern
    The end.

A heading gives a scene's name, which is one word, and the scenes that its choices lead to. The story
starts at the first scene. A scene's text is every byte up to the next heading. To start a line of
text with `== `, write `\== `.

[FORMAT.md](FORMAT.md) describes the packed script, for anyone who writes a player, and
src/player.stet is one that works in a single buffer of the reported size.

## Size and speed
These are for 5,000 scenes that fork and merge, with 1,755 KB of English prose, on four cores. For
comparison, `gzip -9` makes 576 KB of the whole script, but can't start at a scene.

| Memory limit | Memory needed | Packed | Without lifting | Time to pack |
|-|-|-|-|-|
| none | 282 KB | 518 KB | 629 KB | 3 s |
| 65,536 | 65 KB | 557 KB | 658 KB | 5 s |
| 16,384 | 16 KB | 625 KB | 714 KB | 4 s |

The packer itself takes 70 to 250 times the script's size in memory. A script of 14 MB packs in
about 45 s, and unpacks in 0.1 s.

## How sure it is
**Proved**
- No route, with or without loops, reaches a scene without passing through every scene that's taken
  to dominate it. The tree is checked on every run, and the proof is that this check is enough.
- Reading a script, and opening a packed script's header and code tables, can't crash on any bytes,
  short of running out of memory.
- The player allocates nothing when it takes a choice.
- The packed file is never larger than the version with no prefaces that its saving is measured from.

**Checked on every run of `pack`,** before anything is written. It's proved that this isn't skipped.
- The real player unpacks every scene to its exact text, holding only that scene's dominators.
- The most memory that it needs is just what's reported, and is within the limit.

**Only tested**
- A valid story does pack, at any limit down to the least that a refusal names.
- A scene is the same by any route. The check above visits each scene once, and tests take long
  random routes with loops.
- Each single lift shrinks the file and keeps to the limit. Tests write and unpack the file after
  each one.
- No dominator is missed, and each copy is from a scene that can't be skipped, against a plain search.
- A script is read as it's written, and `unpack` gives it back.
- A damaged packed script is refused by its checksum, and one with a forged checksum doesn't crash the
  player. A forged header can still ask for a buffer of up to 4 GiB.
- A kill, a power cut or a failing disk leaves the old output or the new one.
