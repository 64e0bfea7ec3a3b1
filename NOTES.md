# Notes

## Open questions about the spec
- **What should happen to a scene that no route reaches?** It has no dominators to speak of, and is
  usually a forgotten choice, so the script is refused and the scene is named.
- **What if the dominators' text alone is over the memory limit?** The spec applies the limit only
  to lifting. Here it bounds everything: the player drops some scenes' text once it's been shown,
  and nothing copies from those. A limit is refused only if it's too small even then.
- **What counts as memory?** All that changes as the player moves: the text and prefaces that it
  holds, and its bookkeeping for them. The packed script, which is only read, its code tables and
  the player's few fixed variables aren't counted. `play` holds those too: the whole packed script,
  and about 1 KB of tables. Should the limit cover them, for a player that can't read in place?
- **What is "the total shrinks" measured against?** The finished file, written again without that
  one phrase and with new Huffman codes. Its copies are replaced in two ways, by plain bytes and by
  the phrase's own tokens, and the file has to be a whole byte longer both times. It isn't measured
  against packing again from scratch, so a file with other phrases, or fewer, may still be smaller.
- **Should a phrase be lifted in part when it doesn't fit?** Mostly it isn't. Two rivals that share
  1,000 bytes pack to 751 bytes with room for them all, and to 1,338 with a byte less. Ten such
  rivals pack to 3,253 bytes, but to 8,598 if a scene on a branch with no room has the passage too.
  Cutting the phrase short, or lifting it for each branch by itself, would take a longer search.
- **With no limit, should the packer save memory as well?** It only goes by size, and keeps every
  text that helps. README's novel then needs 164 KB, though a limit finds a smaller file that needs
  51 KB. Trying limits too would about double the time to pack.
- **Will anyone open packed scripts from strangers?** It's assumed not, so `play`, `unpack` and
  `inspect` have no limit of their own. A hand-made file of 118 bytes can hold 1 GiB of text, and
  `unpack` then takes 3 GB. They could take `--memory` as well.

## Rules that must always hold
1. Every scene unpacks to its exact text by any route, including routes with loops.
2. A scene never refers to one that the player could have skipped.
3. No route needs more memory than was reported, some route needs just that much, and it's never
   over the limit.
4. A phrase is lifted only if the total shrinks and the memory limit still holds.
5. A damaged packed script is refused, and doesn't crash the player.
6. A run that fails leaves the script and any earlier packed script as they were.
7. A packed script follows FORMAT.md, and one that was packed in the past still plays.

## Other rules
- A phrase has at least 4 bytes, and may start or end inside a word or a character.
- A phrase of 32 bytes or more isn't tried if a longer one that starts with it is, and the two are
  within an eighth of each other in both their size and how often they occur.
- Two scenes are rivals if neither dominates the other. A phrase is lifted for rivals, and stays if
  it still pays and is copied at least twice, even when its remaining copies aren't in rivals. It
  also stays in its preface, even when those copies have a nearer common dominator.
- If there's no room for a phrase above all of its uses, but there is above a sample of eight of
  them, it's lifted for just that branch.
- A scene's text is kept in memory only if another scene copies from it.
- The least limit that a story can meet is the most, over its scenes, of the scene's size plus 16
  bytes for it and for each of its dominators. A refusal names that scene and that number.
- The packer searches greedily, so a looser limit usually gives a smaller file, but not always. On
  very repetitive text it stops looking for phrases after pricing 32 occurrences for each byte.
- The same script and limit always give the same file.
- A script can be up to 1 GiB, since the format's sizes have 32 bits. The packer's own memory
  runs out long before that on most machines.
- `unpack` gives back every name, choice and text, but not a byte-order mark, blank lines before the
  first heading, or a heading's own spacing and line ending.
- `play` only notices damage behind a forged checksum if it can't unpack a scene on its route.
  `unpack` and `inspect` also refuse such a file if its dominators or its memory are wrong.
- `pack` refuses to write over its own script.
- `play` prints the scenes as far as a choice that isn't there, and then fails.
