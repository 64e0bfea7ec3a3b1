# Notes

## Open question about the spec
Does the exception in rule 8 cover `--save` too? If a save's last sync fails and the disk then can't
read the file back, `play` exits with 2 although the save has moved. README.md says so.

## Rules that must always hold
1. Every scene unpacks to its exact text by any route, including routes with loops.
2. A scene never refers to one that the player could have skipped.
3. No route needs more memory than was reported, some route needs just that much, and it's never
   over the limit.
4. A phrase is lifted only if the total shrinks and the memory limit still holds.
5. A story whose scenes repeat one long passage stores it once, if the limit has room to hold it for
   all of them. But if other uses of that room make a smaller file, the smaller file wins.
6. A packed script follows FORMAT.md, and one that was packed in the past still plays.
7. A damaged packed script or save is refused, and neither can crash the player.
8. A run that fails leaves the script, any earlier packed script and any earlier save as they were.
   One that's killed leaves the old file or the new. The exception is that `pack` fails if its last
   sync does and the disk then can't say which file is there.
9. `--save` never replaces a file that has something other than a save in it.
10. A save only puts a reader at its own scene, or at one that they couldn't have skipped on the way
    there.
11. In the same edition, a reader who resumes sees exactly what they'd have seen from that scene on
    without stopping, within the reported memory. But they can't undo a choice of an earlier run.
12. After going back, a reader's choices lead to the same scenes, and give the same save, as if
    they'd never taken the ones that were undone.

## Other rules
### Scripts
- `pack` refuses to write over its own script, and `play --save` over its packed script, by any
  path.
- `unpack` gives back every name, choice and text, but not a byte-order mark, blank lines before the
  first heading, or a heading's own spacing and line ending.

### Memory
- Memory is the text and prefaces that the player holds, and its bookkeeping for them. A scene's
  text is kept only if another scene copies from it.
- The limit bounds all of that, and not just lifting. To meet it, the player drops some scenes' text
  once it's been shown, and nothing copies from those.
- A limit is refused only if some scene's size, plus 16 bytes for it and for each of its dominators,
  is more. The refusal names the scene that needs the most, and that number.
- With no limit, the packer only goes by size, and keeps every text that helps. It searches
  greedily, so a limit may find a file that's smaller, though a looser one usually does better.

### Lifting
- "The total shrinks" is measured against the finished file, written again without that one phrase
  and with new Huffman codes. Its copies are replaced in two ways, by plain bytes and by the
  phrase's own tokens, and the file has to be a whole byte longer both times. A file with other
  phrases, or fewer, may still be smaller.
- A phrase has at least 4 bytes, and may start or end inside a word or a character.
- Two scenes are rivals if neither dominates the other. A short phrase is only lifted for rivals. It
  stays in its preface while it pays and is copied at least twice, even if its remaining copies
  aren't in rivals, or have a nearer common dominator.
- A phrase of 32 bytes or more isn't tried if a longer one that starts with it is, and the two are
  within an eighth of each other in both their size and how often they occur. On very repetitive
  text, the packer stops looking for phrases after pricing 32 occurrences for each byte.
- If there's no room for a phrase above all of its uses, but there is above a sample of eight of
  them, it's lifted for just that branch.
- A long passage has 32 bytes or more. It's given memory before anything else if writing it out
  again would waste 64 bytes of the file, beyond 24 for each use.
- A passage is held by keeping the text of a scene that has it and dominates its other uses. Failing
  that it's lifted above them all, even if they aren't rivals. Failing that too, the highest of its
  scenes that do fit are kept for those below them.
- A passage is all that its scenes have in common there. If that doesn't fit, it's tried without any
  part of a line at either end, since the scenes' own lines may begin or end alike.
- Otherwise a phrase that doesn't fit isn't cut short, or lifted for each branch by itself. So a
  byte less of limit, or one use on a branch with no room, can make the file much larger.

### Playing and saving
- `play`, `unpack` and `inspect` have no memory limit of their own. A hand-made file of 118 bytes
  can make `unpack` take 3 GB. But the part of a buffer that isn't needed is never touched.
- `play` only notices damage behind a forged checksum if it can't unpack a scene on its route.
  `unpack` and `inspect` also refuse such a file if its dominators or its memory are wrong.
- `--from`, `--save` and `--resume` each take a second or two at most, even at the end of 100,000
  scenes in a line that have nearly all been renamed.
- In one edition, a scene's save is the same bytes by any route.
- `--save` looks at its file before anything is printed, and again just before it writes. It doesn't
  look at `/dev/stdout`, `/dev/stderr`, `/dev/fd/1` or `/dev/fd/2`, which it only adds to.
- If a write fails early and the old file already has the same bytes, `pack` fails, but a save
  succeeds, with the warning about a power cut.
