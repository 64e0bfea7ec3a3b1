# Notes

## Open questions about the spec
1. Should rule 13 hold even where that makes the file larger? Under a tight limit, the room for a
   passage that two scenes share may save far more if it goes to common words. For now the smaller
   file wins, and then the passage is written out in both.

## Rules that must always hold
1. Every scene unpacks to its exact text by any route, including routes with loops.
2. A scene never refers to one that the player could have skipped.
3. No route needs more memory than was reported, some route needs just that much, and it's never
   over the limit.
4. A phrase is lifted only if the total shrinks and the memory limit still holds.
5. A damaged packed script is refused, and doesn't crash the player.
6. A run that fails leaves the script and any earlier packed script as they were.
7. A packed script follows FORMAT.md, and one that was packed in the past still plays.
8. In the same edition, a reader who resumes sees exactly what they'd have seen from that scene on
   without stopping, within the reported memory. But they can't undo a choice of an earlier run.
9. A save only puts a reader at its own scene, or at one that they couldn't have skipped on the way
   there. A damaged save is refused, and no save crashes the player.
10. A run that fails leaves an earlier save as it was, and one that's killed leaves the old save or
    the new.
11. After going back, a reader's choices lead to the same scenes, and give the same save, as if
    they'd never taken the ones that were undone.
12. `--save` never replaces a file that has something other than a save in it.
13. A story whose scenes repeat one long passage stores it once, if the limit has room to hold it
    for all of them.

## Other rules
- A script with a scene that no route reaches is refused, and the scene is named.
- The memory limit bounds everything, and not just lifting. To meet it, the player drops some
  scenes' text once it's been shown, and nothing copies from those. A limit is refused only if it's
  too small even then.
- Memory is all that changes as the player moves: the text and prefaces that it holds, and its
  bookkeeping for them. The packed script, its code tables and the player's few fixed variables
  aren't counted. Nor is looking up names, reading and writing a save, or the list of steps and of
  the choices that `back` can undo.
- "The total shrinks" is measured against the finished file, written again without that one phrase
  and with new Huffman codes. Its copies are replaced in two ways, by plain bytes and by the
  phrase's own tokens, and the file has to be a whole byte longer both times. A file with other
  phrases, or fewer, may still be smaller.
- With no limit, the packer only goes by size, and keeps every text that helps. A limit may find a
  file that's smaller and needs less memory.
- Packed scripts are taken not to come from strangers, so `play`, `unpack` and `inspect` have no
  memory limit of their own. A hand-made file of 118 bytes can make `unpack` take 3 GB.
- A phrase has at least 4 bytes, and may start or end inside a word or a character.
- A phrase of 32 bytes or more isn't tried if a longer one that starts with it is, and the two are
  within an eighth of each other in both their size and how often they occur.
- Two scenes are rivals if neither dominates the other. A short phrase is only lifted for rivals. It
  stays if it still pays and is copied at least twice, even when its remaining copies aren't in
  rivals. It also stays in its preface, even when those copies have a nearer common dominator.
- If there's no room for a phrase above all of its uses, but there is above a sample of eight of
  them, it's lifted for just that branch.
- A long passage has 32 bytes or more. It's given memory before anything else if writing it out
  again would waste 64 bytes of the file, beyond 24 for each use, and the file is then smaller.
- A passage is held by keeping the text of a scene that has it and dominates its other uses. Failing
  that it's lifted above them all, even if they aren't rivals. Failing that too, the highest of its
  scenes that do fit are kept for those below them.
- A passage is all that its scenes have in common there. If that doesn't fit, it's tried without any
  part of a line at either end, since the scenes' own lines may begin or end alike.
- Otherwise a phrase that doesn't fit isn't cut short, or lifted for each branch by itself. So a
  byte less of limit, or one use on a branch with no room, can make the file much larger.
- A scene's text is kept in memory only if another scene copies from it.
- The least limit that a story can meet is the most, over its scenes, of the scene's size plus 16
  bytes for it and for each of its dominators. A refusal names that scene and that number.
- The packer searches greedily, so a looser limit usually gives a smaller file, but not always. On
  very repetitive text it stops looking for phrases after pricing 32 occurrences for each byte.
- The same script and limit always give the same file.
- A script can be up to 1 GiB, since the format's sizes have 32 bits. The packer's own memory
  runs out long before that on most machines.
- `unpack` gives back every name, choice and text, but not a byte-order mark, blank lines before the
  first heading, or a heading's own spacing and line ending.
- `play` only notices damage behind a forged checksum if it can't unpack a scene on its route.
  `unpack` and `inspect` also refuse such a file if its dominators or its memory are wrong.
- If the disk fails when the new packed script is already in place, `pack` succeeds, and warns that
  the file may not outlast a power cut. If the disk can't even say which file is there, it fails.
- `pack` refuses to write over its own script, and `play --save` over its packed script, by any
  path.
- `--save` looks at its file before anything is printed, and again just before it writes. It doesn't
  look at `/dev/stdout`, `/dev/stderr`, `/dev/fd/1` or `/dev/fd/2`, which it only adds to.
- `play` prints the scenes as far as a choice that isn't there, or a `back` with nothing to undo,
  and then fails, whatever steps follow. Its message counts each `back` as a step.
- Going back uses the player's one buffer. It unpacks the scene again, with those of its dominators
  that the undone choice had let go.
- Beginning at a scene unpacks only that scene and its dominators, in the reported memory and a few
  fixed variables. `--from`, `--save` and `--resume` each take a second or two at most, even at the
  end of 100,000 scenes in a line that have nearly all been renamed.
- A save holds no scene's text. In one edition, a scene's save is the same bytes by any route.
- A reader whose scene is gone is moved back to the nearest of its dominators, as they were when it
  was saved, whose name the edition still has. Any choices that were given aren't taken, nor is
  any `back`, and then the run fails.
- A save is written last, once the rest of the run has succeeded. If the disk fails when the new
  save is already in place, the run succeeds, and warns that the save may not outlast a power cut.
