# Reviews

## 2027-01-08, of c394ae7
One bug was found. It costs size, and no text was ever wrong or lost by it.

### Bug: a shared passage that fits the limit isn't lifted, and the file is 40 times as large
This story has 100 rival scenes with the same 3,001 bytes of English:

    { echo "== start -> $(seq -s' ' -f 'e%g' 100)"
      for i in $(seq 100); do echo "== e$i"; git show c394ae7:FORMAT.md | head -c 3000; echo; done
    } > same.story
    storypack pack same.story -o same.pack --memory 6200

| `--memory` | Packed | Phrases lifted | Memory reported |
|-|-|-|-|
| none | 2,302 | 1 | 6,038 |
| 6230 | 2,302 | 1 | 6,038 |
| **6200** | **91,104** | 187 | 5,157 |
| **6038** | **91,104** | 187 | 5,157 |

- **The right answer** at 6038 and 6200 is a file of about 2,302 bytes. SPEC.md says that phrases
  shared by rivals are lifted. This one meets both of its conditions, as the program's own file of
  6,038 bytes of memory shows.
- **The program** leaves the passage in all 100 scenes, and exits with 0. A writer meets this just by
  giving `--memory` the number that the last report printed.
- It also happens in a story that forks and merges. With that passage added to every third scene of
  `novel(300)` from test/stories.py, there's room to lift it from about 6,810 bytes. The file has
  137 KB at a limit of 7100, and 44 KB at 7400. In these trials the bad limits reached 5 to 400 bytes
  past the one that fits, and further for longer passages.
- NOTES.md allows for a phrase that *doesn't* fit, and says that other phrases may give a smaller
  file. I don't take that to cover leaving out the story's one shared passage when it does fit.

### For the owner to decide
README.md or NOTES.md names or allows each of these. Each was tried, and could hurt a user.
1. **Resuming with the wrong story can lose a reader's place.** A save at `lamp` in
   examples/lighthouse.story, played with `--resume slot --save slot` in another story that has a
   `harbor`, is overwritten with `harbor`. There's a warning, and the exit code is 0.
2. **`--save` replaces any file but the packed script being played.** A slip such as
   `--save lighthouse.story` turns the writer's script into a 31-byte save, with no warning.
3. **A passage that just misses the limit isn't lifted in parts.** The story above has 91,104 bytes
   at `--memory 6037`, with 880 bytes of the limit unused.
4. **One use on a branch with no room stops the lift for the others.** Seven rivals that share 1,000
   bytes pack to 2,304 bytes at `--memory 2600`. If a full scene elsewhere has them too, it's 5,787.
5. **With no limit, memory can be spent for very little.** 100 endings that share 3,000 bytes need
   33,231 bytes of memory for a file of 2,499. At `--memory 6450` they need 6,159, for 2,505.
6. **`back` is slow after a very long jump, or into a very wide fork.** 200 undone jumps from the end
   of 100,000 scenes in a line take 15 s. Trying 5,000 branches of a fork with 100,000 takes 8 s.
   Every branch of a fork with 5,000 takes 0.7 s.
7. **Damage behind a recomputed checksum can print wrong text.** Of 1,827 such files with one bit
   changed, 791 played wrong text with exit code 0. None crashed.

### What else was tried, with nothing wrong
- 22,600 random stories with loops, nested and repeated phrases and binary text, at limits down to
  the least. Each was checked against test/reference.py and dominators found by brute force, and
  played by random routes with `--from`, `back` and `--save`.
- 1,200 stories built from known passages. With no limit, each file was about the size of one copy
  of each passage.
- Lines, hubs, combs and ladders of 100,000 scenes, and 1 to 10 MB of drafts, templates, growing logs
  and ASCII art. The slowest was 76 s, for 10 MB.
- CR LF, byte-order marks, text that looks like a heading, and odd names such as `back` and `--save`.
- Every cut-off length of a packed script and of a save, links, pipes, and a full or closed output.
