# Reviews

## 2027-01-08, of c394ae7
One bug was found. It costs size, and no text was ever wrong or lost by it.

### Bug: a shared passage that fits the limit isn't lifted, and the file is 40 times as large
This story has 100 rival scenes with the same 3,001 bytes of English:

    { echo "== start -> $(seq -s' ' -f 'e%g' 100)"
      for i in $(seq 100); do echo "== e$i"; git show c394ae7:FORMAT.md | head -c 3000; echo; done
    } > same.story
    storypack pack same.story -o same.pack --memory 6200

| `--memory` | Packed | Phrases lifted | Memory reported |
|-|-|-|-|
| none | 2,302 | 1 | 6,038 |
| 6230 | 2,302 | 1 | 6,038 |
| **6200** | **91,104** | 187 | 5,157 |
| **6038** | **91,104** | 187 | 5,157 |

- **The right answer** at 6038 and 6200 is a file of about 2,302 bytes. SPEC.md says that phrases
  shared by rivals are lifted. This one meets both of its conditions, as the program's own file of
  6,038 bytes of memory shows.
- **The program** leaves the passage in all 100 scenes, and exits with 0. A writer meets this just by
  giving `--memory` the number that the last report printed.
- It also happens in a story that forks and merges. With that passage added to every third scene of
  `novel(300)` from test/stories.py, there's room to lift it from about 6,810 bytes. The file has
  137 KB at a limit of 7100, and 44 KB at 7400. In these trials the bad limits reached 5 to 400 bytes
  past the one that fits, and further for longer passages.
- NOTES.md allows for a phrase that *doesn't* fit, and says that other phrases may give a smaller
  file. I don't take that to cover leaving out the story's one shared passage when it does fit.

### For the owner to decide
README.md or NOTES.md names or allows each of these. Each was tried, and could hurt a user.
1. **Resuming with the wrong story can lose a reader's place.** A save at `lamp` in
   examples/lighthouse.story, played with `--resume slot --save slot` in another story that has a
   `harbor`, is overwritten with `harbor`. There's a warning, and the exit code is 0.
2. **`--save` replaces any file but the packed script being played.** A slip such as
   `--save lighthouse.story` turns the writer's script into a 31-byte save, with no warning.
3. **A passage that just misses the limit isn't lifted in parts.** The story above has 91,104 bytes
   at `--memory 6037`, with 880 bytes of the limit unused.
4. **One use on a branch with no room stops the lift for the others.** Seven rivals that share 1,000
   bytes pack to 2,304 bytes at `--memory 2600`. If a full scene elsewhere has them too, it's 5,787.
5. **With no limit, memory can be spent for very little.** 100 endings that share 3,000 bytes need
   33,231 bytes of memory for a file of 2,499. At `--memory 6450` they need 6,159, for 2,505.
6. **`back` is slow after a very long jump, or into a very wide fork.** 200 undone jumps from the end
   of 100,000 scenes in a line take 15 s. Trying 5,000 branches of a fork with 100,000 takes 8 s.
   Every branch of a fork with 5,000 takes 0.7 s.
7. **Damage behind a recomputed checksum can print wrong text.** Of 1,827 such files with one bit
   changed, 791 played wrong text with exit code 0. None crashed.

### What else was tried, with nothing wrong
- 22,600 random stories with loops, nested and repeated phrases and binary text, at limits down to
  the least. Each was checked against test/reference.py and dominators found by brute force, and
  played by random routes with `--from`, `back` and `--save`.
- 1,200 stories built from known passages. With no limit, each file was about the size of one copy
  of each passage.
- Lines, hubs, combs and ladders of 100,000 scenes, and 1 to 10 MB of drafts, templates, growing logs
  and ASCII art. The slowest was 76 s, for 10 MB.
- CR LF, byte-order marks, text that looks like a heading, and odd names such as `back` and `--save`.
- Every cut-off length of a packed script and of a save, links, pipes, and a full or closed output.

## 2027-01-08, of 5b2a352
This looked where the review above didn't: at which dominators' texts are kept under a limit, and at
stories that have no rivals. Two bugs were found. They cost size and time, and no text was ever wrong
or lost. The code hasn't changed since that review, so its bug and its list for the owner still stand.

### Bug: under a limit, scenes don't copy from a dominator that fits, and the file is 45 times as large
This story has 300 days in a line, and each has the same 3,000 bytes and then its number:

    { for i in $(seq 300); do
        echo "== day$i -> day$((i + 1))"; git show 5b2a352:FORMAT.md | head -c 3000; echo; echo "Day $i."
      done; echo "== day301"
    } > days.story
    storypack pack days.story -o days.pack --memory 65536

| `--memory` | Packed | Memory reported | First day whose text is kept |
|-|-|-|-|
| none | 4,210 | 907,692 | 1 |
| 524288 | **86,074** | 522,502 | 60 |
| 131072 | **86,491** | 128,206 | 60 |
| 65536 | **223,714** | 65,000 | 160 |
| 10900 | **223,799** | 10,820 | 160 |

- **The right answer** at each of those limits is a file of about 5 KB. SPEC.md says that a scene's
  dominators are its dictionary, and day 1 dominates every day. I wrote such a file by hand from
  FORMAT.md, keeping only day 1's text. It has 4,916 bytes and needs 10,818 of memory, and this
  program's `unpack` and `play` give back the exact story from it.
- **The program**, at 65536, keeps 19 copies of the passage in memory, all from day 160 on. It writes
  the passage out in each of the first 160 days, and exits with 0.
- A small edit changes the size a lot. With `300 days left.` and so on down in place of `Day 1.` and
  so on up, such a story packs to 5 KB at 65536.
- It also happens with forks. In six stories of 60 chapters that fork in three and merge, with the
  passage in each fork scene, five didn't keep the first at `--memory 8192`. Those had 29 to 69 KB,
  and the sixth had 26 KB.
- This isn't the bug above: no scenes here are rivals, nothing is lifted, and it happens with 48 times
  the memory that's needed. NOTES.md says that the search is greedy, and that texts are dropped to
  meet the limit. I don't take that to cover this, when one kept text would do.

### Lesser bug: scenes that are much alike can take over three times as long as a novel
This story has 2,000 scenes in a ring, and each shows the same map with three marks on it:

    python3 - > maps.story <<'END'
    import random
    r = random.Random(1)
    plan = r.choices(".#", [4, 1], k=1000)
    for i in range(2000):
        cells = plan[:]
        for _ in range(3): cells[r.randrange(1000)] = r.choice("@go")
        print(f"== s{i} -> s{(i + 1) % 2000}")
        for at in range(0, 1000, 50): print("".join(cells[at:at + 50]))
    END
    storypack pack maps.story -o maps.pack --memory 37116

- **The right answer**, by README.md, is at most three times as long as a novel of its size.
  `novel(6000)` from test/stories.py has the same 2.07 MB. It takes 2.6 s with 4,096 bytes more than
  its least limit, which is what the maps have here, and how test/repetitive.py compares them.
- **The program** takes 14 s, in each of three runs. That's over 5 times as long, or 4.5 times in the
  processor's time. Against the novel at the very same limit, it's 3.6 and 2.9 times. The file is right.
- Maps that aren't alike are slow too, even with no limit: 2 MB of random ones in a line took up to 18 s.

### What else was tried, with nothing wrong
- 1,500 pairs of random editions, with scenes cut, reordered and rewired. Each resumed run's text, exit
  code and save, and the dominators that `inspect` lists, were checked against brute force.
- 600 runs, eight at a time, that shared one save while their packed script was being replaced.
- A grid of 90,000 rooms, a two-way ring of 100,000, and a million choices among 1,000 scenes. Also
  Chinese text, base64, Fibonacci strings, long padding around a passage, and 50,000 lifted phrases.
- `--from`, `--save` and `--resume` with 24 odd names, such as private-use characters, escapes and one
  of 70,000 bytes. Odd numbers as choices and as limits.
- The same file on one, two and four cores. A limit on a file's size, a full or closed standard error,
  a script just over 1 GiB, and scripts in UTF-16 or with CR alone, which were refused.
