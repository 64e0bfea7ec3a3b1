# Notes

## Open questions about the spec
- **What should happen to a scene that no route reaches?** It has no dominators to speak of, and is
  usually a forgotten choice, so the script is refused and the scene is named.
- **What if the dominators' text alone is over the memory limit?** The spec applies the limit only
  to lifting. Here it bounds everything: the player drops some scenes' text once it's been shown,
  and nothing copies from those. A limit is refused only if it's too small even then.
- **What counts as memory?** All that changes as the player moves: the text and prefaces that it
  holds, and its bookkeeping for them. The packed script, which is only read, and its code tables
  aren't counted.

## Rules that must always hold
1. Every scene unpacks to its exact text by any route, including routes with loops.
2. A scene never refers to one that the player could have skipped.
3. No route needs more memory than was reported, some route needs just that much, and it's never
   over the limit.
4. A phrase is lifted only if the total shrinks and the memory limit still holds.
5. A damaged packed script is refused, and doesn't crash the player.
6. A run that fails leaves the script and any earlier packed script as they were.
