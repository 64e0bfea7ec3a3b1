import ./dominators
import ./plan
import ./stories
import ./writer

// The checksum is from zlib.
expect Save { names: ["pier", "a"] }.encode() == concat([
  "BSS1",
  u32(0x7adcc45f).le_bytes(),
  [2, 0, 0, 0],
  [4, 0, 0, 0],
  "pier",
  [1, 0, 0, 0],
  "a",
])

test "a save names just the scenes that can't be skipped, nearest first" (seed: Int) {
  scenes = stories.random_story(seed, 15)
  file = writer.write(scenes, plan.plain_blocks(scenes), dominators.find(scenes))
  story = packed.open(file)
  for goal in 0..scenes.size {
    // Of two scenes that can't be skipped, the nearer has more such scenes of its own.
    numbers = List.filled_by(scenes.size, number => number)
    passed = numbers.filter(other => not stories.can_skip(scenes, other, goal)).sorted_by(scene => {
      -numbers.count(other => not stories.can_skip(scenes, other, scene))
    })

    expect Save.of(story, u32(goal)).names == passed.map(scene => scenes[scene].name)
  }
}
