import random
import ./layout
import ./plan
import ./report
import ./stories { plain_file }
import ./writer

const frozen_file: [u8] = embed "../test/frozen/maze.pack"
const frozen_story: [u8] = embed "../test/frozen/maze.story"

test "the check refuses other text, other choices and any other memory" {
  scenes = script.parse("== a -> b\none\n== b\ntwo")
  file = plain_file(scenes)
  expect is_faithful(file, scenes, 35, 1)
  expect not is_faithful(file, scenes, 34, 1) and not is_faithful(file, scenes, 36, 1)
  expect not is_faithful(file, scenes, 35, 0)
  expect not is_faithful(file, script.parse("== a -> b\none\n== b\ntwO"), 35, 1)
  expect not is_faithful(file, script.parse("== a -> b a\none\n== b\ntwo"), 35, 1)
  expect not is_faithful(file[..file.size - 1], scenes, 35, 1)
}

test "a file whose scene leans on one that can be skipped is refused" {
  line = script.parse("== a -> b\n== b -> c\n== c")
  shortcut = script.parse("== a -> b c\n== b -> c\n== c")
  expect unpack(
    writer.write(shortcut, plan.plain_blocks(line), dominators.find(line))
  ) fails :scene(2)
}

test "a file that overstates its memory is refused" {
  var file = plain_file(script.parse("== a\ntext"))
  file[layout.memory_at] += 1
  writer.seal(edit file)
  expect unpack(file) fails :header
}

test "damage that has a valid checksum doesn't crash it" {
  file = plain_file(script.parse("== a -> b c\none\n== b -> c a\ntwo\n== c\nthree"))
  for bit in 8 * layout.index_width_at..8 * file.size {
    var damaged = copy file
    damaged[bit / 8] ^= u8(1) << (bit % 8)
    writer.seal(edit damaged)
    unpacked = unpack(damaged) catch _ { continue }
    expect unpacked.scenes.size == 3
  }
}

test "a file that was packed in the past still unpacks" {
  expect script.render(unpack(frozen_file).scenes) == frozen_story
}

// The edits leave alone the top two bytes of the memory field, which test/damaged.py tries.
test "a forged file with prefaces is refused, or is the same by any route" (seed: Int) {
  set_time_limit(120s)
  var rng = random.new(seed)
  for _ in 0..20 {
    var file = copy frozen_file
    for _ in 0..rng.between(1, 3) {
      at = rng.between(layout.scene_count_at, file.size - 1)
      if not (layout.memory_at + 2 <= at < layout.memory_at + 4) {
        file[at] ^= u8(1) << rng.below(8)
      }
    }

    writer.seal(edit file)
    unpacked = unpack(file) catch _ { continue }
    expect not script.render(unpacked.scenes).is_empty() and not report.listing(unpacked).is_empty()

    story = packed.open(file)
    var player = Player.start(story)
    for _ in 0..50 {
      scene = unpacked.scenes[player.scene()]
      expect player.text() == scene.text
      expect player.memory_used() == unpacked.visits[player.scene()].memory
      if scene.choices.is_empty() { break }
      expect player.choose(rng.below(scene.choices.size))
    }
  }
}
