import ./layout
import ./plan
import ./writer

const frozen_file: [u8] = embed "../test/frozen/maze.pack"
const frozen_story: [u8] = embed "../test/frozen/maze.story"

fn plain_file(scenes: [Scene]) -> List<u8> {
  writer.write(scenes, plan.plain_blocks(scenes), dominators.find(scenes))
}

test "the check refuses other text, other choices and any other memory" {
  scenes = script.parse("== a -> b\none\n== b\ntwo")
  file = plain_file(scenes)
  expect is_faithful(file, scenes, 35, 1)
  expect not is_faithful(file, scenes, 34, 1) and not is_faithful(file, scenes, 36, 1)
  expect not is_faithful(file, scenes, 35, 0)
  expect not is_faithful(file, script.parse("== a -> b\none\n== b\ntwO"), 35, 1)
  expect not is_faithful(file, script.parse("== a -> b a\none\n== b\ntwo"), 35, 1)
  expect not is_faithful(file[..file.size - 1], scenes, 35, 1)
}

test "a file whose scene leans on one that can be skipped is refused" {
  line = script.parse("== a -> b\n== b -> c\n== c")
  shortcut = script.parse("== a -> b c\n== b -> c\n== c")
  expect unpack(
    writer.write(shortcut, plan.plain_blocks(line), dominators.find(line))
  ) fails :scene(2)
}

test "a file that overstates its memory is refused" {
  var file = plain_file(script.parse("== a\ntext"))
  file[layout.memory_at] += 1
  writer.seal(edit file)
  expect unpack(file) fails :header
}

test "damage that has a valid checksum doesn't crash it" {
  file = plain_file(script.parse("== a -> b c\none\n== b -> c a\ntwo\n== c\nthree"))
  for bit in 8 * layout.index_width_at..8 * file.size {
    var damaged = copy file
    damaged[bit / 8] ^= u8(1) << (bit % 8)
    writer.seal(edit damaged)
    unpacked = unpack(damaged) catch _ { continue }
    expect unpacked.scenes.size == 3
  }
}

test "a file that was packed in the past still unpacks" {
  expect script.render(unpack(frozen_file).scenes) == frozen_story
}
