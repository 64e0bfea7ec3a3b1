import ./layout
import ./stories { plain_file }
import ./writer

// A line that starts at scene 0, and then runs from the last scene back to scene 1.
fn line_of(count: Int) -> List<u8> {
  scenes = List.filled_by(count, number => {
    Scene { name: "s{number}", choices: [(number + count - 1) % count] }
  })

  plain_file(scenes)
}

test "each dominator is found, going down or in any other order" {
  count = each(2, 16, 17, 18, 257, 258, 4200)
  file = line_of(count)
  story = packed.open(file)
  expect level_of(story, 0) == 0 and level_of(story, 1) == count - 1

  var path = Trail.new(story, 1)
  for steps in reverse 0..count { expect path.ancestor(u32(steps)) == (1 + steps) % count }

  for turn in 0..50 {
    steps = turn * 1009 % count
    expect path.ancestor(u32(steps)) == (1 + steps) % count
  }
}

test "parents that go round in a circle are refused" {
  scenes = script.parse("== a -> b\n== b -> d\n== c\n== d -> c")
  file = plain_file(scenes)
  var circles = 0
  for at in layout.header_size..file.size {
    for byte in 0..256 {
      var forged = copy file
      forged[at] = u8(byte)
      writer.seal(edit forged)
      story = packed.open(forged) catch _ { continue }
      if (story.parent(2) == 3 and story.parent(3) == 2) catch _ { false } {
        expect level_of(story, 2) fails :scene(2)
        circles += 1
      }
    }
  }

  expect circles > 0
}
