import ./dominators
import ./script

test "a scene needs its own frame, and what its dominators leave behind" {
  scenes = script.parse("== a -> b c\n123456789\n== b -> c\n1234\n== c\n")
  tree = dominators.find(scenes)
  var blocks = plain_blocks(scenes)
  expect memory_needs(blocks, tree) == [26, 16 + 21, 16 + 16]

  blocks[0].is_kept = true
  blocks[0].entries.push(Entry { bytes: "hidden".bytes })
  expect memory_needs(blocks, tree) == [36, 36 + 21, 36 + 16]
}
