import ./dominators
import ./plan { Block, Entry, Reference, Source }
import ./script { Scene }
import ./writer
import ./layout
import ./packer
import ./stories

fn sample_scenes() -> List<Scene> {
  script.parse("== fork -> left right\nthe fog\n== left -> fork\nfog bell\n== right\nbellababab\n")
}

// These have each kind of copy: of a dominator's text, of a phrase, and of the entry itself.
fn sample_blocks() -> List<Block> {
  var blocks = plan.plain_blocks(sample_scenes())
  blocks[0].is_kept = true
  blocks[0].entries.push(Entry { bytes: "bell".bytes })
  fork = Source { scene: 0, level: 0, entry: 0, size: 8 }
  bell = Source { scene: 0, level: 0, entry: 1, size: 4 }
  right = Source { scene: 2, level: 1, entry: 0, size: 11 }
  blocks[1].entries[0].references = [
    Reference { at: 0, length: 3, source: fork, offset: 4 },
    Reference { at: 4, length: 4, source: bell },
  ]

  blocks[2].entries[0].references = [
    Reference { at: 0, length: 4, source: bell },
    Reference { at: 6, length: 4, source: right, offset: 4 },
  ]

  blocks
}

fn file_of(blocks: [Block]) -> List<u8> {
  scenes = sample_scenes()
  writer.write(scenes, blocks, dominators.find(scenes))
}

test "each kind of copy unpacks, before and after a loop" {
  file = file_of(sample_blocks())
  story = packed.open(file)
  expect story.names() == ["fork", "left", "right"]

  var player = Player.start(story)
  expect player.text() == "the fog\n".bytes and player.phrase(0) == "bell".bytes
  expect player.choose(0) and player.text() == "fog bell\n".bytes
  expect player.choose(0) and player.text() == "the fog\n".bytes
  expect not player.choose(2) and not player.choose(-1) and player.scene() == 0
  expect player.choose(1) and player.text() == "bellababab\n".bytes
  expect player.memory_used() == story.memory and story.memory == (16 + 8) + (4 + 4) + (16 + 11)
}

test "a copy of a text that was dropped is refused" {
  var blocks = sample_blocks()
  blocks[0].is_kept = false
  file = file_of(blocks)
  story = packed.open(file)
  var player = Player.start(story)
  expect player.choose(0) fails :scene(1)
}

test "a copy of bytes that haven't been unpacked yet is refused" {
  var blocks = sample_blocks()
  blocks[2].entries[0].references[1].offset = 6
  file = file_of(blocks)
  story = packed.open(file)
  var player = Player.start(story)
  expect player.choose(1) fails :scene(2)
}

test "a script that understates its memory is refused" {
  var file = file_of(sample_blocks())
  file[layout.memory_at] -= 1
  writer.seal(edit file)
  story = packed.open(file)
  var player = Player.start(story)
  expect player.choose(1) fails :scene(2)
}

test "any flipped bit or missing end is noticed" {
  file = file_of(sample_blocks())
  for bit in 0..8 * file.size {
    var damaged = copy file
    damaged[bit / 8] ^= u8(1) << (bit % 8)
    expect packed.open(damaged) fails :not_packed | :checksum
    expect packed.open(file[..bit / 8]) fails :not_packed | :checksum
  }
}

fn play_everything(file: [u8]) {
  story = packed.open(file)
  var player = Player.start(story)
  for choice in [0, 0, 1, 0] {
    _ = player.choose(choice)
    expect player.text().size < player.memory_used() <= story.memory
  }

  _ = story.names()
  player.go_to(0)
  _ = Player.start_at(story, story.scene_count - 1)
}

// The top two bytes of the memory field make a buffer too large for a test here, so
// test/damaged.py tries those on the built program.
test "damage that has a valid checksum doesn't crash the player" {
  set_time_limit(120s)
  file = file_of(sample_blocks())
  for at in layout.scene_count_at..file.size {
    if layout.memory_at + 2 <= at < layout.memory_at + 4 { continue }
    for byte in 0..256 {
      var damaged = copy file
      damaged[at] = u8(byte)
      writer.seal(edit damaged)
      play_everything(damaged) catch _ {}
    }
  }
}

test "a loop leaves no trace in the player's memory" {
  file = file_of(sample_blocks())
  story = packed.open(file)
  var direct = Player.start(story), looping = Player.start(story)
  expect looping.choose(0) and looping.choose(0) and looping.stack == direct.stack
  expect direct.choose(1) and looping.choose(1) and looping.stack == direct.stack
}

test "beginning at a scene leaves the memory just as a route to it does" (seed: Int) {
  set_time_limit(120s)
  scenes = stories.random_story(seed, 12)
  tree = dominators.find(scenes)
  (_, least_memory) = plan.fullest_scene(plan.plain_blocks(scenes), tree)
  file = packer.pack(scenes, least_memory + each(0, 200)).file
  story = packed.open(file)
  var walker = Player.start(story)
  for scene in tree.order {
    walker.enter(scene)
    player = Player.start_at(story, u32(scene))
    expect player.scene() == scene and player.text() == scenes[scene].text
    expect player.stack == walker.stack
  }
}

test "beginning at a scene doesn't unpack one that can be skipped" {
  var blocks = sample_blocks()
  blocks[2].entries[0].references[1].offset = 6
  file = file_of(blocks)
  story = packed.open(file)
  expect Player.start_at(story, 1).text() == "fog bell\n".bytes
  expect Player.start_at(story, 2) fails :scene(2)
}

test "going back over any choice leaves the memory as it was before" (seed: Int) {
  set_time_limit(120s)
  scenes = stories.random_story(seed, 12)
  (_, least_memory) = plan.fullest_scene(plan.plain_blocks(scenes), dominators.find(scenes))
  file = packer.pack(scenes, least_memory + each(0, 200)).file
  story = packed.open(file)
  for number, scene in scenes {
    var player = Player.start_at(story, u32(number))
    before = copy player.stack
    for choice in 0..scene.choices.size {
      expect player.choose(choice)
      player.go_to(u32(number))
      expect player.scene() == number and player.text() == scene.text and player.stack == before
    }
  }
}
