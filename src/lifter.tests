import ./census { Census }
import ./dominators
import ./matcher
import ./plan
import ./repeats
import ./script { Scene }
import ./stories { can_skip, random_story }
import ./unpacker
import ./writer

fn matched(scenes: [Scene], tree: Tree) -> List<Block> {
  var blocks = plan.plain_blocks(scenes)
  for edit block in blocks { block.is_kept = true }
  matcher.find_copies(edit blocks, tree, Census.of(scenes, blocks, tree).trial_codes())
  blocks
}

// Lifts a story's phrases one at a time, and writes and unpacks the whole file after each. Returns
// each scene's preface.
fn lift_and_check(scenes: [Scene], spare_memory: Int) -> List<List<Text>> {
  tree = dominators.find(scenes)
  found = repeats.find(scenes)
  blocks = matched(scenes, tree)
  limit = plan.peak_memory(blocks, tree) + spare_memory
  codebook = Census.of(scenes, blocks, tree).lifting_codes()
  var lifter = Lifter.new(blocks, tree, found, codebook, limit), candidates = lifter.candidates()
  var size = writer.write_with(codebook, scenes, blocks, tree).size
  while lifter.lift_next(edit candidates) {
    file = writer.write_with(codebook, scenes, lifter.result(), tree)
    expect file.size < size
    size = file.size

    unpacked = unpacker.unpack(file)
    expect unpacked.scenes == scenes and unpacked.memory <= limit
  }

  lifted = lifter.result()
  for scene, block in lifted {
    for entry in block.entries {
      expect entry.references.all(reference => not can_skip(scenes, reference.source.scene, scene))
    }
  }

  lifted.map(block => block.preface().map(phrase => phrase.bytes.utf8_lossy()))
}

test "each lift shrinks the file, and stays within the limit" (seed: Int, spare: u8) {
  _ = lift_and_check(random_story(seed, 12), spare)
}

const speech = "The keeper climbs the stairs each night, and counts the ships.\n"

fn rivals() -> List<Scene> {
  script.parse("== start -> fork\n== fork -> a b\n== a\n1{speech}== b\n2{speech}")
}

test "a phrase that rivals share goes to their nearest common dominator" {
  expect lift_and_check(rivals(), 1000) == [[], [speech], [], []]
}

test "a phrase is lifted if it just fits, and not if it's a byte over" {
  expect lift_and_check(rivals(), speech.size + 4)[1] == [speech]
  expect lift_and_check(rivals(), speech.size + 3)[1] == ["s the s"]  // This part still fits.
}

test "a use on a branch with no room doesn't undo a lift that was estimated without it" {
  names = List.filled_by(20, at => "{Char(u8('a' + at))}")
  var source = "== start -> fork full\n== fork -> {names.join(" ")}\n"
  for name in names { source.add("== {name}\n{name}{speech}") }
  source.add("== full\n{"!".repeat(200)}{speech}")
  expect lift_and_check(script.parse(source), 0)[..2] == [[], [speech]]
}

test "a phrase that's too short to pay stays where it is" {
  scenes = script.parse("== fork -> a b\n== a\neeee\n== b\neeee!")
  expect lift_and_check(scenes, 1000) == [[], [], []]
}

test "a phrase that's only repeated along one line of scenes stays where it is" {
  scenes = script.parse("== a -> b\n1{speech}== b -> c\n2{speech}== c\n3{speech}")
  expect lift_and_check(scenes, 1000) == [[], [], []]
}
