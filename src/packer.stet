// Packs a story, and checks the result before anyone else sees it.
import ./dominators
import ./matcher
import ./plan
import ./script { Scene }
import ./unpacker { is_faithful }
import ./writer { Census }

pub data Packing {
  file: List<u8>,
  memory: Int,         // The most that any route needs.
  fullest_scene: Int,  // A scene at which it's needed.
}

pub fn pack(scenes: [Scene]) -> Packing {
  require scenes.size > 0

  claim if succeeds { is_faithful(result.file, scenes, result.memory) }

  tree = dominators.find(scenes)
  var blocks = plan.plain_blocks(scenes)
  for edit block in blocks { block.is_kept = true }

  // The first pass has to guess what copies cost, and the second knows.
  for _ in 0..2 {
    matcher.find_copies(edit blocks, tree, Census.of(scenes, blocks, tree).trial_codes())
  }

  plan.release_unused_texts(edit blocks)
  file = writer.write(scenes, blocks, tree)
  needs = plan.memory_needs(blocks, tree)
  fullest_scene = needs.find_max_by(need => need) else panic("a story has a scene")
  memory = needs[fullest_scene]
  if not is_faithful(file, scenes, memory) {
    panic("the packed script doesn't unpack as it should")
  }

  Packing { file, memory, fullest_scene }
}
