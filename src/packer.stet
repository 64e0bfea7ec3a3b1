// Packs a story, and checks the result before anyone else sees it.
import ./budget
import ./dominators { Tree }
import ./layout
import ./matcher
import ./plan { Block }
import ./script { Scene }
import ./unpacker { is_faithful }
import ./writer { Census }

pub data Packing {
  file: List<u8>,
  memory: Int,         // The most that any route needs.
  fullest_scene: Int,  // A scene at which it's needed.
}

// Even with nothing kept and nothing lifted, this scene needs more than the limit.
pub data LimitTooSmall { name: Text, need: Int }

pub LimitTooSmall is Shown {
  fn text(self) -> Text {
    "the memory limit is too small: the scene {@name} needs at least {@need} bytes"
  }
}

pub fn pack(scenes: [Scene], memory_limit: Int = layout.max_memory) -> Packing {
  require scenes.size > 0

  claim if succeeds { is_faithful(result.file, scenes, result.memory) }
  claim if succeeds { result.memory <= memory_limit }

  tree = dominators.find(scenes)
  (neediest, least_memory) = plan.fullest_scene(plan.plain_blocks(scenes), tree)
  if least_memory > memory_limit {
    fail LimitTooSmall { name: scenes[neediest].name, need: least_memory }
  }

  job = Job { scenes, tree }
  blocks = job.fit_texts(job.copy_from_every_dominator(), memory_limit)
  file = writer.write(scenes, blocks, tree)
  (fullest_scene, memory) = plan.fullest_scene(blocks, tree)
  if memory > memory_limit { panic("the packed script is over the memory limit") }
  if not is_faithful(file, scenes, memory) {
    panic("the packed script doesn't unpack as it should")
  }

  Packing { file, memory, fullest_scene }
}

type Job { scenes: [Scene], tree: read Tree }

fn Job.census(self, blocks: [Block]) -> Census { Census.of(@scenes, blocks, @tree) }

// The first pass has to guess what copies cost, and the second knows.
fn Job.match_afresh(self, edit blocks: [Block]) {
  for _ in 0..2 {
    matcher.find_copies(edit blocks, @tree, @census(blocks).trial_codes())
  }

  plan.release_unused_texts(edit blocks)
}

fn Job.copy_from_every_dominator(self) -> List<Block> {
  var blocks = plan.plain_blocks(@scenes)
  for edit block in blocks { block.is_kept = true }
  @match_afresh(edit blocks)
  blocks
}

// If the unlimited blocks need too much memory, this starts again with just their best texts.
fn Job.fit_texts(self, unlimited: [Block], limit: Int) -> List<Block> {
  if plan.peak_memory(unlimited, @tree) <= limit { return copy unlimited }

  savings = budget.text_savings(unlimited, @tree, @census(unlimited).exact_codes())
  var blocks = plan.plain_blocks(@scenes)
  budget.keep_best_texts(edit blocks, @tree, savings, limit)
  @match_afresh(edit blocks)
  blocks
}
