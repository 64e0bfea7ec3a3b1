// Packs a story, and checks the result before anyone else sees it.
import parallel
import ./budget
import ./census { Census }
import ./dominators { Tree }
import ./expected { is_packed }
import ./layout
import ./lifter
import ./matcher
import ./passages
import ./plan { Block }
import ./prefaces
import ./pruner
import ./repeats { Repeats }
import ./script { Scene }
import ./unpacker { is_faithful, needs }
import ./writer

const lifting_rounds = 2
const polishing_rounds = 3

// Texts get at least one part in this many of the spare memory.
const least_share = 16

pub data Packing {
  file: List<u8>,
  blocks: List<Block>,
  memory: Int,         // The most that any route needs.
  fullest_scene: Int,  // A scene at which it's needed.
  phrase_count: Int,
  unlifted_size: Int,  // How large the file would be with no prefaces.
}

// Even with nothing kept and nothing lifted, this scene needs more than the limit.
pub data LimitTooSmall { name: Text, need: Int }

pub LimitTooSmall is Shown {
  fn text(self) -> Text {
    "the memory limit is too small: the scene {@name} needs at least {@need} bytes"
  }
}

pub fn pack(scenes: [Scene], memory_limit: Int = layout.max_memory) -> Packing {
  require scenes.size > 0

  claim if succeeds {
    is_faithful(result.file, scenes, result.memory, result.fullest_scene)
  }

  // So by any route, each scene has its exact text, and copies only from scenes that can't be
  // skipped.
  claim if succeeds { is_packed(result.file, scenes) }

  // The player's whole buffer is the size that's reported, and the scene that's named fills it.
  claim if succeeds {
    needs(result.file, result.fullest_scene, result.memory, result.memory)
  }

  claim if succeeds { result.memory <= memory_limit }

  // Prefaces never make the file larger.
  claim if succeeds { result.file.size <= result.unlifted_size }

  // The phrases that are weighed are the ones in the file.
  claim if succeeds {
    dominators.find(scenes) returns tree
      and result.file == writer.write(scenes, result.blocks, tree)
      and pruner.every_phrase_pays(scenes, result.blocks, tree)
  }

  tree = dominators.find(scenes)
  (neediest, least_memory) = plan.fullest_scene(plan.plain_blocks(scenes), tree)
  if least_memory > memory_limit {
    fail LimitTooSmall { name: scenes[neediest].name, need: least_memory }
  }

  found = repeats.find(scenes)
  job = Job { scenes, tree, repeats: found, memory_limit }
  attempts = job.attempts()
  unlifted = job.finished(best_unlifted(attempts).blocks)
  lifted = job.finished(best_of(attempts).result.blocks)
  best = if lifted.file.size < unlifted.file.size { lifted } else { unlifted }
  phrase_count = best.phrase_count()
  Version { blocks, file } = best
  (fullest_scene, memory) = plan.fullest_scene(blocks, tree)
  if memory > memory_limit { panic("the packed script is over the memory limit") }
  if not is_faithful(file, scenes, memory, fullest_scene) {
    panic("the packed script doesn't unpack as it should")
  }

  Packing { file, blocks, memory, fullest_scene, phrase_count, unlifted_size: unlifted.file.size }
}

type Job { scenes: [Scene], tree: read Tree, repeats: read Repeats, memory_limit: Int }

// One way to pack the story.
data Version { blocks: List<Block>, file: List<u8> }

fn Version.phrase_count(self) -> Int { @blocks.sum(block => block.preface().size) }

// One split of the memory, in which texts have one part in `share` of what's spare. The start is
// what the lifter was given, so its only phrases are passages that were reserved.
data Attempt { share: Int, start: Version, result: Version }

fn best_of(attempts: [Attempt]) -> read Attempt {
  attempts.min_by(attempt => attempt.result.file.size) else panic("there's always an attempt")
}

// The smallest start that has no phrases, which is what lifting has to beat. The first search's
// starts never have any, so there's always one.
fn best_unlifted(attempts: [Attempt]) -> read Version {
  best = attempts.min_by(attempt => (has_prefaces(attempt.start.blocks), attempt.start.file.size))
    else panic("there's always an attempt")
  best.start
}

fn has_prefaces(blocks: [Block]) -> Bool { blocks.any(block => not block.preface().is_empty()) }

fn Job.written(self, take blocks: List<Block>) -> Version {
  file = writer.write(@scenes, blocks, @tree)
  Version { blocks, file }
}

fn Job.census(self, blocks: [Block]) -> Census { Census.of(@scenes, blocks, @tree) }

// The first pass has to guess what copies cost, and the second knows.
fn Job.match_afresh(self, edit blocks: [Block]) {
  for _ in 0..2 {
    matcher.find_copies(edit blocks, @tree, @census(blocks).trial_codes())
  }

  plan.release_unused_texts(edit blocks)
}

fn Job.copy_from_every_dominator(self) -> List<Block> {
  var blocks = plan.plain_blocks(@scenes)
  for edit block in blocks { block.is_kept = true }
  @match_afresh(edit blocks)
  blocks
}

fn Job.attempts(self) -> List<Attempt> {
  unlimited = @copy_from_every_dominator()
  first = @first_search(unlimited)
  second = @second_search(unlimited, best_of(first))
  first + second
}

// This reserves nothing, so all the memory goes to what saves the most for its size.
fn Job.first_search(self, unlimited: [Block]) -> List<Attempt> {
  reserved = plan.plain_blocks(@scenes)
  Search { job: self, unlimited, reserved }.attempts([1, 2, 4, least_share])
}

// This only runs if the best attempt so far writes out a long passage again although there's room
// for it. It reserves that room before anything else.
fn Job.second_search(self, unlimited: [Block], best: Attempt) -> List<Attempt> {
  found = best.result.blocks
  codebook = @census(found).trial_codes()
  reserved =
    passages.reserve(@scenes, @tree, @repeats, found, codebook, @memory_limit) else return []
  Search { job: self, unlimited, reserved }.attempts([best.share, least_share])
}

// Kept texts and prefaces compete for memory, and the best split depends on the story. So a search
// tries several splits of the memory that it hasn't reserved.
type Search {
  job: read Job,
  unlimited: [Block],  // What scenes would copy from texts if there were no limit and no prefaces.
  reserved: [Block],   // The texts and phrases that are held from the outset. These copy nothing.
}

fn Search.attempts(self, shares: [Int]) -> List<Attempt> {
  least = plan.peak_memory(@reserved, @job.tree)
  spare = @job.memory_limit - least
  most = @memory_for_every_useful_text()
  var limits = shares.map(share => (share, min(least + spare / share, most)))
  limits.dedup_by(((_, limit)) => limit)
  parallel.map(limits, ((share, limit)) => {
    start = @job.polished(@fit_texts(limit))
    Attempt { share, start, result: @job.lift(start) }
  })
}

// Giving texts any more than this would only repeat an attempt.
fn Search.memory_for_every_useful_text(self) -> Int {
  var blocks = copy @reserved
  for scene, edit block in blocks { block.is_kept = block.is_kept or @unlimited[scene].is_kept }
  plan.peak_memory(blocks, @job.tree)
}

// Keeps the best texts that fit beside what's reserved, and matches the story against those.
fn Search.fit_texts(self, limit: Int) -> List<Block> {
  tree = @job.tree

  // If every useful text fits, the matching has been done already. But it was done without
  // prefaces, so taking it would lose a reserved phrase.
  if not has_prefaces(@reserved) and plan.peak_memory(@unlimited, tree) <= limit {
    return copy @unlimited
  }

  savings = budget.text_savings(@unlimited, tree, @job.census(@unlimited).exact_codes())
  var blocks = copy @reserved
  budget.keep_best_texts(edit blocks, tree, savings, limit)
  @job.match_afresh(edit blocks)
  blocks
}

// The lifter prices phrases with codes that were chosen beforehand. A round is only kept if the
// real file, with codes and tables of its own, is smaller too.
fn Job.lift(self, take start: Version) -> Version {
  claim result.file.size <= (old start).file.size

  var best = start
  for _ in 0..lifting_rounds {
    codebook = @census(best.blocks).lifting_codes()
    var blocks = lifter.lift(best.blocks, @tree, @repeats, codebook, @memory_limit)
    plan.release_unused_texts(edit blocks)
    next = @polished(blocks)
    if next.phrase_count() == 0 or next.file.size >= best.file.size { break }
    best = next
  }

  best
}

// Nothing may change the blocks after this, since that would change what each phrase saves.
fn Job.finished(self, take blocks: List<Block>) -> Version {
  claim result.file == writer.write(@scenes, result.blocks, @tree)
  claim pruner.every_phrase_pays(@scenes, result.blocks, @tree)

  pruner.prune(@scenes, edit blocks, @tree)
  @written(blocks)
}

// Tidies the prefaces and matches everything again, with better codes each time, while that helps.
fn Job.polished(self, take blocks: List<Block>) -> Version {
  var best = @written(blocks)
  for _ in 0..polishing_rounds {
    var tidied = copy best.blocks
    codebook = @census(tidied).trial_codes()
    prefaces.tidy(edit tidied, @tree, codebook)
    matcher.find_copies(edit tidied, @tree, codebook)
    plan.release_unused_texts(edit tidied)
    next = @written(tidied)
    if next.file.size >= best.file.size { break }
    best = next
  }

  best
}
