import random
import ./census { Census }
import ./dominators
import ./lifter
import ./matcher
import ./repeats
import ./script
import ./stories { random_story }
import ./unpacker
import ./writer

// Matching again after lifting leaves some phrases idle, and gives others partial copies.
fn lifted(scenes: [Scene], tree: Tree) -> List<Block> {
  var blocks = plan.plain_blocks(scenes)
  for edit block in blocks { block.is_kept = true }
  codebook = Census.of(scenes, blocks, tree).lifting_codes()
  blocks = lifter.lift(blocks, tree, repeats.find(scenes), codebook, layout.max_memory)
  matcher.find_copies(edit blocks, tree, codebook)
  blocks
}

test "each removal changes the real file by just what was quoted" (seed: Int) {
  scenes = random_story(seed, 20)
  tree = dominators.find(scenes)
  blocks = lifted(scenes, tree)
  var round = Round.new(scenes, blocks, tree), rng = random.new(seed), phrases = round.phrases()
  rng.shuffle(edit phrases)

  size = writer.write(scenes, blocks, tree).size
  var growth = 0
  for phrase in phrases {
    if round.usage(phrase).is_stale { continue }
    removal = round.removal(phrase, Wording.all[rng.below(2)])
    round.remove(removal)
    growth += removal.growth

    file = writer.write(scenes, round.result(), tree)
    expect (8 * (file.size - size) - growth).abs() < 8  // Only the padding isn't counted.
    expect round.ledger.growth(Ledger.of(scenes, round.result(), tree).tally) == 0
    expect unpacker.unpack(file).scenes == scenes
  }
}

test "pruning keeps the story, and takes no more memory or room" (seed: Int) {
  scenes = random_story(seed, 20)
  tree = dominators.find(scenes)
  before = lifted(scenes, tree)
  var blocks = copy before
  prune(scenes, edit blocks, tree)

  file = writer.write(scenes, blocks, tree)
  expect unpacker.unpack(file).scenes == scenes
  expect plan.peak_memory(blocks, tree) <= plan.peak_memory(before, tree)

  // A phrase that saves less than a byte goes too.
  removed = before.sum(block => block.entries.size) - blocks.sum(block => block.entries.size)
  expect file.size <= writer.write(scenes, before, tree).size + removed
}

const speech = "The keeper climbs the stairs each night, and counts the ships"

// What's left of the fork's preface, when its two branches have these texts.
fn preface_after_pruning(phrases: [Str], left: Str, right: Str) -> List<Text> {
  scenes = script.parse("== fork -> a b\n== a\n{left}\n== b\n{right}")
  tree = dominators.find(scenes)
  var blocks = plan.plain_blocks(scenes)
  for phrase in phrases { blocks[0].entries.push(Entry { bytes: phrase.bytes }) }
  matcher.find_copies(edit blocks, tree, Census.of(scenes, blocks, tree).lifting_codes())
  prune(scenes, edit blocks, tree)
  expect unpacker.unpack(writer.write(scenes, blocks, tree)).scenes == scenes
  blocks[0].preface().map(phrase => phrase.bytes.utf8_lossy())
}

test "a phrase stays if it's shared, and goes if it's used once or never" {
  expect preface_after_pruning(["0123456789", speech], speech, speech) == [speech]
  expect preface_after_pruning([speech], speech, "other") == []
}

test "a phrase that only adds a byte to another goes, though it beats plain bytes" {
  longer = "{speech}!"
  expect preface_after_pruning([speech, longer], "{longer}{speech}?", "{longer}{speech}.")
    == [speech]
}

test "a phrase that repeats itself can be taken out" {
  drips = "drip, ".repeat(20)
  expect preface_after_pruning([drips], "A {drips}", "other") == []
}
