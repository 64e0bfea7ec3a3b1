import random
import ./census { Census }
import ./dominators
import ./matcher
import ./plan { Source }
import ./stories { random_story }
import ./unpacker
import ./writer

test "a replacement changes the total by just what was quoted" (seed: Int) {
  // The start has every other scene's text, so any spot can be replaced by a copy from it.
  var scenes = random_story(seed, 6), rng = random.new(seed)
  scenes[0].text = scenes[1..].flat_map(scene => scene.text)
  source = Source { scene: 0, level: 0, entry: 0, size: scenes[0].text.size }
  tree = dominators.find(scenes)
  var blocks = plan.plain_blocks(scenes)
  blocks[0].is_kept = true
  codebook = Census.of(scenes, blocks, tree).trial_codes()
  matcher.find_copies(edit blocks, tree, codebook)

  var draft = Draft.of(blocks, tree, codebook)
  var total = codebook.index(scenes, blocks, tree)[blocks.size]
  for _ in 0..20 {
    scene = rng.between(1, 5)
    if scenes[scene].text.is_empty() { continue }
    start = rng.below(scenes[scene].text.size)
    spot = Spot { scene, start, end: rng.between(start + 1, scenes[scene].text.size) }
    offset = scenes[1..scene].sum(earlier => earlier.text.size) + start
    reference = Reference { at: start, length: spot.end - start, source, offset }

    expect draft.bits(spot) == draft.walk(spot, _ => {})
    total += codebook.reference_bits(reference, tree.levels[scene]) - draft.bits_freed(spot)
    draft.replace(scene, reference)
    draft.save_to(edit blocks)
    expect codebook.index(scenes, blocks, tree)[blocks.size] == total
  }

  expect unpacker.unpack(writer.write(scenes, blocks, tree)).scenes == scenes
}
