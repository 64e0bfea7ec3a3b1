import ./census { Census }
import ./dominators
import ./stories

test "pricing a copy's lengths together gives each one's own price" (
  seed: Int,
  size: u8,
  level: u8,
) {
  scenes = stories.random_story(seed, 3)
  codebook = Census.of(scenes, plan.plain_blocks(scenes), dominators.find(scenes)).trial_codes()
  source = Source {
    scene: 0,
    level: Int(level) / 3,
    entry: seed.floor_mod(20),
    size: Int(size) + 4,
  }

  longest = source.size - seed.floor_mod(2)
  var prices = List<(Int, Int)>()
  codebook.each_length_bits(
    source,
    4,
    longest,
    level,
    (length, bits) => prices.push((length, bits)),
  )
  expect prices == List.filled_by(longest - 3, at => {
    (at + 4, codebook.reference_bits(Reference { at: 0, length: at + 4, source }, level))
  })
}
