import random
import ./packed
import ./player { Player }
import ./script
import ./stories { random_story }
import ./unpacker

// Wanders through the story, and starts again at each ending.
fn expect_exact_on_random_routes(scenes: [Scene], packing: Packing, seed: Int) {
  story = packed.open(packing.file)
  var player = Player.start(story), rng = random.new(seed), at = 0
  for _ in 0..200 {
    expect player.scene() == at and player.text() == scenes[at].text
    expect player.memory_used() <= packing.memory
    if at == packing.fullest_scene { expect player.memory_used() == packing.memory }
    if scenes[at].choices.is_empty() {
      player.enter(0)
      at = 0
    } else {
      choice = rng.below(scenes[at].choices.size)
      expect player.choose(choice)
      at = scenes[at].choices[choice]
    }
  }
}

type SceneCount = Int where 1 <= it <= 24

test "every scene is exact by any route" (seed: Int, count: SceneCount) {
  scenes = random_story(seed, count)
  expect_exact_on_random_routes(scenes, pack(scenes), seed)
}

fn least_memory(scenes: [Scene]) -> Int {
  _ = pack(scenes, 0) catch LimitTooSmall(refusal) { return refusal.need }
  panic("no story fits in no memory")
}

test "any limit is met, down to the least that it names" (seed: Int, count: SceneCount, spare: u8) {
  scenes = random_story(seed, count)
  least = least_memory(scenes)
  expect pack(scenes, least - 1) fails LimitTooSmall { .. }

  packing = pack(scenes, least + spare)
  expect least <= packing.memory <= least + spare
  expect_exact_on_random_routes(scenes, packing, seed)
}

test "any bytes can be a scene's text" (first: List<u8>, second: List<u8>) {
  scenes = [
    Scene { name: "a", choices: [1, 2], text: first },
    Scene { name: "b", choices: [0], text: second + first },
    Scene { name: "c", choices: [2, 1], text: second + second },
  ]

  expect_exact_on_random_routes(scenes, pack(scenes), 0)
}

const speech = "The keeper climbs the stairs each night, and counts the ships that never came.\n"

// What the speech costs in the last scene, when the scene before has it too.
fn cost_of_repeat(start_choices: Str) -> Int {
  before = "== start -> {start_choices}\n== middle -> end\n{speech}== end\n"
  pack(script.parse(before + speech)).file.size - pack(script.parse(before)).file.size
}

test "a scene copies from its dominator" { expect cost_of_repeat("middle") < 10 }

test "there are prefaces only if they make the file smaller" (seed: Int, count: SceneCount) {
  packing = pack(random_story(seed, count))
  expect packing.file.size <= packing.unlifted_size
  expect (packing.phrase_count > 0) == (packing.file.size < packing.unlifted_size)
}

// The blocks with one phrase taken out, and plain bytes wherever it was copied.
fn without_phrase(blocks: [Block], home: Int, number: Int) -> List<Block> {
  var rest = copy blocks
  rest[home].entries.remove(number)
  for edit block in rest {
    for edit entry in block.entries {
      entry.references.retain(each => (each.source.scene, each.source.entry) != (home, number))
      for edit reference in entry.references {
        if reference.source.scene == home and reference.source.entry > number {
          reference.source.entry -= 1
        }
      }
    }
  }

  rest
}

fn expect_every_phrase_to_pay(scenes: [Scene], packing: Packing) {
  tree = dominators.find(scenes)
  sources = packing.blocks
    .flat_map(block => block.entries)
    .flat_map(entry => entry.references)
    .map(each => each.source)
  for home, block in packing.blocks {
    for number in 1..block.entries.size {
      expect sources.count(source => (source.scene, source.entry) == (home, number)) >= 2
      expect writer.write(scenes, without_phrase(packing.blocks, home, number), tree).size
        > packing.file.size
    }
  }
}

type LargerCount = Int where 1 <= it <= 60

test "the file is larger without any one of its phrases" (
  seed: Int,
  count: LargerCount,
  spare: u16?,
) {
  scenes = random_story(seed, count)
  limit = spare.map(bytes => least_memory(scenes) + bytes) else layout.max_memory
  expect_every_phrase_to_pay(scenes, pack(scenes, limit))
}

test "under a tight limit, a dominator's text makes way for a better preface" {
  // The first branch quotes the start once, but all ten share the speech.
  opening = "Quickly, seven jumpy zebras wove by the fog (10:45, 36 km).\n"
  var source = "== start -> 0 1 2 3 4 5 6 7 8 9\n{opening}== 0\n{opening}{speech}"
  for branch in 1..10 { source.add("== {branch}\n{branch}{speech}") }
  scenes = script.parse(source)

  packing = pack(scenes, least_memory(scenes) + speech.size + 4)
  expect unpacker.unpack(packing.file).visits[0].preface == [speech.bytes]
}
