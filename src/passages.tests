// These pack whole stories, so they catch any part of the search that loses a passage.
import random
import ./dominators
import ./packer
import ./script { Scene }
import ./stories { can_skip }

// Lines of words from a small vocabulary, so that short phrases compete with the whole.
fn prose(edit rng: random.Rng, words: [List<u8>], count: Int) -> List<u8> {
  var text = List<u8>()
  for number in 1..=count {
    text.extend(words[rng.below(words.size)])
    text.push(if number % 8 == 0 or number == count { '\n' } else { ' ' })
  }

  text
}

// A story, and the same one with a passage in some of its scenes.
data Draw { bare: List<Scene>, scenes: List<Scene>, passage: List<u8>, uses: List<Int> }

// The story is a line, a fan, or one that forks, merges and loops. If `is_led`, the first scene
// with the passage dominates the others.
fn draw(seed: Int, is_led: Bool) -> Draw {
  var rng = random.new(seed)
  count = rng.between(3, 30)
  var bare = stories.random_story(seed, count)
  shape = rng.below(4)
  words = List.filled_by(60, _ => List.filled_by(rng.between(2, 9), _ => u8('a' + rng.below(26))))
  most_words = [0, 4, 40][rng.below(3)]
  is_numbered = rng.below(2) == 0
  for number, edit scene in bare {
    if shape == 0 { scene.choices = [(number + 1) % count] }
    if shape == 1 {
      scene.choices = if number == 0 { List.filled_by(count, to => to) } else { [] }
    }

    scene.text = prose(edit rng, words, rng.between(0, most_words))
    if is_numbered { scene.text.extend("Day {number}.\n") }
  }

  passage = prose(edit rng, words, rng.between(80, 200))
  first = if is_led and rng.below(2) == 0 { 0 } else { rng.below(count / 2) }
  one_in = rng.between(1, 3)
  is_last = rng.below(2) == 0
  var scenes = copy bare, uses = List<Int>()
  for number, edit scene in scenes {
    if number < first or (is_led and can_skip(bare, first, number)) { continue }
    if number == first or rng.below(one_in) == 0 {
      scene.text = if is_last { scene.text + passage } else { passage + scene.text }
      uses.push(number)
    }
  }

  Draw { bare, scenes, passage, uses }
}

// The least limit with room for some more bytes at the scenes that are picked. It's by FORMAT.md.
fn limit_with(scenes: [Scene], bytes: Int, is_picked: fn(Int) -> Bool) -> Int {
  tree = dominators.find(scenes)
  var limit = 0
  for number, scene in scenes {
    need = 16 * (tree.levels[number] + 1) + scene.text.size
    limit = max(limit, need + if is_picked(number) { bytes } else { 0 })
  }

  limit
}

// The file may have the bare story, one copy of the passage, and a few bytes for each use.
fn Draw.expect_one_copy(self, limit: Int) {
  bare_size = packer.pack(@bare, limit_with(@bare, 0, _ => false)).file.size
  copy_size = packer.pack([Scene { name: "a", text: @passage }]).file.size
  expect packer.pack(@scenes, limit).file.size <= bare_size + copy_size + 6 * @uses.size
}

type Spare = nothing | little(u8) | much(u16)

fn Spare.bytes(self) -> Int {
  match self {
    :nothing => 0
    :little(bytes) => bytes
    :much(bytes) => bytes
  }
}

test "a passage is stored once if there's room to keep its first use" (seed: Int, spare: Spare) {
  set_time_limit(120s)
  story = draw(seed, true)
  first = story.uses[0]
  limit = limit_with(story.scenes, story.scenes[first].text.size, scene => {
    scene != first and not can_skip(story.scenes, first, scene)
  })

  story.expect_one_copy(limit + spare.bytes())
}

test "a first use that's too long to keep doesn't stop the next from being kept" (seed: Int) {
  set_time_limit(120s)
  var story = draw(seed, true)
  count = story.scenes.size
  for number, edit scene in story.scenes {
    scene.choices = [(number + 1) % count]
    scene.text = concat([story.passage, "Day {number}.\n"])
  }

  story.scenes[0].text.extend("!".repeat(5000))
  packing = packer.pack(story.scenes, limit_with(story.scenes, 0, _ => false))
  expect packing.blocks[1].is_kept
}

test "a passage is stored once if there's room for it above all its uses" (
  seed: Int,
  spare: Spare,
  is_led: Bool,
) {
  set_time_limit(120s)
  story = draw(seed, is_led)
  scenes = story.scenes
  levels = dominators.find(scenes).levels
  above = List
    .filled_by(scenes.size, number => number)
    .filter(number => { story.uses.all(use => not can_skip(scenes, number, use)) })

  home = above.max_by(number => levels[number]) else panic("the start is above every scene")
  limit = limit_with(scenes, story.passage.size + 4, scene => not can_skip(scenes, home, scene))
  story.expect_one_copy(limit + spare.bytes())
}
