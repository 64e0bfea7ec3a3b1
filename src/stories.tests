// Stories for tests.
import random
import ./dominators
import ./plan
import ./script { Scene }
import ./writer

// A story with forks, merges and loops, in which every scene can be reached. Its scenes share
// whole sentences, words and noise, and a few are empty.
pub fn random_story(seed: Int, count: Int) -> List<Scene> {
  var rng = random.new(seed)
  words = List.filled_by(20, _ => List.filled_by(rng.between(2, 8), _ => u8('a' + rng.below(26))))
  sentences = List.filled_by(8, _ => rng.sample(words, 6).join(" ".bytes))
  var scenes = List.filled_by(count, number => Scene { name: "scene{number}" })
  for number in 0..count {
    if number > 0 {
      scenes[rng.between(max(number - 4, 0), number - 1)].choices.push(number)
    }

    if rng.below(3) == 0 { scenes[number].choices.push(rng.below(count)) }
    for _ in 0..rng.below(7) {
      scenes[number].text.extend(match rng.below(8) {
        0 => rng.bytes(rng.below(6))
        1 => words[rng.below(words.size)].repeat(rng.below(9))
        2..=4 => words[rng.below(words.size)]
        else => sentences[rng.below(sentences.size)]
      })

      scenes[number].text.push('\n')
    }
  }

  scenes
}

// A packed script that copies nothing.
pub fn plain_file(scenes: [Scene]) -> List<u8> {
  writer.write(scenes, plan.plain_blocks(scenes), dominators.find(scenes))
}

// Whether some route gets to the goal without passing through the other scene.
pub fn can_skip(scenes: [Scene], skipped: Int, goal: Int) -> Bool {
  var seen = Set<Int>(), waiting: List<Int> = [0]
  while waiting.pop() is some(scene) {
    if scene == skipped or seen.has(scene) { continue }
    seen.add(scene)
    waiting.extend(scenes[scene].choices)
  }

  seen.has(goal)
}
