import ./census { Census }
import ./dominators
import ./plan
import ./script { Scene }
import ./stories { can_skip, random_story }

fn matched(scenes: [Scene], is_kept: fn(Int) -> Bool) -> List<Block> {
  tree = dominators.find(scenes)
  var blocks = plan.plain_blocks(scenes)
  for scene, edit block in blocks { block.is_kept = is_kept(scene) }
  find_copies(edit blocks, tree, Census.of(scenes, blocks, tree).trial_codes())
  blocks
}

test "a copy is of the same bytes, in a kept scene that can't be skipped" (seed: Int) {
  scenes = random_story(seed, 16)
  for scene, block in matched(scenes, scene => scene % 3 != 1) {
    for reference in block.text().references {
      source = reference.source.scene
      expect not can_skip(scenes, source, scene)
      expect source == scene or source % 3 != 1
      expect scenes[source].text[reference.offset..].starts_with(
        scenes[scene].text[reference.at..reference.end()]
      )
    }
  }
}

test "a scene copies from its dominator, until a choice can skip that" {
  rest = "== middle -> end\nA ship came in.\n== end\nA ship came in.\n"
  expect matched(script.parse("== start -> middle\n" + rest), _ => true)[2].text().references
    == [Reference { at: 0, length: 16, source: Source { scene: 1, level: 1, entry: 0, size: 16 } }]
  expect matched(script.parse("== start -> middle end\n" + rest), _ => true)[2].text().references
    == []
}

test "a preface serves its own scene and those below, but not a rival" {
  text = "[the cold sea]\n"
  scenes = script.parse("== top -> a c\n== a -> b\n{text}== b\n{text}== c\n{text}")
  tree = dominators.find(scenes)
  var blocks = plan.plain_blocks(scenes)
  blocks[1].entries.push(plan.Entry { bytes: "the cold sea".bytes })
  find_copies(edit blocks, tree, Census.of(scenes, blocks, tree).lifting_codes())

  source = Source { scene: 1, level: 1, entry: 1, size: 12 }
  use = Reference { at: 1, length: 12, source }
  expect blocks.map(block => block.text().references) == [[], [use], [use], []]
}

test "a long run is one copy that overlaps itself" {
  blocks = matched([Scene { name: "a", text: "ab".repeat(5000).into_bytes() }], _ => true)
  expect blocks[0].text().references.map(reference => (reference.at, reference.length))
    == [(2, 9998)]
}
