import ./script
import ./stories { can_skip, random_story }

fn story(text: Str) -> List<Scene> { script.parse(text) }

test "branches that merge are dominated by their fork" {
  tree = find(story("== fork -> left right\n== left -> end\n== right -> end\n== end -> fork"))
  expect tree.parents == [0, 0, 0, 0] and tree.levels == [0, 1, 1, 1]
}

test "a loop that can be entered at two scenes is dominated by neither" {
  expect find(story("== a -> b c\n== b -> c\n== c -> b d\n== d -> d")).parents == [0, 0, 0, 2]
}

test "a scene that no route reaches is refused" {
  expect find(story("== a\n== b -> a")) fails Unreachable { scene: 1, name: "b" }
}

test "the check refuses a tree with a scene that can be skipped" {
  line = find(story("== a -> b\n== b -> c\n== c"))
  expect not line.fits(story("== a -> b c\n== b -> c\n== c"))
}

test "the tree has just the scenes that can't be skipped" (seed: Int) {
  scenes = random_story(seed, 16)
  tree = find(scenes)
  for one in 0..scenes.size {
    for other in 0..scenes.size {
      expect tree.dominates(one, other) == not can_skip(scenes, one, other)
      common = tree.order.filter(at => tree.dominates(at, one) and tree.dominates(at, other))
      expect common.last() == tree.common_dominator(one, other)
    }
  }
}
