import ./dominators
import ./script
import ./stories { random_story }

test "spending matches a plain list of needs" (seed: Int, requests: List<(u8, u8, u8)>) {
  scenes = random_story(seed, 13)
  tree = dominators.find(scenes)
  blocks = plan.plain_blocks(scenes)
  needs = plan.memory_needs(blocks, tree)
  var budget = Budget.new(blocks, tree, 600), model = tree.order.map(scene => needs[scene])
  for (one, other, bytes) in requests {
    start = Int(min(one % 13, other % 13))
    end = Int(max(one % 13, other % 13)) + 1
    fits = model[start..end].all(need => need + bytes <= 600)
    expect budget.spend(Charge { start, end, bytes }) == fits
    if fits {
      for edit need in model[start..end] { need += bytes }
    }
  }
}

test "a charge adds just what the player would need" (seed: Int, size: u8, keeps: Bool) {
  scenes = random_story(seed, 13)
  tree = dominators.find(scenes)
  scene = seed.floor_mod(13)
  var blocks = plan.plain_blocks(scenes)
  before = plan.memory_needs(blocks, tree)
  charge = if keeps {
    blocks[scene].is_kept = true
    Charge.to_keep(scene, blocks[scene], tree)
  } else {
    blocks[scene].entries.push(plan.Entry { bytes: List.filled(size, u8(0)) })
    Charge.to_lift(scene, size, tree)
  }

  after = plan.memory_needs(blocks, tree)
  for position, other in tree.order {
    pays = charge.start <= position < charge.end
    expect after[other] - before[other] == if pays { charge.bytes } else { 0 }
  }
}

test "the text that saves the most for its size is kept first" {
  scenes = script.parse("== a -> b\n1234567\n== b -> c\n123\n== c\n123456789\n")
  tree = dominators.find(scenes)
  bare = 3 * 16 + 10
  (room, expected) = each(
    (3, [false, false, false]),
    (4, [false, true, false]),
    (11, [false, true, false]),
    (12, [true, true, false]),
  )

  var blocks = plan.plain_blocks(scenes)
  keep_best_texts(edit blocks, tree, [30, 20, 0], bare + room)
  expect blocks.map(block => block.is_kept) == expected
}
