// Finds the phrases that occur more than once in a story, wherever they are.
import ./script { Scene }
import ./suffixes

const shortest_phrase = 4

// A phrase that starts at each of the positions `order[first..first + count]`. It would lose one of
// those if it were any longer at either end.
pub data Repeat { first: u32, count: u32, size: u32 }

// A position is in the scenes' texts laid end to end, with a separator after each.
pub type Repeats {
  pub readonly all: List<Repeat>,
  pub readonly starts: List<Int>,  // Each scene's position.
  pub readonly scene_at: List<u32>,
  order: List<u32>,
}

// Where a phrase occurs, in no useful order.
pub fn Repeats.positions(self, repeat: Repeat) -> [u32] {
  @order[repeat.first..repeat.first + repeat.count]
}

pub fn find(scenes: [Scene]) -> Repeats {
  var text = List<u32>(), starts = List<Int>(), scene_at = List<u32>()
  for number, scene in scenes {
    starts.push(text.size)
    for byte in scene.text { text.push(byte) }
    text.push(u32(256 + number))  // No two separators match, so no phrase crosses one.
    scene_at.grow_to(text.size, u32(number))
  }

  order = suffixes.sort(text, 256 + scenes.size)
  all = maximal_repeats(text, order)
  Repeats { all, starts, scene_at, order }
}

// Each run of sorted suffixes that share a prefix is a repeat. The runs nest, so a stack has the
// ones that are still open.
fn maximal_repeats(text: [u32], order: [u32]) -> List<Repeat> {
  shared = suffixes.shared_sizes(text, order)
  var found = List<Repeat>(), open = List<(Int, u32)>()

  // The latest suffix that follows a different symbol than the one before it in the order does.
  var last_change = 0
  for rank in 1..=order.size {
    size = if rank < order.size { shared[rank] } else { 0 }
    var first = rank - 1
    while open.last() is some((run_first, run_size)) and run_size > size {
      if run_size >= shortest_phrase and last_change > run_first {
        found.push(Repeat { first: u32(run_first), count: u32(rank - run_first), size: run_size })
      }

      first = run_first
      _ = open.pop()
    }

    if not (open.last() is some((_, run_size)) and run_size == size) { open.push((first, size)) }
    if rank < order.size and text.get(Int(order[rank]) - 1) != text.get(Int(order[rank - 1]) - 1) {
      last_change = rank
    }
  }

  found
}
