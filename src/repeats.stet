// Finds the phrases that occur more than once in a story, wherever they are.
import ./script { Scene }
import ./spots { Spot }
import ./suffixes

const shortest_phrase = 4

// A repeat that's shorter than this is never left out in favor of another.
pub const long_phrase = 32

// A phrase that starts at each of the positions `order[first..first + count]`. It would lose one of
// those if it were any longer at either end.
pub data Repeat { first: u32, count: u32, size: u32, scene_count: u32 }

// A position is in the scenes' texts laid end to end, with a separator after each.
pub type Repeats {
  pub readonly all: List<Repeat>,
  pub readonly long: List<Repeat>,  // Each long one that's in several scenes, with none left out.
  pub readonly starts: List<Int>,   // Each scene's position.
  pub readonly scene_at: List<u32>,
  order: List<u32>,
}

// Where a phrase occurs, in no useful order.
pub fn Repeats.positions(self, repeat: Repeat) -> [u32] {
  @order[repeat.first..repeat.first + repeat.count]
}

pub fn Repeats.spot(self, repeat: Repeat, position: Int) -> Spot {
  scene = Int(@scene_at[position])
  start = position - @starts[scene]
  Spot { scene, start, end: start + repeat.size }
}

pub fn find(scenes: [Scene]) -> Repeats {
  var text = List<u32>(), starts = List<Int>(), scene_at = List<u32>()
  for number, scene in scenes {
    starts.push(text.size)
    for byte in scene.text { text.push(byte) }
    text.push(u32(256 + number))  // No two separators match, so no phrase crosses one.
    scene_at.grow_to(text.size, u32(number))
  }

  order = suffixes.sort(text, 256 + scenes.size)
  maximal = maximal_repeats(text, order, scene_at, scenes.size)
  long = maximal.filter(repeat => repeat.size >= long_phrase and repeat.scene_count > 1)
  Repeats { all: thinned(maximal), long, starts, scene_at, order }
}

// `extra` counts the suffixes that are in the same scene as an earlier one of the run.
data Run { first: Int, size: u32, extra: Int = 0 }

// Each run of sorted suffixes that share a prefix is a repeat. The runs nest, so a stack has the
// ones that are still open, and a repeat is listed after the longer ones that start with it.
fn maximal_repeats(text: [u32], order: [u32], scene_at: [u32], scene_count: Int) -> List<Repeat> {
  shared = suffixes.shared_sizes(text, order)
  var found = List<Repeat>(), open = List<Run>()
  var latest_ranks = List.filled(scene_count, -1)  // Each scene's latest suffix.

  // The latest suffix that follows a different symbol than the one before it in the order does.
  var last_change = 0
  for rank in 1..=order.size {
    size = if rank < order.size { shared[rank] } else { 0 }
    var first = rank - 1, extra = 0
    while open.last() is some(run) and run.size > size {
      first = run.first
      extra += run.extra
      if run.size >= shortest_phrase and last_change > first {
        count = u32(rank - first)
        found.push(Repeat {
          first: u32(first),
          count,
          size: run.size,
          scene_count: count - u32(extra),
        })
      }

      _ = open.pop()
    }

    if open.last()?.size != size { open.push(Run { first, size }) }
    open[open.size - 1].extra += extra
    if rank == order.size { break }

    // The innermost run that has two suffixes of one scene counts that, and passes it outwards.
    latest_ranks[scene_at[order[rank - 1]]] = rank - 1
    latest = latest_ranks[scene_at[order[rank]]]
    if latest >= 0 {
      open[open.partition_point(run => run.first <= latest) - 1].extra += 1
    }

    if text.get(Int(order[rank]) - 1) != text.get(Int(order[rank - 1]) - 1) { last_change = rank }
  }

  found
}

// Many versions of one passage have a repeat from each place where they differ to each later one.
// That's too many to price, so this leaves out those for which a longer one would do as well.
fn thinned(all: [Repeat]) -> List<Repeat> {
  // The stack has the repeats whose runs aren't inside another's yet, or else their stand-ins.
  var kept = List<Repeat>(), outermost = List<Repeat>()
  for repeat in all {
    inside = outermost.partition_point(other => other.first < repeat.first)
    stand_in = outermost[inside..].first_where(longer => longer.can_stand_for(repeat)) else repeat
    if stand_in == repeat { kept.push(repeat) }
    outermost.truncate(inside)
    outermost.push(stand_in)
  }

  kept
}

// Whether this is within an eighth of a repeat that it starts with, in both its size and its count.
fn Repeat.can_stand_for(self, shorter: Repeat) -> Bool {
  shorter.size >= long_phrase
    and @size - shorter.size <= shorter.size / 8
    and shorter.count - @count <= shorter.count / 8
}
