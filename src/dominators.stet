// The dominator tree. A scene's dominators are the scenes that lie on every route to it. They form
// a chain from the start, and the nearest is the scene's parent here.
//
// A library proposes the tree. It's then checked, one choice at a time, and the check is proved to
// be enough: no route gets to a scene without passing through all of its ancestors.
import graph
import ./script { Scene }

pub data Unreachable { scene: Int, name: Text }

pub Unreachable is Shown {
  fn text(self) -> Text { "no route reaches the scene {@name}" }
}

// A shortcut to an ancestor. The sizes follow a skew-binary pattern, which reaches any ancestor in
// a logarithmic number of jumps.
data Jump { to: Int, steps: Size }

// Each list but `order` has an item for each scene.
pub type Tree {
  pub readonly parents: List<Int>,    // The start is its own parent.
  pub readonly levels: List<Int>,     // The start is at level 0.
  pub readonly order: List<Int>,      // The scenes, each followed at once by all that it dominates.
  pub readonly positions: List<Int>,  // Where a scene is in `order`.
  pub readonly ends: List<Int>,       // Where the scenes that it dominates end in `order`.
  jumps: List<Jump>,
}
  claim are_shortcuts(@jumps, @parents)

pub spec fn ancestor(parents: [Int], scene: Int, steps: Int) -> Int {
  decreases steps

  if steps <= 0 { scene } else { ancestor(parents, parents.get(scene) else scene, steps - 1) }
}

spec fn are_shortcuts(jumps: [Jump], parents: [Int]) -> Bool {
  every scene, jump in jumps { jump.to == ancestor(parents, scene, jump.steps) }
}

// Whether a player could see these scenes in this order. A route may visit a scene many times.
pub spec fn is_route(scenes: [Scene], route: [Int]) -> Bool {
  route.size > 0 and route[0] == 0 and every i in 1..route.size {
    0 <= route[i - 1] < scenes.size and scenes[route[i - 1]].choices.has(route[i])
  }
}

pub fn find(scenes: [Scene]) -> Tree {
  require scenes.size > 0

  // Every route to a scene passes through each of the scene's ancestors.
  claim if succeeds {
    every route: List<Int>, steps: Int {
      if is_route(scenes, route) {
        route.has(ancestor(result.parents, route[route.size - 1], steps))
      }
    }
  } by {
    no_ancestor_is_skipped(scenes, result.parents, result.levels, route, steps)
  }

  // The unpacker's proof needs the reason too.
  claim if succeeds { keeps_parents(scenes, result.parents, result.levels) }

  choices = graph.Graph.of(scenes, (edges, scene) => edges.add_all(scene.choices))
  if choices.reached([0]).find(false) is some(lost) {
    fail Unreachable { scene: lost, name: scenes[lost].name }
  }

  tree = lay_out(choices.dominators(0).tree)
  if not tree.fits(scenes) { panic("a scene's supposed dominator can be skipped") }
  tree
}

fn lay_out(children: graph.Graph) -> Tree {
  count = children.node_count
  var parents = List.filled(count, 0), levels = List.filled(count, 0)
  var order = List<Int>(), positions = List.filled(count, 0), waiting: List<Int> = [0]
  while waiting.pop() is some(scene) {
    positions[scene] = order.size
    order.push(scene)
    for child in reverse children.successors(scene) {
      parents[child] = scene
      levels[child] = levels[scene] + 1
      waiting.push(child)
    }
  }

  var ends = positions.map(position => position + 1)
  for scene in reverse order {
    ends[parents[scene]] = max(ends[parents[scene]], ends[scene])
  }

  jumps = find_jumps(parents, order)
  Tree { parents, levels, order, positions, ends, jumps }
}

fn find_jumps(parents: [Int], order: [Int]) -> List<Jump> {
  claim are_shortcuts(result, parents)

  var jumps = List.filled_by(parents.size, scene => Jump { to: scene, steps: 0 })
  for scene in order[1..] {
    parent = parents[scene]
    first = jumps[parent]
    second = jumps[first.to]
    proof steps_add_up(parents, parent, first.steps, second.steps)
    jumps[scene] = if first.steps == second.steps {
      Jump { to: second.to, steps: 1 + first.steps + second.steps }
    } else {
      Jump { to: parent, steps: 1 }
    }
  }

  jumps
}

fn Tree.climb(self, scene: Int, steps: Int) -> Int {
  claim result == ancestor(@parents, scene, steps)

  var at = scene, left = steps
  while left > 0 {
    // The steps that are left still lead to the same ancestor.
    invariant ancestor(@parents, at, left) == ancestor(@parents, scene, steps)

    jump = @jumps[at]
    if 0 < jump.steps <= left {
      proof steps_add_up(@parents, at, jump.steps, left - jump.steps)
      at = jump.to
      left -= jump.steps
    } else {
      at = @parents[at]
      left -= 1
    }
  }

  at
}

// Whether every choice leads to a scene whose parent is the scene being left, or an ancestor of it.
fn Tree.fits(self, scenes: [Scene]) -> Bool {
  claim if result { keeps_parents(scenes, @parents, @levels) }

  if @parents[0] != 0 { return false }
  for from, scene in scenes {
    for to in scene.choices {
      if to != 0 and @climb(from, @levels[from] + 1 - @levels[to]) != @parents[to] { return false }
    }
  }

  true
}

pub spec fn keeps_parents(scenes: [Scene], parents: [Int], levels: [Int]) -> Bool {
  parents.get(0) == 0 and every from, scene in scenes {
    every to in scene.choices {
      to == 0 or parents.get(to) == ancestor(parents, from, steps_up(levels, from, to))
    }
  }
}

pub spec fn steps_up(levels: [Int], from: Int, to: Int) -> Int {
  max((levels.get(from) else 0) + 1 - (levels.get(to) else 0), 0)
}

// A scene counts as dominating itself.
pub fn Tree.dominates(self, above: Int, scene: Int) -> Bool {
  @positions[above] <= @positions[scene] < @ends[above]
}

// The nearest scene that dominates both.
pub fn Tree.common_dominator(self, one: Int, other: Int) -> Int {
  var at = one
  while not @dominates(at, other) {
    at = if @dominates(@jumps[at].to, other) { @parents[at] } else { @jumps[at].to }
  }

  at
}

proof fn steps_add_up(parents: [Int], scene: Int, first: Int, second: Int) {
  require first >= 0, second >= 0
  claim ancestor(parents, ancestor(parents, scene, first), second)
    == ancestor(parents, scene, first + second)
}

proof fn start_is_the_top(parents: [Int], steps: Int) {
  require parents.get(0) == 0
  claim ancestor(parents, 0, steps) == 0
}

pub proof fn no_ancestor_is_skipped(
  scenes: [Scene],
  parents: [Int],
  levels: [Int],
  route: [Int],
  steps: Int,
) {
  require keeps_parents(scenes, parents, levels), is_route(scenes, route)
  claim route.has(ancestor(parents, route[route.size - 1], steps))
  decreases route.size

  to = route[route.size - 1]
  if to == 0 {
    start_is_the_top(parents, steps)
  } else if steps > 0 {
    from = route[route.size - 2]
    up = steps_up(levels, from, to)
    steps_add_up(parents, from, up, steps - 1)
    no_ancestor_is_skipped(scenes, parents, levels, route[..route.size - 1], up + steps - 1)
  }
}
