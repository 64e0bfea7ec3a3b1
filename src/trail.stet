// Finds a scene's dominators from the start down, though the file only links each to its parent.
//
// There's no room to list them, even in the player's buffer, since any of them may fill it.
// Climbing from the scene again for each would take quadratic time. So a trail remembers five
// waypoints, and climbs from the nearest. That reads about 32 links for each dominator in a line of
// 100,000.
import ./expected { stack_at, tells }
import ./packed { Damaged, Packed }
import ./script { Scene }

// Each waypoint is a multiple of its stride above the one before it.
const strides = [1 << 20, 1 << 16, 1 << 12, 1 << 8, 1 << 4]

// The scene that's this many steps up from the goal.
data Waypoint { scene: u32, steps: u32 }

spec fn Waypoint.is_above(self, story: Packed, goal: Int) -> Bool {
  @scene < story.scene_count and (not story.has_heads() or @scene == story.ancestor(goal, @steps))
}

pub type Trail { pub readonly story: read Packed, pub readonly goal: u32, waypoints: [Waypoint; 5] }
  claim @goal < @story.scene_count
  claim every waypoint in @waypoints { waypoint.is_above(@story, @goal) }

pub fn Trail.new(story: Packed, goal: u32) -> Trail {
  require goal < story.scene_count

  Trail { story, goal, waypoints: [Waypoint { scene: goal, steps: 0 }; 5] }
}

// The scene that's this many steps up from the goal. It's quick after a call for one step more.
pub fn Trail.ancestor(edit self, steps: u32) -> u32 fails Damaged {
  claim @story == old @story, @goal == old @goal
  claim if succeeds { result < @story.scene_count }
  claim if @story.has_heads() { succeeds and result == @story.ancestor(@goal, steps) }

  var nearest = Waypoint { scene: @goal, steps: 0 }
  for index, stride in strides {
    wanted = steps - u32((steps - nearest.steps) % stride)
    if @waypoints[index].steps != wanted { @waypoints[index] = @climb(nearest, wanted) }
    nearest = @waypoints[index]
  }

  @climb(nearest, steps).scene
}

fn Trail.climb(self, from: Waypoint, steps: u32) -> Waypoint fails Damaged {
  proved require from.steps <= steps, from.is_above(@story, @goal)
  claim if @story.has_heads() { succeeds }
  claim if succeeds { result.steps == steps and result.is_above(@story, @goal) }

  var scene = from.scene
  for done in from.steps..steps {
    proof if @story.has_heads() { @story.one_step_more(@goal, done) }
    scene = u32(@story.parent(scene))
  }

  Waypoint { scene, steps }
}

// How many steps up the start is.
pub fn level_of(story: Packed, scene: u32) -> u32 fails Damaged {
  require scene < story.scene_count
  claim if succeeds { result < story.scene_count }
  claim every scenes: List<Scene> {
    if tells(story, scenes) { succeeds and story.ancestor(scene, result) == 0 }
  }

  proof if stack_at(story, scene) is some(stack) { expected.start_is_in_reach(story, scene, stack) }
  steps_up(story, scene, 0)
}

// How many steps up one of the scene's dominators is. It fails if it never gets there, as when a
// forged file's parents go round in a circle.
pub fn steps_up(story: Packed, scene: u32, dominator: Int) -> u32 fails Damaged {
  require scene < story.scene_count
  claim if succeeds { result < story.scene_count }
  claim every steps in 0..story.scene_count {
    if story.has_heads() and story.ancestor(scene, steps) == dominator {
      succeeds and story.ancestor(scene, result) == dominator
    }
  }

  var at = Int(scene)
  for steps in 0..story.scene_count {
    invariant if story.has_heads() {
      at == story.ancestor(scene, steps)
        and every fewer in 0..steps { story.ancestor(scene, fewer) != dominator }
    }

    if at == dominator { return steps }
    proof if story.has_heads() { story.one_step_more(scene, steps) }
    at = story.parent(at)
  }

  fail :scene(scene)
}
