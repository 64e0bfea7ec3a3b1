// Finds a scene's dominators from the start down, though the file only links each to its parent.
//
// There's no room to list them, even in the player's buffer, since any of them may fill it.
// Climbing from the scene again for each would take quadratic time. So a trail remembers five
// waypoints, and climbs from the nearest. That reads about 32 links for each dominator in a line of
// 100,000.
import ./packed { Damaged, Packed }

// Each waypoint is a multiple of its stride above the one before it.
const strides = [1 << 20, 1 << 16, 1 << 12, 1 << 8, 1 << 4]

// The scene that's this many steps up from the goal.
data Waypoint { scene: u32, steps: u32 }

pub type Trail { goal: u32, waypoints: [Waypoint; 5] }

pub fn Trail.new(goal: u32) -> Trail {
  Trail { goal, waypoints: [Waypoint { scene: goal, steps: 0 }; 5] }
}

// The scene that's this many steps up from the goal. It's quick if that's a step less than last
// time.
pub fn Trail.ancestor(edit self, story: Packed, steps: u32) -> u32 fails Damaged {
  var nearest = Waypoint { scene: @goal, steps: 0 }
  for index, stride in strides {
    wanted = steps - u32((steps - nearest.steps) % stride)
    if @waypoints[index].steps != wanted { @waypoints[index] = climb(story, nearest, wanted) }
    nearest = @waypoints[index]
  }

  climb(story, nearest, steps).scene
}

fn climb(story: Packed, from: Waypoint, steps: u32) -> Waypoint fails Damaged {
  var scene = from.scene
  for _ in from.steps..steps { scene = u32(story.parent(scene)) }
  Waypoint { scene, steps }
}

// How many steps up the start is. It fails if a forged file's parents go round in a circle.
pub fn level_of(story: Packed, scene: u32) -> u32 fails Damaged {
  var at = Int(scene)
  for level in 0..story.scene_count {
    if at == 0 { return level }
    at = story.parent(at)
  }

  fail :scene(scene)
}
