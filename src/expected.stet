// What a player should hold at each scene, worked out from the file with no mention of a route. The
// player is proved to hold just this, however it got there.
part proofs/expected

import ./dominators { is_route }
import ./frames
import ./packed { Head, Packed }
import ./script { Scene }
import ./stack { Stack }

// The stack that comes of unpacking the scene's ancestors in the file, from the start down, into an
// empty buffer. It's none if that fails, or if the ancestors go round in a circle.
pub spec fn stack_at(story: Packed, scene: Int) -> Stack? {
  opaque

  stack_within(story, scene, 1 << 32)
}

spec fn stack_within(story: Packed, scene: Int, max_depth: Int) -> Stack? {
  decreases max_depth

  if max_depth <= 0 { return none }
  head = try story.head_of(scene)
  if scene == 0 { return pushed(try empty(story), story, head) }
  parent = try story.head_of(head.parent)
  pushed(try left(try stack_within(story, head.parent, max_depth - 1), parent), story, head)
}

// The stack as the scene leaves it for the scenes below it in the tree.
pub spec fn stack_after(story: Packed, scene: Int) -> Stack? {
  left(try stack_at(story, scene), try story.head_of(scene))
}

// Whether the file is a packed script of these scenes.
pub spec fn is_packed(file: [u8], scenes: [Scene]) -> Bool {
  packed.open(file) returns story and tells(story, scenes)
}

pub spec fn tells(story: Packed, scenes: [Scene]) -> Bool {
  story.scene_count == scenes.size
    and every number, scene in scenes { has_scene(story, number, scene) }
    and leans_only_on_dominators(story, scenes)
    and has_names(story, scenes)
}

pub spec fn has_names(story: Packed, scenes: [Scene]) -> Bool {
  story.names() returns names and every number, scene in scenes { names.get(number) == scene.name }
}

// Whether the scene unpacks to its text and its choices, and each of those can be entered from it.
pub spec fn has_scene(story: Packed, number: Int, scene: Scene) -> Bool {
  stack = stack_at(story, number) else return false
  head = story.head_of(number) else return false
  stack.depth > 0
    and stack.text() == scene.text
    and story.has_choices(head, scene.choices)
    and every next in scene.choices { can_enter(story, stack, next) }
}

pub spec fn can_enter(story: Packed, stack: Stack, scene: Int) -> Bool {
  scene == 0 or (story.head_of(scene) is some(head) and stack.holds(head.parent))
}

// Whether each frame that's in memory while a scene is unpacked belongs to a scene that every route
// to it has passed through. A copy can't read anything else.
pub spec fn leans_only_on_dominators(story: Packed, scenes: [Scene]) -> Bool {
  every route: List<Int> {
    if is_route(scenes, route) and stack_at(story, route[route.size - 1]) is some(stack) {
      every level in 0..stack.depth { route.has(stack.scene_at(level)) }
    }
  }
}

// A claim can't edit a stack, so it calls these. They run the real code, on a copy.
pub fn empty(story: Packed) -> Stack? { Stack.new(story.memory) }

pub fn pushed(stack: Stack, story: Packed, head: Head) -> Stack? {
  claim if result is some(next) { next.is_pushed_on(stack, head.scene) }

  var next = copy stack
  next.push(story, head) catch _ { return none }
  next
}

pub fn left(stack: Stack, head: Head) -> Stack? {
  claim (result is none) == (stack.depth == 0)
  claim if result is some(next) { next.differs_only_on_top(stack) }

  if stack.depth == 0 { return none }
  var next = copy stack
  if not head.is_kept { next.drop_text() }
  next
}
