// Plays a packed script in one buffer, of just the size that the script says it needs.
import ./expected { can_enter, stack_at, tells }
import ./packed { BadField, Damaged, Head, Packed }
import ./script { Scene, leads_to }
import ./stack { Stack }
import ./trail { Trail }

pub type Player { pub readonly story: read Packed, pub readonly stack: Stack, head: Head }
  claim @story.head_of(@head.scene) == @head

  // No route takes more memory than the file's header says.
  claim @stack.memory.size == @story.memory

  // Every byte of the player's memory at a scene is the same by any route, in any file.
  claim @stack.depth == 0 or stack_at(@story, @head.scene) == @stack

pub fn Player.start(story: Packed) -> Player fails Damaged {
  claim never panics
  claim terminates
  claim succeeds == (stack_at(story, 0) is not none)
  claim if succeeds {
    result.story == story and result.is_at_a_scene() and result.scene() == 0
  }

  head = story.head(0)
  var stack = Stack.new(story.memory)
  stack.push(story, head) catch _ { fail :scene(0) }
  Player { story, stack, head }
}

// Begins at any scene, by unpacking just its dominators and then the scene itself.
pub fn Player.start_at(story: Packed, scene: u32) -> Player fails Damaged {
  require scene < story.scene_count
  claim never panics
  claim terminates
  claim if succeeds { result.story == story and result.is_at_a_scene() }

  // By Player's own claims, its memory is then just what any route to the scene would have left.
  claim every scenes: List<Scene> {
    if tells(story, scenes) { succeeds and result.scene() == scene }
  }

  var player = Player.start(story)
  player.go_to(scene)
  player
}

// Goes from the start to any scene, or back to a scene that has a choice for this one. Either way,
// this scene's parent dominates the goal, so the frames up to the parent's can stay.
pub fn Player.go_to(edit self, goal: u32) fails Damaged {
  require @is_at_a_scene(), goal < @story.scene_count
  claim never allocates
  claim never panics
  claim terminates
  claim @story == old @story
  claim if succeeds { @is_at_a_scene() }
  claim every scenes: List<Scene> {
    if tells(@story, scenes) and (old @scene() == 0 or leads_to(scenes, goal, old @scene())) {
      succeeds and @scene() == goal
    }
  }

  if goal == @scene() { return }
  story = @story
  spec can_go = stack_at(story, goal) is some(held) and can_enter(story, held, @scene())
  proof if can_go and stack_at(story, goal) is some(held) {
    expected.parent_is_in_reach(story, goal, held, @head)
  }

  proof expected.holds_every_ancestor(story, @scene(), @stack, 1)
  proof expected.holds_every_ancestor(story, @scene(), @stack, 2)

  // If the goal is the parent itself, it's still unpacked, since its text may have been dropped.
  count = max(trail.steps_up(story, goal, @head.parent), 1)
  var path = Trail.new(story, goal)
  for steps in reverse 0..count {
    invariant every scenes: List<Scene> {
      if tells(story, scenes) and can_go {
        @stack.holds(story.ancestor(goal, steps))
          and (steps == count or @scene() == story.ancestor(goal, steps))
      }
    }

    proof if story.has_heads() { story.one_step_more(goal, steps) }
    @enter(path.ancestor(steps))
  }
}

// This is only false after a failure.
pub fn Player.is_at_a_scene(self) -> Bool { @stack.depth > 0 }

pub fn Player.scene(self) -> Int { @head.scene }

pub fn Player.text(self) -> [u8] {
  require @is_at_a_scene()

  @stack.text()
}

pub fn Player.phrase_count(self) -> Int {
  require @is_at_a_scene()

  @stack.top().slot_count - 1
}

pub fn Player.phrase(self, index: Int) -> [u8] {
  require @is_at_a_scene(), 0 <= index < @phrase_count()

  @stack.top().entry(index)
}

pub fn Player.memory_used(self) -> Int { @stack.used() }

// Takes a choice, counting from 0. Returns false, and stays where it is, if there's no such choice.
pub fn Player.choose(edit self, choice: Int) -> Bool fails Damaged {
  require @is_at_a_scene()
  claim never allocates
  claim never panics
  claim terminates
  claim @story == old @story
  claim if succeeds { @is_at_a_scene() }

  // In a packed script of some scenes, it goes where the choice leads.
  claim every scenes: List<Scene> {
    if tells(@story, scenes) {
      next = scenes[old @scene()].choices.get(choice)
      succeeds and result == (next is not none) and @scene() == (next else old @scene())
    }
  }

  @enter(@story.choice(@head, choice) else return false)
  true
}

// Goes to a scene whose parent is in memory, as it always is after a choice. After a failure, the
// player is at no scene.
pub fn Player.enter(edit self, scene: Int) fails Damaged {
  require @is_at_a_scene(), 0 <= scene < @story.scene_count
  claim @story == old @story
  claim if succeeds { @is_at_a_scene() and @scene() == scene }
  claim succeeds == (stack_at(@story, scene) is not none and can_enter(@story, old @stack, scene))

  proof expected.is_one_push(@story, scene)
  {
    head = @story.head(scene)
    make_way(edit @stack, @story, @head, head)
    @stack.push(@story, head)
    @head = head
  } catch _ {
    @stack.pop_to(0)
    fail :scene(scene)
  }
}

// Leaves one scene for another, and pops frames until the new one's parent is on top.
fn make_way(edit stack: Stack, story: Packed, from: Head, to: Head) {
  require stack.depth > 0
  proved require stack_at(story, from.scene) == stack, story.head_of(from.scene) == from
  claim stack.memory.size == (old stack).memory.size
  claim succeeds == (to.scene == 0 or (old stack).holds(to.parent))
  claim if succeeds { expected.stack_below(story, to) == stack }

  proof expected.is_tidy(story, from.scene, stack)
  depth = if to.scene == 0 { 0 } else { (stack.find(to.parent) else fail BadField {}) + 1 }
  if depth < stack.depth {
    stack.pop_to(depth)
    proof if depth > 0 {
      expected.popping_goes_back(story, from.scene, old stack, stack)
    }
  } else if not from.is_kept {
    stack.drop_text()
  }
}
