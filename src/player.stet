// Plays a packed script in one buffer, of just the size that the script says it needs.
import ./packed { BadField, Damaged, Head, Packed }
import ./stack { Stack }

pub type Player { story: read Packed, stack: Stack, head: Head }

pub fn Player.start(story: Packed) -> Player fails Damaged {
  claim never panics
  claim terminates
  claim if succeeds { result.is_at_a_scene() }

  var player = Player { story, stack: Stack.new(story.memory), head: story.head(0) }
  player.enter(0)
  player
}

// This is only false after a failure.
pub fn Player.is_at_a_scene(self) -> Bool { @stack.depth > 0 }

pub fn Player.scene(self) -> Int { @head.scene }

pub fn Player.text(self) -> [u8] {
  require @is_at_a_scene()

  @stack.top().entry(@phrase_count())
}

pub fn Player.phrase_count(self) -> Int {
  require @is_at_a_scene()

  @stack.top().slot_count - 1
}

pub fn Player.phrase(self, index: Int) -> [u8] {
  require @is_at_a_scene(), 0 <= index < @phrase_count()

  @stack.top().entry(index)
}

pub fn Player.memory_used(self) -> Int { @stack.used() }

// Takes a choice, counting from 0. Returns false, and stays where it is, if there's no such choice.
pub fn Player.choose(edit self, choice: Int) -> Bool fails Damaged {
  claim never allocates
  claim never panics
  claim terminates
  claim if succeeds and old @is_at_a_scene() { @is_at_a_scene() }

  @enter(@story.choice(@head, choice) else return false)
  true
}

// Goes to a scene whose parent is in memory, as it always is after a choice. After a failure, the
// player is at no scene.
pub fn Player.enter(edit self, scene: Int) fails Damaged {
  require 0 <= scene < @story.scene_count
  claim if succeeds { @is_at_a_scene() }

  {
    head = @story.head(scene)
    if scene == 0 { @stack.pop_to(0) } else { @return_to(head.parent) }
    @stack.push(@story, head.scene, head.entries)
    @head = head
  } catch _ {
    @stack.pop_to(0)
    fail :scene(scene)
  }
}

// Leaves the current scene, and pops frames until the parent's is on top.
fn Player.return_to(edit self, parent: Int) {
  if @stack.depth > 0 and not @head.is_kept { @stack.drop_text() }
  var depth = @stack.depth
  while depth > 0 and @stack.frames().scene(depth - 1) != parent { depth -= 1 }
  if depth == 0 { fail BadField {} }
  @stack.pop_to(depth)
}
