// Unpacks a whole story, by taking the real player through every scene.
import ./dominators { Tree }
import ./expected { is_packed, stack_at }
import ./packed { Damaged, Packed }
import ./player { Player }
import ./script { Scene }

// What the player held while it showed a scene.
pub data Visit { text: List<u8>, memory: Int, preface: List<List<u8>> }

pub data Unpacked { scenes: List<Scene>, tree: Tree, visits: List<Visit>, memory: Int }

// It visits each scene once, and the proof is that this stands for every route.
pub fn unpack(file: [u8]) -> Unpacked fails Damaged {
  claim if succeeds { is_packed(file, result.scenes) }
  claim if succeeds {
    result.visits.size == result.scenes.size
      and every scene, visit in result.visits { needs(file, scene, visit.memory, result.memory) }
  }

  story = packed.open(file)
  outline = read_outline(story)
  tree = dominators.find(outline) catch lost { fail :scene(lost.scene) }
  for scene in 0..outline.size {
    if story.head(scene).parent != tree.parents[scene] { fail :scene(scene) }
  }

  visits = visit_all(story, tree.order)
  if not visits.any(visit => visit.memory == story.memory) { fail :header }
  scenes =
    List.filled_by(outline.size, number => Scene { ..outline[number], text: visits[number].text })
  proof expected.one_visit_is_enough(story, outline, scenes, tree.parents, tree.levels)
  Unpacked { scenes, tree, visits, memory: story.memory }
}

// The scenes' names and choices.
fn read_outline(story: Packed) -> List<Scene> fails Damaged {
  claim if succeeds {
    result.size == story.scene_count
      and every number, scene in result { is_outline(story, number, scene) }
      and expected.has_names(story, result)
  }

  names = story.names()
  var outline = List<Scene>()
  for number in 0..story.scene_count {
    invariant outline.size == number

    outline.push(Scene { name: names[number], choices: story.choices(story.head(number)) })
  }

  outline
}

spec fn is_outline(story: Packed, number: Int, scene: Scene) -> Bool {
  story.head_of(number) is some(head) and story.has_choices(head, scene.choices)
}

// Takes the player through the scenes in this order, which has to have them all.
fn visit_all(story: Packed, order: [Int]) -> List<Visit> fails Damaged {
  claim if succeeds {
    result.size == story.scene_count
      and every scene, visit in result { is_visit(story, scene, visit) }
  }

  var player = Player.start(story), visits: List<Visit?> = List.filled(story.scene_count, none)
  for scene in order {
    invariant every number, seen in visits {
      if seen is some(visit) { is_visit(story, number, visit) }
    }

    player.enter(scene)
    preface = List.filled_by(player.phrase_count(), index => copy player.phrase(index))
    visits[scene] = Visit { text: copy player.text(), memory: player.memory_used(), preface }
  }

  visits.map(visit => visit else panic("a scene is missing from the order"))
}

spec fn is_visit(story: Packed, scene: Int, visit: Visit) -> Bool {
  stack_at(story, scene) is some(stack)
    and stack.depth > 0
    and stack.text() == visit.text
    and stack.used() == visit.memory
}

// Whether the player uses just this much memory at the scene, of a buffer of this size.
pub spec fn needs(file: [u8], scene: Int, used: Int, buffer_size: Int) -> Bool {
  packed.open(file) returns story
    and story.memory == buffer_size
    and stack_at(story, scene) is some(stack)
    and stack.used() == used
}

// Whether the file gives back just these scenes, in a buffer of just this size, which the fullest
// scene fills.
pub fn is_faithful(file: [u8], scenes: [Scene], memory: Int, fullest_scene: Int) -> Bool {
  claim if result {
    is_packed(file, scenes) and needs(file, fullest_scene, memory, memory)
  }

  unpacked = unpack(file) catch _ { return false }
  unpacked.scenes == scenes
    and unpacked.memory == memory
    and unpacked.visits[fullest_scene].memory == memory
}
