// Unpacks a whole story, by taking the real player through every scene.
import ./dominators { Tree }
import ./packed { Damaged }
import ./player { Player }
import ./script { Scene }

// What the player held while it showed a scene.
pub data Visit { memory: Int = 0, preface: List<List<u8>> = [] }

pub data Unpacked { scenes: List<Scene>, tree: Tree, visits: List<Visit>, memory: Int }

// One visit to a scene stands for every route to it. The player's stack there depends only on the
// parents in the file, and those are checked against the dominators of the file's own choices.
pub fn unpack(file: [u8]) -> Unpacked fails Damaged {
  story = packed.open(file)
  var scenes = story.names().map(name => Scene { name })
  for number, edit scene in scenes { scene.choices = story.choices(story.head(number)) }

  tree = dominators.find(scenes) catch lost { fail :scene(lost.scene) }
  var player = Player.start(story), visits = List.filled(scenes.size, Visit {})
  for scene in tree.order {
    if story.head(scene).parent != tree.parents[scene] { fail :scene(scene) }
    player.enter(scene)
    scenes[scene].text = copy player.text()
    preface = List.filled_by(player.phrase_count(), index => copy player.phrase(index))
    visits[scene] = Visit { memory: player.memory_used(), preface }
  }

  if not visits.any(visit => visit.memory == story.memory) { fail :header }
  Unpacked { scenes, tree, visits, memory: story.memory }
}

// Whether the file gives back just these scenes, in no more than this much memory.
pub fn is_faithful(file: [u8], scenes: [Scene], memory_limit: Int) -> Bool {
  unpacked = unpack(file) catch _ { return false }
  unpacked.scenes == scenes and unpacked.memory <= memory_limit
}
