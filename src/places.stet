// Decides at which scene a reader begins. Only names are compared.
import ./expected { tells }
import ./packed { Damaged, Packed }
import ./saves { Save }
import ./script { Scene }

// A name from the command line needn't be UTF-8.
pub type Start = first | named(List<u8>) | saved(Save)

pub data Place { scene: u32, moved_back: Move? = none }

// From a saved scene that's gone, to one of its dominators.
pub data Move { from: Text, to: Text }

pub Move is Shown {
  fn text(self) -> Text { "the saved scene {@from} is gone, so you're back at {@to}" }
}

pub type NotFound = name(List<u8>) | saved_scene(Text)

pub NotFound is Shown {
  fn text(self) -> Text {
    match self {
      :name(name) => "there's no scene named {name.utf8_lossy()}"
      :saved_scene(name) => "the saved scene {name} is gone, and so are all its dominators"
    }
  }
}

// The scene at which a reader should begin, if there is one.
pub spec fn first_scene(scenes: [Scene], start: Start) -> Int? {
  match start {
    :first => 0
    :named(name) => scenes.find_where(scene => scene.name.bytes == name)
    :saved(save) => {
      nearest = try save.names.first_where(name => scenes.any(scene => scene.name == name))
      scenes.find_where(scene => scene.name == nearest)
    }
  }
}

pub spec fn is_moved_back(scenes: [Scene], start: Start) -> Bool {
  start is :saved(save) and every scene in scenes { scene.name != save.names[0] }
}

pub fn find(story: Packed, start: Start) -> Place fails Damaged | NotFound {
  claim terminates
  claim if succeeds { result.scene < story.scene_count }
  claim every scenes: List<Scene> {
    if tells(story, scenes) {
      if first_scene(scenes, start) is some(scene) {
        succeeds
          and result.scene == scene
          and (result.moved_back is not none) == is_moved_back(scenes, start)
      } else {
        fails NotFound
      }
    }
  }

  // A save never leads to a scene that it doesn't name.
  claim every scenes: List<Scene> {
    if succeeds and tells(story, scenes) and start is :saved(save) {
      save.names.has(scenes[result.scene].name)
    }
  }

  match start {
    :first => Place { scene: 0 }
    :named(name) => find_named(story.names(), name)
    :saved(save) => find_saved(story.names(), save)
  }
}

fn find_named(names: [Text], name: [u8]) -> Place fails NotFound {
  require names.size < 1 << 32

  Place { scene: u32(names.find_where(own => own.bytes == name) else fail NotFound.name(name)) }
}

fn find_saved(names: [Text], save: Save) -> Place fails NotFound {
  require names.size < 1 << 32

  known = Set.of(names)
  saved = save.names[0]
  steps = save.names.find_where(name => known.has(name)) else fail NotFound.saved_scene(saved)
  nearest = save.names[steps]
  Place {
    scene: find_named(names, nearest).scene,
    moved_back: if steps == 0 { none } else { Move { from: saved, to: nearest } },
  }
}
