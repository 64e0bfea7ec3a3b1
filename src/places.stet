// Decides at which scene a reader begins. Only names are compared.
import ./packed { Damaged, Packed }
import ./saves { Save }

// A name from the command line needn't be UTF-8.
pub type Start = first | named(List<u8>) | saved(Save)

pub data Place { scene: u32, moved_back: Move? = none }

// From a saved scene that's gone, to one of its dominators.
pub data Move { from: Text, to: Text }

pub Move is Shown {
  fn text(self) -> Text { "the saved scene {@from} is gone, so you're back at {@to}" }
}

pub type NotFound = name(List<u8>) | saved_scene(Text)

pub NotFound is Shown {
  fn text(self) -> Text {
    match self {
      :name(name) => "there's no scene named {name.utf8_lossy()}"
      :saved_scene(name) => "the saved scene {name} is gone, and so are all its dominators"
    }
  }
}

pub fn find(story: Packed, start: Start) -> Place fails Damaged | NotFound {
  match start {
    :first => Place { scene: 0 }
    :named(name) => find_named(story.names(), name)
    :saved(save) => find_saved(story.names(), save)
  }
}

fn find_named(names: [Text], name: [u8]) -> Place fails NotFound {
  require names.size < 1 << 32

  Place { scene: u32(names.find_where(own => own.bytes == name) else fail NotFound.name(name)) }
}

fn find_saved(names: [Text], save: Save) -> Place fails NotFound {
  require names.size < 1 << 32

  known = Set.of(names)
  saved = save.names[0]
  steps = save.names.find_where(name => known.has(name)) else fail NotFound.saved_scene(saved)
  nearest = save.names[steps]
  Place {
    scene: find_named(names, nearest).scene,
    moved_back: if steps == 0 { none } else { Move { from: saved, to: nearest } },
  }
}
