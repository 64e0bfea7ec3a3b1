// A reader's place, as the names of a scene and of its dominators. FORMAT.md describes the file.
import crc
import cursor
import ./dominators { is_route }
import ./expected { stack_at, tells }
import ./layout
import ./packed { Packed }
import ./script { Scene }
import ./trail

pub const magic = "BSS1"
const checksum_at = 4
const count_at = 8
const header_size = 12

// A name takes no more room here than its heading did, unless that ended the script with no
// newline.
pub const max_size = header_size + layout.max_script_bytes + 1

pub type Damaged = not_a_save | checksum | names

pub Damaged is Shown {
  fn text(self) -> Text {
    match self {
      :not_a_save => "this isn't a save"
      :checksum => "the save is damaged: its checksum is wrong"
      :names => "the save is damaged: its names can't be read"
    }
  }
}

// The saved scene comes first, then its nearest dominator, and so on up to the start.
pub data Save { names: List<Text> } where names.size > 0

pub fn Save.of(story: Packed, scene: u32) -> Save fails packed.Damaged {
  require scene < story.scene_count
  claim never panics
  claim terminates

  // It has the scene's name, and then each of its ancestors' in turn, as far as the start.
  claim every scenes: List<Scene> {
    if tells(story, scenes) {
      succeeds
        and story.ancestor(scene, result.names.size - 1) == 0
        and every steps, name in result.names {
          scenes.get(story.ancestor(scene, steps))?.name == name
        }
    }
  }

  // It names no scene that the reader could have skipped.
  claim every scenes: List<Scene>, route: List<Int> {
    if succeeds and tells(story, scenes) and is_route(scenes, route) and route.last() == scene {
      every name in result.names {
        any passed in route { scenes.get(passed)?.name == name }
      }
    }
  } by {
    if tells(story, scenes)
        and is_route(scenes, route)
        and route.last() == scene
        and stack_at(story, scene) is some(stack) {
      prove every steps, _ in result.names { route.has(story.ancestor(scene, steps)) } by {
        expected.holds_every_ancestor(story, scene, stack, steps)
      }
    }
  }

  all_names = story.names()
  var names: List<Text> = [all_names[scene]], at = Int(scene)
  for done in 0..trail.level_of(story, scene) {
    invariant 0 <= at < story.scene_count and names.size == done + 1
    invariant if story.has_heads() {
      at == story.ancestor(scene, done)
        and every steps, name in names { all_names.get(story.ancestor(scene, steps)) == name }
    }

    proof if story.has_heads() { story.one_step_more(scene, done) }
    at = story.parent(at)
    names.push(all_names[at])
  }

  Save { names }
}

pub fn Save.encode(self) -> List<u8> {
  var file = copy magic.bytes
  file.put_le32(0)
  file.put_le32(u32(@names.size))
  for name in @names {
    file.put_le32(u32(name.size))
    file.extend(name)
  }

  seal(edit file)
  file
}

fn seal(edit file: [u8]) { file.store_le32(checksum_at, crc.crc32(0, file[count_at..])) }

pub fn decode(file: [u8]) -> Save fails Damaged {
  claim never panics
  claim terminates

  if file.size < header_size or not file.starts_with(magic) { fail :not_a_save }
  if file.load_le32(checksum_at) != crc.crc32(0, file[count_at..]) { fail :checksum }

  var input = cursor.new(file[header_size..]), names = List<Text>()
  for _ in 0..file.load_le32(count_at) {
    name = input.bytes(input.le32()) catch _ { fail :names }
    names.push(name.utf8() else fail :names)
  }

  if names.is_empty() or not input.is_at_end() { fail :names }
  Save { names }
}
