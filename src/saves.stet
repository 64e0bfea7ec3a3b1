// A reader's place, as the names of a scene and of its dominators. FORMAT.md describes the file.
import crc
import ./packed { Packed }
import ./trail

const magic = "BSS1"
const checksum_at = 4
const count_at = 8

// The saved scene comes first, then its nearest dominator, and so on up to the start.
pub data Save { names: List<Text> } where names.size > 0

pub fn Save.of(story: Packed, scene: u32) -> Save fails packed.Damaged {
  require scene < story.scene_count

  all_names = story.names()
  var names: List<Text> = [all_names[scene]], at = Int(scene)
  for _ in 0..trail.level_of(story, scene) {
    at = story.parent(at)
    names.push(all_names[at])
  }

  Save { names }
}

pub fn Save.encode(self) -> List<u8> {
  var file = copy magic.bytes
  file.put_le32(0)
  file.put_le32(u32(@names.size))
  for name in @names {
    file.put_le32(u32(name.size))
    file.extend(name)
  }

  seal(edit file)
  file
}

fn seal(edit file: [u8]) { file.store_le32(checksum_at, crc.crc32(0, file[count_at..])) }
