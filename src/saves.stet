// A reader's place, as the names of a scene and of its dominators. FORMAT.md describes the file.
import crc
import cursor
import ./layout
import ./packed { Packed }
import ./trail

const magic = "BSS1"
const checksum_at = 4
const count_at = 8
const header_size = 12

// A name takes no more room here than its heading did, unless that ended the script with no
// newline.
pub const max_size = header_size + layout.max_script_bytes + 1

pub type Damaged = not_a_save | checksum | names

pub Damaged is Shown {
  fn text(self) -> Text {
    match self {
      :not_a_save => "this isn't a save"
      :checksum => "the save is damaged: its checksum is wrong"
      :names => "the save is damaged: its names can't be read"
    }
  }
}

// The saved scene comes first, then its nearest dominator, and so on up to the start.
pub data Save { names: List<Text> } where names.size > 0

pub fn Save.of(story: Packed, scene: u32) -> Save fails packed.Damaged {
  require scene < story.scene_count

  all_names = story.names()
  var names: List<Text> = [all_names[scene]], at = Int(scene)
  for _ in 0..trail.level_of(story, scene) {
    at = story.parent(at)
    names.push(all_names[at])
  }

  Save { names }
}

pub fn Save.encode(self) -> List<u8> {
  var file = copy magic.bytes
  file.put_le32(0)
  file.put_le32(u32(@names.size))
  for name in @names {
    file.put_le32(u32(name.size))
    file.extend(name)
  }

  seal(edit file)
  file
}

fn seal(edit file: [u8]) { file.store_le32(checksum_at, crc.crc32(0, file[count_at..])) }

pub fn decode(file: [u8]) -> Save fails Damaged {
  if file.size < header_size or not file.starts_with(magic) { fail :not_a_save }
  if file.load_le32(checksum_at) != crc.crc32(0, file[count_at..]) { fail :checksum }

  var input = cursor.new(file[header_size..]), names = List<Text>()
  for _ in 0..file.load_le32(count_at) {
    name = input.bytes(input.le32()) catch _ { fail :names }
    names.push(name.utf8() else fail :names)
  }

  if names.is_empty() or not input.is_at_end() { fail :names }
  Save { names }
}
