// The packer's decisions: a block for each scene, which says how its text is made.
import ./dominators { Tree }
import ./layout { entry_overhead, frame_overhead, text_entry }
import ./script { Scene }

pub const shortest_copy = 4

// A phrase has to save a whole byte, so that the file shrinks wherever its padding falls.
pub const least_saving = 8

// An entry that can be copied from, which belongs to the scene at this level of the tree.
pub data Source { scene: Int, level: Int, entry: Int, size: Int }

// The `length` bytes from `at` are a copy of the source's bytes from `offset`.
pub data Reference { at: Int, length: Int, source: Source, offset: Int = 0 }

pub fn Reference.end(self) -> Int { @at + @length }

pub fn Reference.is_whole(self) -> Bool { @length == @source.size }

// The part of the copy that writes bytes from `start` to `end`.
pub fn Reference.within(self, start: Int, end: Int) -> Reference {
  at = max(@at, start)
  Reference { at, length: min(@end(), end) - at, source: @source, offset: @offset + at - @at }
}

pub fn Reference.is_of_another_text(self, own_scene: Int) -> Bool {
  @source.entry == text_entry and @source.scene != own_scene
}

// A scene's text or a phrase. Its references are in order, and the bytes between them are written
// out one by one.
pub data Entry { bytes: List<u8>, references: List<Reference> = [] }

pub data Block {
  entries: List<Entry>,   // The text, and then the preface's phrases.
  is_kept: Bool = false,  // Whether the scenes that this one dominates can copy from its text.
}

pub fn Block.text(self) -> edit Entry { @entries[text_entry] }

pub fn Block.preface(self) -> [Entry] { @entries[text_entry + 1..] }

// Blocks that copy nothing.
pub fn plain_blocks(scenes: [Scene]) -> List<Block> {
  scenes.map(scene => Block { entries: [Entry { bytes: scene.text }] })
}

// Stops keeping each text that no other scene copies from.
pub fn release_unused_texts(edit blocks: [Block]) {
  var is_used = List.filled(blocks.size, false)
  for scene, block in blocks {
    for entry in block.entries {
      for reference in entry.references {
        if reference.is_of_another_text(scene) { is_used[reference.source.scene] = true }
      }
    }
  }

  for scene, edit block in blocks { block.is_kept = is_used[scene] }
}

// How many bytes the player holds while it shows each scene.
pub fn memory_needs(blocks: [Block], tree: Tree) -> List<Int> {
  var needs = List.filled(blocks.size, 0), left_behind = List.filled(blocks.size, 0)
  for scene in tree.order {
    block = blocks[scene]
    frame = frame_overhead + block.entries.sum(entry => entry_overhead + entry.bytes.size)
    needs[scene] = frame + if scene == 0 { 0 } else { left_behind[tree.parents[scene]] }
    left_behind[scene] = needs[scene] - if block.is_kept { 0 } else { block.text().bytes.size }
  }

  needs
}

// A scene that needs the most memory, and how much that is.
pub fn fullest_scene(blocks: [Block], tree: Tree) -> (Int, Int) {
  needs = memory_needs(blocks, tree)
  scene = needs.find_max_by(need => need) else panic("a story has a scene")
  (scene, needs[scene])
}

pub fn peak_memory(blocks: [Block], tree: Tree) -> Int { fullest_scene(blocks, tree).1 }
