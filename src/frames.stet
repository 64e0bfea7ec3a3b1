// The frames that a player holds, as they lie in its memory. Nothing here can change them.
//
// A frame begins with where each of its entries starts, and the entries follow, with the text last.
// Its record has its scene, where it ends, and how many entries it has. Those numbers take 4 bytes.
part proofs/frames

import ./layout { entry_overhead, frame_overhead }

pub const scene_field = 0
pub const end_field = 4
pub const slot_count_field = 8

// An entry's slot is its place in the frame.
pub type Frame { pub readonly bytes: [u8], pub readonly slot_count: Size }
  claim is_frame(@bytes, @slot_count)

pub fn Frame.new(bytes: [u8], slot_count: Size) -> Frame {
  proved require is_frame(bytes, slot_count)

  Frame { bytes, slot_count }
}

pub fn Frame.entry(self, slot: Int) -> [u8] {
  require 0 <= slot < @slot_count

  end = if slot + 1 < @slot_count { @start(slot + 1) } else { @bytes.size }
  @bytes[@start(slot)..end]
}

pub spec fn Frame.has_entry(self, bytes: [u8]) -> Bool {
  any slot in 0..@slot_count { @entry(slot) == bytes }
}

pub fn Frame.start(self, slot: Int) -> Int {
  require 0 <= slot < @slot_count
  claim result == start_of(@bytes, slot)

  @bytes.load_le32(slot * entry_overhead)
}

// The frames lie end to end in `contents`, and their records lie in the opposite order.
pub type Frames {
  pub readonly contents: [u8],
  pub readonly records: [u8],
  pub readonly depth: Size,
}
  claim are_frames(@contents, @records, @depth)

pub fn Frames.new(contents: [u8], records: [u8], depth: Size) -> Frames {
  proved require are_frames(contents, records, depth)

  Frames { contents, records, depth }
}

pub fn Frames.frame(self, level: Int) -> Frame {
  require 0 <= level < @depth
  claim result.bytes == frame_at(@contents, @records, level)
  claim result.slot_count == field_of(@records, level, slot_count_field), result.slot_count > 0

  bytes = @contents[@size_of(level)..@size_of(level + 1)]
  Frame { bytes, slot_count: @field(level, slot_count_field) }
}

pub fn Frames.scene(self, level: Int) -> Int {
  require 0 <= level < @depth
  claim result == field_of(@records, level, scene_field)

  @field(level, scene_field)
}

// The size of the lowest `count` frames together.
pub fn Frames.size_of(self, count: Int) -> Int {
  require 0 <= count <= @depth
  claim result == base_of(@records, count)

  if count == 0 { 0 } else { @field(count - 1, end_field) }
}

fn Frames.field(self, level: Int, field: Int) -> u32 {
  require 0 <= level < @depth, 0 <= field <= slot_count_field
  claim result == field_of(@records, level, field)

  @records.load_le32(@records.size - (level + 1) * frame_overhead + field)
}

pub spec fn number_at(bytes: [u8], at: Int) -> Int {
  claim 0 <= result < 1 << 32

  if 0 <= at <= bytes.size - 4 { little_endian(bytes[at..at + 4]) } else { 0 }
}

pub spec fn start_of(bytes: [u8], slot: Int) -> Int { number_at(bytes, slot * entry_overhead) }

pub spec fn is_frame(bytes: [u8], slot_count: Int) -> Bool {
  every slot in 0..slot_count {
    slot_count * entry_overhead <= start_of(bytes, slot) <= bytes.size
      and every earlier in 0..slot { start_of(bytes, earlier) <= start_of(bytes, slot) }
  }
}

pub spec fn field_of(records: [u8], level: Int, field: Int) -> Int {
  number_at(records, records.size - (level + 1) * frame_overhead + field)
}

pub spec fn base_of(records: [u8], level: Int) -> Int {
  if level <= 0 { 0 } else { field_of(records, level - 1, end_field) }
}

pub spec fn frame_at(contents: [u8], records: [u8], level: Int) -> [u8] {
  start = base_of(records, level)
  end = base_of(records, level + 1)
  if start <= end <= contents.size { contents[start..end] } else { [] }
}

pub spec fn are_frames(contents: [u8], records: [u8], depth: Int) -> Bool {
  records.size == depth * frame_overhead
    and contents.size == base_of(records, depth)
    and every level in 0..depth { has_frame(contents, records, level) }
    and every level in 0..=depth {
      every lower in 0..level { base_of(records, lower) <= base_of(records, level) }
    }
}

pub spec fn has_frame(contents: [u8], records: [u8], level: Int) -> Bool {
  slot_count = field_of(records, level, slot_count_field)
  slot_count > 0 and is_frame(frame_at(contents, records, level), slot_count)
}
