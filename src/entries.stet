// Unpacks a block's entries into a new frame. It can only read the frames that it's given, and only
// write to the free memory that it's given.
import cursor/bits
import ./frames { Frame, Frames, is_frame, start_of }
import ./layout { entry_overhead, text_entry }
import ./packed { BadField, Packed }

pub data Shape { size: Size, slot_count: Size }

// The frame goes at the start of `free`.
pub fn unpack(story: Packed, take input: bits.Reader, below: Frames, edit free: [u8]) -> Shape {
  require free.size <= layout.max_memory
  claim if succeeds {
    result.size <= free.size
      and result.slot_count > 0
      and is_frame(free[..result.size], result.slot_count)
      and free[result.size..] == (old free)[result.size..]
  }

  slot_count = story.number(edit input, :phrase_count) + 1
  var end = slot_count * entry_overhead
  if end > free.size { fail BadField {} }
  for slot in 0..slot_count {
    invariant slot_count * entry_overhead <= end <= free.size
    invariant free[end..] == (old free)[end..]
    invariant every done in 0..slot {
      slot_count * entry_overhead <= start_of(free, done) <= end
        and every earlier in 0..done { start_of(free, earlier) <= start_of(free, done) }
    }

    start = end
    end += story.number(edit input, if slot < slot_count - 1 { :phrase_size } else { :text_size })
    if end > free.size { fail BadField {} }
    free.store_le32(slot * entry_overhead, u32(start))
    fill(story, edit input, below, free[..start], slot, slot_count, edit free[start..end])
  }

  Shape { size: end, slot_count }
}

// Unpacks the tokens of one entry. `earlier` is its frame so far.
fn fill(
  story: Packed,
  edit input: bits.Reader,
  below: Frames,
  earlier: [u8],
  slot: Size,
  slot_count: Size,
  edit entry: [u8],
) {
  proved require is_frame(earlier, slot)

  sources = Sources { below, own: Frame.new(earlier, slot), slot_count }
  var at = 0
  while at < entry.size {
    token = story.symbol(edit input, :token)
    if token < layout.whole_token {
      entry[at] = u8(token)
      at += 1
      continue
    }

    is_whole = token == layout.whole_token
    part_length = if is_whole {
      0
    } else {
      packed.number_in_bucket(edit input, token - layout.first_part_token)
    }

    source = sources.read(story, edit input, is_whole)
    size = source?.size else entry.size
    length = if is_whole { size } else { part_length }
    if length == 0 or length > size or length > entry.size - at { fail BadField {} }
    offset = input.unsigned(layout.offset_bits(size, length))
    if offset + length > size { fail BadField {} }

    if source is some(bytes) {
      entry[at..at + length].copy_from(bytes[offset..offset + length])
    } else {
      if offset >= at { fail BadField {} }
      for i in 0..length { entry[at + i] = entry[offset + i] }
    }

    at += length
  }
}

// What an entry can copy from. Its own frame will have `slot_count` entries when it's finished.
type Sources { below: read Frames, own: Frame, slot_count: Size }

// Returns the entry that a copy names, or none for the one that's being unpacked.
fn Sources.read(self, story: Packed, edit input: bits.Reader, is_whole: Bool) -> [u8]? {
  from self

  // A copy reads one entry, of the scene's own frame or of one that's held below it.
  claim if succeeds and result is some(bytes) {
    @own.has_entry(bytes) or any level in 0..@below.depth { @below.frame(level).has_entry(bytes) }
  }

  own_level = @below.depth
  symbol = story.symbol(edit input, if is_whole { :whole_level } else { :part_level })
  distance = packed.number_in_bucket(edit input, symbol / 2)
  if distance > own_level { fail BadField {} }
  level = if symbol % 2 == 0 { distance } else { own_level - distance }
  entry = story.number(edit input, if is_whole { :whole_entry } else { :part_entry })

  frame = if level < own_level { @below.frame(level) } else { @own }
  slot_count = if level < own_level { frame.slot_count } else { @slot_count }
  if entry >= slot_count { fail BadField {} }
  slot = if entry == text_entry { slot_count - 1 } else { entry - 1 }
  if slot > frame.slot_count { fail BadField {} }
  if slot == frame.slot_count { none } else { frame.entry(slot) }
}
