// The player's one buffer. The frames grow up from its bottom, and their records down from its top:
//
//   | frame 0 | frame 1 |  free  | record 1 | record 0 |
import cursor/bits
import ./entries
import ./frames { Frame, Frames, are_frames, base_of, field_of, has_frame, frame_at, is_frame }
import ./frames { end_field, scene_field, slot_count_field, start_of }
import ./layout { frame_overhead }
import ./packed { BadField, Packed }

// The free memory is from `free_start` to `free_end`.
pub type Stack {
  pub readonly memory: List<u8>,
  pub readonly free_start: Size = 0,
  pub readonly free_end: Size,
  pub readonly depth: Size = 0,
}
  claim @free_start <= @free_end <= @memory.size <= layout.max_memory
  claim are_frames(@memory[..@free_start], @memory[@free_end..], @depth)

pub spec fn Stack.contents(self) -> [u8] { @memory[..@free_start] }

pub spec fn Stack.records(self) -> [u8] { @memory[@free_end..] }

pub fn Stack.new(size: u32) -> Stack { Stack { memory: List.filled(size, u8(0)), free_end: size } }

pub fn Stack.frames(self) -> Frames {
  Frames.new(@memory[..@free_start], @memory[@free_end..], @depth)
}

pub fn Stack.top(self) -> Frame {
  require @depth > 0

  @frames().frame(@depth - 1)
}

pub fn Stack.used(self) -> Int { @memory.size - (@free_end - @free_start) }

// Unpacks a scene's entries, which `input` is at, as a new frame on top.
pub fn Stack.push(edit self, story: Packed, scene: u32, input: bits.Reader) {
  claim if succeeds { @depth == old @depth + 1 }
  claim @memory.size == old @memory.size

  start = @free_start
  end = @free_end
  record = end - frame_overhead
  if record < start { fail BadField {} }
  shape = @memory.edit_split(end, (edit lower, edit records) => {
    lower.edit_split(start, (edit contents, edit free) => {
      below = Frames.new(contents, records, @depth)
      entries.unpack(story, input, below, edit free[..record - start])
    })
  })

  spec frame = @memory[start..start + shape.size]
  @memory.store_le32(record + scene_field, scene)
  @memory.store_le32(record + end_field, u32(start + shape.size))
  @memory.store_le32(record + slot_count_field, u32(shape.slot_count))
  prove @memory[..start + shape.size][start..] == frame
  proof frames.frame_is_added(
    (old self).contents(),
    (old self).records(),
    @depth,
    @memory[..start + shape.size],
    @memory[record..],
  )
  @free_start += shape.size
  @free_end = record
  @depth += 1
}

// Pops frames until `depth` are left.
pub fn Stack.pop_to(edit self, depth: Size) {
  require depth <= @depth
  claim @depth == depth, @memory.size == old @memory.size

  proof frames.lower_frames_stay(@contents(), @records(), @depth, depth)
  @free_start = @frames().size_of(depth)
  @free_end = @memory.size - depth * frame_overhead
  @depth = depth
}

// Leaves the top frame with a text of no bytes.
pub fn Stack.drop_text(edit self) {
  require @depth > 0
  claim @depth == old @depth, @memory.size == old @memory.size

  top = @top()
  text_start = top.start(top.slot_count - 1)
  spec base = base_of(@records(), @depth - 1)
  spec lower_contents = @contents()[..base]
  spec lower_records = @records()[frame_overhead..]
  proof frames.lower_frames_stay(@contents(), @records(), @depth, @depth - 1)
  proof frames.text_can_go(top.bytes, top.slot_count)
  spec frame = top.bytes[..text_start]
  @free_start -= top.bytes.size - text_start
  @memory.store_le32(@free_end + end_field, u32(@free_start))
  prove @memory[..@free_start][base..] == frame
  proof frames.frame_is_added(
    lower_contents,
    lower_records,
    @depth - 1,
    @memory[..@free_start],
    @memory[@free_end..],
  )
}
