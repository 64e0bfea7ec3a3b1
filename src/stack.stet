// The player's one buffer. The frames grow up from its bottom, and their records down from its top:
//
//   | frame 0 | frame 1 |  free  | record 1 | record 0 |
//
// Memory is zeroed as it's freed, so that nothing is left of the route that the player took.
part proofs/stack

import ./entries
import ./frames { Frame, Frames, are_frames, base_of, field_of }
import ./frames { end_field, scene_field, slot_count_field }
import ./layout { frame_overhead }
import ./packed { BadField, Head, Packed }

// The free memory is from `free_start` to `free_end`.
pub type Stack {
  pub readonly memory: List<u8>,
  pub readonly free_start: Size = 0,
  pub readonly free_end: Size,
  pub readonly depth: Size = 0,
}
  claim @free_start <= @free_end <= @memory.size <= layout.max_memory
  claim are_frames(@memory[..@free_start], @memory[@free_end..], @depth)

pub spec fn Stack.contents(self) -> [u8] { @memory[..@free_start] }

pub spec fn Stack.records(self) -> [u8] { @memory[@free_end..] }

pub spec fn Stack.scene_at(self, level: Int) -> Int { field_of(@records(), level, scene_field) }

pub spec fn Stack.holds(self, scene: Int) -> Bool {
  any level in 0..@depth { @scene_at(level) == scene }
}

pub spec fn Stack.is_clean(self) -> Bool {
  every at in @free_start..@free_end { @memory[at] == 0 }
}

// Whether this has the other stack's frames, and maybe more above them.
pub spec fn Stack.rests_on(self, lower: Stack) -> Bool {
  @memory.size == lower.memory.size
    and lower.free_start <= @free_start
    and @free_end <= lower.free_end
    and @memory[..lower.free_start] == lower.contents()
    and @memory[lower.free_end..] == lower.records()
}

pub spec fn Stack.is_pushed_on(self, lower: Stack, scene: Int) -> Bool {
  @rests_on(lower)
    and @depth == lower.depth + 1
    and @scene_at(lower.depth) == scene
    and (@is_clean() or not lower.is_clean())
}

pub spec fn Stack.differs_only_on_top(self, before: Stack) -> Bool {
  base = base_of(before.records(), @depth - 1)
  @memory.size == before.memory.size
    and @depth == before.depth
    and @depth > 0
    and base <= @free_start <= before.free_start
    and @memory[..base] == before.memory[..base]
    and @memory[@free_end + frame_overhead..] == before.memory[@free_end + frame_overhead..]
    and @scene_at(@depth - 1) == before.scene_at(@depth - 1)
    and (@is_clean() or not before.is_clean())
}

pub fn Stack.new(size: u32) -> Stack { Stack { memory: List.filled(size, u8(0)), free_end: size } }

pub fn Stack.frames(self) -> Frames {
  Frames.new(@memory[..@free_start], @memory[@free_end..], @depth)
}

pub fn Stack.top(self) -> Frame {
  require @depth > 0

  @frames().frame(@depth - 1)
}

// The level of a scene's frame. The search goes down from the top, as far as the frames will be
// popped.
pub fn Stack.find(self, scene: Int) -> Size? {
  claim if result is some(level) {
    level < @depth and @scene_at(level) == scene
  } else {
    not @holds(scene)
  }

  for level in reverse 0..@depth {
    if @frames().scene(level) == scene { return level }
  }

  none
}

pub fn Stack.text(self) -> [u8] {
  require @depth > 0

  top = @top()
  top.entry(top.slot_count - 1)
}

pub fn Stack.used(self) -> Int { @memory.size - (@free_end - @free_start) }

// Unpacks a scene's entries as a new frame on top. A failure leaves the free memory dirty.
pub fn Stack.push(edit self, story: Packed, head: Head) {
  claim never panics
  claim terminates
  claim @memory.size == old @memory.size
  claim if succeeds { @is_pushed_on(old self, head.scene) }

  start = @free_start
  end = @free_end
  record = end - frame_overhead
  if record < start { fail BadField {} }
  shape = @memory.edit_split(end, (edit lower, edit records) => {
    lower.edit_split(start, (edit contents, edit free) => {
      below = Frames.new(contents, records, @depth)
      entries.unpack(story, head.entries, below, edit free[..record - start])
    })
  })

  spec frame = @memory[start..start + shape.size]
  @memory.store_le32(record + scene_field, head.scene)
  @memory.store_le32(record + end_field, u32(start + shape.size))
  @memory.store_le32(record + slot_count_field, u32(shape.slot_count))
  prove @memory[..start + shape.size][start..] == frame
  proof frames.frame_is_added(
    (old self).contents(),
    (old self).records(),
    @depth,
    @memory[..start + shape.size],
    @memory[record..],
  )
  @free_start += shape.size
  @free_end = record
  @depth += 1
}

// Pops frames until `depth` are left.
pub fn Stack.pop_to(edit self, depth: Size) {
  require depth <= @depth
  claim @depth == depth, (old self).rests_on(self)
  claim if (old self).is_clean() { @is_clean() }

  proof frames.lower_frames_stay(@contents(), @records(), @depth, depth)
  start = @frames().size_of(depth)
  end = @memory.size - depth * frame_overhead
  @memory[start..@free_start].fill(0)
  @memory[@free_end..end].fill(0)
  (@free_start, @free_end, @depth) = (start, end, depth)
}

// Leaves the top frame with a text of no bytes.
pub fn Stack.drop_text(edit self) {
  require @depth > 0
  claim never panics
  claim @differs_only_on_top(old self)

  top = @top()
  text_start = top.start(top.slot_count - 1)
  spec base = base_of(@records(), @depth - 1)
  spec lower_contents = @contents()[..base]
  spec lower_records = @records()[frame_overhead..]
  proof frames.lower_frames_stay(@contents(), @records(), @depth, @depth - 1)
  proof frames.text_can_go(top.bytes, top.slot_count)
  spec frame = top.bytes[..text_start]
  end = @free_start
  @free_start -= top.bytes.size - text_start
  @memory[@free_start..end].fill(0)
  @memory.store_le32(@free_end + end_field, u32(@free_start))
  prove @memory[..@free_start][base..] == frame
  proof frames.frame_is_added(
    lower_contents,
    lower_records,
    @depth - 1,
    @memory[..@free_start],
    @memory[@free_end..],
  )
}
