// Plays a packed script in one buffer, of just the size that the script says it needs.
//
// The frames' contents grow up from the bottom of the buffer, and their records down from the top:
//
//   | ends, phrases, text | ends, phrases, text |  free  | record 1 | record 0 |
//
// A record has its scene, where its contents start, and how many entries they have. The contents
// begin with where each entry ends. All of those numbers take 4 bytes.
import cursor/bits
import ./layout { entry_overhead, frame_overhead, text_entry }
import ./packed { BadField, Damaged, Packed }

pub type Player {
  story: read Packed,
  memory: List<u8>,
  depth: Int = 0,            // How many frames are in memory.
  keeps_text: Bool = false,  // Whether the top frame's text stays when the player moves on.
}

// An entry's slot is its place in memory, where the text comes last.
data Frame { scene: Int, base: Int, slot_count: Int }

fn Frame.text_slot(self) -> Int { @slot_count - 1 }

pub fn Player.start(story: Packed) -> Player fails Damaged {
  var player = Player { story, memory: List.filled(story.memory, u8(0)) }
  player.enter(0)
  player
}

pub fn Player.scene(self) -> Int { @top().scene }

pub fn Player.text(self) -> [u8] { @entry(@top(), @top().text_slot()) }

pub fn Player.phrase_count(self) -> Int { @top().slot_count - 1 }

pub fn Player.phrase(self, index: Int) -> [u8] {
  require 0 <= index < @phrase_count()

  @entry(@top(), index)
}

pub fn Player.memory_used(self) -> Int { @contents_end(@depth) + @depth * frame_overhead }

// Takes a choice, counting from 0. Returns false, and stays where it is, if there's no such choice.
pub fn Player.choose(edit self, choice: Int) -> Bool fails Damaged {
  claim never allocates

  var target: Int? = none, seen = 0
  _ = @story.links(@scene(), next => {
    if seen == choice { target = next }
    seen += 1
  })

  @enter(target else return false)
  true
}

// Goes to a scene whose parent is in memory, as it always is after a choice. After a failure, the
// player is at no scene, and can only enter the start.
pub fn Player.enter(edit self, scene: Int) fails Damaged {
  @unpack(scene) catch _ {
    @depth = 0
    fail :scene(scene)
  }
}

fn Player.unpack(edit self, scene: Int) {
  var input = @story.seek(scene)
  links = @story.read_links(edit input, scene, _ => {})
  if scene == 0 { @depth = 0 } else { @return_to(links.parent) }

  slot_count = @story.number(edit input, :phrase_count) + 1
  frame = Frame { scene, base: @contents_end(@depth), slot_count }
  record = @record_at(@depth)
  if @start_of(frame, 0) > record { fail BadField {} }
  @store(record, frame.scene)
  @store(record + 4, frame.base)
  @store(record + 8, frame.slot_count)
  @depth += 1
  @keeps_text = links.is_kept

  for slot in 0..slot_count {
    size =
      @story.number(edit input, if slot < frame.text_slot() { :phrase_size } else { :text_size })
    start = @start_of(frame, slot)
    if start + size > record { fail BadField {} }
    @set_end(frame, slot, start + size)
    @fill(edit input, slot, start, start + size)
  }
}

// Leaves the current scene, and pops frames until the parent's is on top.
fn Player.return_to(edit self, parent: Int) {
  if @depth > 0 and not @keeps_text {
    top = @top()
    @set_end(top, top.text_slot(), @start_of(top, top.text_slot()))
  }

  while @depth > 0 and @top().scene != parent { @depth -= 1 }
  if @depth == 0 { fail BadField {} }
}

// Unpacks the tokens of an entry in the top frame.
fn Player.fill(edit self, edit input: bits.Reader, slot: Int, start: Int, end: Int) {
  var at = start
  while at < end {
    token = @story.symbol(edit input, :token)
    if token < layout.whole_token {
      @memory[at] = u8(token)
      at += 1
      continue
    }

    (from, length) = @read_copy(edit input, token, slot)
    if length == 0 or from >= at or length > end - at { fail BadField {} }
    if from + length <= at {
      @memory.copy_items(from, at, length)
    } else {
      for i in 0..length { @memory[at + i] = @memory[from + i] }
    }

    at += length
  }
}

// Returns where a copy's bytes are in memory, and how many there are.
fn Player.read_copy(self, edit input: bits.Reader, token: Int, own_slot: Int) -> (Int, Int) {
  if token == layout.whole_token { return @read_source(edit input, true, own_slot) }

  length = packed.number_in_bucket(edit input, token - layout.first_part_token)
  (start, size) = @read_source(edit input, false, own_slot)
  if length > size { fail BadField {} }
  offset = input.unsigned(layout.offset_bits(size, length))
  if offset + length > size { fail BadField {} }
  (start + offset, length)
}

// Returns the start and size of the entry that a copy names.
fn Player.read_source(self, edit input: bits.Reader, is_whole: Bool, own_slot: Int) -> (Int, Int) {
  own_level = @depth - 1
  symbol = @story.symbol(edit input, if is_whole { :whole_level } else { :part_level })
  distance = packed.number_in_bucket(edit input, symbol / 2)
  if distance > own_level { fail BadField {} }
  level = if symbol % 2 == 0 { distance } else { own_level - distance }

  frame = @frame(level)
  entry = @story.number(edit input, if is_whole { :whole_entry } else { :part_entry })
  slot = if entry == text_entry { frame.text_slot() } else { entry - 1 }
  if entry >= frame.slot_count or (level == own_level and slot > own_slot) { fail BadField {} }
  start = @start_of(frame, slot)
  (start, @end_of(frame, slot) - start)
}

fn Player.load(self, at: Int) -> Int { @memory.load_le32(at) }

fn Player.store(edit self, at: Int, value: Int) { @memory.store_le32(at, u32(value)) }

fn Player.record_at(self, level: Int) -> Int { @memory.size - (level + 1) * frame_overhead }

fn Player.frame(self, level: Int) -> Frame {
  record = @record_at(level)
  Frame { scene: @load(record), base: @load(record + 4), slot_count: @load(record + 8) }
}

fn Player.top(self) -> Frame { @frame(@depth - 1) }

// Where the contents of the lowest `depth` frames end.
fn Player.contents_end(self, depth: Int) -> Int {
  if depth == 0 { return 0 }
  frame = @frame(depth - 1)
  @end_of(frame, frame.text_slot())
}

fn Player.start_of(self, frame: Frame, slot: Int) -> Int {
  if slot == 0 { frame.base + frame.slot_count * entry_overhead } else { @end_of(frame, slot - 1) }
}

fn Player.end_of(self, frame: Frame, slot: Int) -> Int { @load(frame.base + slot * entry_overhead) }

fn Player.set_end(edit self, frame: Frame, slot: Int, end: Int) {
  @store(frame.base + slot * entry_overhead, end)
}

fn Player.entry(self, frame: Frame, slot: Int) -> [u8] {
  @memory[@start_of(frame, slot)..@end_of(frame, slot)]
}
