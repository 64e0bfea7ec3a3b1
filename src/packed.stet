// Reads a packed script in place. Only its code tables are unpacked.
import crc
import leb128
import cursor/bits
import ./buckets
import ./huffman { Decoder }
import ./layout { Alphabet }

pub type Damaged = not_packed | checksum | header | scene(Int) | names

pub Damaged is Shown {
  fn text(self) -> Text {
    match self {
      :not_packed => "this isn't a packed script"
      :checksum => "the packed script is damaged: its checksum is wrong"
      :header => "the packed script is damaged: its header is wrong"
      :scene(number) => "the packed script is damaged at scene {number + 1}"
      :names => "the packed script is damaged: its names can't be read"
    }
  }
}

// A field has a value that the format doesn't allow there.
pub data BadField {}

pub type Packed {
  pub readonly scene_count: u32,
  pub readonly memory: u32,  // The most bytes that any route needs.
  decoders: List<Decoder>,
  index_width: Int,
  index: bits.Reader,
  blocks: bits.Reader,
}
  claim @scene_count > 0, 1 <= @index_width <= 57
  claim @decoders.size == Alphabet.all.size
  claim every alphabet: Alphabet {
    @decoders[Int(alphabet)].symbol_count == alphabet.symbol_count
  }

pub fn open(file: [u8]) -> Packed fails Damaged {
  claim never panics
  claim terminates

  if file.size < layout.header_size or not file.starts_with(layout.magic) { fail :not_packed }
  if file.load_le32(layout.checksum_at) != crc.crc32(0, file[layout.scene_count_at..]) {
    fail :checksum
  }

  scene_count = file.load_le32(layout.scene_count_at)
  index_width = Int(file[layout.index_width_at])
  if scene_count == 0 or not (1 <= index_width <= 57) { fail :header }

  var input = bits.reader(file[layout.header_size..])
  decoders = Alphabet.all.map(each => Decoder.read(edit input, each.symbol_count)) catch _ {
    fail :header
  }

  var blocks = copy input
  blocks.skip((Int(scene_count) + 1) * index_width) catch _ { fail :header }
  memory = file.load_le32(layout.memory_at)
  Packed { scene_count, memory, decoders, index_width, index: input, blocks }
}

// A reader at a scene's block. The names follow the last one.
pub fn Packed.seek(self, scene: Int) -> bits.Reader {
  require 0 <= scene <= @scene_count

  var index = copy @index, input = copy @blocks
  index.skip(scene * @index_width)
  input.skip(index.unsigned(@index_width))
  input
}

pub fn Packed.symbol(self, edit input: bits.Reader, alphabet: Alphabet) -> Int {
  claim if succeeds { 0 <= result < alphabet.symbol_count }

  @decoders[Int(alphabet)].next(edit input)
}

pub fn Packed.number(self, edit input: bits.Reader, alphabet: Alphabet) -> buckets.Number {
  require alphabet.symbol_count == buckets.count

  number_in_bucket(edit input, @symbol(edit input, alphabet))
}

pub fn number_in_bucket(edit input: bits.Reader, bucket: buckets.Bucket) -> buckets.Number {
  buckets.start(bucket) + input.unsigned(buckets.extra_bits(bucket))
}

// The part of a block that comes before its entries. The start is its own parent.
pub data Head {
  scene: u32,
  parent: Int,
  is_kept: Bool,
  choice_count: Size,
  choices: bits.Reader,
  entries: bits.Reader,
}

pub fn Packed.head(self, scene: Int) -> Head fails Damaged {
  require 0 <= scene < @scene_count
  claim never panics
  claim terminates
  claim if succeeds { result.scene == scene and (scene != 0 or result.parent == 0) }
  claim if succeeds { 0 <= result.parent < @scene_count }

  {
    var input = @seek(scene)
    parent = @read_parent(edit input, scene)
    is_kept = input.unsigned(1) == 1
    choice_count = @number(edit input, :choice_count)
    choices = copy input
    for _ in 0..choice_count { _ = @read_link(edit input, :choice, scene) }
    Head { scene: u32(scene), parent, is_kept, choice_count, choices, entries: input }
  } catch _ {
    fail :scene(scene)
  }
}

// This is quicker than reading the head, which goes through all the scene's choices.
pub fn Packed.parent(self, scene: Int) -> Int fails Damaged {
  require 0 <= scene < @scene_count
  claim if succeeds { 0 <= result < @scene_count }
  claim if @head_of(scene) is some(head) { succeeds and result == head.parent }

  {
    var input = @seek(scene)
    @read_parent(edit input, scene)
  } catch _ {
    fail :scene(scene)
  }
}

fn Packed.read_parent(self, edit input: bits.Reader, scene: Int) -> Int {
  require 0 <= scene < @scene_count

  if scene == 0 { 0 } else { @read_link(edit input, :parent, scene) }
}

pub spec fn Packed.head_of(self, scene: Int) -> Head? {
  claim if result is some(head) { head.scene == scene and 0 <= scene < @scene_count }
  claim if result is some(head) { 0 <= head.parent < @scene_count }

  if 0 <= scene < @scene_count and @head(scene) returns head { head } else { none }
}

// The scene that's this many steps up from another, by the parents that the file gives.
pub spec fn Packed.ancestor(self, scene: Int, steps: Int) -> Int {
  decreases steps

  if steps <= 0 or scene == 0 { return scene }
  @ancestor(@head_of(scene)?.parent else scene, steps - 1)
}

pub spec fn Packed.has_heads(self) -> Bool {
  every scene in 0..@scene_count { @head_of(scene) is not none }
}

pub proof fn Packed.one_step_more(self, scene: Int, steps: Int) {
  require @has_heads(), 0 <= scene < @scene_count, steps >= 0
  claim @head_of(@ancestor(scene, steps)) is some(head)
    and @ancestor(scene, steps + 1) == head.parent
  decreases steps

  if steps > 0 and @head_of(scene) is some(head) { @one_step_more(head.parent, steps - 1) }
}

// The scenes that a scene's choices lead to.
pub fn Packed.choices(self, head: Head) -> List<Int> fails Damaged {
  claim if succeeds { @has_choices(head, result) }

  var input = copy head.choices, choices = List<Int>()
  for index in 0..head.choice_count {
    invariant @input_after(head, index) == input and choices.size == index

    link = @next_choice(head, input) else fail :scene(head.scene)
    choices.push(link.to)
    input = link.rest
  }

  choices
}

// One of those scenes, for a player that has no room for the list.
pub fn Packed.choice(self, head: Head, index: Int) -> Int? fails Damaged {
  claim if succeeds and result is some(next) { 0 <= next < @scene_count }
  claim every all: List<Int> {
    if @has_choices(head, all) { succeeds and result == all.get(index) }
  }

  var input = copy head.choices
  for seen in 0..head.choice_count {
    invariant @input_after(head, seen) == input and not (0 <= index < seen)

    link = @next_choice(head, input) else fail :scene(head.scene)
    if seen == index { return link.to }
    input = link.rest
  }

  none
}

data Link { to: Int, rest: bits.Reader }

fn Packed.next_choice(self, head: Head, input: bits.Reader) -> Link? {
  from input
  claim never panics
  claim terminates
  claim if result is some(link) { 0 <= link.to < @scene_count }

  var rest = copy input
  to = @read_link(edit rest, :choice, head.scene) catch _ { return none }
  Link { to, rest }
}

spec fn Packed.input_after(self, head: Head, count: Int) -> bits.Reader? {
  decreases count

  if count <= 0 {
    head.choices
  } else {
    @next_choice(head, try @input_after(head, count - 1))?.rest
  }
}

spec fn Packed.choice_at(self, head: Head, index: Int) -> Int? {
  @next_choice(head, try @input_after(head, index))?.to
}

pub spec fn Packed.has_choices(self, head: Head, choices: [Int]) -> Bool {
  choices.size == head.choice_count and every index, next in choices {
    @choice_at(head, index) == next and 0 <= next < @scene_count
  }
}

fn Packed.read_link(self, edit input: bits.Reader, alphabet: Alphabet, from: Int) -> Int {
  require alphabet is :parent | :choice, 0 <= from < 1 << 32

  to = from + leb128.from_zigzag(u64(@number(edit input, alphabet)))
  if not (0 <= to < @scene_count) { fail BadField {} }
  to
}

pub fn Packed.names(self) -> List<Text> fails Damaged {
  claim never panics
  claim terminates
  claim if succeeds { result.size == @scene_count }

  var names = List<Text>(), name = List<u8>()
  {
    var input = @seek(@scene_count)
    for _ in 0..@scene_count {
      shared = @number(edit input, :name_size)
      if shared > name.size { fail BadField {} }
      name.truncate(shared)
      for _ in 0..@number(edit input, :name_size) { name.push(u8(@symbol(edit input, :name_byte))) }
      names.push(name.utf8() else fail BadField {})
    }
  } catch _ {
    fail :names
  }

  names
}
