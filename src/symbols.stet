// Spells out blocks and names as the symbols and plain bits of FORMAT.md. The same functions count
// those, price them and write them, so the packer works with the prices that the file will pay.
import leb128
import ./buckets
import ./dominators { Tree }
import ./layout { Alphabet }
import ./plan { Block, Entry, Reference, Source }
import ./script { Scene }

pub trait Sink {
  symbol(edit self, alphabet: Alphabet, symbol: Int)
  plain(edit self, value: Int, width: Int)
}

pub fn put_number<S: Sink>(edit sink: S, alphabet: Alphabet, number: Int) {
  put_bucketed(edit sink, alphabet, number, bucket => bucket)
}

fn put_bucketed<S: Sink>(edit sink: S, alphabet: Alphabet, number: Int, symbol: fn(Int) -> Int) {
  bucket = buckets.of(number)
  sink.symbol(alphabet, symbol(bucket))
  sink.plain(number - buckets.start(bucket), buckets.extra_bits(bucket))
}

// `level` is always that of the scene that's being written.
pub fn put_source<S: Sink>(edit sink: S, source: Source, is_whole: Bool, level: Int) {
  levels: Alphabet = if is_whole { :whole_level } else { :part_level }
  below = level - source.level
  side = Int(below < source.level)
  put_bucketed(edit sink, levels, min(below, source.level), bucket => 2 * bucket + side)
  put_number(edit sink, if is_whole { :whole_entry } else { :part_entry }, source.entry)
}

pub fn put_part_token<S: Sink>(edit sink: S, length: Int) {
  put_bucketed(edit sink, :token, length, bucket => layout.first_part_token + bucket)
}

pub fn put_reference<S: Sink>(edit sink: S, reference: Reference, level: Int) {
  is_whole = reference.is_whole()
  if is_whole {
    sink.symbol(:token, layout.whole_token)
  } else {
    put_part_token(edit sink, reference.length)
  }

  put_source(edit sink, reference.source, is_whole, level)
  sink.plain(reference.offset, layout.offset_bits(reference.source.size, reference.length))
}

pub fn put_entry<S: Sink>(edit sink: S, sizes: Alphabet, entry: Entry, level: Int) {
  put_number(edit sink, sizes, entry.bytes.size)
  var at = 0
  for reference in entry.references {
    for byte in entry.bytes[at..reference.at] { sink.symbol(:token, byte) }
    put_reference(edit sink, reference, level)
    at = reference.end()
  }

  for byte in entry.bytes[at..] { sink.symbol(:token, byte) }
}

pub fn put_block<S: Sink>(edit sink: S, scene: Int, choices: [Int], block: Block, tree: Tree) {
  if scene != 0 {
    put_number(edit sink, :parent, Int(leb128.zigzag(tree.parents[scene] - scene)))
  }

  sink.plain(Int(block.is_kept), 1)
  put_number(edit sink, :choice_count, choices.size)
  for choice in choices {
    put_number(edit sink, :choice, Int(leb128.zigzag(choice - scene)))
  }

  put_number(edit sink, :phrase_count, block.preface().size)
  for phrase in block.preface() {
    put_entry(edit sink, :phrase_size, phrase, tree.levels[scene])
  }

  put_entry(edit sink, :text_size, block.text(), tree.levels[scene])
}

pub fn put_blocks<S: Sink>(edit sink: S, scenes: [Scene], blocks: [Block], tree: Tree) {
  for scene, block in blocks {
    put_block(edit sink, scene, scenes[scene].choices, block, tree)
  }
}

pub fn put_names<S: Sink>(edit sink: S, scenes: [Scene]) {
  for number, scene in scenes {
    name = scene.name.bytes
    shared = if number == 0 { 0 } else { name.common_prefix(scenes[number - 1].name).size }
    put_number(edit sink, :name_size, shared)
    put_number(edit sink, :name_size, name.size - shared)
    for byte in name[shared..] { sink.symbol(:name_byte, byte) }
  }
}
