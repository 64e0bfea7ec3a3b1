// Turns blocks into a packed script.
import crc
import cursor/bits
import ./census { Census }
import ./codebook { Codebook }
import ./dominators { Tree }
import ./layout { Alphabet }
import ./plan { Block }
import ./script { Scene }
import ./symbols { Sink, put_blocks, put_names }

pub fn index_width_for(block_bits: Int) -> Int { u64(block_bits).bit_width() }

type Output { codebook: read Codebook, out: bits.Writer }

Output is Sink {
  fn symbol(edit self, alphabet: Alphabet, symbol: Int) {
    code = @codebook.codes[Int(alphabet)]
    if code.lengths[symbol] == 0 { panic("the codebook has no word for a symbol") }
    @out.put(code.words[symbol], code.lengths[symbol])
  }

  fn plain(edit self, value: Int, width: Int) {
    if width > 32 { @out.put(value >> 32, width - 32) }
    @out.put(value, min(width, 32))
  }
}

pub fn write(scenes: [Scene], blocks: [Block], tree: Tree) -> List<u8> {
  write_with(Census.of(scenes, blocks, tree).exact_codes(), scenes, blocks, tree)
}

pub fn write_with(codebook: Codebook, scenes: [Scene], blocks: [Block], tree: Tree) -> List<u8> {
  index = codebook.index(scenes, blocks, tree)
  index_width = index_width_for(index[blocks.size])
  var header = List.filled(layout.header_size, u8(0))
  header[..layout.magic.size].copy_from(layout.magic)
  header.store_le32(layout.scene_count_at, u32(scenes.size))
  header.store_le32(layout.memory_at, u32(plan.peak_memory(blocks, tree)))
  header[layout.index_width_at] = u8(index_width)

  var output = Output { codebook, out: bits.Writer.append_to(header) }
  for code in codebook.codes { code.write(edit output.out) }
  for offset in index { output.plain(offset, index_width) }
  put_blocks(edit output, scenes, blocks, tree)
  put_names(edit output, scenes)

  var file = (take output.out).finish()
  seal(edit file)
  file
}

pub fn seal(edit file: [u8]) {
  file.store_le32(layout.checksum_at, crc.crc32(0, file[layout.scene_count_at..]))
}
