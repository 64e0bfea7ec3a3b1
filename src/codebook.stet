// Prices the parts of a packed script, in bits.
import ./dominators { Tree }
import ./huffman { Code }
import ./layout { Alphabet }
import ./plan { Block, Entry, Reference, Source }
import ./script { Scene }
import ./symbols { Sink, put_block, put_entry, put_number, put_part_token }
import ./symbols { put_reference, put_source }

// A code for each alphabet.
pub type Codebook { pub readonly codes: List<Code> }

pub fn Codebook.fit(counts: [List<Int>]) -> Codebook {
  Codebook { codes: counts.map(row => Code.fit(row)) }
}

pub fn Codebook.literal_bits(self, bytes: [u8]) -> Int {
  lengths = @codes[Int(Alphabet.token)].lengths
  bytes.sum(byte => Int(lengths[byte]))
}

pub fn Codebook.reference_bits(self, reference: Reference, level: Int) -> Int {
  var meter = Meter { codebook: self }
  put_reference(edit meter, reference, level)
  meter.total
}

// Passes on each length from `shortest` to `longest`, and what `reference_bits` gives for a copy of
// that much of the source. Naming the source costs the same for them all, so it's priced just once.
pub inline fn Codebook.each_length_bits(
  self,
  source: Source,
  shortest: Int,
  longest: Int,
  level: Int,
  visit: fn(Int, Int),
) {
  if shortest > longest { return }
  var naming = Meter { codebook: self }
  put_source(edit naming, source, false, level)
  for length in shortest..=min(longest, source.size - 1) {
    var meter = Meter { codebook: self, total: naming.total }
    put_part_token(edit meter, length)
    visit(length, meter.total + layout.offset_bits(source.size, length))
  }

  if longest == source.size {
    visit(longest, @reference_bits(Reference { at: 0, length: longest, source }, level))
  }
}

// What a reference in this text costs, or none if its plain bytes would cost less.
pub fn Codebook.bits_if_it_pays(self, reference: Reference, text: [u8], level: Int) -> Int? {
  bits = @reference_bits(reference, level)

  // Each byte costs a bit or more, so a long copy's bytes needn't all be added up.
  if @literal_bits(text[reference.at..reference.end()].first_items(bits)) < bits { return none }
  bits
}

// What an entry costs as a phrase, along with its size.
pub fn Codebook.phrase_bits(self, phrase: Entry, level: Int) -> Int {
  var meter = Meter { codebook: self }
  put_entry(edit meter, :phrase_size, phrase, level)
  meter.total
}

pub fn Codebook.phrase_count_bits(self, count: Int) -> Int {
  var meter = Meter { codebook: self }
  put_number(edit meter, :phrase_count, count)
  meter.total
}

// Where each block starts, and then where the last one ends, in bits.
pub fn Codebook.index(self, scenes: [Scene], blocks: [Block], tree: Tree) -> List<Int> {
  var meter = Meter { codebook: self }, index: List<Int> = [0]
  for scene, block in blocks {
    put_block(edit meter, scene, scenes[scene].choices, block, tree)
    index.push(meter.total)
  }

  index
}

type Meter { codebook: read Codebook, total: Int = 0 }

Meter is Sink {
  fn symbol(edit self, alphabet: Alphabet, symbol: Int) {
    @total += @codebook.codes[Int(alphabet)].lengths[symbol]
  }

  fn plain(edit self, _value: Int, width: Int) { @total += width }
}
