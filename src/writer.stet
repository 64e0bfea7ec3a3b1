// Turns blocks into a packed script. The same functions count the symbols, measure them and write
// them, so a price that the packer works with is what the file will pay.
import crc
import leb128
import cursor/bits
import ./buckets
import ./dominators { Tree }
import ./huffman { Code, Cost }
import ./layout { Alphabet }
import ./plan { Block, Entry, Reference, Source }
import ./script { Scene }

trait Sink {
  symbol(edit self, alphabet: Alphabet, symbol: Int)
  plain(edit self, value: Int, width: Int)
}

fn put_number<S: Sink>(edit sink: S, alphabet: Alphabet, number: Int) {
  put_bucketed(edit sink, alphabet, number, bucket => bucket)
}

fn put_bucketed<S: Sink>(edit sink: S, alphabet: Alphabet, number: Int, symbol: fn(Int) -> Int) {
  bucket = buckets.of(number)
  sink.symbol(alphabet, symbol(bucket))
  sink.plain(number - buckets.start(bucket), buckets.extra_bits(bucket))
}

// `level` is always that of the scene that's being written.
fn put_source<S: Sink>(edit sink: S, source: Source, is_whole: Bool, level: Int) {
  levels: Alphabet = if is_whole { :whole_level } else { :part_level }
  below = level - source.level
  side = Int(below < source.level)
  put_bucketed(edit sink, levels, min(below, source.level), bucket => 2 * bucket + side)
  put_number(edit sink, if is_whole { :whole_entry } else { :part_entry }, source.entry)
}

fn put_part_token<S: Sink>(edit sink: S, length: Int) {
  put_bucketed(edit sink, :token, length, bucket => layout.first_part_token + bucket)
}

fn put_reference<S: Sink>(edit sink: S, reference: Reference, level: Int) {
  is_whole = reference.is_whole()
  if is_whole {
    sink.symbol(:token, layout.whole_token)
  } else {
    put_part_token(edit sink, reference.length)
  }

  put_source(edit sink, reference.source, is_whole, level)
  sink.plain(reference.offset, layout.offset_bits(reference.source.size, reference.length))
}

fn put_entry<S: Sink>(edit sink: S, sizes: Alphabet, entry: Entry, level: Int) {
  put_number(edit sink, sizes, entry.bytes.size)
  var at = 0
  for reference in entry.references {
    for byte in entry.bytes[at..reference.at] { sink.symbol(:token, byte) }
    put_reference(edit sink, reference, level)
    at = reference.end()
  }

  for byte in entry.bytes[at..] { sink.symbol(:token, byte) }
}

fn put_block<S: Sink>(edit sink: S, scene: Int, choices: [Int], block: Block, tree: Tree) {
  if scene != 0 {
    put_number(edit sink, :parent, Int(leb128.zigzag(tree.parents[scene] - scene)))
  }

  sink.plain(Int(block.is_kept), 1)
  put_number(edit sink, :choice_count, choices.size)
  for choice in choices {
    put_number(edit sink, :choice, Int(leb128.zigzag(choice - scene)))
  }

  put_number(edit sink, :phrase_count, block.preface().size)
  for phrase in block.preface() {
    put_entry(edit sink, :phrase_size, phrase, tree.levels[scene])
  }

  put_entry(edit sink, :text_size, block.text(), tree.levels[scene])
}

fn put_blocks<S: Sink>(edit sink: S, scenes: [Scene], blocks: [Block], tree: Tree) {
  for scene, block in blocks {
    put_block(edit sink, scene, scenes[scene].choices, block, tree)
  }
}

fn put_names<S: Sink>(edit sink: S, scenes: [Scene]) {
  for number, scene in scenes {
    name = scene.name.bytes
    shared = if number == 0 { 0 } else { name.common_prefix(scenes[number - 1].name).size }
    put_number(edit sink, :name_size, shared)
    put_number(edit sink, :name_size, name.size - shared)
    for byte in name[shared..] { sink.symbol(:name_byte, byte) }
  }
}

// How often each symbol of each alphabet occurs, and how many plain bits there are.
pub type Census {
  pub readonly counts: List<List<Int>>,
  pub readonly plain_bits: Int = 0,
  times: Int = 1,  // How many times to count what's put next.
}

Census is Sink {
  fn symbol(edit self, alphabet: Alphabet, symbol: Int) { @counts[Int(alphabet)][symbol] += @times }
  fn plain(edit self, _value: Int, width: Int) { @plain_bits += @times * width }
}

// Counts the blocks and the scenes' names, which is all that the file's codes are used for.
pub fn Census.of(scenes: [Scene], blocks: [Block], tree: Tree) -> Census {
  var census = Census.of_blocks(scenes, blocks, tree)
  put_names(edit census, scenes)
  census
}

pub fn Census.of_blocks(scenes: [Scene], blocks: [Block], tree: Tree) -> Census {
  var census = Census { counts: Alphabet.all.map(each => List.filled(each.symbol_count, 0)) }
  put_blocks(edit census, scenes, blocks, tree)
  census
}

// Makes a number one less, in this many of the places where it's written.
pub fn Census.count_down(edit self, alphabet: Alphabet, number: Int, places: Int) {
  @times = -places
  put_number(edit self, alphabet, number)
  @times = places
  put_number(edit self, alphabet, number - 1)
}

// Here and below, `times` is negative to take something away.
pub fn Census.add_bytes(edit self, bytes: [u8], times: Int) {
  @times = times
  for byte in bytes { @symbol(:token, byte) }
}

pub fn Census.add_reference(edit self, reference: Reference, level: Int, times: Int) {
  @times = times
  put_reference(edit self, reference, level)
}

pub fn Census.add_phrase(edit self, phrase: Entry, level: Int, times: Int) {
  @times = times
  put_entry(edit self, :phrase_size, phrase, level)
}

// A code for each alphabet.
pub type Codebook { codes: List<Code> }

// The codes that suit just the symbols that were counted.
pub fn Census.exact_codes(self) -> Codebook {
  Codebook { codes: @counts.map(counts => Code.fit(counts)) }
}

// Codes that have a word for every symbol, for trying out tokens that haven't been used yet. Short
// copies and nearby sources start with a fair share, or they'd never get their first use.
pub fn Census.trial_codes(self) -> Codebook {
  var counts = @counts.map(row => row.map(count => count + 1))
  edit tokens = counts[Int(Alphabet.token)]
  share = tokens.sum() / 512
  for length in 4..16 {
    tokens[layout.first_part_token + buckets.of(length)] += share
  }

  for symbol in 0..32 { counts[Int(Alphabet.part_level)][symbol] += 16 }
  counts[Int(Alphabet.part_entry)][layout.text_entry] += 256
  Census { counts }.exact_codes()
}

// The same, with the words for using a phrase made about as cheap as lifting will leave them.
pub fn Census.lifting_codes(self) -> Codebook {
  var counts = copy @counts
  edit tokens = counts[Int(Alphabet.token)]
  tokens[layout.whole_token] = max(tokens[layout.whole_token], tokens.sum() / 8)
  for symbol in 0..16 {
    counts[Int(Alphabet.whole_level)][symbol] += 1024 >> (symbol / 2)
  }

  for bucket in 1..48 { counts[Int(Alphabet.whole_entry)][bucket] += 16 }
  Census { counts }.trial_codes()
}

pub fn Codebook.literal_bits(self, bytes: [u8]) -> Int {
  lengths = @codes[Int(Alphabet.token)].lengths
  bytes.sum(byte => Int(lengths[byte]))
}

pub fn Codebook.reference_bits(self, reference: Reference, level: Int) -> Int {
  var meter = Meter { codebook: self }
  put_reference(edit meter, reference, level)
  meter.total
}

// Passes on each length from `shortest` to `longest`, and what `reference_bits` gives for a copy of
// that much of the source. Naming the source costs the same for them all, so it's priced just once.
pub inline fn Codebook.each_length_bits(
  self,
  source: Source,
  shortest: Int,
  longest: Int,
  level: Int,
  visit: fn(Int, Int),
) {
  if shortest > longest { return }
  var naming = Meter { codebook: self }
  put_source(edit naming, source, false, level)
  for length in shortest..=min(longest, source.size - 1) {
    var meter = Meter { codebook: self, total: naming.total }
    put_part_token(edit meter, length)
    visit(length, meter.total + layout.offset_bits(source.size, length))
  }

  if longest == source.size {
    visit(longest, @reference_bits(Reference { at: 0, length: longest, source }, level))
  }
}

// What a reference in this text costs, or none if its plain bytes would cost less.
pub fn Codebook.bits_if_it_pays(self, reference: Reference, text: [u8], level: Int) -> Int? {
  bits = @reference_bits(reference, level)

  // Each byte costs a bit or more, so a long copy's bytes needn't all be added up.
  if @literal_bits(text[reference.at..reference.end()].first_items(bits)) < bits { return none }
  bits
}

// What an entry costs as a phrase, along with its size.
pub fn Codebook.phrase_bits(self, phrase: Entry, level: Int) -> Int {
  var meter = Meter { codebook: self }
  put_entry(edit meter, :phrase_size, phrase, level)
  meter.total
}

pub fn Codebook.phrase_count_bits(self, count: Int) -> Int {
  var meter = Meter { codebook: self }
  put_number(edit meter, :phrase_count, count)
  meter.total
}

// Where each block starts, and then where the last one ends, in bits.
pub fn Codebook.index(self, scenes: [Scene], blocks: [Block], tree: Tree) -> List<Int> {
  var meter = Meter { codebook: self }, index: List<Int> = [0]
  for scene, block in blocks {
    put_block(edit meter, scene, scenes[scene].choices, block, tree)
    index.push(meter.total)
  }

  index
}

type Meter { codebook: read Codebook, total: Int = 0 }

Meter is Sink {
  fn symbol(edit self, alphabet: Alphabet, symbol: Int) {
    @total += @codebook.codes[Int(alphabet)].lengths[symbol]
  }

  fn plain(edit self, _value: Int, width: Int) { @total += width }
}

// Works out exactly how a change to the blocks would alter the size of the file that `write` makes,
// with its new codes and its index.
pub type Ledger { scene_count: Int, pub readonly census: Census, costs: List<Cost> }

pub fn Ledger.of(scenes: [Scene], blocks: [Block], tree: Tree) -> Ledger {
  census = Census.of_blocks(scenes, blocks, tree)
  costs = census.counts.map(counts => Cost.of(counts))
  Ledger { scene_count: scenes.size, census, costs }
}

// How many bits longer the file would be with this census.
pub fn Ledger.growth(self, changed: Census) -> Int {
  @bits(@costs_of(changed), changed.plain_bits) - @bits(@costs, @census.plain_bits)
}

pub fn Ledger.update(edit self, take changed: Census) {
  @costs = @costs_of(changed)
  @census = changed
}

fn Ledger.costs_of(self, changed: Census) -> List<Cost> {
  List.filled_by(@costs.size, at => {
    if changed.counts[at] == @census.counts[at] { @costs[at] } else { Cost.of(changed.counts[at]) }
  })
}

// This leaves out the header and the names, which a change to the blocks doesn't touch.
fn Ledger.bits(self, costs: [Cost], plain_bits: Int) -> Int {
  block_bits = costs.sum(cost => cost.words) + plain_bits
  costs.sum(cost => cost.table) + (@scene_count + 1) * index_width_for(block_bits) + block_bits
}

fn index_width_for(block_bits: Int) -> Int { u64(block_bits).bit_width() }

type Output { codebook: read Codebook, out: bits.Writer }

Output is Sink {
  fn symbol(edit self, alphabet: Alphabet, symbol: Int) {
    code = @codebook.codes[Int(alphabet)]
    if code.lengths[symbol] == 0 { panic("the codebook has no word for a symbol") }
    @out.put(code.words[symbol], code.lengths[symbol])
  }

  fn plain(edit self, value: Int, width: Int) {
    if width > 32 { @out.put(value >> 32, width - 32) }
    @out.put(value, min(width, 32))
  }
}

pub fn write(scenes: [Scene], blocks: [Block], tree: Tree) -> List<u8> {
  write_with(Census.of(scenes, blocks, tree).exact_codes(), scenes, blocks, tree)
}

pub fn write_with(codebook: Codebook, scenes: [Scene], blocks: [Block], tree: Tree) -> List<u8> {
  index = codebook.index(scenes, blocks, tree)
  index_width = index_width_for(index[blocks.size])
  var header = List.filled(layout.header_size, u8(0))
  header[..layout.magic.size].copy_from(layout.magic)
  header.store_le32(layout.scene_count_at, u32(scenes.size))
  header.store_le32(layout.memory_at, u32(plan.peak_memory(blocks, tree)))
  header[layout.index_width_at] = u8(index_width)

  var output = Output { codebook, out: bits.Writer.append_to(header) }
  for code in codebook.codes { code.write(edit output.out) }
  for offset in index { output.plain(offset, index_width) }
  put_blocks(edit output, scenes, blocks, tree)
  put_names(edit output, scenes)

  var file = (take output.out).finish()
  seal(edit file)
  file
}

pub fn seal(edit file: [u8]) {
  file.store_le32(layout.checksum_at, crc.crc32(0, file[layout.scene_count_at..]))
}
