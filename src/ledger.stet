// Works out exactly how a change to the blocks would alter the size of the file that the writer
// makes, with its new codes and its index.
import ./census { Census }
import ./dominators { Tree }
import ./huffman { Cost }
import ./layout { Alphabet }
import ./plan { Block, Entry, Reference }
import ./script { Scene }
import ./symbols { Sink, put_blocks, put_entry, put_number, put_reference }
import ./writer { index_width_for }

// The blocks' census and their plain bits, in a form that the pruner can add to and take from. Each
// thing that's put here counts `times` times. The packer takes a great many censuses and needs
// neither of those, so Census itself is kept free of them.
pub type Tally { census: Census, plain_bits: Int = 0, times: Int = 1 }

Tally is Sink {
  fn symbol(edit self, alphabet: Alphabet, symbol: Int) { @census.add(alphabet, symbol, @times) }
  fn plain(edit self, _value: Int, width: Int) { @plain_bits += @times * width }
}

// Makes a number one less, in this many of the places where it's written.
pub fn Tally.count_down(edit self, alphabet: Alphabet, number: Int, places: Int) {
  @times = -places
  put_number(edit self, alphabet, number)
  @times = places
  put_number(edit self, alphabet, number - 1)
}

// Here and below, `times` is negative to take something away.
pub fn Tally.add_bytes(edit self, bytes: [u8], times: Int) {
  @times = times
  for byte in bytes { @symbol(:token, byte) }
}

pub fn Tally.add_reference(edit self, reference: Reference, level: Int, times: Int) {
  @times = times
  put_reference(edit self, reference, level)
}

pub fn Tally.add_phrase(edit self, phrase: Entry, level: Int, times: Int) {
  @times = times
  put_entry(edit self, :phrase_size, phrase, level)
}

pub type Ledger { scene_count: Int, pub readonly tally: Tally, costs: List<Cost> }

pub fn Ledger.of(scenes: [Scene], blocks: [Block], tree: Tree) -> Ledger {
  var tally = Tally { census: Census.new() }
  put_blocks(edit tally, scenes, blocks, tree)
  costs = tally.census.counts.map(counts => Cost.of(counts))
  Ledger { scene_count: scenes.size, tally, costs }
}

// How many bits longer the file would be with this tally.
pub fn Ledger.growth(self, changed: Tally) -> Int {
  @bits(@costs_of(changed.census), changed.plain_bits) - @bits(@costs, @tally.plain_bits)
}

pub fn Ledger.update(edit self, take changed: Tally) {
  @costs = @costs_of(changed.census)
  @tally = changed
}

fn Ledger.costs_of(self, changed: Census) -> List<Cost> {
  List.filled_by(@costs.size, at => {
    counts = changed.counts[at]
    if counts == @tally.census.counts[at] { @costs[at] } else { Cost.of(counts) }
  })
}

// This leaves out the header and the names, which a change to the blocks doesn't touch.
fn Ledger.bits(self, costs: [Cost], plain_bits: Int) -> Int {
  block_bits = costs.sum(cost => cost.words) + plain_bits
  costs.sum(cost => cost.table) + (@scene_count + 1) * index_width_for(block_bits) + block_bits
}
