// Works out exactly how a change to the blocks would alter the size of the file that the writer
// makes, with its new codes and its index.
import ./census { Census }
import ./dominators { Tree }
import ./huffman { Cost }
import ./plan { Block }
import ./script { Scene }
import ./writer { index_width_for }

pub type Ledger { scene_count: Int, pub readonly census: Census, costs: List<Cost> }

pub fn Ledger.of(scenes: [Scene], blocks: [Block], tree: Tree) -> Ledger {
  census = Census.of_blocks(scenes, blocks, tree)
  costs = census.counts.map(counts => Cost.of(counts))
  Ledger { scene_count: scenes.size, census, costs }
}

// How many bits longer the file would be with this census.
pub fn Ledger.growth(self, changed: Census) -> Int {
  @bits(@costs_of(changed), changed.plain_bits) - @bits(@costs, @census.plain_bits)
}

pub fn Ledger.update(edit self, take changed: Census) {
  @costs = @costs_of(changed)
  @census = changed
}

fn Ledger.costs_of(self, changed: Census) -> List<Cost> {
  List.filled_by(@costs.size, at => {
    if changed.counts[at] == @census.counts[at] { @costs[at] } else { Cost.of(changed.counts[at]) }
  })
}

// This leaves out the header and the names, which a change to the blocks doesn't touch.
fn Ledger.bits(self, costs: [Cost], plain_bits: Int) -> Int {
  block_bits = costs.sum(cost => cost.words) + plain_bits
  costs.sum(cost => cost.table) + (@scene_count + 1) * index_width_for(block_bits) + block_bits
}
