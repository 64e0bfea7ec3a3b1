// Shares out the player's memory. Bytes that a scene holds are needed at every scene that it
// dominates, and those are one range of the tree's order.
import ./codebook { Codebook }
import ./dominators { Tree }
import ./layout { entry_overhead }
import ./plan { Block }

// Bytes that each scene from `start` to `end` in the tree's order has to hold.
pub type Charge { start: Int, end: Int, pub readonly bytes: Int }

// A scene needs its own text whether or not it's kept, so only the scenes below it pay.
pub fn Charge.to_keep(scene: Int, block: Block, tree: Tree) -> Charge {
  Charge { start: tree.positions[scene] + 1, end: tree.ends[scene], bytes: block.text().bytes.size }
}

// A phrase is a new entry, which its home pays for as well as the scenes below.
pub fn Charge.to_lift(home: Int, size: Int, tree: Tree) -> Charge {
  Charge { start: tree.positions[home], end: tree.ends[home], bytes: entry_overhead + size }
}

// A segment tree over the scenes' needs. Node 1 covers them all, and node n has the halves 2n and
// 2n + 1. `added` is what was added to all of a node's range, and `peaks` includes that.
pub type Budget { limit: Int, leaf_count: Int, peaks: List<Int>, added: List<Int> }

pub fn Budget.new(blocks: [Block], tree: Tree, limit: Int) -> Budget {
  needs = plan.memory_needs(blocks, tree)
  leaf_count = 1 << u64(needs.size).bit_width()
  var peaks = List.filled(2 * leaf_count, 0)
  for position, scene in tree.order { peaks[leaf_count + position] = needs[scene] }
  for node in reverse 1..leaf_count { peaks[node] = max(peaks[2 * node], peaks[2 * node + 1]) }
  Budget { limit, leaf_count, peaks, added: List.filled(2 * leaf_count, 0) }
}

pub fn Budget.has_room(self, charge: Charge) -> Bool {
  require charge.start < charge.end

  @peak(1, 0, @leaf_count, charge.start, charge.end) + charge.bytes <= @limit
}

// Takes the bytes at each of the charge's scenes, if they all have room.
pub fn Budget.spend(edit self, charge: Charge) -> Bool {
  if not @has_room(charge) { return false }
  @add(1, 0, @leaf_count, charge.start, charge.end, charge.bytes)
  true
}

// The node covers `low..high`, which overlaps `start..end`.
fn Budget.peak(self, node: Int, low: Int, high: Int, start: Int, end: Int) -> Int {
  if start <= low and high <= end { return @peaks[node] }
  middle = (low + high) / 2
  left = if start < middle { @peak(2 * node, low, middle, start, end) } else { 0 }
  right = if middle < end { @peak(2 * node + 1, middle, high, start, end) } else { 0 }
  @added[node] + max(left, right)
}

fn Budget.add(edit self, node: Int, low: Int, high: Int, start: Int, end: Int, bytes: Int) {
  if start <= low and high <= end {
    @added[node] += bytes
    @peaks[node] += bytes
    return
  }

  middle = (low + high) / 2
  if start < middle { @add(2 * node, low, middle, start, end, bytes) }
  if middle < end { @add(2 * node + 1, middle, high, start, end, bytes) }
  @peaks[node] = @added[node] + max(@peaks[2 * node], @peaks[2 * node + 1])
}

// How many bits each scene's text saves the other scenes in these blocks.
pub fn text_savings(blocks: [Block], tree: Tree, codebook: Codebook) -> List<Int> {
  var savings = List.filled(blocks.size, 0)
  for scene, block in blocks {
    text = block.text()
    for reference in text.references {
      if reference.is_of_another_text(scene) {
        savings[reference.source.scene] += codebook.literal_bits(
          text.bytes[reference.at..reference.end()]
        ) - codebook.reference_bits(reference, tree.levels[scene])
      }
    }
  }

  savings
}

// Also keeps the texts that save the most for their size, as far as the limit allows.
pub fn keep_best_texts(edit blocks: [Block], tree: Tree, savings: [Int], limit: Int) {
  var budget = Budget.new(blocks, tree, limit)
  var useful = tree.order.filter(scene => savings[scene] > 0 and not blocks[scene].is_kept)
  useful.sort_by(scene => -F64(savings[scene]) / F64(blocks[scene].text().bytes.size))
  for scene in useful {
    blocks[scene].is_kept = budget.spend(Charge.to_keep(scene, blocks[scene], tree))
  }
}
