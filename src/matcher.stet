// Chooses each entry's copies, from just what the player will hold when it unpacks that entry.
//
// Hash chains link each position to the latest one that starts with the same bytes. They're built
// on a walk of the dominator tree that unlinks a scene when it leaves it, so a chain only ever
// leads into dominators. Once built they never change, and the scenes can be matched on all cores.
import parallel
import ./codebook { Codebook }
import ./dominators { Tree }
import ./layout { text_entry }
import ./plan { Block, Reference, Source, shortest_copy }

// A copy this long is taken at once, which keeps repetitive text from taking quadratic time.
const long_copy = 96

// The short key finds nearby copies, and the long one reaches far back past common words. Whole
// phrases are the cheapest copies of all, so they have a chain of their own.
table Search | key_size: Int | tries: Int {
  phrases    | shortest_copy | 64
  short      | shortest_copy | 12
  long       | 8             | 12
}

// No entry starts at position 0, so that can end a chain.
const no_position: u32 = 0

// Every entry's bytes, in the order that they're unpacked on a walk of the tree.
type Corpus {
  bytes: List<u8> = [0],
  owners: List<u32> = [0],  // The piece that each byte is in.
  pieces: List<Piece> = [],
}

data Piece { source: Source, start: Int, is_kept: Bool }

fn Piece.end(self) -> Int { @start + @source.size }

// The end of the piece's positions that a search can lead to.
fn Piece.linked_end(self, search: Search) -> Int {
  end = @end() - search.key_size + 1
  if search != :phrases { return end }
  if @source.entry == text_entry { @start } else { min(@start + 1, end) }
}

fn Corpus.of(blocks: [Block], tree: Tree) -> Corpus {
  var corpus = Corpus {}
  for scene in tree.order {
    block = blocks[scene]
    for slot in 0..block.entries.size {
      entry = (slot + 1) % block.entries.size
      bytes = block.entries[entry].bytes
      source = Source { scene, level: tree.levels[scene], entry, size: bytes.size }
      is_kept = entry != text_entry or block.is_kept
      corpus.owners.grow_by(bytes.size, u32(corpus.pieces.size))
      corpus.pieces.push(Piece { source, start: corpus.bytes.size, is_kept })
      corpus.bytes.extend(bytes)
    }
  }

  corpus.bytes.grow_by(8, 0)  // So that a key can be read by one load, wherever it is.
  corpus
}

fn Corpus.chain(self, search: Search) -> List<u32> {
  hash_bits = min(u64(@bytes.size).bit_width(), 20)
  var latest = List.filled(1 << hash_bits, no_position)
  var earlier = List.filled(@bytes.size, no_position), linked = List<Piece>()
  for piece in @pieces {
    while linked.last() is some(top) and not is_held_for(top, piece) {
      for at in reverse top.start..top.linked_end(search) {
        latest[@hash(at, search, hash_bits)] = earlier[at]
      }

      _ = linked.pop()
    }

    for at in piece.start..piece.end() - search.key_size + 1 {
      edit head = latest[@hash(at, search, hash_bits)]
      earlier[at] = head
      if at < piece.linked_end(search) { head = u32(at) }
    }

    linked.push(piece)
  }

  earlier
}

// Whether a piece that's on the stack stays there for the next one on the walk.
fn is_held_for(piece: Piece, next: Piece) -> Bool {
  piece.source.scene == next.source.scene
    or (piece.is_kept and piece.source.level < next.source.level)
}

fn Corpus.hash(self, at: Int, search: Search, hash_bits: Int) -> Int {
  key = @bytes.load_le64(at) <<% (64 - 8 * search.key_size)
  Int((key *% 0x9e37_79b9_7f4a_7c15) >> (64 - hash_bits))
}

// Replaces every entry's references.
pub fn find_copies(edit blocks: [Block], tree: Tree, codebook: Codebook) {
  corpus = Corpus.of(blocks, tree)
  chains = parallel.map(Search.all, search => corpus.chain(search))
  found = parallel.map(corpus.pieces, piece => corpus.cheapest_copies(piece, chains, codebook))
  for index, references in take found {
    source = corpus.pieces[index].source
    blocks[source.scene].entries[source.entry].references = references
  }
}

// The cheapest way found so far to write a piece up to some point: its cost, and its last token.
// That's a copy of the bytes at `from`, or else one plain byte.
data Path { bits: Int = Int.max_value(), length: u32 = 1, from: u32 = no_position }

// Finds the shortest path through a piece, where each token is a step that costs its bits.
fn Corpus.cheapest_copies(
  self,
  piece: Piece,
  chains: [List<u32>],
  codebook: Codebook,
) -> List<Reference> {
  var paths = List.filled(piece.source.size + 1, Path {}), at = 0
  paths[0].bits = 0
  while at < piece.source.size {
    here = piece.start + at
    so_far = paths[at].bits
    as_byte = so_far + codebook.literal_bits(@bytes[here..here + 1])
    if as_byte < paths[at + 1].bits { paths[at + 1] = Path { bits: as_byte } }

    longest = @each_copy(here, piece, chains, (from, least, most) => {
      source = @pieces[@owners[from]].source
      codebook.each_length_bits(source, least, most, piece.source.level, (length, price) => {
        edit path = paths[at + length]
        bits = so_far + price
        if bits < path.bits { path = Path { bits, length: u32(length), from } }
      })
    })

    at += if longest >= long_copy { longest } else { 1 }
  }

  var references = List<Reference>()
  while at > 0 {
    path = paths[at]
    at -= path.length
    if path.from != no_position { references.push(@reference(at, path.from, path.length)) }
  }

  references.reverse()
  references
}

// Passes on the position of each copy that's worth pricing here, and its least and most length.
// Returns the longest.
inline fn Corpus.each_copy(
  self,
  here: Int,
  piece: Piece,
  chains: [List<u32>],
  visit: fn(u32, Int, Int),
) -> Int {
  // Nearer copies tend to be cheaper, so a farther one is only tried at the lengths that it adds.
  var longest = shortest_copy - 1
  for search in Search.all {
    earlier = chains[Int(search)]
    var from = earlier[here]
    for _ in 0..search.tries {
      if from == no_position or longest >= long_copy { break }
      if search == :phrases {
        size = @pieces[@owners[from]].source.size
        if @bytes[here..piece.end()].starts_with(@bytes[from..from + size]) {
          visit(from, size, size)
        }
      } else if @bytes[from + longest] == @bytes[here + longest] {
        size = @match_size(from, here, piece)
        if size > longest {
          visit(from, if size >= long_copy { size } else { longest + 1 }, size)
        }

        longest = max(longest, size)
      }

      from = earlier[from]
    }
  }

  longest
}

// A copy can't run past the end of its source, or of the piece that it's in.
fn Corpus.match_size(self, from: Int, here: Int, piece: Piece) -> Int {
  @bytes[from..@pieces[@owners[from]].end()].common_prefix(@bytes[here..piece.end()]).size
}

fn Corpus.reference(self, at: Int, from: Int, length: Int) -> Reference {
  owner = @pieces[@owners[from]]
  Reference { at, length, source: owner.source, offset: from - owner.start }
}
