// Sets memory aside for long passages that several scenes share.
//
// Texts are kept, and phrases lifted, by what they save for each byte of memory. So a passage can
// lose its room to later copies of itself, or to small things that save far less in all. This looks
// for that in a finished search, so that another can start with the passage already held.
import ./budget { Budget, Charge }
import ./codebook { Codebook }
import ./dominators { Tree }
import ./draft { Draft }
import ./layout { text_entry }
import ./plan { Block, Entry, Source }
import ./repeats { Repeats, long_phrase }
import ./script { Scene }
import ./spots { Spot, home_of }

// Another search takes time, so there have to be this many bits to save on one passage.
const least_waste = 512

// The price of a few copies, in bits. A use of a passage that costs no more than this wastes
// nothing.
const allowance = 192

// A passage is only held if it's worth at least one part in this many of the most wasteful one. The
// room for a lesser one is left to the search, which may have better uses for it.
const least_worth_share = 16

// How many bytes and occurrences may be looked at for each byte of the story.
const effort = 8

// It has a spot in each of its scenes, and its home is the nearest scene that dominates them all.
data Passage { size: Int, spots: List<Spot>, home: Int }

fn Passage.at(take spots: List<Spot>, tree: Tree) -> Passage {
  home = home_of(spots, tree)
  Passage { size: spots[0].end - spots[0].start, spots, home }
}

// How many bytes of text are spared by storing only once what this many scenes have.
fn bytes_spared(size: Int, scene_count: Int) -> Int { (scene_count - 1) * size }

fn Passage.worth(self) -> Int { bytes_spared(@size, @spots.size) }

// Returns blocks that copy nothing yet, and hold just the story's main passages. That's none unless
// the blocks that were `found` write out a passage again although there's room to hold it.
pub fn reserve(
  scenes: [Scene],
  tree: Tree,
  repeats: Repeats,
  found: [Block],
  codebook: Codebook,
  memory_limit: Int,
) -> List<Block>? {
  blocks = plan.plain_blocks(scenes)
  var holder = Holder { tree, blocks, budget: Budget.new(blocks, tree, memory_limit) }
  draft = Draft.of(found, tree, codebook)
  ranked = holder.passages(repeats)
    .map(passage => (passage.waste(found, draft, tree, codebook), passage))
    .sorted_by(((waste, _)) => -waste)
  (most_waste, worst) = try ranked.first()
  if most_waste < least_waste { return none }

  // That includes those with no waste, since the next search could lose one that this one held.
  for (_, passage) in ranked {
    if passage.worth() >= worst.worth() / least_worth_share { holder.hold(passage) }
  }

  take holder.blocks
}

// How many bits these blocks spend on the passage below its home, in texts and in prefaces.
fn Passage.waste(self, blocks: [Block], draft: Draft, tree: Tree, codebook: Codebook) -> Int {
  var prices = List<Int>(), phrases = Set<Source>()
  for spot in @spots {
    if spot.scene == @home { continue }
    prices.push(draft.bits(spot))
    for reference in draft.references(spot) {
      source = reference.source
      is_below = source.entry != text_entry and not tree.dominates(source.scene, @home)
      if is_below and 2 * reference.length > @size { phrases.add(source) }
    }
  }

  for phrase in phrases {
    prices.push(codebook.phrase_bits(blocks[phrase.scene].entries[phrase.entry], phrase.level))
  }

  prices.sum(bits => max(bits - allowance, 0))
}

type Holder { tree: read Tree, blocks: List<Block>, budget: Budget }

// The passages that would each fit by themselves. A repeat is passed over if most of it is in one
// that's worth more.
fn Holder.passages(self, repeats: Repeats) -> List<Passage> {
  var passages = List<Passage>(), effort_left = effort * repeats.scene_at.size
  var is_taken = List.filled(repeats.scene_at.size, false)
  for repeat in repeats.long.sorted_by(repeat => -bytes_spared(repeat.size, repeat.scene_count)) {
    if effort_left <= 0 { break }
    effort_left -= repeat.size
    positions = repeats.positions(repeat)
    if 2 * is_taken[positions[0]..][..repeat.size].count(taken => taken) > repeat.size { continue }

    effort_left -= repeat.count
    var spots = positions.sorted().map(position => repeats.spot(repeat, position))
    spots.dedup_by(spot => spot.scene)
    for passage in @what_fits(Passage.at(spots, @tree)) {
      effort_left -= passage.worth()
      for spot in passage.spots {
        is_taken[repeats.starts[spot.scene]..][spot.start..spot.end].fill(true)
      }

      passages.push(passage)
    }
  }

  passages
}

fn Holder.what_fits(self, passage: Passage) -> List<Passage> {
  if @can_keep(passage) or @can_lift(passage) { return [passage] }
  lines = @whole_lines(passage)
  if lines.size >= long_phrase and @can_lift(lines) { return [lines] }
  @branches_that_fit(passage)
}

// The scenes' own lines may begin or end alike, which makes a repeat longer than what they share.
fn Holder.whole_lines(self, passage: Passage) -> Passage {
  bytes = @bytes(passage)
  begins_line = passage.spots.all(spot => {
    spot.start == 0 or @blocks[spot.scene].text().bytes[spot.start - 1] == '\n'
  })

  start = if begins_line { 0 } else { (bytes.find('\n') else -1) + 1 }
  end = (bytes.find_last('\n') else -1) + 1
  spots =
    passage.spots.map(spot => Spot { ..spot, start: spot.start + start, end: spot.start + end })
  Passage.at(spots, @tree)
}

// Splits the passage among the highest of its scenes whose texts can be kept for the ones below.
fn Holder.branches_that_fit(self, passage: Passage) -> List<Passage> {
  spots = passage.spots.sorted_by(spot => @tree.positions[spot.scene])
  var branches = List<Passage>(), at = 0
  while at < spots.size {
    top = spots[at].scene
    count = spots[at..].partition_point(spot => @tree.dominates(top, spot.scene))
    if count > 1 and @has_room_to_keep(top) {
      branches.push(Passage.at(copy spots[at..at + count], @tree))
      at += count
    } else {
      at += 1
    }
  }

  branches
}

fn Holder.bytes(self, passage: Passage) -> [u8] {
  spot = passage.spots[0]
  @blocks[spot.scene].text().bytes[spot.start..spot.end]
}

fn Holder.has_room_to_keep(self, scene: Int) -> Bool {
  block = @blocks[scene]
  block.is_kept or @budget.has_room(Charge.to_keep(scene, block, @tree))
}

fn Holder.can_keep(self, passage: Passage) -> Bool {
  passage.spots.any(spot => spot.scene == passage.home) and @has_room_to_keep(passage.home)
}

fn Holder.can_lift(self, passage: Passage) -> Bool {
  @budget.has_room(Charge.to_lift(passage.home, passage.size, @tree))
}

// Keeps the text of the passage's home, or else lifts the passage there, if either still fits.
fn Holder.hold(edit self, passage: Passage) {
  home = passage.home
  if @can_keep(passage) {
    edit block = @blocks[home]
    block.is_kept = block.is_kept or @budget.spend(Charge.to_keep(home, block, @tree))
  } else if @budget.spend(Charge.to_lift(home, passage.size, @tree)) {
    @blocks[home].entries.push(Entry { bytes: copy @bytes(passage) })
  }
}
