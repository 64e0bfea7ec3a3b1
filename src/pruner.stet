// Takes out each phrase that the finished file would be no larger without.
//
// A phrase paid when it was lifted, but later ones take its uses away and the codes change. So here
// each is weighed exactly, against the whole file as it would be written without that phrase.
import parallel
import ./buckets
import ./dominators { Tree }
import ./layout { text_entry }
import ./ledger { Ledger, Tally }
import ./plan { Block, Entry, Reference, Source, least_saving, shortest_copy }
import ./script { Scene }

// What's written in place of a copy of a phrase: that part of the phrase's own tokens, or just its
// bytes.
type Wording = tokens | bytes

// A copy, and the entry that it's in.
data Use { user: Source, reference: Reference }

data Usage {
  uses: List<Use> = [],  // These leave out a phrase's copies of itself, but the counts don't.
  whole_count: Int = 0,
  part_count: Int = 0,
  is_stale: Bool = false,    // Whether this round has changed its tokens or its uses.
  removal: Wording? = none,  // How this round has taken it out.
}

// One way to take a phrase out, and how many bits the file would grow by.
data Removal { phrase: Source, wording: Wording, growth: Int }

// The blocks are as the round found them, and the ledger has its removals so far. `left` has each
// scene's remaining entries, by their numbers in the blocks.
type Round {
  blocks: [Block],
  tree: read Tree,
  ledger: Ledger,
  usages: List<List<Usage>>,
  left: List<List<Int>>,
}

// Whether each phrase is copied at least twice, and the file would be a byte longer without it.
pub fn every_phrase_pays(scenes: [Scene], blocks: [Block], tree: Tree) -> Bool {
  Round.new(scenes, blocks, tree).idle_phrases().is_empty()
}

pub fn prune(scenes: [Scene], edit blocks: List<Block>, tree: Tree) {
  claim every_phrase_pays(scenes, blocks, tree)

  loop {
    plan.release_unused_texts(edit blocks)
    var round = Round.new(scenes, blocks, tree)
    idle = round.idle_phrases()
    if idle.is_empty() { break }

    // Each is weighed again in its turn. Some savings, such as a narrower index, come with any one
    // removal but can only be had once.
    for phrase in idle {
      if not round.usage(phrase).is_stale and round.removal_if_idle(phrase) is some(removal) {
        round.remove(removal)
      }
    }

    blocks = round.result()
  }
}

fn Round.new(scenes: [Scene], blocks: [Block], tree: Tree) -> Round {
  from blocks, tree

  var round = Round {
    blocks,
    tree,
    ledger: Ledger.of(scenes, blocks, tree),
    usages: blocks.map(block => List.filled(block.entries.size, Usage {})),
    left: blocks.map(block => List.filled_by(block.entries.size, number => number)),
  }

  for scene, block in blocks {
    for number, entry in block.entries {
      user = round.source(scene, number)
      for reference in entry.references {
        round.count(reference, 1)
        if reference.source.entry != text_entry and reference.source != user {
          round.usage(reference.source).uses.push(Use { user, reference })
        }
      }
    }
  }

  round
}

fn Round.source(self, scene: Int, entry: Int) -> Source {
  size = @blocks[scene].entries[entry].bytes.size
  Source { scene, level: @tree.levels[scene], entry, size }
}

fn Round.entry(self, source: Source) -> read Entry { @blocks[source.scene].entries[source.entry] }

fn Round.usage(self, source: Source) -> edit Usage { @usages[source.scene][source.entry] }

fn Round.count(edit self, reference: Reference, times: Int) {
  edit usage = @usage(reference.source)
  if reference.is_whole() { usage.whole_count += times } else { usage.part_count += times }
}

// The reference, with the number that its source has after the removals so far.
fn Round.renumbered(self, reference: Reference) -> Reference {
  source = reference.source
  entry = @left[source.scene].partition_point(number => number < source.entry)
  Reference { ..reference, source: Source { ..source, entry } }
}

fn Round.phrases(self) -> List<Source> {
  var phrases = List<Source>()
  for scene, block in @blocks {
    for entry in text_entry + 1..block.entries.size { phrases.push(@source(scene, entry)) }
  }

  phrases
}

// The phrases that don't pay, worst first.
fn Round.idle_phrases(self) -> List<Source> {
  removals = parallel.map(@phrases(), phrase => @removal_if_idle(phrase)).filter_map(each => each)
  removals.sorted_by(removal => removal.growth).map(removal => removal.phrase)
}

fn Round.removal_if_idle(self, phrase: Source) -> Removal? {
  var best = @removal(phrase, :tokens)
  if not @entry(phrase).references.is_empty() {
    plain = @removal(phrase, :bytes)
    if plain.growth < best.growth { best = plain }
  }

  if best.growth < least_saving or @usage(phrase).uses.size < 2 { best } else { none }
}

fn Round.removal(self, phrase: Source, wording: Wording) -> Removal {
  Removal { phrase, wording, growth: @ledger.growth(@tally_without(phrase, wording)) }
}

fn Round.tally_without(self, phrase: Source, wording: Wording) -> Tally {
  entry = @entry(phrase)
  var tally = copy @ledger.tally
  references = entry.references.map(reference => @renumbered(reference))
  tally.add_phrase(Entry { bytes: entry.bytes, references }, phrase.level, -1)

  for use in @usage(phrase).uses {
    text = @entry(use.user).bytes
    tally.add_reference(@renumbered(use.reference), use.user.level, -1)
    tally.add_bytes(text[use.reference.at..use.reference.end()], 1)
    each_replacement(entry, use, wording, found => {
      var reference = @renumbered(found)
      if found.source.scene == phrase.scene and found.source.entry > phrase.entry {
        reference.source.entry -= 1
      }

      tally.add_reference(reference, use.user.level, 1)
      tally.add_bytes(text[found.at..found.end()], -1)
    })
  }

  // The later phrases move down by one, which only matters to the first in each bucket.
  left = @left[phrase.scene]
  own_number = left.partition_point(number => number < phrase.entry)
  for bucket in buckets.of(own_number) + 1..=buckets.of(left.size - 1) {
    number = buckets.start(bucket)
    usage = @usages[phrase.scene][left[number]]
    tally.count_down(:whole_entry, number, usage.whole_count)
    tally.count_down(:part_entry, number, usage.part_count)
  }

  tally.count_down(:phrase_count, left.size - 1, 1)
  tally
}

// Passes on the copies that take the place of a use. The rest of it is written as plain bytes.
inline fn each_replacement(phrase: Entry, use: Use, wording: Wording, visit: fn(Reference)) {
  if wording == :bytes { return }
  start = use.reference.offset
  end = start + use.reference.length
  shift = use.reference.at - start
  first = phrase.references.partition_point(reference => reference.end() <= start)
  for uncut in phrase.references[first..] {
    if uncut.at >= end { break }
    var reference = uncut.within(start, end)
    reference.at += shift
    if reference.source == use.reference.source {
      // The phrase copies from itself, so its user has to.
      if reference.offset < start { continue }
      reference.source = use.user
      reference.offset += shift
    }

    if reference.length >= shortest_copy { visit(reference) }
  }
}

fn Round.remove(edit self, removal: Removal) {
  Removal { phrase, wording, .. } = removal
  @ledger.update(@tally_without(phrase, wording))
  edit left = @left[phrase.scene]
  left.remove(left.partition_point(number => number < phrase.entry))
  @usage(phrase).removal = wording

  entry = copy @entry(phrase)
  for reference in entry.references {
    @count(reference, -1)
    @usage(reference.source).is_stale = true
  }

  for use in copy @usage(phrase).uses {
    each_replacement(entry, use, wording, found => @count(found, 1))
    @usage(use.user).is_stale = true
  }
}

fn Round.result(self) -> List<Block> {
  parallel.filled_by(@blocks.size, scene => {
    entries = @left[scene].map(number => @rewritten(@source(scene, number)))
    Block { entries, is_kept: @blocks[scene].is_kept }
  })
}

fn Round.rewritten(self, user: Source) -> Entry {
  var references = List<Reference>()
  for reference in @entry(user).references {
    if @usage(reference.source).removal is some(wording) {
      each_replacement(@entry(reference.source), Use { user, reference }, wording, found => {
        references.push(@renumbered(found))
      })
    } else {
      references.push(@renumbered(reference))
    }
  }

  Entry { bytes: @entry(user).bytes, references }
}
