// Lifts phrases that rival branches share into a preface at their common dominator.
//
// Every repeat gets a quick estimate of what it would save, and the most promising is tried first.
// Trying one prices it exactly, in the codebook's bits, against the tokens as they then stand.
import parallel
import ./budget { Budget, Charge }
import ./codebook { Codebook }
import ./dominators { Tree }
import ./draft { Draft }
import ./layout { text_entry }
import ./plan { Block, Entry, Reference, Source, least_saving }
import ./repeats { Repeat, Repeats }
import ./spots { Spot, any_off_line, has_rivals, home_of }

// How many of a repeat's occurrences an estimate looks at.
const sample_size = 8

// How many occurrences may be priced for each byte of the story. Prose takes one or two, but a very
// repetitive text has a quadratic number.
const effort = 32

data Candidate { repeat: Repeat, promise: Int }

fn is_more_promising(one: Candidate, other: Candidate) -> Bool { one.promise > other.promise }

// A phrase, the preface that it would go in, the spots that would use it, and the bits saved.
data Proposal { source: Source, phrase: Entry, spots: List<Spot>, saving: Int }

// The blocks have the prefaces so far, and the draft has the texts' tokens.
type Lifter {
  tree: read Tree,
  repeats: read Repeats,
  codebook: read Codebook,
  blocks: List<Block>,
  draft: Draft,
  budget: Budget,
  effort_left: Int,
}

pub fn lift(
  blocks: [Block],
  tree: Tree,
  repeats: Repeats,
  codebook: Codebook,
  memory_limit: Int,
) -> List<Block> {
  var lifter = Lifter.new(blocks, tree, repeats, codebook, memory_limit)
  var candidates = lifter.candidates()
  while lifter.lift_next(edit candidates) {}
  lifter.result()
}

fn Lifter.new(
  blocks: [Block],
  tree: Tree,
  repeats: Repeats,
  codebook: Codebook,
  memory_limit: Int,
) -> Lifter {
  Lifter {
    tree,
    repeats,
    codebook,
    blocks: copy blocks,
    draft: Draft.of(blocks, tree, codebook),
    budget: Budget.new(blocks, tree, memory_limit),
    effort_left: effort * repeats.scene_at.size,
  }
}

fn Lifter.result(self) -> List<Block> {
  var blocks = copy @blocks
  @draft.save_to(edit blocks)
  blocks
}

fn Lifter.candidates(self) -> Heap<Candidate> {
  var all = parallel.map(@repeats.all, repeat => Candidate { repeat, promise: @estimate(repeat) })
  all.retain(candidate => candidate.promise > 0)
  Heap.of(all, is_more_promising)
}

// Lifts one phrase, or returns false if there are no more to lift.
fn Lifter.lift_next(edit self, edit candidates: Heap<Candidate>) -> Bool {
  while @effort_left > 0 and candidates.pop(is_more_promising) is some(candidate) {
    // Earlier lifts may have taken some of its saving, and then it waits for another turn.
    repeat = candidate.repeat
    promise = @estimate(repeat)
    if promise <= 0 { continue }
    if promise < candidate.promise * 7 / 8 {
      candidates.push(Candidate { repeat, promise }, is_more_promising)
      continue
    }

    @effort_left -= repeat.count
    if @propose(repeat) is some(proposal) and @accept(proposal) { return true }
  }

  false
}

// A few evenly spaced occurrences, and how many of the array's items they fill.
fn Lifter.sample(self, repeat: Repeat) -> ([Spot; sample_size], Int) {
  positions = @repeats.positions(repeat)
  count = min(positions.size, sample_size)
  var samples = [Spot { scene: 0, start: 0, end: 0 }; sample_size]
  for i in 0..count {
    samples[i] = @repeats.spot(repeat, positions[i * positions.size / count])
  }

  (samples, count)
}

// Guesses at the bits that a lift would save for each KiB of the player's memory that it would
// take.
fn Lifter.estimate(self, repeat: Repeat) -> Int {
  (samples, count) = @sample(repeat)

  // Most of the time goes on looking at tokens, so what can't be lifted is ruled out first.
  if count == repeat.count and not has_rivals(samples[..count], @tree) { return 0 }
  source = @source_for(samples[..count])
  charge = @charge_for(source)
  if not @budget.has_room(charge) { return 0 }

  var saved = 0, phrase_bits = Int.max_value()
  for spot in samples[..count] {
    saved += max(@saving_at(spot, source), 0)
    phrase_bits = min(phrase_bits, @draft.bits(spot))
  }

  saving = saved * repeat.count / count - phrase_bits - least_saving
  (1024 * saving).ceil_div(charge.bytes)
}

fn Lifter.charge_for(self, source: Source) -> Charge {
  Charge.to_lift(source.scene, source.size, @tree)
}

// The entry that a phrase for these spots would be: the next one at their common dominator.
fn Lifter.source_for(self, spots: [Spot]) -> Source {
  scene = home_of(spots, @tree)
  entry = @blocks[scene].entries.size
  Source { scene, level: @tree.levels[scene], entry, size: spots[0].end - spots[0].start }
}

fn use_at(spot: Spot, source: Source) -> Reference {
  Reference { at: spot.start, length: source.size, source }
}

fn Lifter.saving_at(self, spot: Spot, source: Source) -> Int {
  @draft.bits_freed(spot) - @codebook.reference_bits(use_at(spot, source), @tree.levels[spot.scene])
}

fn Lifter.propose(self, repeat: Repeat) -> Proposal? {
  var spots = @repeats.positions(repeat).sorted().map(position => @repeats.spot(repeat, position))
  var source = @source_for(spots)

  // The estimate found room above its sample, so the spots that are outside that branch do without.
  if not @budget.has_room(@charge_for(source)) {
    (samples, count) = @sample(repeat)
    home = home_of(samples[..count], @tree)
    spots.retain(spot => @tree.dominates(home, spot.scene))
    source = @source_for(spots)
  }

  // For two rivals to gain, one that's off the line has to. In a story that's mostly one line, that
  // rules a phrase out while pricing hardly any of its spots.
  if not any_off_line(spots, @tree, spot => @saving_at(spot, source) > 0) { return none }

  // Leaving out the spots that wouldn't gain can bring the common dominator nearer, which changes
  // what the others pay.
  loop {
    (gainers, saved) = @gainers(spots, source)
    if not has_rivals(gainers, @tree) { return none }
    spots = gainers
    nearest = @source_for(spots)
    if nearest == source { return @priced(source, spots, saved) }
    source = nearest
  }
}

// The spots that would gain by using the source, and their total gain. No two of them touch the
// same token, so each one's gain is the same after the others have been replaced.
fn Lifter.gainers(self, spots: [Spot], source: Source) -> (List<Spot>, Int) {
  var gainers = List<Spot>(), saved = 0
  for spot in spots {
    if gainers.last() is some(last) and last.scene == spot.scene {
      if @draft.widened(spot).start < @draft.widened(last).end { continue }
    }

    saving = @saving_at(spot, source)
    if saving > 0 {
      gainers.push(spot)
      saved += saving
    }
  }

  (gainers, saved)
}

fn Lifter.priced(self, source: Source, take spots: List<Spot>, saved: Int) -> Proposal {
  wordings = spots.first_items(3).map(spot => @phrase_from(spot, source))
  phrase = wordings.min_by(wording => @codebook.phrase_bits(wording, source.level))
    else panic("a proposal has spots")
  cost = @codebook.phrase_bits(phrase, source.level)
    + @codebook.phrase_count_bits(source.entry)
    - @codebook.phrase_count_bits(source.entry - 1)
  Proposal { source, phrase, spots, saving: saved - cost }
}

// Writes a phrase as one of its spots is written, less any copies that the preface couldn't reach.
fn Lifter.phrase_from(self, spot: Spot, home: Source) -> Entry {
  var phrase = Entry { bytes: copy @draft.bytes(spot) }
  for found in @draft.references(spot) {
    reference = Reference { ..found, at: found.at - spot.start }
    is_earlier = found.source.level < home.level
      or (found.source.level == home.level and found.source.entry != text_entry)
    if is_earlier and @codebook.bits_if_it_pays(reference, phrase.bytes, home.level) is not none {
      phrase.references.push(reference)
    }
  }

  phrase
}

// Lifts a phrase only if the total shrinks and the memory limit still holds.
fn Lifter.accept(edit self, take proposal: Proposal) -> Bool {
  if proposal.saving < least_saving { return false }
  if not @budget.spend(@charge_for(proposal.source)) { return false }

  for spot in proposal.spots { @draft.replace(spot.scene, use_at(spot, proposal.source)) }
  @blocks[proposal.source.scene].entries.push(take proposal.phrase)
  true
}
