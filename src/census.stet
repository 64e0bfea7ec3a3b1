// Counts a story's symbols, and chooses codes to suit them.
import ./buckets
import ./codebook { Codebook }
import ./dominators { Tree }
import ./layout { Alphabet }
import ./plan { Block, shortest_copy }
import ./script { Scene }
import ./symbols { Sink, put_blocks, put_names }

// How often each symbol of each alphabet occurs.
pub type Census { pub readonly counts: List<List<Int>> }

pub fn Census.new() -> Census {
  Census { counts: Alphabet.all.map(each => List.filled(each.symbol_count, 0)) }
}

pub fn Census.add(edit self, alphabet: Alphabet, symbol: Int, times: Int) {
  @counts[Int(alphabet)][symbol] += times
}

Census is Sink {
  fn symbol(edit self, alphabet: Alphabet, symbol: Int) { @add(alphabet, symbol, 1) }
  fn plain(edit self, _value: Int, _width: Int) {}
}

pub fn Census.of(scenes: [Scene], blocks: [Block], tree: Tree) -> Census {
  var census = Census.new()
  put_blocks(edit census, scenes, blocks, tree)
  put_names(edit census, scenes)
  census
}

// The codes that suit just the symbols that were counted.
pub fn Census.exact_codes(self) -> Codebook { Codebook.fit(@counts) }

// Short copies and nearby sources start with a fair share of the trial codes, or they'd never get
// their first use. A *head start* is a number of uses that's added to the count. These numbers are
// guesses, which only steer the search, but changing one changes the files that are packed.
const short_copy = 16         // A copy is short if it has fewer bytes than this.
const short_copy_share = 512  // Each short length gets one part in this many of the tokens.
const near_part_levels = 32   // So many levels are near the start, and so many near the scene.
const near_part_head_start = 16
const text_head_start = 256  // Most partial copies are of a text, and not of a phrase.

// Codes that have a word for every symbol, for trying out tokens that haven't been used yet.
pub fn Census.trial_codes(self) -> Codebook {
  var counts = @counts.map(row => row.map(count => count + 1))
  edit tokens = counts[Int(Alphabet.token)]
  head_start = tokens.sum() / short_copy_share
  for length in shortest_copy..short_copy {
    tokens[layout.first_part_token + buckets.of(length)] += head_start
  }

  for symbol in 0..level_symbols(near_part_levels) {
    counts[Int(Alphabet.part_level)][symbol] += near_part_head_start
  }

  counts[Int(Alphabet.part_entry)][layout.text_entry] += text_head_start
  Codebook.fit(counts)
}

// These guess at how phrases will be used once they've been lifted.
const whole_copy_share = 8  // At least one token in this many will copy a whole phrase.
const near_whole_levels = 8
const nearest_whole_head_start = 1024  // It's halved for each level further away.
const likely_phrases = 8192            // A preface's phrases are likely to have numbers below this.
const phrase_head_start = 16

// Trial codes in which using a phrase is about as cheap as lifting will leave it.
pub fn Census.lifting_codes(self) -> Codebook {
  var counts = copy @counts
  edit tokens = counts[Int(Alphabet.token)]
  tokens[layout.whole_token] = max(tokens[layout.whole_token], tokens.sum() / whole_copy_share)
  for symbol in 0..level_symbols(near_whole_levels) {
    counts[Int(Alphabet.whole_level)][symbol] += nearest_whole_head_start >> (symbol / 2)
  }

  for bucket in layout.text_entry + 1..buckets.of(likely_phrases) {
    counts[Int(Alphabet.whole_entry)][bucket] += phrase_head_start
  }

  Census { counts }.trial_codes()
}

// How many symbols the levels below this have. A bucket has two, since a level can count up from
// the start or down from the scene.
fn level_symbols(levels: Int) -> Int { 2 * buckets.of(levels) }
