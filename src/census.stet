// Counts a story's symbols, and chooses codes to suit them.
import ./buckets
import ./codebook { Codebook }
import ./dominators { Tree }
import ./layout { Alphabet }
import ./plan { Block, Entry, Reference }
import ./script { Scene }
import ./symbols { Sink, put_blocks, put_entry, put_names, put_number, put_reference }

// How often each symbol of each alphabet occurs, and how many plain bits there are.
pub type Census {
  pub readonly counts: List<List<Int>>,
  pub readonly plain_bits: Int = 0,
  times: Int = 1,  // How many times to count what's put next.
}

Census is Sink {
  fn symbol(edit self, alphabet: Alphabet, symbol: Int) { @counts[Int(alphabet)][symbol] += @times }
  fn plain(edit self, _value: Int, width: Int) { @plain_bits += @times * width }
}

// Counts the blocks and the scenes' names, which is all that the file's codes are used for.
pub fn Census.of(scenes: [Scene], blocks: [Block], tree: Tree) -> Census {
  var census = Census.of_blocks(scenes, blocks, tree)
  put_names(edit census, scenes)
  census
}

pub fn Census.of_blocks(scenes: [Scene], blocks: [Block], tree: Tree) -> Census {
  var census = Census { counts: Alphabet.all.map(each => List.filled(each.symbol_count, 0)) }
  put_blocks(edit census, scenes, blocks, tree)
  census
}

// Makes a number one less, in this many of the places where it's written.
pub fn Census.count_down(edit self, alphabet: Alphabet, number: Int, places: Int) {
  @times = -places
  put_number(edit self, alphabet, number)
  @times = places
  put_number(edit self, alphabet, number - 1)
}

// Here and below, `times` is negative to take something away.
pub fn Census.add_bytes(edit self, bytes: [u8], times: Int) {
  @times = times
  for byte in bytes { @symbol(:token, byte) }
}

pub fn Census.add_reference(edit self, reference: Reference, level: Int, times: Int) {
  @times = times
  put_reference(edit self, reference, level)
}

pub fn Census.add_phrase(edit self, phrase: Entry, level: Int, times: Int) {
  @times = times
  put_entry(edit self, :phrase_size, phrase, level)
}

// The codes that suit just the symbols that were counted.
pub fn Census.exact_codes(self) -> Codebook { Codebook.fit(@counts) }

// Codes that have a word for every symbol, for trying out tokens that haven't been used yet. Short
// copies and nearby sources start with a fair share, or they'd never get their first use.
pub fn Census.trial_codes(self) -> Codebook {
  var counts = @counts.map(row => row.map(count => count + 1))
  edit tokens = counts[Int(Alphabet.token)]
  share = tokens.sum() / 512
  for length in 4..16 {
    tokens[layout.first_part_token + buckets.of(length)] += share
  }

  for symbol in 0..32 { counts[Int(Alphabet.part_level)][symbol] += 16 }
  counts[Int(Alphabet.part_entry)][layout.text_entry] += 256
  Codebook.fit(counts)
}

// The same, with the words for using a phrase made about as cheap as lifting will leave them.
pub fn Census.lifting_codes(self) -> Codebook {
  var counts = copy @counts
  edit tokens = counts[Int(Alphabet.token)]
  tokens[layout.whole_token] = max(tokens[layout.whole_token], tokens.sum() / 8)
  for symbol in 0..16 {
    counts[Int(Alphabet.whole_level)][symbol] += 1024 >> (symbol / 2)
  }

  for bucket in 1..48 { counts[Int(Alphabet.whole_entry)][bucket] += 16 }
  Census { counts }.trial_codes()
}
