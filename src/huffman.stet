// Canonical Huffman codes. A code is fixed by the length of each symbol's word, and a symbol that
// has no word has a length of 0.
import cursor/bits

const max_length = 15
const length_bits = 4
const gap_bits = 5

// The bits are neither a word of the code, nor a table of lengths.
pub data BadCode {}

pub type Code { pub readonly lengths: List<u8>, pub readonly words: List<u16> }

// Returns a code that suits symbols that occur this often.
pub fn Code.fit(counts: [Int]) -> Code {
  require counts.size <= 1 << max_length

  var weights = copy counts
  loop {
    lengths = best_lengths(weights)
    if lengths.all(length => length <= max_length) { return Code.of(lengths) }

    // Evening out the weights makes the tree shallower.
    for edit weight in weights { weight = weight.ceil_div(2) }
  }
}

fn best_lengths(weights: [Int]) -> List<u8> {
  var lengths = List.filled(weights.size, u8(0))
  var trees = Heap<(Int, List<Int>)>()  // Each has its total weight, and its symbols.
  for symbol, weight in weights {
    if weight > 0 { trees.push((weight, [symbol]), (a, b) => a < b) }
  }

  while trees.pop((a, b) => a < b) is some((weight, symbols)) {
    (other_weight, other_symbols) = trees.pop((a, b) => a < b) else {
      if symbols is [only] { lengths[only] = 1 }
      break
    }

    joined = symbols + other_symbols
    for symbol in joined { lengths[symbol] += 1 }
    trees.push((weight + other_weight, joined), (a, b) => a < b)
  }

  lengths
}

fn Code.of(take lengths: List<u8>) -> Code {
  var words = List.filled(lengths.size, u16(0)), next = 0
  for length in 1..=max_length {
    next *= 2
    for symbol, own_length in lengths {
      if own_length == length {
        words[symbol] = u16(next)
        next += 1
      }
    }
  }

  Code { lengths, words }
}

// Writes each length in 4 bits. A 0 is followed by 5 bits that count the further zeros after it.
pub fn Code.write(self, edit out: bits.Writer) {
  var symbol = 0
  while symbol < @lengths.size {
    length = @lengths[symbol]
    out.put(length, length_bits)
    symbol += 1
    if length == 0 {
      ahead = @lengths[symbol..].first_items((1 << gap_bits) - 1)
      gap = ahead.find_where(next => next != 0) else ahead.size
      out.put(gap, gap_bits)
      symbol += gap
    }
  }
}

// There's no lookup table here, since the player has little memory. `counts` has the number of
// words of each length, and `symbols` is in the order of the words.
pub type Decoder {
  pub readonly symbol_count: Int,
  counts: [u16; max_length + 1],
  symbols: List<u16>,
}
  claim @counts.sum() == @symbols.size
  claim every symbol in @symbols { symbol < @symbol_count }

pub fn Decoder.read(edit input: bits.Reader, symbol_count: Int) -> Decoder {
  require symbol_count < 1 << max_length
  claim if succeeds { result.symbol_count == symbol_count }

  var lengths = List<u8>()
  while lengths.size < symbol_count {
    length = input.unsigned(length_bits)
    lengths.push(u8(length))
    if length == 0 { lengths.grow_by(input.unsigned(gap_bits), 0) }
  }

  if lengths.size > symbol_count { fail BadCode {} }

  var counts = [u16(0); max_length + 1], symbols = List<u16>()
  var free_words = 1 << max_length  // A short word uses up all the longest ones that start with it.
  for length in 1..max_length + 1 {
    invariant counts.sum() == symbols.size
    invariant every longer in length..=max_length { counts[longer] == 0 }

    shorter = symbols.size
    for symbol, own_length in lengths {
      invariant shorter <= symbols.size <= shorter + symbol

      if own_length == length { symbols.push(u16(symbol)) }
    }

    counts[length] = u16(symbols.size - shorter)
    free_words -= counts[length] * (1 << (max_length - length))
    if free_words < 0 { fail BadCode {} }
  }

  Decoder { symbol_count, counts, symbols }
}

pub fn Decoder.next(self, edit input: bits.Reader) -> Int {
  claim if succeeds { 0 <= result < @symbol_count }

  ahead = Int(input.peek() >> (64 - max_length))
  var first_word = 0, first_symbol = 0
  for length in 1..=max_length {
    rank = (ahead >> (max_length - length)) - first_word
    count = Int(@counts[length])
    if rank < count {
      input.skip(length)
      return @symbols[first_symbol + rank]
    }

    first_word = 2 * (first_word + count)
    first_symbol += count
  }

  fail BadCode {}
}
