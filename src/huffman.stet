// Canonical Huffman codes. A code is fixed by the length of each symbol's word, and a symbol that
// has no word has a length of 0.
import cursor/bits

const max_length = 15
const length_bits = 4
const gap_bits = 5

// The bits are neither a word of the code, nor a table of lengths.
pub data BadCode {}

pub type Code { pub readonly lengths: List<u8>, pub readonly words: List<u16> }

// Returns a code that's as short as any for symbols that occur this often.
pub fn Code.fit(counts: [Int]) -> Code { Code.of(best_lengths(counts)) }

// How many bits that code's table takes, and how many the symbols do.
pub data Cost { table: Int, words: Int }

pub fn Cost.of(counts: [Int]) -> Cost {
  lengths = best_lengths(counts)
  var cost = Cost { table: 0, words: 0 }
  put_table(lengths, (_, width) => cost.table += width)
  for symbol, count in counts { cost.words += count * lengths[symbol] }
  cost
}

// This is the package-merge algorithm. A shortcut to the limit on lengths can cost hundreds of bits
// more or less when a count changes by one, which would hide what a phrase saves.
fn best_lengths(counts: [Int]) -> List<u8> {
  require counts.size <= 1 << max_length

  var lengths = List.filled(counts.size, u8(0)), used = List<Int>()
  for symbol, count in counts {
    if count > 0 { used.push(symbol) }
  }

  if used is [only] { lengths[only] = 1 }
  if used.size < 2 { return lengths }
  used.sort_by(symbol => counts[symbol])
  weights = used.map(symbol => counts[symbol])

  var rows = List<List<Item>>()
  for _ in 0..min(max_length, used.size - 1) { rows.push(next_row(weights, rows.last() else [])) }

  // Each time that a symbol is among the items taken, its word is a bit longer. Taking a package
  // takes its two items from the row before.
  var taken = 2 * used.size - 2
  for row in reverse rows {
    packages = row[..taken].count(item => item.is_package)
    for symbol in used[..taken - packages] { lengths[symbol] += 1 }
    taken = 2 * packages
  }

  lengths
}

// A symbol, or a package of two items.
data Item { weight: Int, is_package: Bool }

// Packs a row's items in pairs, and merges those with the symbols, lightest first.
fn next_row(weights: [Int], row: [Item]) -> List<Item> {
  var merged = List<Item>(), next = 0
  merged.reserve(weights.size + row.size / 2)
  for pair in 0..row.size / 2 {
    weight = row[2 * pair].weight + row[2 * pair + 1].weight
    while next < weights.size and weights[next] <= weight {
      merged.push(Item { weight: weights[next], is_package: false })
      next += 1
    }

    merged.push(Item { weight, is_package: true })
  }

  for weight in weights[next..] { merged.push(Item { weight, is_package: false }) }
  merged
}

fn Code.of(take lengths: List<u8>) -> Code {
  var words = List.filled(lengths.size, u16(0)), next = 0
  for length in 1..=max_length {
    next *= 2
    for symbol, own_length in lengths {
      if own_length == length {
        words[symbol] = u16(next)
        next += 1
      }
    }
  }

  Code { lengths, words }
}

pub fn Code.write(self, edit out: bits.Writer) {
  put_table(@lengths, (value, width) => out.put(value, width))
}

// Writes each length in 4 bits. A 0 is followed by 5 bits that count the further zeros after it.
fn put_table(lengths: [u8], put: fn(Int, Int)) {
  var symbol = 0
  while symbol < lengths.size {
    length = lengths[symbol]
    put(length, length_bits)
    symbol += 1
    if length == 0 {
      ahead = lengths[symbol..].first_items((1 << gap_bits) - 1)
      gap = ahead.find_where(next => next != 0) else ahead.size
      put(gap, gap_bits)
      symbol += gap
    }
  }
}

// There's no lookup table here, since the player has little memory. `counts` has the number of
// words of each length, and `symbols` is in the order of the words.
pub type Decoder {
  pub readonly symbol_count: Int,
  counts: [u16; max_length + 1],
  symbols: List<u16>,
}
  claim @counts.sum() == @symbols.size
  claim every symbol in @symbols { symbol < @symbol_count }

pub fn Decoder.read(edit input: bits.Reader, symbol_count: Int) -> Decoder {
  require symbol_count < 1 << max_length
  claim if succeeds { result.symbol_count == symbol_count }

  var lengths = List<u8>()
  while lengths.size < symbol_count {
    length = input.unsigned(length_bits)
    lengths.push(u8(length))
    if length == 0 { lengths.grow_by(input.unsigned(gap_bits), 0) }
  }

  if lengths.size > symbol_count { fail BadCode {} }

  var counts = [u16(0); max_length + 1], symbols = List<u16>()
  var free_words = 1 << max_length  // A short word uses up all the longest ones that start with it.
  for length in 1..=max_length {
    shorter = symbols.size
    for symbol, own_length in lengths {
      invariant shorter <= symbols.size <= shorter + symbol

      if own_length == length { symbols.push(u16(symbol)) }
    }

    counts[length] = u16(symbols.size - shorter)
    free_words -= counts[length] * (1 << (max_length - length))
    if free_words < 0 { fail BadCode {} }
  }

  Decoder { symbol_count, counts, symbols }
}

pub fn Decoder.next(self, edit input: bits.Reader) -> Int {
  claim if succeeds { 0 <= result < @symbol_count }

  ahead = Int(input.peek() >> (64 - max_length))
  var first_word = 0, first_symbol = 0
  for length in 1..=max_length {
    rank = (ahead >> (max_length - length)) - first_word
    count = Int(@counts[length])
    if rank < count {
      input.skip(length)
      return @symbols[first_symbol + rank]
    }

    first_word = 2 * (first_word + count)
    first_symbol += count
  }

  fail BadCode {}
}
