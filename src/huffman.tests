fn expect_round_trip(counts: [Int]) {
  code = Code.fit(counts)
  used = List.filled_by(counts.size, symbol => symbol).filter(symbol => counts[symbol] > 0)
  var out = bits.Writer.new()
  code.write(edit out)
  for symbol in used { out.put(code.words[symbol], code.lengths[symbol]) }

  written = out.finish()
  var input = bits.reader(written)
  decoder = Decoder.read(edit input, counts.size)
  for symbol in used { expect decoder.next(edit input) == symbol }
  expect input.remaining() < 8
}

test "a code worked by hand" {
  code = Code.fit([1, 0, 8, 2, 1])
  expect code.lengths == [3, 0, 1, 2, 3] and code.words == [0b110, 0, 0b0, 0b10, 0b111]
}

test "every symbol reads back" (counts: List<u16>) { expect_round_trip(counts.map(n => Int(n))) }

test "a lone symbol reads back, after a gap of any size" {
  expect_round_trip(List.filled(each(0..70), 0) + [5, 0])
}

test "very uneven counts still give words that fit" {
  counts = List.filled_by(40, symbol => 1 << symbol)
  expect Code.fit(counts).lengths.max() == 15
  expect_round_trip(counts)
}

// The fewest bits for these counts, heaviest first, by trying every shape of tree. There are `room`
// words of this length.
fn fewest_bits(
  counts: [Int],
  length: Int,
  room: Int,
  edit known: Map<(Int, Int, Int), Int?>,
) -> Int? {
  if counts.is_empty() { return 0 }
  if length > max_length or room == 0 { return none }
  key = (counts.size, length, room)
  if known.get(key) is some(answer) { return answer }

  here =
    fewest_bits(counts[1..], length, room - 1, edit known).map(rest => rest + counts[0] * length)
  deeper = fewest_bits(counts, length + 1, min(2 * room, counts.size), edit known)
  best = [here, deeper].filter_map(each => each).min()
  known[key] = best
  best
}

type Exponents = List<u8> where it.size <= 24

test "no code is shorter" (exponents: Exponents) {
  // Adding the powers of two up to 2^19 makes the limit on lengths matter.
  counts = exponents.map(n => Int(n % 3) << (n % 20)) + List.filled_by(each(0, 20), n => 1 << n)
  code = Code.fit(counts)
  var total = 0, known = Map<(Int, Int, Int), Int?>()
  for symbol, count in counts { total += count * code.lengths[symbol] }
  expect total
    == fewest_bits(counts.filter(count => count > 0).sorted().reversed(), 1, 2, edit known)
  expect_round_trip(counts)
}

test "a table with too many words or symbols is refused" {
  var three_short_words = bits.reader([0x11, 0x10]), long_gap = bits.reader([0x0f, 0x80])
  expect Decoder.read(edit three_short_words, 3) fails BadCode {}
  expect Decoder.read(edit long_gap, 3) fails BadCode {}
}
