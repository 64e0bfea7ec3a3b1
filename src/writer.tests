import ./huffman
import ./script
import ./stories { plain_file }

test "a one-scene file, worked by hand" {
  file = plain_file(script.parse("== a\nxyx"))

  // One scene needs 12 + 4 + 3 bytes of memory, and its block of 7 bits needs a 3-bit index.
  expect file[..4] == "BSC1".bytes and file[8..17] == [1, 0, 0, 0, 19, 0, 0, 0, 3]
  expect file.load_le32(4) == crc.crc32(0, file[8..])

  var input = bits.reader(file[17..])
  for alphabet in Alphabet.all { _ = huffman.Decoder.read(edit input, alphabet.symbol_count) }
  expect input.unsigned(6) == 0b000_111
  expect input.unsigned(7) == 0b0_0_0_0_010  // Not kept, no choices, no phrases, 3 bytes, x y x.
  expect input.unsigned(3) == 0b0_1_0        // The name shares 0 bytes, and has 1 more, which is a.
  expect input.align() == 0 and input.remaining() == 0
}
