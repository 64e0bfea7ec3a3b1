fn expect_plain_order(text: [u32]) {
  order = sort(text, 3)
  expect order == List.filled_by(text.size, at => u32(at)).sorted_by(at => copy text[at..])

  sizes = shared_sizes(text, order)
  for rank in 1..order.size {
    expect sizes[rank] == text[order[rank]..].common_prefix(text[order[rank - 1]..]).size
  }
}

test "every short text matches a plain sort" {
  for size in 0..=8 {
    for number in 0..3.pow(size) {
      expect_plain_order(List.filled_by(size, at => u32(number / 3.pow(at) % 3)))
    }
  }
}

test "a text that repeats itself matches a plain sort" (start: List<u8>, end: List<u8>) {
  expect_plain_order((start.repeat(3) + end + start).map(byte => u32(byte % 3)))
}

test "a Fibonacci word, which recurses deeply, matches a plain sort" {
  var before: List<u32> = [0], word: List<u32> = [0, 1]
  while word.size < 600 { (before, word) = (word, word + before) }
  expect_plain_order(word)
}
