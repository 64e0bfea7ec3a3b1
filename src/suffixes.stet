// Sorts a text's suffixes in linear time, by induced sorting (SA-IS, of Nong, Zhang and Chan).
//
// A suffix is rising if it comes before the one that starts a symbol later. A valley is a rising
// suffix that follows a falling one. Once the valleys are in order, two sweeps place all the rest.

const empty = u32.max_value()

// Returns where each suffix starts, in order. Every symbol has to be below `symbol_count`.
pub fn sort(text: [u32], symbol_count: Int) -> List<u32> {
  if text.is_empty() { return [] }

  var is_rising = List.filled(text.size, false), valleys = List<u32>()
  for at in reverse 0..text.size - 1 {
    is_rising[at] = text[at] < text[at + 1] or (text[at] == text[at + 1] and is_rising[at + 1])
    if is_rising[at + 1] and not is_rising[at] { valleys.push(u32(at + 1)) }
  }

  valleys.reverse()
  var bucket_starts = List.filled(symbol_count + 1, u32(0))
  for symbol in text { bucket_starts[symbol + 1] += 1 }
  for symbol in 0..symbol_count { bucket_starts[symbol + 1] += bucket_starts[symbol] }

  // From valleys in any order, the sweeps sort them by their text as far as the next valley.
  roughly = induce(text, is_rising, bucket_starts, valleys)
    .filter(at => { at > 0 and is_rising[at] and not is_rising[at - 1] })

  induce(text, is_rising, bucket_starts, break_ties(text, valleys, roughly))
}

fn induce(text: [u32], is_rising: [Bool], bucket_starts: [u32], valleys: [u32]) -> List<u32> {
  var order = List.filled(text.size, empty)
  var heads = copy bucket_starts, tails = copy bucket_starts[1..]
  for at in reverse valleys { put_last(edit order, edit tails[text[at]], at) }

  put_first(edit order, edit heads[text[text.size - 1]], u32(text.size - 1))
  for rank in 0..order.size {
    at = order[rank]
    if at != empty and at > 0 and not is_rising[at - 1] {
      put_first(edit order, edit heads[text[at - 1]], at - 1)
    }
  }

  tails.copy_from(bucket_starts[1..])
  for rank in reverse 0..order.size {
    at = order[rank]
    if at > 0 and is_rising[at - 1] { put_last(edit order, edit tails[text[at - 1]], at - 1) }
  }

  order
}

fn put_first(edit order: [u32], edit head: u32, at: u32) {
  order[head] = at
  head += 1
}

fn put_last(edit order: [u32], edit tail: u32, at: u32) {
  tail -= 1
  order[tail] = at
}

// Names each stretch from one valley to the next by its rank, and sorts that shorter text.
fn break_ties(text: [u32], valleys: [u32], roughly: [u32]) -> List<u32> {
  var indexes = List.filled(text.size / 2 + 1, u32(0))  // No two valleys are next to each other.
  for index, at in valleys { indexes[at / 2] = u32(index) }

  var names = List.filled(valleys.size, u32(0)), name_count = 0, previous = text[..0]
  for at in roughly {
    index = Int(indexes[at / 2])
    is_last = index + 1 == valleys.size

    // The last stretch runs into the end of the text, so it's like no other.
    stretch = if is_last { text[..0] } else { text[at..valleys[index + 1] + 1] }
    if is_last or stretch != previous { name_count += 1 }
    names[index] = u32(name_count - 1)
    previous = stretch
  }

  if name_count == valleys.size { return copy roughly }
  sort(names, name_count).map(index => valleys[index])
}

// How many symbols each suffix in the order shares with the one before it, by Kasai's method.
pub fn shared_sizes(text: [u32], order: [u32]) -> List<u32> {
  var ranks = List.filled(text.size, u32(0)), sizes = List.filled(text.size, u32(0)), size = 0
  for rank, at in order { ranks[at] = u32(rank) }
  for at, rank in ranks {
    size = if rank == 0 { 0 } else { max(size - 1, 0) }
    if rank > 0 {
      size += text[at + size..].common_prefix(text[order[rank - 1] + size..]).size
    }

    sizes[rank] = u32(size)
  }

  sizes
}
