import random

// Each repeat's text, and how often it occurs.
fn phrases(texts: [List<u8>]) -> List<(List<u8>, Int)> {
  repeats = find(texts.map(text => Scene { name: "", text }))
  repeats.all
    .map(repeat => {
      occurrences = repeats.positions(repeat).map(position => {
        scene = repeats.scene_at[position]
        copy texts[scene][position - repeats.starts[scene]..][..repeat.size]
      })

      expect occurrences.all(occurrence => occurrence == occurrences[0])
      (occurrences[0], occurrences.size)
    })
    .sorted()
}

fn count_in(texts: [List<u8>], phrase: [u8]) -> Int {
  var count = 0
  for text in texts {
    for at in 0..text.size { count += Int(text[at..].starts_with(phrase)) }
  }

  count
}

test "a phrase is found at its full size, and stops at the end of a scene" {
  expect phrases(["a cold sea".bytes, "!".bytes, "the cold sea".bytes, "!cold".bytes])
    == [(" cold sea".bytes, 2), ("cold".bytes, 3)]
}

test "it finds just what a plain search does" (first: List<Bool>, second: List<Bool>) {
  texts = [first, second, second + first].map(bits => bits.last_items(16).map(bit => u8(bit)))
  var expected = List<(List<u8>, Int)>()
  for text in texts {
    for start in 0..text.size {
      for end in start + 4..=text.size {
        phrase = copy text[start..end]
        count = count_in(texts, phrase)
        longer = [phrase + [0], phrase + [1], [0] + phrase, [1] + phrase]
        if count > 1 and longer.all(other => count_in(texts, other) < count) {
          expected.push_unique((phrase, count))
        }
      }
    }
  }

  expect phrases(texts) == expected.sorted()
}

// Each text is the start of one passage, whose bytes all differ.
fn openings(sizes: [Int]) -> List<List<u8>> {
  sizes.map(size => List.filled_by(size, at => u8(at)))
}

test "a phrase is only left out for a longer one that's nearly the same" (seed: Int) {
  var rng = random.new(seed)
  sizes = List.filled_by(rng.between(2, 60), _ => rng.between(4, 100))
  texts = openings(sizes)
  found = phrases(texts)
  for text in texts {
    count = count_in(texts, text)
    if count < 2 or found.has((text, count)) { continue }
    expect text.size >= 32 and found.any(((longer, its_count)) => {
      longer.starts_with(text) and 8 * longer.size <= 9 * text.size and 8 * its_count >= 7 * count
    })
  }
}

test "a passage that's cut off in many places has only a few long repeats" {
  found = phrases(openings(List.filled_by(200, at => 32 + at)))
  expect found.size < 50
}

test "each repeat counts the scenes that have it" (texts: List<List<Bool>>) {
  repeats = find(texts.map(bits => Scene { name: "", text: bits.map(bit => u8(bit)) }))
  for repeat in repeats.all {
    scenes = Set.of(repeats.positions(repeat).map(position => repeats.scene_at[position]))
    expect repeat.scene_count == scenes.size
  }
}

test "no long repeat is left out of those that scenes share" {
  sizes = List.filled_by(50, at => 20 + at)
  repeats = find(openings(sizes).map(text => Scene { name: "", text }))
  expect repeats.long.map(repeat => Int(repeat.size)).sorted() == sizes[12..49]
}
