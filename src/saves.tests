import ./stories

// The checksum is from zlib.
expect Save { names: ["pier", "a"] }.encode() == concat([
  "BSS1",
  u32(0x7adcc45f).le_bytes(),
  [2, 0, 0, 0],
  [4, 0, 0, 0],
  "pier",
  [1, 0, 0, 0],
  "a",
])

test "a save names just the scenes that can't be skipped, nearest first" (seed: Int) {
  scenes = stories.random_story(seed, 15)
  file = stories.plain_file(scenes)
  story = packed.open(file)
  for goal in 0..scenes.size {
    // Of two scenes that can't be skipped, the nearer has more such scenes of its own.
    numbers = List.filled_by(scenes.size, number => number)
    passed = numbers.filter(other => not stories.can_skip(scenes, other, goal)).sorted_by(scene => {
      -numbers.count(other => not stories.can_skip(scenes, other, scene))
    })

    expect Save.of(story, u32(goal)).names == passed.map(scene => scenes[scene].name)
  }
}

test "a save reads back" (save: Save) { expect decode(save.encode()) == save }

test "any flipped bit, missing end or added byte is noticed" {
  file = Save { names: ["stairs", "été", "a"] }.encode()
  for bit in 0..8 * file.size {
    var damaged = copy file
    damaged[bit / 8] ^= u8(1) << (bit % 8)
    expect decode(damaged) fails :not_a_save | :checksum
    expect decode(file[..bit / 8]) fails :not_a_save | :checksum
  }

  expect decode(concat([file, [0]])) fails :checksum
}

test "a forged checksum doesn't hide a missing end, an added byte or a lack of names" {
  file = Save { names: ["stairs", "a"] }.encode()
  var forgeries = List.filled_by(file.size - header_size, size => copy file[..header_size + size])
  forgeries.push(concat([file, [0]]))
  forgeries.push(concat([file[..count_at], [0, 0, 0, 0]]))
  for edit forged in forgeries {
    seal(edit forged)
    expect decode(forged) fails :names
  }
}

test "a forged save is refused, or is just what its names would be saved as" {
  file = Save { names: ["stairs", "été", "a"] }.encode()
  for at in count_at..file.size {
    for byte in 0..256 {
      var forged = copy file
      forged[at] = u8(byte)
      seal(edit forged)
      save = decode(forged) catch :names { continue }
      expect save.encode() == forged
    }
  }
}
