// Tidies the prefaces after a round of lifting, since later phrases take uses away from earlier
// ones.
import ./codebook { Codebook }
import ./dominators { Tree }
import ./layout { text_entry }
import ./plan { Block, Entry }

// How an entry is used: how often whole, and how many bits its copies save over plain bytes.
data Usage { whole_count: Int = 0, saving: Int = 0 }

fn usages(blocks: [Block], tree: Tree, codebook: Codebook) -> List<List<Usage>> {
  var all = blocks.map(block => List.filled(block.entries.size, Usage {}))
  for scene, block in blocks {
    for entry in block.entries {
      for reference in entry.references {
        edit usage = all[reference.source.scene][reference.source.entry]
        usage.whole_count += Int(reference.is_whole())
        usage.saving += codebook.literal_bits(entry.bytes[reference.at..reference.end()])
          - codebook.reference_bits(reference, tree.levels[scene])
      }
    }
  }

  all
}

// Drops the phrases that no longer pay, and gives the most used ones the lowest numbers, which are
// the cheapest. That leaves every entry to be matched again.
pub fn tidy(edit blocks: [Block], tree: Tree, codebook: Codebook) {
  all = usages(blocks, tree, codebook)
  for scene, edit block in blocks {
    usage = all[scene]
    var kept = List<Int>()
    for number in text_entry + 1..block.entries.size {
      cost = codebook.phrase_bits(block.entries[number], tree.levels[scene])
      if usage[number].saving > cost and usage[number].whole_count >= 2 { kept.push(number) }
    }

    kept.sort_by_int(number => -usage[number].whole_count)
    kept.insert(0, text_entry)
    block.entries = kept.map(number => Entry { bytes: block.entries[number].bytes })
  }
}
