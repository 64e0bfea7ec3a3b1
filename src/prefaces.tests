import ./census { Census }
import ./dominators
import ./plan { Reference, Source }
import ./script

test "phrases that don't pay are dropped, and the most used comes first" {
  text = "(twice over)(three times)(three times)(twice over)(three times)(only once)"
  scenes = script.parse("== a\n{text}")
  tree = dominators.find(scenes)
  var blocks = plan.plain_blocks(scenes)
  for phrase in ["(never used)", "(twice over)", "(only once)", "(three times)"] {
    source = Source { scene: 0, level: 0, entry: blocks[0].entries.size, size: phrase.size }
    blocks[0].entries.push(Entry { bytes: phrase.bytes })
    for at in text.bytes.find_all_bytes(phrase) {
      blocks[0].text().references.push(Reference { at, length: phrase.size, source })
    }
  }

  blocks[0].text().references.sort_by(reference => reference.at)
  tidy(edit blocks, tree, Census.of(scenes, blocks, tree).trial_codes())
  expect blocks[0].entries
    == [text, "(three times)", "(twice over)"].map(kept => Entry { bytes: kept.bytes })
}
