// What the command tells people about a packed script.
import unicode
import ./packer { Packing }
import ./script { Scene }
import ./unpacker { Unpacked }

pub fn summary(scenes: [Scene], packing: Packing) -> Text {
  text_size = scenes.sum(scene => scene.text.size)
  phrases = packing.phrase_count.with_noun("phrase", "phrases")
  [
    "story   {scenes.size.with_noun("scene", "scenes")}, {bytes(text_size)} of text",
    "packed  {bytes(packing.file.size)}",
    "lifted  {phrases}, saving {bytes(packing.unlifted_size - packing.file.size)}",
    "memory  {bytes(packing.memory)} at most, on reaching {scenes[packing.fullest_scene].name}",
  ].join("\n")
}

fn bytes(count: Int) -> Text { count.with_noun("byte", "bytes") }

// A table with a row for each scene, and one more for each further phrase of its preface.
pub fn listing(story: Unpacked) -> Text {
  var rows: List<List<Text>> = [["scene", "dominator", "memory", "preface"]]
  for number, scene in story.scenes {
    visit = story.visits[number]
    dominator = if number == 0 { "-" } else { story.scenes[story.tree.parents[number]].name }
    var row: List<Text> = [scene.name, dominator, visit.memory.with_commas()]
    for index, phrase in visit.preface {
      if index > 0 { rows.push(replace(edit row, ["", "", ""])) }
      row.push(quoted(phrase))
    }

    rows.push(row)
  }

  unicode.format_table(rows, [:left, :left, :right])
}

// A phrase may start or end inside a character, which then shows as U+FFFD.
fn quoted(phrase: [u8]) -> Text {
  "\"{phrase.utf8_lossy().replace("\n", "\\n").replace("\r", "\\r")}\""
}

expect quoted("one\r\ntwo") == `"one\r\ntwo"`
