// The tests in this folder run the real main on a simulated machine. These are the stories and the
// helpers that they share.
import file_details
import server/scenarios { CommandResult, main_host, run_command, write_file }
import ../main
import ../saves { Save }

pub const story = "== fork -> left right\nFog.\n== left -> fork\nA wall.\n== right\nThe sea.\n"

// Runs a test's commands on a machine that has `story`, and an `old` packed script of another one.
pub fn with_tool(commands: fn()) {
  files = [("story", story.bytes), ("short", "== a\nHi.\n".bytes)]
  scenarios.run(main.main, autostart: false, files: files, () => {
    expect run_command("pack short -o old").exit_code == 0
    commands()
  })
}

pub fn refusal(exit_code: u8, message: Str) -> CommandResult {
  CommandResult { exit_code, stderr: "storypack: {message}\n" }
}

pub fn set_mode(name: Str, mode: Int) {
  main_host().edit_disk(disk => {
    with Fs, Disk, FileInfo, FileControl = edit disk { file_details.chmod("./{name}", mode) }
  })
}

pub const first_edition = """
  == title -> harbor
  The Lighthouse
  == harbor -> cliff tavern
  Fog sits on the harbor, and the lighthouse has gone dark.
  == cliff -> door title
  On the cliff you find a brass key on a loop of red string.
  == tavern -> door harbor
  In the tavern you find a brass key on a loop of red string.
  == door -> stairs
  The door of the lighthouse stands open.
  == stairs -> lamp door
  You climb ninety steps, and the lighthouse has gone dark.
  == lamp
  You light the lamp. The end.

  """

pub const second_edition = """
  == title -> harbor
  The Lighthouse, second edition
  == lamp
  You light the lamp. The end.
  == tavern -> lamp harbor
  In the tavern you find a brass key on a loop of red string.
  == cliff -> lamp title
  On the cliff you find a brass key on a loop of red string.
  == harbor -> tavern cliff
  Rain sweeps the harbor, and the lighthouse has gone dark.

  """

pub const title = "The Lighthouse\n"
pub const harbor = "Fog sits on the harbor, and the lighthouse has gone dark.\n"
pub const cliff = "On the cliff you find a brass key on a loop of red string.\n"
pub const tavern = "In the tavern you find a brass key on a loop of red string.\n"
pub const door = "The door of the lighthouse stands open.\n"
pub const stairs = "You climb ninety steps, and the lighthouse has gone dark.\n"
pub const lamp = "You light the lamp. The end.\n"
pub const rainy_harbor = "Rain sweeps the harbor, and the lighthouse has gone dark.\n"

pub fn publish(name: Str, source: Str, options: Str = "") {
  write_file("edition", source)
  expect run_command("pack edition -o {name} {options}".trim()).exit_code == 0
}

// Runs a test's commands on a machine that has both editions, and a `slot` saved at the stairs.
pub fn with_save(commands: fn()) {
  with_tool(() => {
    publish("first", first_edition)
    publish("second", second_edition, "--memory 120")
    expect run_command("play first 1 2 1 1 --save slot")
      == CommandResult { stdout: "{title}{harbor}{tavern}{door}{stairs}" }
    commands()
  })
}

pub fn save_of(names: List<Text>) -> List<u8> { Save { names }.encode() }

pub const storm = """
  The storm blows itself out before dawn. You walk down to the quay, where the ferry lies
  on her side in the mud, and gulls quarrel over what fell from her hold. Nobody speaks.
  The keeper counts heads twice, writes a number in his book, and shuts it.

  """

pub const noon = """
  By noon the tide has turned. The landlady brings bread and soup down from the tavern,
  and the children carry the wet blankets up to the tavern to dry. You give the keeper
  his brass key. He turns it over in his hand, looks up at the lighthouse, and says that
  the lighthouse will want oil before the evening. You walk up the cliff together.

  """

// Runs a test's commands on a machine that has six `endings` that are the same, and twelve `days`.
pub fn with_passages(commands: fn()) {
  with_tool(() => {
    var endings = "== start -> e1 e2 e3 e4 e5 e6\n", days = ""
    for ending in 1..=6 { endings.add("== e{ending}\n{storm}{noon}") }
    for day in 1..=12 {
      next = if day < 12 { " -> day{day + 1}" } else { "" }
      days.add("== day{day}{next}\n{storm}Day {day}.\n")
    }

    write_file("endings", endings)
    write_file("days", days)
    commands()
  })
}
