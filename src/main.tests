// These tests run the real main on a simulated machine.
import file_details
import random
import server/scenarios { CommandResult, check_all_or_nothing, check_concurrent, read_file }
import server/scenarios { main_host, read_file_bytes, run_command, write_file }
import ./dominators
import ./plan
import ./stories

const story = "== fork -> left right\nFog.\n== left -> fork\nA wall.\n== right\nThe sea.\n"

// Runs a test's commands on a machine that has `story`, and an `old` packed script of another one.
fn with_tool(commands: fn()) {
  scenarios.run(main, autostart: false, files: [("story", story), ("short", "== a\nHi.\n")], () => {
    expect run_command("pack short -o old").exit_code == 0
    commands()
  })
}

fn refusal(exit_code: u8, message: Str) -> CommandResult {
  CommandResult { exit_code, stderr: "storypack: {message}\n" }
}

test "a story is packed, played, unpacked and inspected" with scenarios {
  with_tool(() => {
    packing = run_command("pack story -o out")
    size = (read_file_bytes("out") else panic("nothing was written")).size
    expect packing == CommandResult {
      stderr: "story   3 scenes, 22 bytes of text\n"
        + "packed  {size} bytes\n"
        + "lifted  0 phrases, saving 0 bytes\n"
        + "memory  41 bytes at most, on reaching right\n",
    }

    expect run_command("play out 1 1 2")
      == CommandResult { stdout: "Fog.\nA wall.\nFog.\nThe sea.\n" }
    expect run_command("unpack out") == CommandResult { stdout: story }
    expect run_command("inspect out").stdout.lines() == [
      "scene  dominator  memory  preface",
      "fork   -              21",
      "left   fork           40",
      "right  fork           41",
    ]
  })
}

test "a preface is listed by inspect, and hidden from the player" with scenarios {
  with_tool(() => {
    speech = "A keeper counts the ships that never came home from the winter sea.\n"
    write_file("rivals", "== fork -> a b\nFog.\n== a\n1{speech}== b\n2{speech}")
    expect run_command("pack rivals -o out").stderr.contains("lifted  1 phrase, saving ")
    expect run_command("inspect out").stdout.lines()[1]
      == "fork   -              93  \"{speech.trim()}\\n\""
    expect run_command("play out 2").stdout == "Fog.\n2{speech}"
  })
}

test "a refused script leaves the earlier output alone" with scenarios {
  with_tool(() => {
    before = read_file_bytes("old")
    write_file("typo", "== a -> b\n")
    write_file("orphan", "== a\n== b\n")
    expect run_command("pack typo -o old") == refusal(1, "line 1: there's no scene named b")
    expect run_command("pack orphan -o old") == refusal(1, "no route reaches the scene b")
    expect run_command("pack none -o old") == refusal(2, `"none": no such file or folder`)
    expect read_file_bytes("old") == before
  })
}

test "a limit is refused only if it can't be met" with scenarios {
  with_tool(() => {
    expect run_command("pack story -o out --memory 40")
      == refusal(1, "the memory limit is too small: the scene right needs at least 41 bytes")
    expect read_file_bytes("out") is none
    expect run_command("pack story -o out --memory 41").exit_code == 0
    expect run_command("pack story -o out --memory=-1").exit_code == 2
  })
}

test "the script is never overwritten" with scenarios {
  with_tool(() => {
    expect run_command("pack story -o ./story").exit_code == 2
    expect read_file("story") == story
  })
}

test "a wrong choice or a wrong file is refused" with scenarios {
  with_tool(() => {
    expect run_command("play old 1")
      == CommandResult { ..refusal(1, "at step 1, the scene has no choice 1"), stdout: "Hi.\n" }
    expect run_command("play old 0").exit_code == 2
    for command in ["play", "unpack", "inspect"] {
      expect run_command("{command} story") == refusal(1, "this isn't a packed script")
    }
  })
}

test "a damaged file is refused before anything is printed" with scenarios {
  with_tool(() => {
    file = read_file_bytes("old") else panic("nothing was written")
    write_file("cut", file[..file.size - 1])
    for command in ["play", "unpack", "inspect"] {
      expect run_command("{command} cut")
        == refusal(1, "the packed script is damaged: its checksum is wrong")
    }
  })
}

// With disk errors, this check asks that a run fail if its last sync does, though the output has
// been replaced by then. A run that fails has to leave the earlier file, so the next tests try
// those errors.
test "a kill or a power cut leaves the old output or the new" with scenarios {
  with_tool(() => check_all_or_nothing("pack story -o old", reads: ["unpack old"], except: [
    :error,
  ]))
}

test "pack succeeds with a warning if only the last sync fails" with scenarios {
  with_tool(() => {
    report = run_command("pack story -o out").stderr
    mode = each(0o600, 0o200)  // With the second, the new file can't be read back.
    set_mode("old", mode)
    scenarios.set_disk_fault(:error_after(1))
    done = run_command("pack story -o old")
    scenarios.set_disk_fault(:ok)
    set_mode("old", 0o600)
    expect read_file_bytes("old") == read_file_bytes("out")
    expect done.exit_code == 0 and done.stderr.starts_with(warning("the packed script"))
    expect done.stderr.ends_with(report)
  })
}

test "pack fails on a disk that's full or fails sooner, even if the bytes would be the same"
    with scenarios {
  with_tool(() => {
    before = read_file_bytes("old")
    scenarios.set_disk_fault(each(:full, :error))
    done = run_command("pack {each("story", "short")} -o old")
    scenarios.set_disk_fault(:ok)
    expect done.exit_code == 2 and read_file_bytes("old") == before
  })
}

fn warning(output: Str) -> Text {
  "storypack: {output} is in place, but may not outlast a power cut: "
}

fn set_mode(name: Str, mode: Int) {
  main_host().edit_disk(disk => {
    with Fs, Disk, FileInfo, FileControl = edit disk { file_details.chmod("./{name}", mode) }
  })
}

// The output may be missing, be another story's, or have the very same bytes already.
test "whichever call to the disk fails, pack's exit code says whether it replaced the output"
    with scenarios {
  set_time_limit(120s)
  with_tool(() => {
    (source, out) = each(("story", "fresh"), ("story", "old"), ("short", "old"))
    expect run_command("pack {source} -o right").exit_code == 0
    before = (inode_of(out), read_file_bytes(out))
    failing = each(0..60)
    main_host().edit_disk(disk => { disk.failing_calls = [failing] })
    exit_code = run_command("pack {source} -o {out}").exit_code
    expect failing < 59 or main_host().edit_disk(disk => not disk.failing_calls.is_empty())
    main_host().edit_disk(disk => { disk.failing_calls = [] })
    if exit_code == 0 {
      expect inode_of(out) != before.0 and read_file_bytes(out) == read_file_bytes("right")
    } else {
      expect exit_code == 2 and (inode_of(out), read_file_bytes(out)) == before
    }
  })
}

fn inode_of(name: Str) -> Int? {
  main_host().edit_disk(disk => {
    with Fs, Disk, FileInfo, FileControl = edit disk { io.stat("./{name}")?.inode }
  })
}

test "two commands at once act as if one ran after the other" with scenarios {
  with_tool(() => check_concurrent("pack story -o old", each("pack short -o old", "unpack old")))
}

const first_edition = """
  == title -> harbor
  The Lighthouse
  == harbor -> cliff tavern
  Fog sits on the harbor, and the lighthouse has gone dark.
  == cliff -> door title
  On the cliff you find a brass key on a loop of red string.
  == tavern -> door harbor
  In the tavern you find a brass key on a loop of red string.
  == door -> stairs
  The door of the lighthouse stands open.
  == stairs -> lamp door
  You climb ninety steps, and the lighthouse has gone dark.
  == lamp
  You light the lamp. The end.

  """

const second_edition = """
  == title -> harbor
  The Lighthouse, second edition
  == lamp
  You light the lamp. The end.
  == tavern -> lamp harbor
  In the tavern you find a brass key on a loop of red string.
  == cliff -> lamp title
  On the cliff you find a brass key on a loop of red string.
  == harbor -> tavern cliff
  Rain sweeps the harbor, and the lighthouse has gone dark.

  """

const title = "The Lighthouse\n"
const harbor = "Fog sits on the harbor, and the lighthouse has gone dark.\n"
const cliff = "On the cliff you find a brass key on a loop of red string.\n"
const tavern = "In the tavern you find a brass key on a loop of red string.\n"
const door = "The door of the lighthouse stands open.\n"
const stairs = "You climb ninety steps, and the lighthouse has gone dark.\n"
const lamp = "You light the lamp. The end.\n"
const rainy_harbor = "Rain sweeps the harbor, and the lighthouse has gone dark.\n"

fn publish(name: Str, source: Str, options: Str = "") {
  write_file("edition", source)
  expect run_command("pack edition -o {name} {options}".trim()).exit_code == 0
}

test "play begins at a named scene, and can go back above it" with scenarios {
  with_tool(() => {
    publish("first", first_edition)
    expect run_command("play first --from title") == CommandResult { stdout: title }
    expect run_command("play first 2 1 2 --from cliff")
      == CommandResult { stdout: "{cliff}{title}{harbor}{tavern}" }
    expect run_command("play first 2 9 --from stairs") == CommandResult {
      ..refusal(1, "at step 2, the scene has no choice 9"),
      stdout: "{stairs}{door}",
    }
  })
}

test "a name has to match exactly, however odd it is" with scenarios {
  with_tool(() => {
    publish("first", first_edition)
    for name in ["Cliff", "clif", "cliffs", "1"] {
      expect run_command("play first --from {name}") == refusal(1, "there's no scene named {name}")
    }

    publish("odd", "== a -> -b été\n== -b\nDash.\n== été\nSummer.\n")
    expect run_command("play odd --from -b") == CommandResult { stdout: "Dash.\n" }
    expect run_command("play odd --from été") == CommandResult { stdout: "Summer.\n" }
  })
}

fn save_of(names: List<Text>) -> List<u8> { Save { names }.encode() }

test "a scene's save is the same however it was reached" with scenarios {
  with_tool(() => {
    publish("first", first_edition)
    for route in ["1 2 1 1", "1 1 1 1", "1 1 2 1 2 1 1 2 1", "--from stairs", "1 --from door"] {
      expect run_command("play first {route} --save slot") == run_command("play first {route}")
      expect read_file_bytes("slot") == save_of(["stairs", "door", "harbor", "title"])
      write_file("slot", "")
    }

    expect run_command("play first --save slot") == CommandResult { stdout: title }
    expect read_file_bytes("slot") == save_of(["title"])
  })
}

test "a run that fails writes no save" with scenarios {
  with_tool(() => {
    write_file("slot", "BSS1 earlier")
    for arguments in ["old 1", "old --from b", "story"] {
      expect run_command("play {arguments} --save slot").exit_code == 1
      expect read_file("slot") == "BSS1 earlier"
    }

    expect run_command("play old --save none/slot").exit_code == 2
  })
}

test "the packed script is never overwritten by a save" with scenarios {
  with_tool(() => {
    before = read_file_bytes("old")
    refused = run_command("play old --save ./old")
    expect refused.exit_code == 2 and refused.stdout == ""
    expect refused.stderr.contains("--save is the packed script")
    expect read_file_bytes("old") == before
  })
}

test "a script is never overwritten by a save" with scenarios {
  with_tool(() => {
    refused = run_command("play old --save story")
    expect read_file("story") == story
    expect refused.exit_code == 2 and refused.stdout == "" and refused.stderr.contains("story")
  })
}

type MagicSize = Int where 0 <= it <= 4

test "a save replaces only an empty file or a save, however damaged" (
  magic_size: MagicSize,
  rest: List<u8>,
  is_linked: Bool,
  resumes: Bool,
) with scenarios {
  set_time_limit(120s)
  earlier = concat(["BSS1".first_bytes(magic_size), rest])
  with_tool(() => {
    write_file("slot", earlier)
    write_file("place", save_of(["a"]))
    main_host().edit_disk(disk => {
      with Fs, Disk, FileInfo, FileControl = edit disk { file_details.make_symlink("slot", "link") }
    })

    name = if is_linked { "link" } else { "slot" }
    done = run_command("play old --save {name}{if resumes { " --resume place" } else { "" }}")
    if earlier.is_empty() or earlier.starts_with("BSS1") {
      expect done == CommandResult { stdout: "Hi.\n" } and read_file_bytes("slot") == save_of(["a"])
    } else {
      expect read_file_bytes("slot") == earlier
      expect done.exit_code == 2 and done.stdout == "" and done.stderr.contains(name)
    }
  })
}

test "a file that can't be read isn't replaced by a save" with scenarios {
  with_tool(() => {
    write_file("slot", "BSS1")
    set_mode("slot", 0o200)
    expect run_command("play old --save slot") == refusal(2, `"slot": access is denied`)
    expect read_file("slot") == "BSS1"
  })
}

// Runs a test's commands on a machine that has both editions, and a `slot` saved at the stairs.
fn with_save(commands: fn()) {
  with_tool(() => {
    publish("first", first_edition)
    publish("second", second_edition, "--memory 120")
    expect run_command("play first 1 2 1 1 --save slot")
      == CommandResult { stdout: "{title}{harbor}{tavern}{door}{stairs}" }
    commands()
  })
}

test "a reader resumes, and only a run that succeeds moves the save" with scenarios {
  with_save(() => {
    expect run_command("play first 2 9 --resume slot --save slot") == CommandResult {
      ..refusal(1, "at step 2, the scene has no choice 9"),
      stdout: "{stairs}{door}",
    }

    expect run_command("play first 1 --resume slot") == CommandResult { stdout: "{stairs}{lamp}" }
    expect run_command("play first 1 --resume slot --save slot").exit_code == 0
    expect run_command("play first --resume slot") == CommandResult { stdout: lamp }
  })
}

test "a scene that's still there is resumed with the new edition's text and choices"
    with scenarios {
  with_save(() => {
    expect run_command("play first 1 --save slot").exit_code == 0
    expect run_command("play second 1 1 --resume slot")
      == CommandResult { stdout: "{rainy_harbor}{tavern}{lamp}" }
  })
}

test "a reader whose scene is gone is moved back, and takes no choice" with scenarios {
  with_save(() => {
    before = read_file_bytes("slot")
    notice = "storypack: the saved scene stairs is gone, so you're back at harbor\n"
    expect run_command("play second 1 --resume slot --save slot") == CommandResult {
      exit_code: 1,
      stdout: rainy_harbor,
      stderr: "{notice}storypack: no choice was taken, since they were meant for the saved scene\n",
    }

    expect read_file_bytes("slot") == before
    for options in ["", " --save slot"] {
      expect run_command("play second --resume slot{options}")
        == CommandResult { stdout: rainy_harbor, stderr: notice }
    }

    expect read_file_bytes("slot") == save_of(["harbor", "title"])
    expect run_command("play second --resume slot") == CommandResult { stdout: rainy_harbor }
  })
}

test "another story's save is accepted only if it shares a name" with scenarios {
  with_save(() => {
    expect run_command("play old --resume slot")
      == refusal(1, "the saved scene stairs is gone, and so are all its dominators")

    // The reader went through the tavern, but could have skipped it.
    publish("other", "== a -> tavern title\nA.\n== tavern\nAle.\n== title\nA duke.\n")
    expect run_command("play other --resume slot").stdout == "A duke.\n"
  })
}

test "a save that's damaged or can't be read is refused before anything is printed" with scenarios {
  with_save(() => {
    save = read_file_bytes("slot") else panic("nothing was written")
    write_file("cut", save[..save.size - 1])
    write_file("empty", "")
    expect run_command("play first --resume cut --save slot")
      == refusal(1, "the save is damaged: its checksum is wrong")
    for name in ["empty", "story", "first"] {
      expect run_command("play first --resume {name}") == refusal(1, "this isn't a save")
    }

    expect run_command("play first --resume none") == refusal(2, `"none": no such file or folder`)
    both = run_command("play first --resume slot --from title --save slot")
    expect both.exit_code == 2 and both.stdout == ""
    expect read_file_bytes("slot") == save
  })
}

// With disk errors, this check asks that a run fail if its last sync does, though the save has
// moved by then. A run that fails has to leave the earlier save, so the next two tests try those
// errors.
test "a kill or a power cut leaves the old save or the new" with scenarios {
  with_save(() => {
    check_all_or_nothing("play first 1 --save slot", reads: ["play first --resume slot"], except: [
      :error,
    ])
  })
}

test "whichever change to the disk fails, the exit code says which save is there" with scenarios {
  with_save(() => {
    failing = each(0..10)
    main_host().edit_disk(disk => { disk.failing_changes = [failing] })
    exit_code = run_command("play first 1 --resume slot --save slot").exit_code
    expect (exit_code, run_command("play first --resume slot").stdout)
      == if exit_code == 0 { (0, lamp) } else { (2, stairs) }
    expect failing > 0 or exit_code == 2
  })
}

test "a run on a failing disk moves the save only if it succeeds" with scenarios {
  with_save(() => {
    before = read_file_bytes("slot")
    fault: scenarios.DiskFault = each(:full, :error, :error_after(1))
    scenarios.set_disk_fault(fault)
    done = run_command("play first 1 --resume slot --save slot")
    scenarios.set_disk_fault(:ok)
    if fault is :error_after(_) {
      expect done.exit_code == 0 and done.stderr.starts_with(warning("the save"))
      expect run_command("play first --resume slot").stdout == lamp
    } else {
      expect done.exit_code == 2 and read_file_bytes("slot") == before
    }
  })
}

test "a save succeeds on a disk that's full or fails sooner, if the bytes would be the same"
    with scenarios {
  with_save(() => {
    before = read_file_bytes("slot")
    scenarios.set_disk_fault(each(:full, :error))
    done = run_command("play first --resume slot --save slot")
    scenarios.set_disk_fault(:ok)
    expect done.exit_code == 0 and done.stderr.starts_with(warning("the save"))
    expect read_file_bytes("slot") == before
  })
}

test "two readers who share a save each see a whole one" with scenarios {
  with_save(() => {
    check_concurrent(
      "play first 1 --save slot",
      each("play first --save slot", "play first --resume slot"),
    )
  })
}

const house = """
  == gate -> garden back
  The gate of the old house is open.
  == garden -> pond shed
  The garden has run wild.
  == pond
  A heron stands in the pond.
  == shed -> loft
  The shed smells of tar.
  == loft
  The letters are in the loft.
  == back -> cellar
  The back door is ajar.
  == cellar
  The cellar is flooded.

  """

const gate = "The gate of the old house is open.\n"
const garden = "The garden has run wild.\n"
const pond = "A heron stands in the pond.\n"
const shed = "The shed smells of tar.\n"
const loft = "The letters are in the loft.\n"
const back_door = "The back door is ajar.\n"
const cellar = "The cellar is flooded.\n"

fn with_house(commands: fn()) {
  with_tool(() => {
    write_file("house.story", house)
    packing = run_command("pack house.story -o house")
    expect packing.exit_code == 0 and packing.stdout == ""
    commands()
  })
}

test "back undoes a choice, even at an ending, and several go further" with scenarios {
  with_house(() => {
    expect run_command("play house 1 2 back 1")
      == CommandResult { stdout: "{gate}{garden}{shed}{garden}{pond}" }
    expect run_command("play house 1 1 back 2 1 back back back 2") == CommandResult {
      stdout: "{gate}{garden}{pond}{garden}{shed}{loft}{shed}{garden}{gate}{back_door}",
    }

    expect run_command("play house 1 back --from back")
      == CommandResult { stdout: "{back_door}{cellar}{back_door}" }
  })
}

test "back counts as a step, and can't undo a choice that isn't there" with scenarios {
  with_house(() => {
    for rest in ["", " back"] {
      expect run_command("play house 2 back 1 9{rest}") == CommandResult {
        ..refusal(1, "at step 4, the scene has no choice 9"),
        stdout: "{gate}{back_door}{gate}{garden}",
      }
    }
  })
}

test "a run has nothing to undo at first, wherever it begins" with scenarios {
  with_house(() => {
    expect run_command("play house 1 2 1 back --save slot")
      == CommandResult { stdout: "{gate}{garden}{shed}{loft}{shed}" }
    expect run_command("play house 1 back back 1 --resume slot --save slot") == CommandResult {
      ..refusal(1, "at step 3, there's no choice to undo"),
      stdout: "{shed}{loft}{shed}",
    }

    expect read_file_bytes("slot") == save_of(["shed", "garden", "gate"])
    nothing = refusal(1, "at step 1, there's no choice to undo")
    expect run_command("play house back") == CommandResult { ..nothing, stdout: gate }
    expect run_command("play house back --from loft") == CommandResult { ..nothing, stdout: loft }
  })
}

test "a reader who's moved back can't go back" with scenarios {
  with_save(() => {
    before = read_file_bytes("slot")
    for steps in ["back", "1 back"] {
      expect run_command("play second {steps} --resume slot --save slot")
        == run_command("play second 1 --resume slot")
      expect read_file_bytes("slot") == before
    }
  })
}

test "a step is a number from 1, or back in lower case" with scenarios {
  with_house(() => {
    for word in ["Back", "BACK", "bac", "backs", "0", "-1", "1.0", "9223372036854775808"] {
      refused = run_command("play house 1 {word}")
      expect refused.exit_code == 2 and refused.stdout == ""
    }

    expect run_command("play house +1 02") == CommandResult { stdout: "{gate}{garden}{shed}" }
    expect run_command("play --help").stdout.contains("back to undo")
  })
}

test "a route with back prints what a plain reader sees, and saves as if nothing was undone" (
  seed: Int,
) with scenarios {
  set_time_limit(120s)
  scenes = stories.random_story(seed, 10)
  var rng = random.new(seed), path: List<Int> = [rng.below(scenes.size)]
  var steps = "", kept = List<Int>(), seen = copy scenes[path[0]].text
  for _ in 0..30 {
    choices = scenes[path[path.size - 1]].choices
    if not choices.is_empty() and (kept.is_empty() or rng.below(3) > 0) {
      choice = rng.below(choices.size)
      path.push(choices[choice])
      kept.push(choice + 1)
      steps.add(" {choice + 1}")
    } else if kept.pop() is not none {
      _ = path.pop()
      steps.add(" back")
    } else {
      break
    }

    seen.extend(scenes[path[path.size - 1]].text)
  }

  tree = dominators.find(scenes)
  (_, least_memory) = plan.fullest_scene(plan.plain_blocks(scenes), tree)
  file = packer.pack(scenes, least_memory + rng.below(200)).file
  scenarios.run(main, autostart: false, () => {
    write_file("packed", file)
    command = "play packed --from {scenes[path[0]].name}"
    expect run_command("{command}{steps} --save undone")
      == CommandResult { stdout: seen.utf8_lossy() }
    direct = kept.map(choice => " {choice}").join("")
    expect run_command("{command}{direct} --save direct").exit_code == 0
    expect read_file_bytes("undone") == read_file_bytes("direct")
  })
}

const storm = """
  The storm blows itself out before dawn. You walk down to the quay, where the ferry lies
  on her side in the mud, and gulls quarrel over what fell from her hold. Nobody speaks.
  The keeper counts heads twice, writes a number in his book, and shuts it.

  """

const noon = """
  By noon the tide has turned. The landlady brings bread and soup down from the tavern,
  and the children carry the wet blankets up to the tavern to dry. You give the keeper
  his brass key. He turns it over in his hand, looks up at the lighthouse, and says that
  the lighthouse will want oil before the evening. You walk up the cliff together.

  """

// Runs a test's commands on a machine that has six `endings` that are the same, and twelve `days`.
fn with_passages(commands: fn()) {
  with_tool(() => {
    var endings = "== start -> e1 e2 e3 e4 e5 e6\n", days = ""
    for ending in 1..=6 { endings.add("== e{ending}\n{storm}{noon}") }
    for day in 1..=12 {
      next = if day < 12 { " -> day{day + 1}" } else { "" }
      days.add("== day{day}{next}\n{storm}Day {day}.\n")
    }

    write_file("endings", endings)
    write_file("days", days)
    commands()
  })
}

test "a passage is lifted with no byte to spare, and isn't cut short to fit" with scenarios {
  with_passages(() => {
    packing = run_command("pack endings -o out --memory 1212")
    expect packing.exit_code == 0 and packing.stderr.contains("memory  1,212 bytes")
    passage = "{storm}{noon}".replace("\n", "\\n")
    var listing = "scene  dominator  memory  preface\nstart  -             608  \"{passage}\"\n"
    for ending in 1..=6 { listing.add("e{ending}     start       1,212\n") }
    expect run_command("inspect out") == CommandResult { stdout: listing }

    expect run_command("pack endings -o out --memory 1211").exit_code == 0
    expect not run_command("inspect out").stdout.contains("The storm blows itself out before dawn")
  })
}

test "the first day's text is kept for all the others" with scenarios {
  with_passages(() => {
    packing = run_command("pack days -o out --memory 750")
    expect packing.exit_code == 0 and packing.stderr.contains("memory  705 bytes")
    expect run_command("inspect out").stdout.lines() == [
      "scene  dominator  memory  preface",
      "day1   -             272",
      "day2   day1          544",
      "day3   day2          560",
      "day4   day3          576",
      "day5   day4          592",
      "day6   day5          608",
      "day7   day6          624",
      "day8   day7          640",
      "day9   day8          656",
      "day10  day9          673",
      "day11  day10         689",
      "day12  day11         705",
    ]

    expect run_command("play out 1 --save endings").exit_code == 2
    expect run_command("pack endings -o again").stderr.contains("3,528 bytes of text")
    write_file("torn", "BSS1 torn")
    write_file("empty", "")
    expect run_command("play out 1 1 --save torn")
      == CommandResult { stdout: "{storm}Day 1.\n{storm}Day 2.\n{storm}Day 3.\n" }
    expect run_command("play out 1 --resume torn --save empty")
      == CommandResult { stdout: "{storm}Day 3.\n{storm}Day 4.\n" }
  })
}

// This is as `unpack` prints it. Two of its lines are escaped, and two need no escape.
const sign = "== gate -> hall gate\nA sign hangs on the gate:\n\\== KEEP OUT ==\n"
  + "== hall -> gate café\n\\\\== is scratched on the wall.\n\\d is not a heading.\n===\n"
  + "== café\nThe end."

// Runs a test's commands on a machine that has `sign.story`, and `sign.pack` at its least limit.
fn with_sign(commands: fn()) {
  with_tool(() => {
    loose_heading = "\u{feff}\n==  gate  ->  hall   gate\r\n"
    write_file("sign.story", sign.replace("== gate -> hall gate\n", loose_heading))
    packing = run_command("pack sign.story -o sign.pack --memory 87")
    expect packing.exit_code == 0 and packing.stdout == ""
    expect packing.stderr.contains("memory  87 bytes")
    commands()
  })
}

test "unpack gives a script back with its escapes, and with tidy headings" with scenarios {
  with_sign(() => {
    expect run_command("unpack sign.pack") == CommandResult { stdout: sign }
  })
}

test "an escaped line is played with one backslash less" with scenarios {
  with_sign(() => {
    at_gate = "A sign hangs on the gate:\n== KEEP OUT ==\n"
    in_hall = "\\== is scratched on the wall.\n\\d is not a heading.\n===\n"
    expect run_command("play sign.pack 2 1 1 1 2")
      == CommandResult { stdout: "{at_gate}{at_gate}{in_hall}{at_gate}{in_hall}The end." }
  })
}

test "a refusal names the scene or the file at fault, and changes neither file" with scenarios {
  with_sign(() => {
    before = (read_file_bytes("sign.story"), read_file_bytes("sign.pack"))
    write_file(
      "typo.story",
      "== gate -> hall\nThe gate.\n== hall -> celar\nThe hall.\n== cellar\nThe cellar.\n",
    )
    write_file(
      "orphan.story",
      "== gate -> hall\nThe gate.\n== hall\nThe hall.\n== attic -> gate\nThe attic.\n",
    )

    expect run_command("pack sign.story -o sign.pack --memory 86")
      == refusal(1, "the memory limit is too small: the scene hall needs at least 87 bytes")
    expect run_command("pack typo.story -o sign.pack")
      == refusal(1, "line 3: there's no scene named celar")
    expect run_command("pack orphan.story -o sign.pack")
      == refusal(1, "no route reaches the scene attic")
    refused = run_command("pack sign.story -o ./sign.story")
    expect refused.exit_code == 2 and refused.stdout == ""
    expect refused.stderr.contains("--out is the script")
    expect (read_file_bytes("sign.story"), read_file_bytes("sign.pack")) == before
  })
}

test "a file that only begins like a packed script is refused by its checksum" with scenarios {
  with_tool(() => {
    write_file("torn.pack", "BSC1 and then the rest was lost in the post.\n")
    expect run_command("play torn.pack")
      == refusal(1, "the packed script is damaged: its checksum is wrong")
  })
}
