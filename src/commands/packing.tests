// Packing a script, and reading it back with unpack and inspect.
import server/scenarios { CommandResult, read_file, read_file_bytes, run_command, write_file }
import ./machine { noon, refusal, storm, story, with_passages, with_tool }

test "a story is packed, played, unpacked and inspected" with scenarios {
  with_tool(() => {
    packing = run_command("pack story -o out")
    size = (read_file_bytes("out") else panic("nothing was written")).size
    expect packing == CommandResult {
      stderr: "story   3 scenes, 22 bytes of text\n"
        + "packed  {size} bytes\n"
        + "lifted  0 phrases, saving 0 bytes\n"
        + "memory  41 bytes at most, on reaching right\n",
    }

    expect run_command("play out 1 1 2")
      == CommandResult { stdout: "Fog.\nA wall.\nFog.\nThe sea.\n" }
    expect run_command("unpack out") == CommandResult { stdout: story }
    expect run_command("inspect out").stdout.lines() == [
      "scene  dominator  memory  preface",
      "fork   -              21",
      "left   fork           40",
      "right  fork           41",
    ]
  })
}

test "a preface is listed by inspect, and hidden from the player" with scenarios {
  with_tool(() => {
    speech = "A keeper counts the ships that never came home from the winter sea.\n"
    write_file("rivals", "== fork -> a b\nFog.\n== a\n1{speech}== b\n2{speech}")
    expect run_command("pack rivals -o out").stderr.contains("lifted  1 phrase, saving ")
    expect run_command("inspect out").stdout.lines()[1]
      == "fork   -              93  \"{speech.trim()}\\n\""
    expect run_command("play out 2").stdout == "Fog.\n2{speech}"
  })
}

test "a script that's refused or missing leaves the earlier output alone" with scenarios {
  with_tool(() => {
    before = read_file_bytes("old")
    write_file("typo", "== a -> b\n")
    write_file("orphan", "== a\n== b\n")
    expect run_command("pack typo -o old") == refusal(1, "line 1: there's no scene named b")
    expect run_command("pack orphan -o old") == refusal(1, "no route reaches the scene b")
    expect run_command("pack none -o old") == refusal(2, `"none": no such file or folder`)
    expect read_file_bytes("old") == before
  })
}

test "a limit is refused only if it can't be met" with scenarios {
  with_tool(() => {
    expect run_command("pack story -o out --memory 40")
      == refusal(1, "the memory limit is too small: the scene right needs at least 41 bytes")
    expect read_file_bytes("out") is none
    expect run_command("pack story -o out --memory 41").exit_code == 0
    expect run_command("pack story -o out --memory=-1").exit_code == 2
  })
}

test "pack never overwrites its script" with scenarios {
  with_tool(() => {
    expect run_command("pack story -o ./story").exit_code == 2
    expect read_file("story") == story
  })
}

// This is as `unpack` prints it. Two of its lines are escaped, and two need no escape.
const sign = "== gate -> hall gate\nA sign hangs on the gate:\n\\== KEEP OUT ==\n"
  + "== hall -> gate café\n\\\\== is scratched on the wall.\n\\d is not a heading.\n===\n"
  + "== café\nThe end."

// Runs a test's commands on a machine that has `sign.story`, and `sign.pack` at its least limit.
fn with_sign(commands: fn()) {
  with_tool(() => {
    loose_heading = "\u{feff}\n==  gate  ->  hall   gate\r\n"
    write_file("sign.story", sign.replace("== gate -> hall gate\n", loose_heading))
    packing = run_command("pack sign.story -o sign.pack --memory 87")
    expect packing.exit_code == 0 and packing.stdout == ""
    expect packing.stderr.contains("memory  87 bytes")
    commands()
  })
}

test "unpack gives a script back with its escapes, and with tidy headings" with scenarios {
  with_sign(() => {
    expect run_command("unpack sign.pack") == CommandResult { stdout: sign }
  })
}

test "an escaped line is played with one backslash less" with scenarios {
  with_sign(() => {
    at_gate = "A sign hangs on the gate:\n== KEEP OUT ==\n"
    in_hall = "\\== is scratched on the wall.\n\\d is not a heading.\n===\n"
    expect run_command("play sign.pack 2 1 1 1 2")
      == CommandResult { stdout: "{at_gate}{at_gate}{in_hall}{at_gate}{in_hall}The end." }
  })
}

test "a refusal names the scene or the file at fault, and changes neither file" with scenarios {
  with_sign(() => {
    before = (read_file_bytes("sign.story"), read_file_bytes("sign.pack"))
    write_file(
      "typo.story",
      "== gate -> hall\nThe gate.\n== hall -> celar\nThe hall.\n== cellar\nThe cellar.\n",
    )
    write_file(
      "orphan.story",
      "== gate -> hall\nThe gate.\n== hall\nThe hall.\n== attic -> gate\nThe attic.\n",
    )

    expect run_command("pack sign.story -o sign.pack --memory 86")
      == refusal(1, "the memory limit is too small: the scene hall needs at least 87 bytes")
    expect run_command("pack typo.story -o sign.pack")
      == refusal(1, "line 3: there's no scene named celar")
    expect run_command("pack orphan.story -o sign.pack")
      == refusal(1, "no route reaches the scene attic")
    refused = run_command("pack sign.story -o ./sign.story")
    expect refused.exit_code == 2 and refused.stdout == ""
    expect refused.stderr.contains("--out is the script")
    expect (read_file_bytes("sign.story"), read_file_bytes("sign.pack")) == before
  })
}

test "a passage is lifted with no byte to spare, and isn't cut short to fit" with scenarios {
  with_passages(() => {
    packing = run_command("pack endings -o out --memory 1212")
    expect packing.exit_code == 0 and packing.stderr.contains("memory  1,212 bytes")
    passage = "{storm}{noon}".replace("\n", "\\n")
    var listing = "scene  dominator  memory  preface\nstart  -             608  \"{passage}\"\n"
    for ending in 1..=6 { listing.add("e{ending}     start       1,212\n") }
    expect run_command("inspect out") == CommandResult { stdout: listing }

    expect run_command("pack endings -o out --memory 1211").exit_code == 0
    expect not run_command("inspect out").stdout.contains("The storm blows itself out before dawn")
  })
}

test "the first day's text is kept for all the others" with scenarios {
  with_passages(() => {
    packing = run_command("pack days -o out --memory 750")
    expect packing.exit_code == 0 and packing.stderr.contains("memory  705 bytes")
    expect run_command("inspect out").stdout.lines() == [
      "scene  dominator  memory  preface",
      "day1   -             272",
      "day2   day1          544",
      "day3   day2          560",
      "day4   day3          576",
      "day5   day4          592",
      "day6   day5          608",
      "day7   day6          624",
      "day8   day7          640",
      "day9   day8          656",
      "day10  day9          673",
      "day11  day10         689",
      "day12  day11         705",
    ]
  })
}
