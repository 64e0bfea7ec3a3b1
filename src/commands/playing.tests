// Playing a route: what's refused, where it begins, and going back.
import random
import server/scenarios { CommandResult, read_file_bytes, run_command, write_file }
import ../dominators
import ../main
import ../packer
import ../plan
import ../stories
import ./machine { cliff, door, harbor, stairs, tavern, title }
import ./machine { first_edition, publish, refusal, save_of, with_tool }

test "a choice that the scene doesn't have is refused" with scenarios {
  with_tool(() => {
    expect run_command("play old 1")
      == CommandResult { ..refusal(1, "at step 1, the scene has no choice 1"), stdout: "Hi.\n" }
    expect run_command("play old 0").exit_code == 2
  })
}

test "a file that isn't a packed script is refused" with scenarios {
  with_tool(() => {
    for command in ["play", "unpack", "inspect"] {
      expect run_command("{command} story") == refusal(1, "this isn't a packed script")
    }
  })
}

test "a damaged file is refused before anything is printed" with scenarios {
  with_tool(() => {
    file = read_file_bytes("old") else panic("nothing was written")
    write_file("cut", file[..file.size - 1])
    for command in ["play", "unpack", "inspect"] {
      expect run_command("{command} cut")
        == refusal(1, "the packed script is damaged: its checksum is wrong")
    }
  })
}

test "a file that only begins like a packed script is refused by its checksum" with scenarios {
  with_tool(() => {
    write_file("torn.pack", "BSC1 and then the rest was lost in the post.\n")
    expect run_command("play torn.pack")
      == refusal(1, "the packed script is damaged: its checksum is wrong")
  })
}

test "play begins at a named scene, and its choices can lead above that" with scenarios {
  with_tool(() => {
    publish("first", first_edition)
    expect run_command("play first --from title") == CommandResult { stdout: title }
    expect run_command("play first 2 1 2 --from cliff")
      == CommandResult { stdout: "{cliff}{title}{harbor}{tavern}" }
    expect run_command("play first 2 9 --from stairs") == CommandResult {
      ..refusal(1, "at step 2, the scene has no choice 9"),
      stdout: "{stairs}{door}",
    }
  })
}

test "a name has to match exactly, however odd it is" with scenarios {
  with_tool(() => {
    publish("first", first_edition)
    for name in ["Cliff", "clif", "cliffs", "1"] {
      expect run_command("play first --from {name}") == refusal(1, "there's no scene named {name}")
    }

    publish("odd", "== a -> -b été\n== -b\nDash.\n== été\nSummer.\n")
    expect run_command("play odd --from -b") == CommandResult { stdout: "Dash.\n" }
    expect run_command("play odd --from été") == CommandResult { stdout: "Summer.\n" }
  })
}

const house = """
  == gate -> garden back
  The gate of the old house is open.
  == garden -> pond shed
  The garden has run wild.
  == pond
  A heron stands in the pond.
  == shed -> loft
  The shed smells of tar.
  == loft
  The letters are in the loft.
  == back -> cellar
  The back door is ajar.
  == cellar
  The cellar is flooded.

  """

const gate = "The gate of the old house is open.\n"
const garden = "The garden has run wild.\n"
const pond = "A heron stands in the pond.\n"
const shed = "The shed smells of tar.\n"
const loft = "The letters are in the loft.\n"
const back_door = "The back door is ajar.\n"
const cellar = "The cellar is flooded.\n"

fn with_house(commands: fn()) {
  with_tool(() => {
    write_file("house.story", house)
    packing = run_command("pack house.story -o house")
    expect packing.exit_code == 0 and packing.stdout == ""
    commands()
  })
}

test "a step is a number from 1, or back in lower case" with scenarios {
  with_house(() => {
    for word in ["Back", "BACK", "bac", "backs", "0", "-1", "1.0", "9223372036854775808"] {
      refused = run_command("play house 1 {word}")
      expect refused.exit_code == 2 and refused.stdout == ""
    }

    expect run_command("play house +1 02") == CommandResult { stdout: "{gate}{garden}{shed}" }
    expect run_command("play --help").stdout.contains("back to undo")
  })
}

test "back undoes a choice, even at an ending, and several go further" with scenarios {
  with_house(() => {
    expect run_command("play house 1 2 back 1")
      == CommandResult { stdout: "{gate}{garden}{shed}{garden}{pond}" }
    expect run_command("play house 1 1 back 2 1 back back back 2") == CommandResult {
      stdout: "{gate}{garden}{pond}{garden}{shed}{loft}{shed}{garden}{gate}{back_door}",
    }

    expect run_command("play house 1 back --from back")
      == CommandResult { stdout: "{back_door}{cellar}{back_door}" }
  })
}

test "back counts as a step, and can't undo a choice that isn't there" with scenarios {
  with_house(() => {
    for rest in ["", " back"] {
      expect run_command("play house 2 back 1 9{rest}") == CommandResult {
        ..refusal(1, "at step 4, the scene has no choice 9"),
        stdout: "{gate}{back_door}{gate}{garden}",
      }
    }
  })
}

test "a run has nothing to undo at first, wherever it begins" with scenarios {
  with_house(() => {
    expect run_command("play house 1 2 1 back --save slot")
      == CommandResult { stdout: "{gate}{garden}{shed}{loft}{shed}" }
    expect run_command("play house 1 back back 1 --resume slot --save slot") == CommandResult {
      ..refusal(1, "at step 3, there's no choice to undo"),
      stdout: "{shed}{loft}{shed}",
    }

    expect read_file_bytes("slot") == save_of(["shed", "garden", "gate"])
    nothing = refusal(1, "at step 1, there's no choice to undo")
    expect run_command("play house back") == CommandResult { ..nothing, stdout: gate }
    expect run_command("play house back --from loft") == CommandResult { ..nothing, stdout: loft }
  })
}

test "a route with back prints what a plain reader sees, and saves as if nothing was undone" (
  seed: Int,
) with scenarios {
  set_time_limit(120s)
  scenes = stories.random_story(seed, 10)
  var rng = random.new(seed), path: List<Int> = [rng.below(scenes.size)]
  var steps = "", kept = List<Int>(), seen = copy scenes[path[0]].text
  for _ in 0..30 {
    choices = scenes[path[path.size - 1]].choices
    if not choices.is_empty() and (kept.is_empty() or rng.below(3) > 0) {
      choice = rng.below(choices.size)
      path.push(choices[choice])
      kept.push(choice + 1)
      steps.add(" {choice + 1}")
    } else if kept.pop() is not none {
      _ = path.pop()
      steps.add(" back")
    } else {
      break
    }

    seen.extend(scenes[path[path.size - 1]].text)
  }

  tree = dominators.find(scenes)
  (_, least_memory) = plan.fullest_scene(plan.plain_blocks(scenes), tree)
  file = packer.pack(scenes, least_memory + rng.below(200)).file
  scenarios.run(main.main, autostart: false, () => {
    write_file("packed", file)
    command = "play packed --from {scenes[path[0]].name}"
    expect run_command("{command}{steps} --save undone")
      == CommandResult { stdout: seen.utf8_lossy() }
    direct = kept.map(choice => " {choice}").join("")
    expect run_command("{command}{direct} --save direct").exit_code == 0
    expect read_file_bytes("undone") == read_file_bytes("direct")
  })
}
