// Saving a reader's place, and resuming it in the same edition or a later one.
import file_details
import server/scenarios { CommandResult, main_host, read_file, read_file_bytes }
import server/scenarios { run_command, write_file }
import ./machine { door, first_edition, lamp, rainy_harbor, stairs, storm, tavern, title }
import ./machine { publish, refusal, save_of, set_mode, with_passages, with_save, with_tool }

test "a scene's save is the same however it was reached" with scenarios {
  with_tool(() => {
    publish("first", first_edition)
    for route in ["1 2 1 1", "1 1 1 1", "1 1 2 1 2 1 1 2 1", "--from stairs", "1 --from door"] {
      expect run_command("play first {route} --save slot") == run_command("play first {route}")
      expect read_file_bytes("slot") == save_of(["stairs", "door", "harbor", "title"])
      write_file("slot", "")
    }

    expect run_command("play first --save slot") == CommandResult { stdout: title }
    expect read_file_bytes("slot") == save_of(["title"])
  })
}

test "a run that fails writes no save" with scenarios {
  with_tool(() => {
    write_file("slot", "BSS1 earlier")
    for arguments in ["old 1", "old --from b", "story"] {
      expect run_command("play {arguments} --save slot").exit_code == 1
      expect read_file("slot") == "BSS1 earlier"
    }

    expect run_command("play old --save none/slot").exit_code == 2
  })
}

test "the packed script is never overwritten by a save" with scenarios {
  with_tool(() => {
    before = read_file_bytes("old")
    refused = run_command("play old --save ./old")
    expect refused.exit_code == 2 and refused.stdout == ""
    expect refused.stderr.contains("--save is the packed script")
    expect read_file_bytes("old") == before
  })
}

test "a save spares a script, but replaces a torn save or an empty file" with scenarios {
  with_passages(() => {
    expect run_command("pack days -o out --memory 750").exit_code == 0
    before = read_file_bytes("endings")
    refused = run_command("play out 1 --save endings")
    expect refused.exit_code == 2 and refused.stdout == "" and refused.stderr.contains("endings")
    expect read_file_bytes("endings") == before
    expect run_command("pack endings -o again").stderr.contains("3,528 bytes of text")

    write_file("torn", "BSS1 torn")
    write_file("empty", "")
    expect run_command("play out 1 1 --save torn")
      == CommandResult { stdout: "{storm}Day 1.\n{storm}Day 2.\n{storm}Day 3.\n" }
    expect run_command("play out 1 --resume torn --save empty")
      == CommandResult { stdout: "{storm}Day 3.\n{storm}Day 4.\n" }
  })
}

type MagicSize = Int where 0 <= it <= 4

test "a save replaces only an empty file or a save, however damaged" (
  magic_size: MagicSize,
  rest: List<u8>,
  is_linked: Bool,
  resumes: Bool,
) with scenarios {
  set_time_limit(120s)
  earlier = concat(["BSS1".first_bytes(magic_size), rest])
  with_tool(() => {
    write_file("slot", earlier)
    write_file("place", save_of(["a"]))
    main_host().edit_disk(disk => {
      with Fs, Disk, FileInfo, FileControl = edit disk { file_details.make_symlink("slot", "link") }
    })

    name = if is_linked { "link" } else { "slot" }
    done = run_command("play old --save {name}{if resumes { " --resume place" } else { "" }}")
    if earlier.is_empty() or earlier.starts_with("BSS1") {
      expect done == CommandResult { stdout: "Hi.\n" } and read_file_bytes("slot") == save_of(["a"])
    } else {
      expect read_file_bytes("slot") == earlier
      expect done.exit_code == 2 and done.stdout == "" and done.stderr.contains(name)
    }
  })
}

test "a file that can't be read isn't replaced by a save" with scenarios {
  with_tool(() => {
    write_file("slot", "BSS1")
    set_mode("slot", 0o200)
    expect run_command("play old --save slot") == refusal(2, `"slot": access is denied`)
    expect read_file("slot") == "BSS1"
  })
}

test "a reader resumes, and only a run that succeeds moves the save" with scenarios {
  with_save(() => {
    expect run_command("play first 2 9 --resume slot --save slot") == CommandResult {
      ..refusal(1, "at step 2, the scene has no choice 9"),
      stdout: "{stairs}{door}",
    }

    expect run_command("play first 1 --resume slot") == CommandResult { stdout: "{stairs}{lamp}" }
    expect run_command("play first 1 --resume slot --save slot").exit_code == 0
    expect run_command("play first --resume slot") == CommandResult { stdout: lamp }
  })
}

test "a scene that's still there is resumed with the new edition's text and choices"
    with scenarios {
  with_save(() => {
    expect run_command("play first 1 --save slot").exit_code == 0
    expect run_command("play second 1 1 --resume slot")
      == CommandResult { stdout: "{rainy_harbor}{tavern}{lamp}" }
  })
}

test "a reader whose scene is gone is moved back, and takes no choice" with scenarios {
  with_save(() => {
    before = read_file_bytes("slot")
    notice = "storypack: the saved scene stairs is gone, so you're back at harbor\n"
    expect run_command("play second 1 --resume slot --save slot") == CommandResult {
      exit_code: 1,
      stdout: rainy_harbor,
      stderr: "{notice}storypack: no choice was taken, since they were meant for the saved scene\n",
    }

    expect read_file_bytes("slot") == before
    for options in ["", " --save slot"] {
      expect run_command("play second --resume slot{options}")
        == CommandResult { stdout: rainy_harbor, stderr: notice }
    }

    expect read_file_bytes("slot") == save_of(["harbor", "title"])
    expect run_command("play second --resume slot") == CommandResult { stdout: rainy_harbor }
  })
}

test "a reader who's moved back can't take a step back either" with scenarios {
  with_save(() => {
    before = read_file_bytes("slot")
    for steps in ["back", "1 back"] {
      expect run_command("play second {steps} --resume slot --save slot")
        == run_command("play second 1 --resume slot")
      expect read_file_bytes("slot") == before
    }
  })
}

test "another story's save is accepted only if it shares a name" with scenarios {
  with_save(() => {
    expect run_command("play old --resume slot")
      == refusal(1, "the saved scene stairs is gone, and so are all its dominators")

    // The reader went through the tavern, but could have skipped it.
    publish("other", "== a -> tavern title\nA.\n== tavern\nAle.\n== title\nA duke.\n")
    expect run_command("play other --resume slot").stdout == "A duke.\n"
  })
}

test "a save that's damaged or can't be read is refused before anything is printed" with scenarios {
  with_save(() => {
    save = read_file_bytes("slot") else panic("nothing was written")
    write_file("cut", save[..save.size - 1])
    write_file("empty", "")
    expect run_command("play first --resume cut --save slot")
      == refusal(1, "the save is damaged: its checksum is wrong")
    for name in ["empty", "story", "first"] {
      expect run_command("play first --resume {name}") == refusal(1, "this isn't a save")
    }

    expect run_command("play first --resume none") == refusal(2, `"none": no such file or folder`)
    expect read_file_bytes("slot") == save
  })
}

test "--from and --resume are refused together" with scenarios {
  with_save(() => {
    save = read_file_bytes("slot")
    both = run_command("play first --resume slot --from title --save slot")
    expect both.exit_code == 2 and both.stdout == ""
    expect read_file_bytes("slot") == save
  })
}
