// Replacing a packed script or a save, when the disk fails, the run is killed or another runs too.
import io
import server/scenarios { check_all_or_nothing, check_concurrent, main_host }
import server/scenarios { read_file_bytes, run_command }
import ./machine { lamp, set_mode, stairs, with_save, with_tool }

// With disk errors, this check asks that a run fail if its last sync does, though the output has
// been replaced by then. A run that fails has to leave the earlier file, so the next tests try
// those errors.
test "a kill or a power cut leaves the old output or the new" with scenarios {
  with_tool(() => check_all_or_nothing("pack story -o old", reads: ["unpack old"], except: [
    :error,
  ]))
}

// With disk errors, this check asks that a run fail if its last sync does, though the save has
// moved by then. A run that fails has to leave the earlier save, so the next two tests try those
// errors.
test "a kill or a power cut leaves the old save or the new" with scenarios {
  with_save(() => {
    check_all_or_nothing("play first 1 --save slot", reads: ["play first --resume slot"], except: [
      :error,
    ])
  })
}

fn warning(output: Str) -> Text {
  "storypack: {output} is in place, but may not outlast a power cut: "
}

test "pack succeeds with a warning if only the last sync fails" with scenarios {
  with_tool(() => {
    report = run_command("pack story -o out").stderr
    mode = each(0o600, 0o200)  // With the second, the new file can't be read back.
    set_mode("old", mode)
    scenarios.set_disk_fault(:error_after(1))
    done = run_command("pack story -o old")
    scenarios.set_disk_fault(:ok)
    set_mode("old", 0o600)
    expect read_file_bytes("old") == read_file_bytes("out")
    expect done.exit_code == 0 and done.stderr.starts_with(warning("the packed script"))
    expect done.stderr.ends_with(report)
  })
}

test "a run on a failing disk moves the save only if it succeeds" with scenarios {
  with_save(() => {
    before = read_file_bytes("slot")
    fault: scenarios.DiskFault = each(:full, :error, :error_after(1))
    scenarios.set_disk_fault(fault)
    done = run_command("play first 1 --resume slot --save slot")
    scenarios.set_disk_fault(:ok)
    if fault is :error_after(_) {
      expect done.exit_code == 0 and done.stderr.starts_with(warning("the save"))
      expect run_command("play first --resume slot").stdout == lamp
    } else {
      expect done.exit_code == 2 and read_file_bytes("slot") == before
    }
  })
}

test "pack fails on a disk that's full or fails sooner, even if the bytes would be the same"
    with scenarios {
  with_tool(() => {
    before = read_file_bytes("old")
    scenarios.set_disk_fault(each(:full, :error))
    done = run_command("pack {each("story", "short")} -o old")
    scenarios.set_disk_fault(:ok)
    expect done.exit_code == 2 and read_file_bytes("old") == before
  })
}

test "a save succeeds on a disk that's full or fails sooner, if the bytes would be the same"
    with scenarios {
  with_save(() => {
    before = read_file_bytes("slot")
    scenarios.set_disk_fault(each(:full, :error))
    done = run_command("play first --resume slot --save slot")
    scenarios.set_disk_fault(:ok)
    expect done.exit_code == 0 and done.stderr.starts_with(warning("the save"))
    expect read_file_bytes("slot") == before
  })
}

fn inode_of(name: Str) -> Int? {
  main_host().edit_disk(disk => {
    with Fs, Disk, FileInfo, FileControl = edit disk { io.stat("./{name}")?.inode }
  })
}

// The output may be missing, be another story's, or have the very same bytes already.
test "whichever call to the disk fails, pack's exit code says whether it replaced the output"
    with scenarios {
  set_time_limit(120s)
  with_tool(() => {
    (source, out) = each(("story", "fresh"), ("story", "old"), ("short", "old"))
    expect run_command("pack {source} -o right").exit_code == 0
    before = (inode_of(out), read_file_bytes(out))
    failing = each(0..60)
    main_host().edit_disk(disk => { disk.failing_calls = [failing] })
    exit_code = run_command("pack {source} -o {out}").exit_code
    expect failing < 59 or main_host().edit_disk(disk => not disk.failing_calls.is_empty())
    main_host().edit_disk(disk => { disk.failing_calls = [] })
    if exit_code == 0 {
      expect inode_of(out) != before.0 and read_file_bytes(out) == read_file_bytes("right")
    } else {
      expect exit_code == 2 and (inode_of(out), read_file_bytes(out)) == before
    }
  })
}

test "whichever change to the disk fails, the exit code says which save is there" with scenarios {
  with_save(() => {
    failing = each(0..10)
    main_host().edit_disk(disk => { disk.failing_changes = [failing] })
    exit_code = run_command("play first 1 --resume slot --save slot").exit_code
    expect (exit_code, run_command("play first --resume slot").stdout)
      == if exit_code == 0 { (0, lamp) } else { (2, stairs) }
    expect failing > 0 or exit_code == 2
  })
}

test "two commands at once act as if one ran after the other" with scenarios {
  with_tool(() => check_concurrent("pack story -o old", each("pack short -o old", "unpack old")))
}

test "two readers who share a save each see a whole one" with scenarios {
  with_save(() => {
    check_concurrent(
      "play first 1 --save slot",
      each("play first --save slot", "play first --resume slot"),
    )
  })
}
