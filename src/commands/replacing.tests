// Replacing a packed script or a save, when the disk fails, the run is killed or another runs too.
import io
import server/scenarios { CommandResult, DiskFault, check_all_or_nothing, check_concurrent }
import server/scenarios { main_host, read_file_bytes, run_command }
import ./machine { lamp, set_mode, stairs, story, with_save, with_tool }

// A command that replaces a file, and one that prints what the file holds before and after.
data Change { noun: Text, file: Text, writes: Text, reads: Text, before: Text, after: Text }

const new_packing = Change {
  noun: "the packed script",
  file: "old",
  writes: "pack story -o old",
  reads: "unpack old",
  before: "== a\nHi.\n",
  after: story,
}

const new_save = Change {
  noun: "the save",
  file: "slot",
  writes: "play first 1 --resume slot --save slot",
  reads: "play first --resume slot",
  before: stairs,
  after: lamp,
}

fn Change.warning(self) -> Text {
  "storypack: {@noun} is in place, but may not outlast a power cut: "
}

fn run_with_fault(fault: DiskFault, command: Str) -> CommandResult {
  scenarios.set_disk_fault(fault)
  done = run_command(command)
  scenarios.set_disk_fault(:ok)
  done
}

// With disk errors, this check asks that a run fail if its last sync does, though the file has been
// replaced by then. A run that fails has to leave the earlier file, so the tests below try those
// errors.
fn check_kills(writes: Str, reads: Str) {
  check_all_or_nothing(writes, reads: [reads], except: [:error])
}

test "a kill or a power cut leaves the old packed script or the new" with scenarios {
  with_tool(() => check_kills("pack story -o old", "unpack old"))
}

test "a kill or a power cut leaves the old save or the new" with scenarios {
  with_save(() => check_kills("play first 1 --save slot", "play first --resume slot"))
}

test "a run succeeds with a warning if only the last sync fails" with scenarios {
  with_save(() => {
    change = each(new_packing, new_save)
    done = run_with_fault(:error_after(1), change.writes)
    expect done.exit_code == 0 and done.stderr.starts_with(change.warning())
    expect run_command(change.reads).stdout == change.after
  })
}

test "pack still reports after that warning, even if it can't read its file back" with scenarios {
  with_tool(() => {
    report = run_command("pack story -o out").stderr
    set_mode("old", each(0o600, 0o200))
    done = run_with_fault(:error_after(1), new_packing.writes)
    set_mode("old", 0o600)
    expect read_file_bytes("old") == read_file_bytes("out")
    expect done.exit_code == 0 and done.stderr.starts_with(new_packing.warning())
    expect done.stderr.ends_with(report)
  })
}

test "a run fails and leaves the old file if the disk is full or fails sooner" with scenarios {
  with_save(() => {
    change = each(new_packing, new_save)
    before = read_file_bytes(change.file)
    expect run_with_fault(each(:full, :error), change.writes).exit_code == 2
    expect read_file_bytes(change.file) == before
  })
}

test "on such a disk, pack fails and a save succeeds if the bytes would be the same"
    with scenarios {
  with_save(() => {
    before = (read_file_bytes("old"), read_file_bytes("slot"))
    fault: DiskFault = each(:full, :error)
    expect run_with_fault(fault, "pack short -o old").exit_code == 2
    saving = run_with_fault(fault, "play first --resume slot --save slot")
    expect saving.exit_code == 0 and saving.stderr.starts_with(new_save.warning())
    expect (read_file_bytes("old"), read_file_bytes("slot")) == before
  })
}

test "whichever change to the disk fails, the exit code says which file is there" with scenarios {
  with_save(() => {
    change = each(new_packing, new_save)
    failing = each(0..10)
    main_host().edit_disk(disk => { disk.failing_changes = [failing] })
    exit_code = run_command(change.writes).exit_code
    expect (exit_code, run_command(change.reads).stdout)
      == if exit_code == 0 { (0, change.after) } else { (2, change.before) }
    expect failing > 0 or exit_code == 2
  })
}

fn inode_of(name: Str) -> Int? {
  main_host().edit_disk(disk => {
    with Fs, Disk, FileInfo, FileControl = edit disk { io.stat("./{name}")?.inode }
  })
}

// The output may be missing, be another story's, or have the very same bytes already.
test "whichever call to the disk fails, pack's exit code says whether it replaced the output"
    with scenarios {
  set_time_limit(120s)
  with_tool(() => {
    (source, out) = each(("story", "fresh"), ("story", "old"), ("short", "old"))
    expect run_command("pack {source} -o right").exit_code == 0
    before = (inode_of(out), read_file_bytes(out))
    failing = each(0..60)
    main_host().edit_disk(disk => { disk.failing_calls = [failing] })
    exit_code = run_command("pack {source} -o {out}").exit_code
    expect failing < 59 or main_host().edit_disk(disk => not disk.failing_calls.is_empty())
    main_host().edit_disk(disk => { disk.failing_calls = [] })
    if exit_code == 0 {
      expect inode_of(out) != before.0 and read_file_bytes(out) == read_file_bytes("right")
    } else {
      expect exit_code == 2 and (inode_of(out), read_file_bytes(out)) == before
    }
  })
}

test "two runs that share a file act as if one ran after the other" with scenarios {
  with_save(() => {
    (first, second) = each(
      ("pack story -o old", "pack short -o old"),
      ("pack story -o old", "unpack old"),
      ("play first 1 --save slot", "play first --save slot"),
      ("play first 1 --save slot", "play first --resume slot"),
    )

    check_concurrent(first, second)
  })
}
