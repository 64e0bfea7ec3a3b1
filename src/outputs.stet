// Replaces the two kinds of file that a run writes: a packed script, and a save.
//
// A write can fail although the right file is there, as when only the folder's last sync fails. A
// run that fails has to leave things as they were, so such a run succeeds with a warning. The two
// kinds differ in what counts as the right file.
import cli
import io
import ./saves { Save }

// A writer asked for a new file, and takes success to mean that this run made one. So an old file
// that happens to have the same bytes doesn't excuse a failure.
pub fn write_packed(path: Path, file: [u8]) {
  earlier = io.stat(path)
  io.save_or_print(path, add => add(file)) catch failure {
    warn_or_fail(failure, "the packed script", is_in_place: has_replaced(path, earlier, file))
  }
}

// A reader takes success to mean that they'll resume at the last scene printed. Any file with the
// right bytes does that, whichever run wrote it. If the run failed instead, they'd try its choices
// again, and might take them from another scene.
pub fn write_save(slot: cli.File, save: Save) {
  claim before io.save(_, _) { check_slot(slot) returned _ }

  file = save.encode()
  path = slot.path()
  check_slot(slot)  // Printing can wait on a reader for any time, so the file may have changed.
  io.save(path, file) catch failure {
    warn_or_fail(failure, "the save", is_in_place: has_bytes(path, file))
  }
}

fn warn_or_fail(take failure: io.Error, output: LogLine, is_in_place: Bool) {
  if not is_in_place { fail failure }
  Log.line("storypack: {output} is in place, but may not outlast a power cut: {failure}")
}

// Whether another file has taken the earlier one's place. Its bytes are only read, if they can be,
// to rule out a file that another run put there.
fn has_replaced(path: Path, earlier: io.Stat?, file: [u8]) -> Bool {
  now = (io.stat(path) catch _ { none }) else return false
  if earlier is some(before) and before.is_same_file(now) { return false }
  now.kind == :file and now.size == file.size and ((io.read(path) == file) catch _ { true })
}

fn has_bytes(path: Path, file: [u8]) -> Bool {
  (io.stat(path)?.kind == :file and io.read(path, max_bytes: file.size) == file) catch _ { false }
}

// These are added to and never replaced, even when they lead to a regular file.
const standard_streams: List<Text> = ["/dev/stdout", "/dev/stderr", "/dev/fd/1", "/dev/fd/2"]

// Fails if a save would replace anything but an empty file or another save, damaged or not.
pub fn check_slot(slot: cli.File) {
  if standard_streams.has(slot.text()) or io.stat(slot.path())?.kind != :file { return }

  var start = List.filled(saves.magic.size, u8(0))
  size = io.open(slot.path()).read_at(0, edit start)
  if size > 0 and start[..size] != saves.magic.bytes {
    fail cli.invalid("storypack", "--save would replace {slot}, which isn't a save")
  }
}
