// The command line, and all reading and writing of files.
import cli
import io
import system
import ./layout
import ./packed
import ./packer
import ./places { Start }
import ./playback { play_file }
import ./report
import ./routes { Step }
import ./saves { Save }
import ./script
import ./unpacker

// Packs a branching story, so that each scene copies text only from scenes that lie on every route
// to it.
type Command =
  | pack(script: cli.File, PackOptions)  // pack a script, and report the most memory a route needs
  // print the scenes along a route, by choice number or back to undo one
  | play(packed: cli.File, choices: List<Step>, PlayOptions)
  | unpack(packed: cli.File)   // print the script again
  | inspect(packed: cli.File)  // list each scene's nearest dominator, memory and preface

data PackOptions {
  out: cli.File,                      // where to write the packed script
  memory: Limit = layout.max_memory,  // the most bytes that the player may need
}

data PlayOptions {
  from: cli.AnyText?,  // begin at the scene of this name
  save: cli.File?,     // where to write a save for the last scene printed
  resume: cli.File?,   // begin at the scene in this save
} where from is none or resume is none, "give --from or --resume, and not both"

type Limit = Int where 0 <= it <= layout.max_memory

Command is cli.Cli
PackOptions is cli.Cli { out as "-o --out FILE", memory as "-m --memory BYTES" }

PlayOptions is cli.Cli {
  from as "--from NAME", save as "--save FILE", resume as "--resume FILE"
}

fn pack(script_path: Path, out: Path, memory_limit: Limit) {
  if io.is_same_file(script_path, out) { fail cli.invalid("storypack", "--out is the script") }

  scenes = script.parse(io.read(script_path, max_bytes: layout.max_script_bytes))
  packing = packer.pack(scenes, memory_limit)
  write_packed(out, packing.file)
  io.print_error(report.summary(scenes, packing))
}

// A disk can fail to sync the folder once the new file is in place. The run then has to succeed,
// since an error means that the earlier file is still there.
fn write_packed(path: Path, file: [u8]) {
  earlier = io.stat(path)
  io.save_or_print(path, add => add(file)) catch failure {
    if not has_replaced(path, earlier, file) { fail failure }
    Log.line("storypack: the packed script is in place, but may not outlast a power cut: {failure}")
  }
}

// The bytes alone can't tell, since the earlier file may have had the same ones. They're only read,
// if they can be, to rule out a file that another run put there.
fn has_replaced(path: Path, earlier: io.Stat?, file: [u8]) -> Bool {
  now = (io.stat(path) catch _ { none }) else return false
  if earlier is some(before) and before.is_same_file(now) { return false }
  now.kind == :file and now.size == file.size and ((io.read(path) == file) catch _ { true })
}

fn play(packed_path: Path, steps: [Step], options: PlayOptions) {
  // A save has no room for a name of 4 GiB, which only a forged packed script could have.
  claim never panics except [Save.encode]

  // Nothing is written until all the scenes have been printed.
  claim before write_save(_, _) { play_file returned _ }
  claim never uses files except [files.read, write_save]

  if options.save is some(slot) {
    if io.is_same_file(packed_path, slot.path()) {
      fail cli.invalid("storypack", "--save is the packed script")
    }

    check_slot(slot)
  }

  file = io.read(packed_path)
  start: Start = if options.from is some(name) {
    :named(system.raw_name_bytes(name.text()))
  } else if options.resume is some(save) {
    :saved(read_save(save.path()))
  } else {
    :first
  }

  last = play_file(file, start, steps)
  if options.save is some(slot) { write_save(slot, Save.of(packed.open(file), last)) }
}

// These are added to and never replaced, even when they lead to a regular file.
const standard_streams: List<Text> = ["/dev/stdout", "/dev/stderr", "/dev/fd/1", "/dev/fd/2"]

// Fails if a save would replace anything but an empty file or another save, damaged or not.
fn check_slot(slot: cli.File) {
  if standard_streams.has(slot.text()) or io.stat(slot.path())?.kind != :file { return }

  var start = List.filled(saves.magic.size, u8(0))
  size = io.open(slot.path()).read_at(0, edit start)
  if size > 0 and start[..size] != saves.magic.bytes {
    fail cli.invalid("storypack", "--save would replace {slot}, which isn't a save")
  }
}

fn read_save(path: Path) -> Save {
  file = io.read(path, max_bytes: saves.max_size) catch io.Error { reason: :too_large, .. } {
    fail saves.Damaged.not_a_save
  }

  saves.decode(file)
}

// A disk can fail to sync the folder once the new save is in place. The run then has to succeed,
// since a reader who tried its choices again would take them from another scene.
fn write_save(slot: cli.File, save: Save) {
  claim before io.save(_, _) { check_slot(slot) returned _ }

  file = save.encode()
  path = slot.path()
  check_slot(slot)  // Printing can wait on a reader for any time, so the file may have changed.
  io.save(path, file) catch failure {
    if not is_in_place(path, file) { fail failure }
    Log.line("storypack: the save is in place, but may not outlast a power cut: {failure}")
  }
}

fn is_in_place(path: Path, file: [u8]) -> Bool {
  (io.stat(path)?.kind == :file and io.read(path, max_bytes: file.size) == file) catch _ { false }
}

fn run(command: Command) {
  match command {
    :pack(source, options) => pack(source.path(), options.out.path(), options.memory)
    :play(file, choices, options) => play(file.path(), choices, options)
    :unpack(file) => io.write_stdout(script.render(unpacker.unpack(io.read(file.path())).scenes))
    :inspect(file) => io.write_stdout(report.listing(unpacker.unpack(io.read(file.path()))))
  }
}

fn main() -> u8 {
  command = cli.read<Command>("storypack") catch e { return cli.report(e) }
  run(command) catch e {
    return match e {
      cli.Error(usage) => cli.report(usage)
      io.Error(failure) => io.report(2, "storypack: {failure}")
      else => io.report(1, "storypack: {system.unquoted_line("{e}")}")
    }
  }

  0
}
