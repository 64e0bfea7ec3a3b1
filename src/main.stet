// The command line, and the files that each command reads.
import cli
import io
import system
import ./layout
import ./outputs { check_slot, write_packed, write_save }
import ./packed
import ./packer
import ./places { Start }
import ./playback { play_file }
import ./report
import ./routes { Step }
import ./saves { Save }
import ./script
import ./unpacker

// Packs a branching story, so that each scene copies text only from scenes that lie on every route
// to it.
type Command =
  | pack(script: cli.File, PackOptions)  // pack a script, and report the most memory a route needs
  // print the scenes along a route, by choice number or back to undo one
  | play(packed: cli.File, choices: List<Step>, PlayOptions)
  | unpack(packed: cli.File)   // print the script again
  | inspect(packed: cli.File)  // list each scene's nearest dominator, memory and preface

data PackOptions {
  out: cli.File,                      // where to write the packed script
  memory: Limit = layout.max_memory,  // the most bytes that the player may need
}

data PlayOptions {
  from: cli.AnyText?,  // begin at the scene of this name
  save: cli.File?,     // where to write a save for the last scene printed
  resume: cli.File?,   // begin at the scene in this save
} where from is none or resume is none, "give --from or --resume, and not both"

type Limit = Int where 0 <= it <= layout.max_memory

Command is cli.Cli
PackOptions is cli.Cli { out as "-o --out FILE", memory as "-m --memory BYTES" }

PlayOptions is cli.Cli {
  from as "--from NAME", save as "--save FILE", resume as "--resume FILE"
}

fn pack(script_path: Path, out: Path, memory_limit: Limit) {
  if io.is_same_file(script_path, out) { fail cli.invalid("storypack", "--out is the script") }

  scenes = script.parse(io.read(script_path, max_bytes: layout.max_script_bytes))
  packing = packer.pack(scenes, memory_limit)
  write_packed(out, packing.file)
  io.print_error(report.summary(scenes, packing))
}

fn play(packed_path: Path, steps: [Step], options: PlayOptions) {
  // A save has no room for a name of 4 GiB, which only a forged packed script could have.
  claim never panics except [Save.encode]

  // Nothing is written until all the scenes have been printed.
  claim before write_save(_, _) { play_file returned _ }
  claim never uses files except [files.read, write_save]

  if options.save is some(slot) {
    if io.is_same_file(packed_path, slot.path()) {
      fail cli.invalid("storypack", "--save is the packed script")
    }

    check_slot(slot)
  }

  file = io.read(packed_path)
  start: Start = if options.from is some(name) {
    :named(system.raw_name_bytes(name.text()))
  } else if options.resume is some(save) {
    :saved(read_save(save.path()))
  } else {
    :first
  }

  last = play_file(file, start, steps)
  if options.save is some(slot) { write_save(slot, Save.of(packed.open(file), last)) }
}

fn read_save(path: Path) -> Save {
  file = io.read(path, max_bytes: saves.max_size) catch io.Error { reason: :too_large, .. } {
    fail saves.Damaged.not_a_save
  }

  saves.decode(file)
}

fn run(command: Command) {
  match command {
    :pack(source, options) => pack(source.path(), options.out.path(), options.memory)
    :play(file, choices, options) => play(file.path(), choices, options)
    :unpack(file) => io.write_stdout(script.render(unpacker.unpack(io.read(file.path())).scenes))
    :inspect(file) => io.write_stdout(report.listing(unpacker.unpack(io.read(file.path()))))
  }
}

fn main() -> u8 {
  command = cli.read<Command>("storypack") catch e { return cli.report(e) }
  run(command) catch e {
    return match e {
      cli.Error(usage) => cli.report(usage)
      io.Error(failure) => io.report(2, "storypack: {failure}")
      else => io.report(1, "storypack: {system.unquoted_line("{e}")}")
    }
  }

  0
}
