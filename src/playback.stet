// Plays a route through a packed script, and is proved to print just the scenes along it.
import io
import system
import ./expected { is_packed, tells }
import ./packed { Packed }
import ./places { Start, first_scene, is_moved_back }
import ./player { Player }
import ./routes { Step }
import ./script { Scene }

data NoSuchChoice { step: Int, choice: Int }

NoSuchChoice is Shown {
  fn text(self) -> Text { "at step {@step}, the scene has no choice {@choice}" }
}

data NothingToUndo { step: Int }

NothingToUndo is Shown {
  fn text(self) -> Text { "at step {@step}, there's no choice to undo" }
}

data ChoicesNotTaken {}

ChoicesNotTaken is Shown {
  fn text(self) -> Text {
    "no choice was taken, since they were meant for the saved scene"
  }
}

// Returns the last scene that it printed.
pub fn play_file(file: [u8], start: Start, steps: [Step]) -> u32 {
  // No file or save can crash the player, even one whose checksum has been forged.
  claim never panics
  claim if succeeds {
    packed.open(file) returns story and result < story.scene_count
  }

  // From any scene and by any route, it prints each scene's exact text and nothing else.
  claim every scenes: List<Scene> {
    if succeeds and is_packed(file, scenes) {
      first_scene(scenes, start) is some(first)
        and io.printed() == routes.transcript(scenes, first, steps)
        and routes.scene_after(scenes, first, steps) == result
    }
  }

  // A reader who's moved back sees that one scene, and takes no choice.
  claim every scenes: List<Scene> {
    if is_packed(file, scenes)
        and is_moved_back(scenes, start)
        and (succeeds or fails ChoicesNotTaken) {
      succeeds == steps.is_empty()
        and first_scene(scenes, start) is some(first)
        and io.printed() == routes.transcript(scenes, first, [])
    }
  }

  // It only fails if the printing does, at a name or a choice that the script doesn't have, at a
  // `back` with nothing to undo, or if the choices were meant for a scene that's gone.
  claim every scenes: List<Scene> {
    if is_packed(file, scenes) { never fails packed.Damaged }
  }

  claim every scenes: List<Scene> {
    if fails places.NotFound and is_packed(file, scenes) { first_scene(scenes, start) is none }
  }

  claim every scenes: List<Scene> {
    if fails ChoicesNotTaken and is_packed(file, scenes) { is_moved_back(scenes, start) }
  }

  claim every scenes: List<Scene> {
    if fails NoSuchChoice { step, .. } and is_packed(file, scenes) {
      first_scene(scenes, start) is some(first)
        and routes.stops_at(scenes, first, steps, step)
        and steps[step - 1] is :choice(_)
        and io.printed() == routes.transcript(scenes, first, steps[..step - 1])
    }
  }

  claim every scenes: List<Scene> {
    if fails NothingToUndo { step } and is_packed(file, scenes) {
      first_scene(scenes, start) is some(first)
        and routes.stops_at(scenes, first, steps, step)
        and steps[step - 1] is :back
        and io.printed() == routes.transcript(scenes, first, steps[..step - 1])
    }
  }

  story = packed.open(file)
  place = places.find(story, start)
  move = place.moved_back else return print_route(story, place.scene, steps)
  Log.line("storypack: {system.unquoted_line("{move}")}")
  last = print_route(story, place.scene, [])
  if not steps.is_empty() { fail ChoicesNotTaken {} }
  last
}

fn print_route(story: Packed, first: u32, steps: [Step]) -> u32
    fails packed.Damaged | NoSuchChoice | NothingToUndo | io.Error {
  require first < story.scene_count
  claim if succeeds { result < story.scene_count }
  claim every scenes: List<Scene> {
    if succeeds and tells(story, scenes) {
      io.printed() == routes.transcript(scenes, first, steps)
        and routes.scene_after(scenes, first, steps) == result
    }
  }

  claim every scenes: List<Scene> {
    if tells(story, scenes) { never fails packed.Damaged }
  }

  claim every scenes: List<Scene> {
    if fails NoSuchChoice { step, .. } and tells(story, scenes) {
      routes.stops_at(scenes, first, steps, step)
        and steps[step - 1] is :choice(_)
        and io.printed() == routes.transcript(scenes, first, steps[..step - 1])
    }
  }

  claim every scenes: List<Scene> {
    if fails NothingToUndo { step } and tells(story, scenes) {
      routes.stops_at(scenes, first, steps, step)
        and steps[step - 1] is :back
        and io.printed() == routes.transcript(scenes, first, steps[..step - 1])
    }
  }

  // The scenes at which choices were taken that can be undone. They aren't in the reported memory,
  // so they're only listed for a run that goes back.
  goes_back = steps.has(:back)
  var forks = List<u32>(), player = Player.start_at(story, first)
  io.write_stdout(player.text())
  for index, step in steps {
    invariant every fork in forks { fork < story.scene_count }
    invariant every scenes: List<Scene> {
      if tells(story, scenes) {
        routes.path_after(scenes, first, steps[..index]) is some(path)
          and path.last() == player.scene()
          and if goes_back {
            path.size == forks.size + 1 and every at, fork in forks { path[at] == fork }
          }
      }
    }

    invariant every scenes: List<Scene> {
      if tells(story, scenes) {
        io.printed() == routes.transcript(scenes, first, steps[..index])
      }
    }

    match step {
      :choice(choice) => {
        if goes_back { forks.push(u32(player.scene())) }
        if not player.choose(choice - 1) { fail NoSuchChoice { step: index + 1, choice } }
      }
      :back => player.go_to(forks.pop() else fail NothingToUndo { step: index + 1 })
    }

    io.write_stdout(player.text())
  }

  u32(player.scene())
}
