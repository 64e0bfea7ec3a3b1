// The steps that a reader takes through a story, and what they should see on the way.
import ./script { Scene, leads_to }

// Choices count from 1. `back` undoes the latest one that hasn't been undone yet.
pub type Step = choice(Choice) | back

pub type Choice = Int where it >= 1

pub Step is Shown {
  fn text(self) -> Text {
    match self {
      :choice(number) => "{number}"
      :back => "back"
    }
  }
}

pub Step is FromText {
  misfit = "must be a choice's number, counting from 1, or the word back"

  fn read(text: Str) -> Step? {
    if text == "back" { :back } else { :choice(try Choice.of(try text.to_int())) }
  }
}

// The first scene, and then where each choice led that hasn't been undone. It's none if a choice
// isn't there, or there's none to undo.
pub spec fn path_after(scenes: [Scene], first: Int, steps: [Step]) -> [Int]? {
  claim if result is some(path) {
    path.size > 0 and every at in 1..path.size { leads_to(scenes, path[at - 1], path[at]) }
  }

  last = steps.last() else return [first]
  path = try path_after(scenes, first, steps[..steps.size - 1])
  match last {
    :choice(number) => path + [try (try scenes.get(path[path.size - 1])).choices.get(number - 1)]
    :back => if path.size > 1 { path[..path.size - 1] } else { none }
  }
}

// Where these steps lead from the first scene shown.
pub spec fn scene_after(scenes: [Scene], first: Int, steps: [Step]) -> Int? {
  (try path_after(scenes, first, steps)).last()
}

// Whether this step, counting from 1, is the first that can't be taken.
pub spec fn stops_at(scenes: [Scene], first: Int, steps: [Step], step: Int) -> Bool {
  1 <= step <= steps.size
    and scene_after(scenes, first, steps[..step - 1]) is not none
    and scene_after(scenes, first, steps[..step]) is none
}

// The text of each scene along the way.
pub spec fn transcript(scenes: [Scene], first: Int, steps: [Step]) -> [u8] {
  earlier = if steps.is_empty() { [] } else { transcript(scenes, first, steps[..steps.size - 1]) }
  number = scene_after(scenes, first, steps) else return earlier
  scene = scenes.get(number) else return earlier
  earlier + scene.text
}

// A reader who stops at a scene, and begins there again, sees just what they'd have seen from it
// on, unless they go back past it.
pub proof fn stopping_changes_nothing(
  scenes: [Scene],
  first: Int,
  earlier: [Step],
  stop: Int,
  later: [Step],
) {
  require scene_after(scenes, first, earlier) == stop, 0 <= stop < scenes.size
  require every at, step in later {
    if step is :back and path_after(scenes, stop, later[..at]) is some(path) { path.size > 1 }
  }

  claim scene_after(scenes, stop, later) == scene_after(scenes, first, earlier + later)
  claim if path_after(scenes, first, earlier) is some(before)
      and path_after(scenes, stop, later) is some(after) {
    path_after(scenes, first, earlier + later) == before[..before.size - 1] + after
  }

  claim scenes[stop].text.is_prefix_of(transcript(scenes, stop, later))
  claim transcript(scenes, first, earlier + later)
    == transcript(scenes, first, earlier)
      + transcript(scenes, stop, later)[scenes[stop].text.size..]
  decreases later.size

  if not later.is_empty() {
    stopping_changes_nothing(scenes, first, earlier, stop, later[..later.size - 1])
  }
}

// The steps, with each `back` struck out along with the choice that it undoes.
pub spec fn without_undone(steps: [Step]) -> [Step] {
  claim every step in result { step is not :back }

  last = steps.last() else return []
  kept = without_undone(steps[..steps.size - 1])
  if last is not :back { return kept + [last] }
  if kept.is_empty() { [] } else { kept[..kept.size - 1] }
}

// After going back, a reader's steps lead to the same scenes as if they'd never taken the choices
// that were undone.
pub proof fn undone_choices_leave_no_trace(
  scenes: [Scene],
  first: Int,
  earlier: [Step],
  later: [Step],
) {
  require scene_after(scenes, first, earlier) is not none
  claim path_after(scenes, first, earlier + later)
    == path_after(scenes, first, without_undone(earlier) + later)
  decreases earlier.size + later.size

  if not later.is_empty() {
    undone_choices_leave_no_trace(scenes, first, earlier, later[..later.size - 1])
  } else if not earlier.is_empty() {
    undone_choices_leave_no_trace(scenes, first, earlier[..earlier.size - 1], [])
  }
}
