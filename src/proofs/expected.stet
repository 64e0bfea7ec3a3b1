// How one scene's stack is related to those of its ancestors.
part of expected

proof fn any_bound_will_do(story: Packed, scene: Int, bound: Int, other_bound: Int) {
  claim if stack_within(story, scene, bound) is some(stack) {
    stack.depth > 0
      and (other_bound < stack.depth or stack_within(story, scene, other_bound) == stack)
  }

  decreases bound

  if bound > 0 and story.head_of(scene) is some(head) {
    any_bound_will_do(story, head.parent, bound - 1, other_bound - 1)
  }
}

// The stack that a scene's frame is pushed on.
pub spec fn stack_below(story: Packed, head: Head) -> Stack? {
  if head.scene == 0 { empty(story) } else { stack_after(story, head.parent) }
}

pub proof fn is_one_push(story: Packed, scene: Int) {
  claim if story.head_of(scene) is some(head) and stack_below(story, head) is some(below) {
    stack_at(story, scene) == pushed(below, story, head)
  } else {
    stack_at(story, scene) is none
  }

  if story.head_of(scene) is some(head) {
    any_bound_will_do(story, head.parent, 1 << 32, (1 << 32) - 1)
    any_bound_will_do(story, head.parent, (1 << 32) - 1, 1 << 32)
  }
}

pub proof fn is_tidy(story: Packed, scene: Int, stack: Stack) {
  require stack_at(story, scene) == stack
  claim stack.is_clean(), stack.memory.size == story.memory
  claim stack.depth > 0, stack.scene_at(stack.depth - 1) == scene
  claim (stack.depth == 1) == (scene == 0)
  decreases stack.depth

  is_one_push(story, scene)
  if scene != 0
      and story.head_of(scene) is some(head)
      and stack_at(story, head.parent) is some(lower) {
    is_tidy(story, head.parent, lower)
  }
}

// Below a scene's frame are just those that its ancestors left.
pub proof fn rests_on_ancestors(story: Packed, scene: Int, stack: Stack, steps: Int) {
  require stack_at(story, scene) == stack, 0 < steps < stack.depth
  claim stack_after(story, story.ancestor(scene, steps)) is some(lower)
    and lower.depth == stack.depth - steps
    and stack.rests_on(lower)
  decreases steps

  is_one_push(story, scene)
  is_tidy(story, scene, stack)
  if steps > 1
      and story.head_of(scene) is some(head)
      and stack_at(story, head.parent) is some(middle) {
    rests_on_ancestors(story, head.parent, middle, steps - 1)
    if stack_after(story, head.parent) is some(below)
        and stack_after(story, story.ancestor(head.parent, steps - 1)) is some(lower) {
      below.still_rests_on(middle, lower)
      stack.rests_on_what_is_under(below, lower)
    }
  }
}

pub proof fn holds_an_ancestor(story: Packed, scene: Int, stack: Stack, level: Int) {
  require stack_at(story, scene) == stack, 0 <= level < stack.depth
  claim stack.scene_at(level) == story.ancestor(scene, stack.depth - 1 - level)

  steps = stack.depth - 1 - level
  above = story.ancestor(scene, steps)
  if steps > 0 {
    rests_on_ancestors(story, scene, stack, steps)
    if stack_at(story, above) is some(own) and stack_after(story, above) is some(lower) {
      is_tidy(story, above, own)
      frames.lower_records_stay(lower.records(), stack.records(), lower.depth)
    }
  }
}

pub proof fn holds_every_ancestor(story: Packed, scene: Int, stack: Stack, steps: Int) {
  require stack_at(story, scene) == stack
  claim stack.holds(story.ancestor(scene, steps))

  level = max(stack.depth - 1 - max(steps, 0), 0)
  holds_an_ancestor(story, scene, stack, level)
  stops_at_the_start(story, scene, stack, steps)
  stops_at_the_start(story, scene, stack, stack.depth - 1)
}

proof fn stops_at_the_start(story: Packed, scene: Int, stack: Stack, steps: Int) {
  require stack_at(story, scene) == stack
  claim if steps >= stack.depth - 1 { story.ancestor(scene, steps) == 0 }
  decreases stack.depth

  is_one_push(story, scene)
  if scene != 0
      and story.head_of(scene) is some(head)
      and stack_at(story, head.parent) is some(lower) {
    stops_at_the_start(story, head.parent, lower, steps - 1)
  }
}

// No scene comes twice on the way up, so the start is fewer steps away than there are scenes.
pub proof fn start_is_in_reach(story: Packed, scene: Int, stack: Stack) {
  require stack_at(story, scene) == stack
  claim 0 < stack.depth <= story.scene_count, story.ancestor(scene, stack.depth - 1) == 0

  prove every steps in 0..stack.depth {
    0 <= story.ancestor(scene, steps) < story.scene_count
      and stack_at(story, story.ancestor(scene, steps))?.depth == stack.depth - steps
  } by {
    if steps > 0 { rests_on_ancestors(story, scene, stack, steps) }
  }

  pigeonhole_in_range(
    range_list(0, stack.depth),
    steps => story.ancestor(scene, steps),
    0,
    story.scene_count,
  )
}

// If one scene can be entered from another, its parent is on the way up from that other.
pub proof fn parent_is_in_reach(story: Packed, from: Int, stack: Stack, to: Head) {
  require stack_at(story, from) == stack, can_enter(story, stack, to.scene)
  require story.head_of(to.scene) == to
  claim any steps in 0..story.scene_count { story.ancestor(from, steps) == to.parent }

  start_is_in_reach(story, from, stack)
  prove every level in 0..stack.depth {
    stack.scene_at(level) == story.ancestor(from, stack.depth - 1 - level)
  } by {
    holds_an_ancestor(story, from, stack, level)
  }
}

// Popping down to a scene's frame gives just the stack that the scene left.
pub proof fn popping_goes_back(story: Packed, scene: Int, stack: Stack, popped: Stack) {
  require stack_at(story, scene) == stack, stack.rests_on(popped)
  require popped.is_clean(), 0 < popped.depth < stack.depth
  claim stack_after(story, stack.scene_at(popped.depth - 1)) == popped

  holds_an_ancestor(story, scene, stack, popped.depth - 1)
  rests_on_ancestors(story, scene, stack, stack.depth - popped.depth)
  above = stack.scene_at(popped.depth - 1)
  if stack_at(story, above) is some(own) and stack_after(story, above) is some(lower) {
    is_tidy(story, above, own)
    stack.rests_on_only_one(lower, popped)
  }
}

proof fn has_the_same_ancestors(story: Packed, parents: [Int], scene: Int, steps: Int) {
  require has_parents(story, parents), 0 <= scene < story.scene_count
  claim story.ancestor(scene, steps) == dominators.ancestor(parents, scene, steps)
  decreases steps

  if steps > 0 {
    has_the_same_ancestors(story, parents, parents[scene], steps - 1)
  }
}

pub spec fn has_parents(story: Packed, parents: [Int]) -> Bool {
  every scene in 0..story.scene_count {
    story.head_of(scene) is some(head) and parents.get(scene) == head.parent
  }
}

// This joins the proof about dominators to the file. The outline is the scenes without their text.
pub proof fn one_visit_is_enough(
  story: Packed,
  outline: [Scene],
  scenes: [Scene],
  parents: [Int],
  levels: [Int],
) {
  require outline.size == story.scene_count, scenes.size == story.scene_count
  require has_names(story, scenes)
  require has_parents(story, parents), dominators.keeps_parents(outline, parents, levels)
  require every number, scene in scenes {
    scene.choices == outline[number].choices
      and story.head_of(number) is some(head)
      and story.has_choices(head, scene.choices)
      and stack_at(story, number) is some(stack)
      and stack.depth > 0
      and stack.text() == scene.text
  }

  claim tells(story, scenes)

  prove every number, scene in scenes { has_scene(story, number, scene) } by {
    if stack_at(story, number) is some(stack) {
      prove every next in scene.choices { can_enter(story, stack, next) } by {
        steps = dominators.steps_up(levels, number, next)
        has_the_same_ancestors(story, parents, number, steps)
        holds_every_ancestor(story, number, stack, steps)
      }
    }
  }

  prove every route: List<Int> {
    if is_route(scenes, route) and stack_at(story, route[route.size - 1]) is some(stack) {
      every level in 0..stack.depth { route.has(stack.scene_at(level)) }
    }
  } by {
    goal = route[route.size - 1]
    if stack_at(story, goal) is some(held) {
      prove every level in 0..held.depth { route.has(held.scene_at(level)) } by {
        steps = held.depth - 1 - level

        // The frame is an ancestor's in the file, which makes it one in the tree that was checked.
        holds_an_ancestor(story, goal, held, level)
        has_the_same_ancestors(story, parents, goal, steps)
        dominators.no_ancestor_is_skipped(scenes, parents, levels, route, steps)
      }
    }
  }
}
