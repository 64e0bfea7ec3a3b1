import random
import ./stories { can_skip, plain_file }

test "a save leads to the nearest scene that's left, of those that couldn't be skipped" (
  seed: Int,
) {
  // The later edition is joined in another way, and has some of the names in another order.
  var rng = random.new(seed), later = stories.random_story(seed +% 1, 10)
  earlier = stories.random_story(seed, 15)
  var names = List.filled_by(25, number => "scene{number}")
  rng.shuffle(edit names)
  for number in 0..later.size { later[number].name = names[number] }

  (earlier_file, later_file) = (plain_file(earlier), plain_file(later))
  for goal, saved in earlier {
    start = Start.saved(Save.of(packed.open(earlier_file), u32(goal)))
    left = List.filled_by(earlier.size, number => number).filter(number => {
      not can_skip(earlier, number, goal) and later.any(scene => scene.name == earlier[number].name)
    })

    nearest = left.first_where(one => left.all(other => not can_skip(earlier, other, one))) else {
      expect left.is_empty()
      expect find(packed.open(later_file), start) fails NotFound.saved_scene(_)
      continue
    }

    place = find(packed.open(later_file), start)
    name = earlier[nearest].name
    expect later[place.scene].name == name
    expect place.moved_back
      == if nearest == goal { none } else { Move { from: saved.name, to: name } }
  }
}
