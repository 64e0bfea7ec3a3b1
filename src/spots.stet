// The places where a phrase occurs, and how they lie in the dominator tree.
import ./dominators { Tree }

// Some bytes of a scene's text.
pub data Spot { scene: Int, start: Int, end: Int }

// The nearest scene that dominates them all.
pub fn home_of(spots: [Spot], tree: Tree) -> Int {
  var home = spots[0].scene
  for spot in spots { home = tree.common_dominator(home, spot.scene) }
  home
}

// Whether two of the spots are in scenes of which neither dominates the other.
pub fn has_rivals(spots: [Spot], tree: Tree) -> Bool { any_off_line(spots, tree, _ => true) }

// Whether the test is true of a spot that's off the line from the start to the deepest one. Spots
// on that line are never rivals of each other, so any two rivals include one that's off it.
pub inline fn any_off_line(spots: [Spot], tree: Tree, is_wanted: fn(Spot) -> Bool) -> Bool {
  deepest = spots.max_by(spot => tree.levels[spot.scene]) else return false
  spots.any(spot => not tree.dominates(spot.scene, deepest.scene) and is_wanted(spot))
}
