import ./dominators
import ./stories { can_skip, random_story }

test "spots have rivals just if two of their scenes can each be skipped for the other" (
  seed: Int,
  picks: List<u8>,
) {
  scenes = random_story(seed, 12)
  spots = picks.map(pick => Spot { scene: pick % 12, start: 0, end: 0 })
  expect has_rivals(spots, dominators.find(scenes)) == spots.any(one => {
    spots.any(other => {
      can_skip(scenes, one.scene, other.scene) and can_skip(scenes, other.scene, one.scene)
    })
  })
}
