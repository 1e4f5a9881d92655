// Keeps the sky in step with the painting's rock and arrows.
import worker
import ./gestures
import ./rules/arrow { Arrow }
import ./rules/sky { Sky }
import ./rules/terrain { RockStroke }
import ./studio

pub var sky = Sky.empty()
pub var has_buried_arrow = false

// Watching this is far cheaper than comparing one sky with another.
pub var times_solved = 0
var solved_rock: List<RockStroke> = []

// Until this is true, the marks' tracks may run through rock that has just been painted.
pub live fits_the_rock = @solved_rock == gestures.shown.rock

live causes = (studio.painting.rock, studio.painting.arrows)

task follow_the_painting {
  restart on @causes

  (rock, arrows) = @causes
  @sky = await solved(rock, arrows)
  @has_buried_arrow = @sky.gusts.size < arrows.size
  @solved_rock = rock
  @times_solved += 1
}

// This uses another core if it can, so that painting stays smooth.
pub fn solved(rock: List<RockStroke>, arrows: List<Arrow>) -> Sky {
  await worker.run(() => Sky.over(rock, arrows)) else Sky.over(rock, arrows)
}
