// A line over the picture that says why nothing is moving, and what to do next.
import ./rules/painting { Painting }
import ./studio
import ./weather

pub view Advice() {
  <div class="advice" role="status">
    if advice_on(studio.painting, weather.has_buried_arrow) is some(words) { <p>{words}</p> }
  </div>
}

fn advice_on(painting: Painting, has_buried_arrow: Bool) -> Text? {
  if painting.cover.is_clear() and painting.rock.is_empty() {
    "Draw a skyline to raise a mountain, or brush in a cloud."
  } else if painting.cover.is_clear() {
    "Now choose Cloud, and brush some in."
  } else if painting.arrows.is_empty() {
    "The air is still. Choose Wind, and draw an arrow."
  } else if has_buried_arrow {
    "An arrow is buried in rock, where it can't blow."
  } else {
    none
  }
}
