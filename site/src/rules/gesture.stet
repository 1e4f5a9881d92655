// What a hand is in the middle of doing to a painting.
import ./arranging { Grip, arrange }
import ./blend { Strength }
import ./painting { Brush, Painting, Refusal }
import ./stroke { Stroke }

// A stroke keeps the brush that it began with. A drag moves a piece, and a slide sets the strength
// of the arrow with this index.
pub type Gesture = stroke(Brush, Stroke) | drag(Grip) | slide(Size, Strength)

// Does to the painting what the gesture would if it ended now.
pub fn Gesture.carry_out(self, edit painting: Painting) fails Refusal {
  match self {
    :stroke(brush, stroke) => painting.apply(brush, stroke)
    :drag(grip) => if grip.by is some(by) { arrange(edit painting, grip.choice, :move(by)) }
    :slide(index, strength) => arrange(edit painting, :arrow(index), :set_strength(strength))
  }
}

// A press that has only chosen a piece has nothing to lose.
pub fn Gesture.has_begun(self) -> Bool { not (self is :drag(grip) and grip.by is none) }
