// How arrows that disagree are blended. It's in whole numbers, so that the claims are exact.

pub type Strength = Int where 1 <= it <= 10

// How much an arrow counts at some place, by how near it is.
pub const max_nearness = 100_000_000
pub type Nearness = Int where 1 <= it <= max_nearness

// What a whole arrow asks for at one place. `x` and `y` are its direction, in hundredths.
pub data Pull { x: Hundredths, y: Hundredths, strength: Strength }
pub type Hundredths = Int where -100 <= it <= 100

// The sum of the pulls on one place.
pub type Blend { x: Int, y: Int, nearness: Size }

pub fn Blend.new() -> Blend { Blend { x: 0, y: 0, nearness: 0 } }

pub fn Blend.plus(self, pull: Pull, nearness: Nearness) -> Blend {
  Blend {
    x: @x + nearness * pull.strength * pull.x,
    y: @y + nearness * pull.strength * pull.y,
    nearness: @nearness + nearness,
  }
}

// The wind that the pulls ask for between them, in hundredths of a unit of strength.
pub fn Blend.wind(self) -> (Int, Int) {
  if @nearness == 0 { (0, 0) } else { (@x / @nearness, @y / @nearness) }
}

pub proof fn one_pull_gets_its_way(pull: Pull, nearness: Nearness) {
  claim Blend().plus(pull, nearness).wind() == (pull.strength * pull.x, pull.strength * pull.y)
}

pub proof fn equally_near_pulls_count_by_strength(a: Pull, b: Pull, nearness: Nearness) {
  spec wind = Blend().plus(a, nearness).plus(b, nearness).wind()
  claim wind.0 == (a.strength * a.x + b.strength * b.x) / 2
  claim wind.1 == (a.strength * a.y + b.strength * b.y) / 2
}

// Head on, a pull is never turned back by one that's no stronger and no nearer.
pub proof fn the_weaker_never_wins(a: Pull, b: Pull, a_nearness: Nearness, b_nearness: Nearness) {
  require b.x == -a.x, b.y == -a.y, a.strength >= b.strength, a_nearness >= b_nearness

  spec wind = Blend().plus(a, a_nearness).plus(b, b_nearness).wind()
  claim wind.0 * a.x >= 0 and wind.1 * a.y >= 0
}

// Head on, a pull that's no weaker and no farther gets at least half the difference in strength.
pub proof fn the_stronger_gets_its_lead(
  a: Pull,
  b: Pull,
  a_nearness: Nearness,
  b_nearness: Nearness,
) {
  require b.x == -a.x, b.y == -a.y, a.strength >= b.strength, a_nearness >= b_nearness

  spec wind = Blend().plus(a, a_nearness).plus(b, b_nearness).wind()
  claim wind.0.abs() >= (a.strength - b.strength) * a.x.abs() / 2
  claim wind.1.abs() >= (a.strength - b.strength) * a.y.abs() / 2

  lead_on_one_axis(a.strength, b.strength, a.x, b.x, a_nearness, b_nearness)
  lead_on_one_axis(a.strength, b.strength, a.y, b.y, a_nearness, b_nearness)
}

proof fn lead_on_one_axis(strong: Int, weak: Int, way: Int, back: Int, near: Int, far: Int) {
  require strong >= weak >= 0, back == -way, near >= far >= 1

  spec sum = near * strong * way + far * weak * back
  spec lead = (strong - weak) * way.abs() / 2
  claim (sum / (near + far)).abs() >= lead

  prove sum.abs() >= (near + far) * lead
}

pub proof fn order_does_not_matter(a: Pull, b: Pull, m: Nearness, n: Nearness) {
  claim Blend().plus(a, m).plus(b, n) == Blend().plus(b, n).plus(a, m)
}
