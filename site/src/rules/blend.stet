// How arrows that disagree are blended. It's in whole numbers, so that the claims are exact.

pub type Strength = Int where 1 <= it <= 10

// How much an arrow counts at some place, by how near it is.
pub const max_nearness = 100_000_000
pub type Nearness = Int where 1 <= it <= max_nearness

// What a whole arrow asks for at one place. `x` and `y` are its direction, in hundredths.
pub data Pull { x: Hundredths, y: Hundredths, strength: Strength, nearness: Nearness }
pub type Hundredths = Int where -100 <= it <= 100

pub type Axis = across | down

fn Pull.way(self, axis: Axis) -> Hundredths {
  if axis == :across { @x } else { @y }
}

// The wind that this pull asks for, in hundredths of a unit of strength.
spec fn Pull.asks(self, axis: Axis) -> Int { @strength * @way(axis) }

spec fn total_pull(pulls: [Pull], axis: Axis) -> Int {
  pulls.sum(pull => pull.nearness * pull.asks(axis))
}

spec fn total_nearness(pulls: [Pull]) -> Int {
  claim result >= pulls.size

  pulls.sum(pull => pull.nearness)
}

// The wind that the pulls ask for between them: the average of what each asks, by its nearness.
pub fn blended(pulls: [Pull], axis: Axis) -> Int {
  require not pulls.is_empty()

  claim result == total_pull(pulls, axis) / total_nearness(pulls)

  var total = 0, nearness = 0
  for pull in pulls {
    total += pull.nearness * pull.strength * pull.way(axis)
    nearness += pull.nearness
  }

  total / nearness
}

// No crowd of arrows makes a wind that's faster than any asks for, or a calm when they all agree.
pub proof fn the_blend_stays_between_the_pulls(pulls: [Pull], axis: Axis, least: Int, most: Int) {
  require not pulls.is_empty()
  require every pull in pulls { least <= pull.asks(axis) <= most }

  claim least <= blended(pulls, axis) <= most

  totals_stay_between(pulls, axis, least, most)
}

proof fn totals_stay_between(pulls: [Pull], axis: Axis, least: Int, most: Int) {
  require every pull in pulls { least <= pull.asks(axis) <= most }

  claim least * total_nearness(pulls) <= total_pull(pulls, axis) <= most * total_nearness(pulls)

  if pulls.size > 0 {
    totals_stay_between(pulls[..pulls.size - 1], axis, least, most)
  }
}

pub proof fn equally_near_pulls_count_by_strength(pulls: [Pull], axis: Axis) {
  require not pulls.is_empty()
  require every pull in pulls { pull.nearness == pulls[0].nearness }

  claim blended(pulls, axis) == pulls.sum(pull => pull.asks(axis)) / pulls.size

  equal_nearness_factors_out(pulls, axis, pulls[0].nearness)
}

proof fn equal_nearness_factors_out(pulls: [Pull], axis: Axis, nearness: Nearness) {
  require every pull in pulls { pull.nearness == nearness }

  claim total_pull(pulls, axis) == nearness * pulls.sum(pull => pull.asks(axis))
  claim total_nearness(pulls) == nearness * pulls.size

  if pulls.size > 0 {
    equal_nearness_factors_out(pulls[..pulls.size - 1], axis, nearness)
  }
}

// Whatever else is pulling, making one pull stronger never moves the wind against it.
pub proof fn more_strength_never_backfires(
  pulls: [Pull],
  at: Size,
  strength: Strength,
  axis: Axis,
) {
  require at < pulls.size, strength >= pulls[at].strength

  spec before = blended(pulls, axis)
  spec after = blended(pulls.with_item_at(at, Pull { ..pulls[at], strength }), axis)
  claim if pulls[at].way(axis) >= 0 { after >= before } else { after <= before }
}

pub proof fn order_does_not_matter(pulls: [Pull], shuffled: [Pull], axis: Axis) {
  require not pulls.is_empty(), is_permutation(pulls, shuffled)

  claim blended(pulls, axis) == blended(shuffled, axis)
}

// Head on, a pull is never turned back by one that's no stronger and no nearer.
pub proof fn the_weaker_never_wins(a: Pull, b: Pull, axis: Axis) {
  require b.way(axis) == -a.way(axis), a.strength >= b.strength, a.nearness >= b.nearness

  claim blended([a, b], axis) * a.way(axis) >= 0
}

// Head on, a pull that's no weaker and no farther gets at least half the difference in strength.
pub proof fn the_stronger_gets_its_lead(a: Pull, b: Pull, axis: Axis) {
  require b.way(axis) == -a.way(axis), a.strength >= b.strength, a.nearness >= b.nearness

  claim blended([a, b], axis).abs() >= (a.strength - b.strength) * a.way(axis).abs() / 2

  lead_on_one_axis(a.strength, b.strength, a.way(axis), b.way(axis), a.nearness, b.nearness)
}

proof fn lead_on_one_axis(strong: Int, weak: Int, way: Int, back: Int, near: Int, far: Int) {
  require strong >= weak >= 0, back == -way, near >= far >= 1

  spec sum = near * strong * way + far * weak * back
  spec lead = (strong - weak) * way.abs() / 2
  claim (sum / (near + far)).abs() >= lead

  prove sum.abs() >= (near + far) * lead
}
