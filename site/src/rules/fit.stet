// Finds the levels that come closest to a set of wished-for differences, by weighted least squares.

// A wish that the level at `to` be `rise` above the level at `from`.
pub data Link { from: Size, to: Size, rise: F64, weight: F64 = 1.0 }

pub fn Link.stretch(self, levels: [F64]) -> F64 { levels[@to] - levels[@from] }

// The search ends when the squared error has shrunk to this share of what it is for level ground.
const tolerance = 1e-8
const max_rounds = 2000

// An error this small is only rounding, and chasing it would send the levels off without limit.
const rounding_error = 1e-12

// The search divides by weights. The lightest that contours gives, at the rim of a hold, is 1e-7.
const least_weight = 1e-9

// This is the method of conjugate gradients, with each level scaled by the weight that's on it.
// It starts from `levels`, and ends sooner if they're nearly right.
pub fn best_levels(links: [Link], take levels: List<F64>) -> List<F64> {
  require every link in links { max(link.from, link.to) < levels.size }
  require every link in links { link.weight >= least_weight }

  // The search never runs out of rounds: next to none of the strain on level ground is left.
  tested claim if links.all(link => is_ordinary(link, old levels)) {
    imbalance(links, result) <= 1e-5 * imbalance(links, List.filled(result.size, 0.0)) + 1e-6
  }

  count = levels.size
  var direction = List.filled(count, 0.0)
  var strain = List.filled(count, 0.0), response = List.filled(count, 0.0)
  for link in links { spread(edit strain, link, link.rise) }
  give = give_of(links, count)
  good_enough = max(error_of(strain, give) * tolerance, rounding_error)
  for link in links { spread(edit strain, link, -link.stretch(levels)) }
  var error = error_of(strain, give), momentum = 0.0

  for _ in 0..max_rounds {
    if error <= good_enough { break }
    for at in 0..count {
      direction[at] = strain[at] * give[at] + direction[at] * momentum
    }

    stiffness = respond(edit response, links, direction)
    if stiffness <= 0.0 { break }
    stride = error / stiffness
    for at in 0..count {
      levels[at] += stride * direction[at]
      strain[at] -= stride * response[at]
    }

    next_error = error_of(strain, give)
    momentum = next_error / error
    error = next_error
  }

  levels
}

spec fn is_ordinary(link: Link, levels: [F64]) -> Bool {
  require max(link.from, link.to) < levels.size

  link.weight <= 1e3
    and link.rise.abs() <= 1e6
    and max(levels[link.from].abs(), levels[link.to].abs()) <= 1e6
}

// How hard the links still pull on the levels, squared and summed. It's 0 only at the best fit.
fn imbalance(links: [Link], levels: [F64]) -> F64 {
  var forces = List.filled(levels.size, 0.0)
  for link in links {
    force = link.weight * (link.rise - levels[link.to] + levels[link.from])
    forces[link.to] += force
    forces[link.from] -= force
  }

  forces.sum(force => force * force)
}

fn spread(edit forces: [F64], link: Link, stretch: F64) {
  forces[link.to] += link.weight * stretch
  forces[link.from] -= link.weight * stretch
}

// Works out how the links push back on a move along `direction`, and returns the energy that takes.
fn respond(edit response: [F64], links: [Link], direction: [F64]) -> F64 {
  response.fill(0.0)
  var energy = 0.0
  for link in links {
    stretch = link.stretch(direction)
    spread(edit response, link, stretch)
    energy += link.weight * stretch * stretch
  }

  energy
}

// How easily each level moves. One that has no links stays at 0.
fn give_of(links: [Link], count: Size) -> List<F64> {
  var weights = List.filled(count, 0.0)
  for link in links {
    if link.from == link.to { continue }
    weights[link.from] += link.weight
    weights[link.to] += link.weight
  }

  weights.map(weight => if weight > 0.0 { 1.0 / weight } else { 0.0 })
}

fn error_of(strain: [F64], give: [F64]) -> F64 {
  var total = 0.0
  for at, force in strain { total += force * force * give[at] }
  total
}
