test "wishes that can't all be met share the miss, by their weights" {
  levels = best_levels(
    [
      Link { from: 0, to: 1, rise: 10.0 },
      Link { from: 1, to: 2, rise: 10.0 },
      Link { from: 0, to: 2, rise: 30.0, weight: 2.0 },
    ],
    List.filled(4, 0.0),
  )
  expect (levels[1] - levels[0] - 14.0).abs() < 0.01
  expect (levels[2] - levels[0] - 28.0).abs() < 0.01
  expect levels[3] == 0.0
}

type Node = Int where 0 <= it < 6

fn miss(links: [Link], levels: [F64]) -> F64 {
  links.sum(link => link.weight * (levels[link.to] - levels[link.from] - link.rise).pow(2.0))
}

test "no nudge to one level fits better, wherever the search starts" (
  wishes: List<(Node, Node, i8, Bool)>,
  start: [i8; 6],
  nudged: Node,
  is_up: Bool,
) {
  links = wishes.map(((from, to, rise, is_heavy)) => Link {
    from,
    to,
    rise: F64(rise),
    weight: if is_heavy { 40.0 } else { 1.0 },
  })

  var levels = best_levels(links, start.map(level => F64(level)))
  best = miss(links, levels)
  levels[nudged] += if is_up { 0.5 } else { -0.5 }
  expect best <= miss(links, levels)
}

test "the search stops at level ground, if that's what is wished for" {
  links = [Link { from: 0, to: 1, rise: 0.0 }, Link { from: 2, to: 1, rise: 0.0, weight: 40.0 }]
  expect miss(links, best_levels(links, [1.0, 0.0, 0.0])) < 1e-9
}

test "a link from a level to itself doesn't weigh that level down" {
  heavy = [(1, 2, -28), (2, 2, 0), (2, 2, 0), (2, 1, 116), (0, 0, 0), (1, 2, -30), (2, 1, 54)]
  links = heavy.map(((from, to, rise)) => Link {
    from: Size(from),
    to: Size(to),
    rise: F64(rise),
    weight: 40.0,
  })

  levels = best_levels(links + [Link { from: 1, to: 0, rise: -39.0 }], List.filled(3, 0.0))
  expect (levels[0] - levels[1] + 39.0).abs() < 0.1
}
