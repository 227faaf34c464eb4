// Random tables and candidates. There are few kinds, positions and confidences, so that overlaps
// and ties are common.
import overlaps { Action, Candidate, Kind, Rule, Settlement, Table }
import random
import /core/search/crowds { looks_per_survivor }

// A kind's name is its position in the list.
pub data World { kinds: List<Kind<Int>>, rules: List<Rule<Int>>, candidates: List<Candidate<Int>> }

pub fn World.settled(self) -> Settlement<Int> { Table.new(@kinds, @rules).settle(@candidates) }

// The stronger of two candidates has the lower rank.
pub fn World.rank(self, candidate: Candidate<Int>) -> (Int, F64, Int, Int, Int) {
  Candidate { start, end, kind, confidence } = candidate
  (-@kinds[kind].priority, -confidence, start - end, start, kind)
}

pub fn World.greatest_gap(self, a: Int, b: Int) -> Int? {
  for rule in @rules {
    if rule is :joining(c, d, gap) and (a == c and b == d or a == d and b == c) { return gap }
  }

  none
}

// Returns the worlds of the first so many seeds. A test that calls this runs four times: with and
// without join rules, and with and without least lengths.
pub fn worlds_of_each_sort(count: Size) -> List<World> {
  random_worlds(count, each(false, true), each(false, true))
}

pub fn random_worlds(count: Size, has_joins: Bool, has_slivers: Bool) -> List<World> {
  List.filled_by(count, seed => random_world(seed, has_joins, has_slivers))
}

pub fn random_world(seed: Size, has_joins: Bool, has_slivers: Bool) -> World {
  var rng = random.new(u64(seed))
  kinds = List.filled_by(1 + rng.below(4), name => Kind {
    name: Int(name),
    priority: rng.below(2),
    is_indivisible: rng.below(4) == 0,
  })

  // Each world leans toward one action, since long chains of it are where mistakes would hide.
  actions: List<Action> = [:drop, :trim, :merge, :nest, :nest, :merge]
  favorite = actions[rng.below(actions.size)]
  var rules = List<Rule<Int>>()
  for a in 0..kinds.size {
    for b in 0..kinds.size {
      containing = if rng.below(2) == 0 { favorite } else { actions[rng.below(actions.size)] }
      if rng.below(8) > 0 { rules.push(:containing(a, b, containing)) }
      crossing: Action = if rng.below(2) == 0 { :merge } else { actions[rng.below(3)] }
      if a <= b and rng.below(8) > 0 { rules.push(:crossing(a, b, crossing)) }
    }
  }

  width = 2 + rng.below(40)
  candidates = List.filled_by(rng.below(20), _ => {
    start = rng.below(width) - 5
    end = start + 1 + rng.below(1 + rng.below(width))
    Candidate { start, end, kind: Int(rng.below(kinds.size)), confidence: F64(rng.below(3)) / 2.0 }
  })

  var world = World { kinds, rules, candidates }
  if has_joins { world = with_joins(world, edit rng) }
  if has_slivers { with_slivers(world, edit rng) } else { world }
}

// Gives the kinds least lengths, and turns some rules into trims so that those matter. Nesting
// stays, since it's what lets a piece be trimmed a second time.
fn with_slivers(take world: World, edit rng: random.Rng) -> World {
  for edit kind in world.kinds { kind.least_length = rng.below(7) }
  for edit rule in world.rules {
    if rule is :containing(_, _, :nest) or rng.below(3) == 0 { continue }
    rule = match rule {
      :crossing(a, b, _) => :crossing(a, b, :trim)
      :containing(a, b, _) => :containing(a, b, :trim)
      :joining(a, b, gap) => :joining(a, b, gap)
    }
  }

  world
}

// Adds join rules, takes away some others so that those count as merge rules, and cuts some
// candidates short so that there are gaps to join across.
fn with_joins(take world: World, edit rng: random.Rng) -> World {
  world.rules.retain(_ => rng.below(4) > 0)
  for a in 0..world.kinds.size {
    for b in 0..=a {
      if rng.below(3) > 0 {
        world.rules.push(:joining(a, b, rng.below(1 + rng.below(16))))
      }
    }
  }

  cut_in_four = rng.below(4)
  for edit candidate in world.candidates {
    if rng.below(4) < cut_in_four {
      candidate.end = min(candidate.end, candidate.start + 1 + rng.below(3))
    }
  }

  world
}

// Has so many kinds that join that a span looks outward for its neighbor, and not for each kind.
pub fn world_of_many_kinds(seed: Size) -> World {
  var rng = random.new(u64(seed)), rules = List<Rule<Int>>()
  kinds = List.filled_by(10 + rng.below(6), name => Kind { name: Int(name) })
  for a in 0..kinds.size {
    for b in 0..kinds.size {
      if rng.below(2) == 0 { rules.push(:containing(a, b, :nest)) }
      if a <= b and rng.below(5) > 0 {
        rules.push(:joining(a, b, [0, 0, 1, 2, 4, 30][rng.below(6)]))
      }
    }
  }

  width = 100 + rng.below(300)
  candidates = List.filled_by(60, _ => {
    start = rng.below(width)
    end = start + 1 + rng.below([3, 3, 3, 12, 12, 80][rng.below(6)])
    Candidate { start, end, kind: Int(rng.below(kinds.size)), confidence: F64(rng.below(9)) }
  })

  World { kinds, rules, candidates }
}

// Stretches a world, and strews it with short marks that its spans hold, merge with or are blocked
// by. So its merges and joins meet crowds.
pub fn crowded_world(seed: Size) -> World {
  var rng = random.new(u64(seed)), world = random_world(seed, true, false)
  for edit each in world.candidates {
    each = Candidate { ..each, start: each.start * 40, end: each.end * 40 }
  }

  for edit rule in world.rules {
    if rule is :joining(a, b, gap) { rule = :joining(a, b, gap * 40) }
  }

  first_mark = world.kinds.size
  for mark in first_mark..first_mark + 2 {
    world.kinds.push(Kind { name: mark, priority: rng.below(3) })
    for outer in 0..first_mark {
      actions = [Action.nest, :nest, :nest, :nest, :merge, :merge, :drop]
      world.rules.push(:containing(outer, mark, actions[rng.below(actions.size)]))
    }
  }

  for _ in 0..200 {
    start = rng.below(600) - 200
    kind = first_mark + rng.below(2)
    world.candidates.push(Candidate { start, end: start + 1, kind, confidence: rng.float() })
  }

  with_costly_joins(world)
}

// Begins, far from the rest, with joins that are called off so often that the board goes over to
// keeping its survivors by kind. One walker is behind a row of walls, and each of the other walkers
// looks at every wall as it tries to join that one.
pub fn with_costly_joins(take world: World) -> World {
  // There are as many walkers as walls, so the looks for each survivor are about half of this.
  wall_count = 2 * looks_per_survivor + 6
  (wall, walker) = (Int(world.kinds.size), world.kinds.size + 1)
  world.kinds.extend([Kind { name: wall, priority: 9 }, Kind { name: walker, priority: 8 }])
  world.rules.push(:joining(walker, walker, wall_count))
  for at in 0..2 * wall_count {
    kind = if 1 <= at <= wall_count { wall } else { walker }
    start = at - 2 * wall_count - 1_000
    world.candidates.push(Candidate { start, end: start + 1, kind })
  }

  world
}
