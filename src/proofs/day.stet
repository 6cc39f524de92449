// Why `has_walk_home` finds every spot that he can walk to, and no other.
part of day

proof fn one_more_step(town: Town, from: Spot, here: Spot, next: Spot, sinks: Bool) {
  require can_walk(town, from, here, sinks), is_step(town, here, next, sinks)
  claim can_walk(town, from, next, sinks)

  prove every steps: Steps {
    if leads(town, from, here, steps.count, sinks) { can_walk(town, from, next, sinks) }
  } by {
    is_a_walk(town, from, next, Steps { count: max(steps.count, 0) + 1 }, sinks)
  }
}

proof fn is_a_walk(town: Town, from: Spot, to: Spot, steps: Steps, sinks: Bool) {
  require leads(town, from, to, steps.count, sinks)
  claim can_walk(town, from, to, sinks)
}

// No walk leaves a set of spots that no step leaves.
proof fn stays_among(spots: [Spot], town: Town, from: Spot, steps: Int, sinks: Bool) {
  require spots.has(from)
  require every here in spots {
    every next: Spot {
      if is_step(town, here, next, sinks) { spots.has(next) }
    }
  }

  claim every to: Spot {
    if leads(town, from, to, steps, sinks) { spots.has(to) }
  }

  if steps > 0 { stays_among(spots, town, from, steps - 1, sinks) }
}
