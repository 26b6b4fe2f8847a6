// Lemmas about the beats on a route.
part of route

// A further stop doesn't change what has happened so far.
proof fn still_happens(event: Event, stage: Stage, route: [Pole], new_plate: Crockery) {
  require route.size > 0 and happens(event, stage, route[..route.size - 1], new_plate)
  claim happens(event, stage, route, new_plate)
}

// The search counts beats down from the front of a route, and a walk counts them up. They agree.
pub proof fn reaches_on_time(from: Pole, route: [Pole], at: Int, beats: Int) {
  require 0 <= at < route.size and not route[..at].has(route[at])
  claim reaches(from, route, route[at], beats) == (duration(from, route[..at + 1]) <= beats)

  if at > 0 {
    reaches_on_time(route[0], route[1..], at - 1, beats - visit_cost(from, route[0]))
  }
}

pub proof fn keeps_last_beat(stage: Stage, route: [Pole], new_plate: Crockery, pole: Pole) {
  require not route.has(pole)
  claim last_beat(stage, route, new_plate, pole) == stage.beats_left(pole)
}

// A plate that's spun in time lasts at least a saucer's 16 beats more.
pub proof fn spin_in_time_lasts(stage: Stage, route: [Pole], new_plate: Crockery, pole: Pole) {
  require is_punctual(stage, route) and route.has(pole)
  claim last_beat(stage, route, new_plate, pole) > 16

  earlier = route[..route.size - 1]
  if earlier.has(pole) { spin_in_time_lasts(stage, earlier, new_plate, pole) }
}

pub proof fn late_spin_is_no_help(stage: Stage, route: [Pole], new_plate: Crockery, at: Int) {
  require 0 <= at < route.size and not route[..at].has(route[at])
  require 0 < stage.beats_left(route[at]) < duration(stage.performer, route[..at + 1])
  claim last_beat(stage, route, new_plate, route[at]) == stage.beats_left(route[at])
  claim stage.beats_left(route[at]) < duration(stage.performer, route)

  earlier = route[..route.size - 1]
  if at < earlier.size {
    late_spin_is_no_help(stage, earlier, new_plate, at)
  } else {
    keeps_last_beat(stage, earlier, new_plate, route[at])
  }
}
