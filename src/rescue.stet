// What a challenge turns on: which plates are wobbling, and whether a route reaches them all.
import ./stage { Pole, Stage, poles_where, visit_cost }

pub const wobble_beats = 14
pub const max_wobbling = 5

// The plates that are announced as wobbling, most urgent first. Ties go to the earlier pole.
pub fn wobbling(stage: Stage) -> List<Pole> {
  claim result.size <= max_wobbling
  claim every i, pole in result { not result[..i].has(pole) }
  claim every i in 1..result.size {
    stage.beats_left(result[i - 1]) <= stage.beats_left(result[i])
  }

  claim every pole in result { 0 < stage.beats_left(pole) <= wobble_beats }

  // A slow plate is only left out if the list is full of plates that are at least as urgent.
  claim every other: Pole {
    if 0 < stage.beats_left(other) <= wobble_beats and not result.has(other) {
      result.size == max_wobbling
        and every pole in result { stage.beats_left(pole) <= stage.beats_left(other) }
    }
  }

  var slow = poles_where(pole => 0 < stage.beats_left(pole) <= wobble_beats)
  slow.sort_by(pole => stage.beats_left(pole))
  slow.truncate(max_wobbling)
  slow
}

// Whether a route that starts at `from` has spun `pole` within that many beats.
pub spec fn reaches(from: Pole, route: [Pole], pole: Pole, beats: Int) -> Bool {
  claim if result { beats > 0 and route.has(pole) }

  next = route.first() else return false
  spare = beats - visit_cost(from, next)
  if next == pole { spare >= 0 } else { reaches(next, route[1..], pole, spare) }
}

pub spec fn saves(stage: Stage, route: [Pole], targets: [Pole]) -> Bool {
  every pole in targets {
    reaches(stage.performer, route, pole, stage.beats_left(pole))
  }
}

// Finds a route that reaches every wobbling plate in time, whatever becomes of the other plates.
pub fn find(stage: Stage) -> List<Pole>? {
  claim if result is some(route) { saves(stage, route, wobbling(stage)) }
  claim if result is some(route) {
    route.size <= max_wobbling and every pole in route { wobbling(stage).has(pole) }
  }

  claim if result is some(route) {
    every at, pole in route { not route[..at].has(pole) }
  }

  // This covers routes of any length, with any detours and repeats.
  claim if result is none {
    every route: [Pole] { not saves(stage, route, wobbling(stage)) }
  }

  search(stage, wobbling(stage))
}

// Tries each order of the targets, and drops one as soon as it arrives too late.
fn search(stage: Stage, targets: [Pole]) -> List<Pole>? {
  claim terminates
  claim if result is some(route) { saves(stage, route, targets) }
  claim if result is some(route) {
    route.size <= targets.size and every pole in route { targets.has(pole) }
  }

  claim if result is some(route) {
    every at, pole in route { not route[..at].has(pole) }
  }

  claim if result is none {
    every route: [Pole] { not saves(stage, route, targets) }
  }

  if targets.is_empty() { return [] }
  for at, pole in targets {
    invariant every route: [Pole] {
      if route.size > 0 and targets[..at].has(route[0]) { not saves(stage, route, targets) }
    }

    var next = copy stage
    next.visit(pole)
    others = targets.filter(other => other != pole)

    // allow(deep-input): each level takes away one of at most `max_wobbling` targets.
    if next.beats_left(pole) > 0 and search(next, others) is some(rest) { return [pole] + rest }
  }

  prove every route: [Pole] { not saves(stage, route, targets) } by {
    prove every pole in targets {
      if reaches(stage.performer, route, pole, stage.beats_left(pole)) {
        reaches(stage.performer, without_detour(route, targets), pole, stage.beats_left(pole))
      }
    } by {
      detour_never_helps(stage.performer, route, targets, pole, stage.beats_left(pole))
    }

    // The loop ruled out every route that goes straight to a target, and a detour is no better.
    prove not saves(stage, without_detour(route, targets), targets)
  }

  none
}

// The route from its first target on.
spec fn without_detour(route: [Pole], targets: [Pole]) -> [Pole] {
  claim result.size == 0 or targets.has(result[0])

  if route.size == 0 or targets.has(route[0]) { route } else { without_detour(route[1..], targets) }
}

proof fn detour_never_helps(from: Pole, route: [Pole], targets: [Pole], pole: Pole, beats: Int) {
  require targets.has(pole)
  claim if reaches(from, route, pole, beats) {
    reaches(from, without_detour(route, targets), pole, beats)
  }

  if route.first() is some(detour) and not targets.has(detour) {
    detour_never_helps(detour, route[1..], targets, pole, beats - visit_cost(from, detour))
    straight_is_quickest(from, detour, without_detour(route, targets), pole, beats)
  }
}

proof fn straight_is_quickest(from: Pole, detour: Pole, route: [Pole], pole: Pole, beats: Int) {
  claim if reaches(detour, route, pole, beats - visit_cost(from, detour)) {
    reaches(from, route, pole, beats)
  }

  if route.first() is some(next) {
    roundabout = visit_cost(from, detour) + visit_cost(detour, next)
    more_time_helps(next, route[1..], pole, beats - roundabout, beats - visit_cost(from, next))
  }
}

proof fn more_time_helps(from: Pole, route: [Pole], pole: Pole, fewer: Int, more: Int) {
  require fewer <= more
  claim if reaches(from, route, pole, fewer) { reaches(from, route, pole, more) }

  if route.first() is some(next) {
    more_time_helps(
      next,
      route[1..],
      pole,
      fewer - visit_cost(from, next),
      more - visit_cost(from, next),
    )
  }
}
