// Lemmas about what a challenge shows the players.
part of show

proof fn rescue_is_shown(stage: Stage, route: [Pole], new_plate: Crockery, events: [Event]) {
  require rescue.find(stage) is some(found) and found == route
  require if is_punctual(stage, route) { respins_along(events, stage, route) }
  require every event in events { happens(event, stage, route, new_plate) }
  claim shows_rescue(events, stage, new_plate) and not shows_fall(events, rescue.wobbling(stage))

  prove every at in 0..route.size {
    duration(stage.performer, route[..at + 1]) <= stage.beats_left(route[at])
  } by {
    reaches_on_time(stage.performer, route, at, stage.beats_left(route[at]))
  }

  // So the route that players read off the spins is the one that was found.
  prove spins(events).map(spin => spin.pole) == route

  prove duration(stage.performer, route) <= rescue.wobble_beats
  prove every pole in route {
    last_beat(stage, route, new_plate, pole) > rescue.wobble_beats
  } by {
    spin_in_time_lasts(stage, route, new_plate, pole)
  }
}

// On a stage that can't be saved, no other plate falls sooner than some wobbling one.
proof fn wobbling_plate_falls_first(
  stage: Stage,
  new_plate: Crockery,
  after: Stage,
  events: [Event],
) {
  spec wobbling = rescue.wobbling(stage)

  require not rescue.saves(stage, wobbling, wobbling) and leaves(stage, wobbling, new_plate, after)
  require every event in events { happens(event, stage, wobbling, new_plate) }
  require every pole: Pole {
    if after.has_fallen(pole) and not stage.has_fallen(pole) {
      any event in events { event.pole == pole and event.change is :fell }
    }
  }

  claim any fall in events {
    fall.change is :fell and wobbling.has(fall.pole) and every other in events {
      if other.change is :fell and not wobbling.has(other.pole) { fall.beat <= other.beat }
    }
  }

  if wobbling.find_where(
    pole => not rescue.reaches(stage.performer, wobbling, pole, stage.beats_left(pole))
  ) is some(at) {
    missed = wobbling[at]
    reaches_on_time(stage.performer, wobbling, at, stage.beats_left(missed))
    late_spin_is_no_help(stage, wobbling, new_plate, at)
    prove every other in events {
      if other.change is :fell and not wobbling.has(other.pole) {
        stage.beats_left(missed) <= other.beat
      }
    } by {
      keeps_last_beat(stage, wobbling, new_plate, other.pole)
    }
  }
}
