// Routes: which ones make a turn, and what happens when one is walked.
part proofs/route

import ./rescue { max_wobbling, reaches }
import ./stage { Crockery, Plate, Pole, Stage, poles_where, visit_cost }

// A player may walk any rescue that the server can.
pub const max_respins = max_wobbling

pub type Mistake = repeated_pole | too_many_respins | no_new_plate | several_new_plates | no_stops

// A turn respins a few plates and starts one, unless every pole is taken. Whether it gets to them
// in time is the player's own risk.
pub spec fn is_legal(stage: Stage, route: [Pole]) -> Bool {
  has_room = any pole: Pole { stage.plates[pole] is none }
  route.size > 0
    and (every at, pole in route { not route[..at].has(pole) })
    and route.count(pole => stage.plates[pole] is not none) <= 5
    and route.count(pole => stage.plates[pole] is none) == if has_room { 1 } else { 0 }
}

pub fn mistake(stage: Stage, route: [Pole]) -> Mistake? {
  claim (result is none) == is_legal(stage, route)

  starts = route.count(pole => stage.plates[pole] is none)
  if route.is_empty() { return :no_stops }
  if Set.of(route).size < route.size { return :repeated_pole }
  if starts > 1 { return :several_new_plates }
  if starts == 0 and stage.plates.any(plate => plate is none) { return :no_new_plate }
  if route.size - starts > max_respins { return :too_many_respins }
  none
}

// Beats count from the start of the route.
pub data Event { beat: Int, pole: Pole, kind: Crockery, change: Change }
pub type Change = respun(spare_beats: Int) | started | fell

pub spec fn duration(from: Pole, route: [Pole]) -> Int {
  claim result >= 0

  last = route.last() else return 0
  earlier = route[..route.size - 1]
  duration(from, earlier) + visit_cost(earlier.last() else from, last)
}

// The beat on which the plate on a pole runs down, unless it's spun again after this route. Time
// never moves that beat, and only a spin that comes by then does. For an empty pole it's 0.
pub spec fn last_beat(stage: Stage, route: [Pole], new_plate: Crockery, pole: Pole) -> Int {
  claim result >= 0

  stop = route.last() else return stage.beats_left(pole)
  earlier = route[..route.size - 1]
  due = last_beat(stage, earlier, new_plate, pole)
  beat = duration(stage.performer, route)
  is_started = stage.plates[pole] is none and not earlier.has(pole)
  kind = stage.plates[pole]?.kind else new_plate
  if stop == pole and (is_started or beat <= due) { beat + kind.full_spin } else { due }
}

// Whether `after` is the stage that a route leaves. Each plate has slowed by every beat since it
// was last spun, and the only new ones are on the empty poles that were visited.
pub spec fn leaves(before: Stage, route: [Pole], new_plate: Crockery, after: Stage) -> Bool {
  after.performer == (route.last() else before.performer) and every pole: Pole {
    started: Crockery? = if route.has(pole) { new_plate } else { none }
    spare = last_beat(before, route, new_plate, pole) - duration(before.performer, route)
    after.plates[pole]?.kind == (before.plates[pole]?.kind else started)
      and after.beats_left(pole) == max(spare, 0)
  }
}

// Whether every plate, old or new, outlasts the route.
pub spec fn is_safe(stage: Stage, route: [Pole], new_plate: Crockery) -> Bool {
  every pole: Pole {
    if stage.plates[pole] is not none or route.has(pole) {
      last_beat(stage, route, new_plate, pole) > duration(stage.performer, route)
    }
  }
}

// Whether an event takes place on this route, to that kind of plate and on that beat.
pub spec fn happens(event: Event, stage: Stage, route: [Pole], new_plate: Crockery) -> Bool {
  pole = event.pole
  event.kind == (stage.plates[pole]?.kind else new_plate) and match event.change {
    :fell => event.beat == last_beat(stage, route, new_plate, pole)
      and 0 < event.beat <= duration(stage.performer, route)
    :started => any at in 0..route.size {
      route[at] == pole
        and event.beat == duration(stage.performer, route[..at + 1])
        and stage.plates[pole] is none
        and not route[..at].has(pole)
    }
    :respun(spare_beats) => any at in 0..route.size {
      route[at] == pole
        and event.beat == duration(stage.performer, route[..at + 1])
        and event.beat + spare_beats == last_beat(stage, route[..at], new_plate, pole)
        and spare_beats >= 0
    }
  }
}

// Whether each stop is at a different plate, and in time for it.
pub spec fn is_punctual(stage: Stage, route: [Pole]) -> Bool {
  every at, pole in route {
    not route[..at].has(pole)
      and duration(stage.performer, route[..at + 1]) <= stage.beats_left(pole)
  }
}

pub spec fn spins(events: [Event]) -> [Event] { events.filter(event => event.change is not :fell) }

// Whether the events have just one spin for each stop, on the beat that the route takes to get
// there.
pub spec fn respins_along(events: [Event], stage: Stage, route: [Pole]) -> Bool {
  spins(events).size == route.size and every at, spin in spins(events) {
    spin.pole == route[at]
      and spin.beat == duration(stage.performer, route[..at + 1])
      and spin.change is :respun(spare_beats)
      and spin.beat + spare_beats == stage.beats_left(spin.pole)
  }
}

// Walks the whole route, whatever falls, and returns what happened in order. It starts `new_plate`
// where it stops at an empty pole.
pub fn walk(edit stage: Stage, route: [Pole], new_plate: Crockery) -> List<Event> {
  claim leaves(old stage, route, new_plate, stage)

  // A plate that the route passes over slows by every beat of it.
  claim every pole: Pole {
    if not route.has(pole) {
      stage.beats_left(pole)
        == max((old stage).beats_left(pole) - duration(old stage.performer, route), 0)
    }
  }

  claim every pole: Pole {
    if (old stage).has_fallen(pole) { stage.has_fallen(pole) }
  }

  // Nothing is reported that doesn't happen, and no fall goes unreported.
  claim every event in result { happens(event, old stage, route, new_plate) }
  claim every pole: Pole {
    if stage.has_fallen(pole) and not (old stage).has_fallen(pole) {
      any event in result { event.pole == pole and event.change is :fell }
    }
  }

  claim every i in 1..result.size { result[i - 1].beat <= result[i].beat }

  claim if is_punctual(old stage, route) { respins_along(result, old stage, route) }

  var events = List<Event>(), beat = 0
  for at, pole in route {
    invariant leaves(old stage, route[..at], new_plate, stage)
    invariant beat == duration(old stage.performer, route[..at])
    invariant every other: Pole {
      if not route[..at].has(other) {
        stage.beats_left(other) == max((old stage).beats_left(other) - beat, 0)
      }
    }

    invariant every event in events { happens(event, old stage, route[..at], new_plate) }
    invariant if is_punctual(old stage, route) { respins_along(events, old stage, route[..at]) }
    invariant every event in events { event.beat <= beat }
    invariant every i in 1..events.size { events[i - 1].beat <= events[i].beat }
    invariant every other: Pole {
      if stage.has_fallen(other) and not (old stage).has_fallen(other) {
        any event in events { event.pole == other and event.change is :fell }
      }
    }

    prove every event in events { happens(event, old stage, route[..at + 1], new_plate) } by {
      still_happens(event, old stage, route[..at + 1], new_plate)
    }

    spec earlier = events
    before = stage
    stage.visit(pole)
    events.append(falls(before, stage, beat))
    prove every event in falls(before, stage, beat) {
      happens(event, old stage, route[..at + 1], new_plate)
    }

    prove spins(falls(before, stage, beat)).size == 0
    prove spins(events) == spins(earlier)
    cost = visit_cost(before.performer, pole)
    beat += cost
    match before.plates[pole] {
      none => {
        stage.plates[pole] = Plate.fresh(new_plate)
        events.push(Event { beat, pole, kind: new_plate, change: :started })
      }
      some(plate) => if not stage.has_fallen(pole) {
        events.push(Event {
          beat,
          pole,
          kind: plate.kind,
          change: :respun(plate.beats_left - cost),
        })
      }
    }
  }

  events
}

// The plates that fell during a visit that began after `start_beat`, earliest first.
fn falls(before: Stage, after: Stage, start_beat: Int) -> List<Event> {
  claim every event in result {
    event.change is :fell
      and after.has_fallen(event.pole)
      and not before.has_fallen(event.pole)
      and before.plates[event.pole]?.kind == event.kind
      and event.beat == start_beat + before.beats_left(event.pole)
  }

  claim every pole: Pole {
    if after.has_fallen(pole) and not before.has_fallen(pole) {
      any event in result { event.pole == pole }
    }
  }

  claim every i in 1..result.size { result[i - 1].beat <= result[i].beat }

  fallen = poles_where(pole => after.has_fallen(pole) and not before.has_fallen(pole))
  in_order = fallen.sorted_by(pole => before.beats_left(pole))
  prove every pole: Pole {
    if after.has_fallen(pole) and not before.has_fallen(pole) { in_order.has(pole) }
  }

  in_order.map(pole => {
    plate = before.plates[pole] else panic("only a pole with a plate can lose one")
    Event { beat: start_beat + plate.beats_left, pole, kind: plate.kind, change: :fell }
  })
}
