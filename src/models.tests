// Slow models of the rules, which move one beat at a time and call none of the game's own rules.
import ./route { Change, Event }
import ./stage { Crockery, Plate, Pole, Stage }

// A model that tries every step and every spin, one beat at a time. `deadlines` has the beats that
// each pole's plate has left, and a state is a column, a row and the poles still to be spun.
pub fn can_be_saved(start: Int, deadlines: Map<Int, Int>) -> Bool {
  var states = Set.of([(start % 4, start / 4, deadlines.keys())]), beat = 0
  while not states.is_empty() {
    beat += 1
    var next = Set<(Int, Int, List<Int>)>()
    for (x, y, waiting) in states {
      if waiting.is_empty() { return true }
      if waiting.any(pole => deadlines.get(pole) is some(last) and last < beat) { continue }
      next.add((x, y, waiting.filter(pole => pole != 4 * y + x)))
      for (to_x, to_y) in [(x - 1, y), (x + 1, y), (x, y - 1), (x, y + 1)] {
        if 0 <= to_x < 4 and 0 <= to_y < 3 { next.add((to_x, to_y, waiting)) }
      }
    }

    states = next
  }

  false
}

// A model that plays one beat at a time. Each beat is a step or a spin.
pub fn walk_slowly(edit stage: Stage, route: [Pole], new_plate: Crockery) -> List<Event> {
  var events = List<Event>(), beat = 0, done = 0
  while route.get(done) is some(goal) {
    beat += 1
    is_spinning = stage.performer == goal
    for pole in 0..12 {
      edit plate = stage.plates[pole] else continue
      if plate.beats_left == 0 or (is_spinning and pole == goal) { continue }
      plate.beats_left -= 1
      if plate.beats_left == 0 {
        events.push(Event { beat, pole, kind: plate.kind, change: :fell })
      }
    }

    if not is_spinning {
      across = (goal % 4 - stage.performer % 4).sign()
      stage.performer += if across != 0 { across } else { 4 * (goal - stage.performer).sign() }
      continue
    }

    done += 1
    plate = stage.plates[goal] else Plate.fresh(new_plate)
    if plate.beats_left == 0 { continue }
    change: Change = if stage.plates[goal] is none {
      :started
    } else {
      :respun(plate.beats_left - 1)
    }

    events.push(Event { beat, pole: goal, kind: plate.kind, change })
    stage.plates[goal] = Plate.fresh(plate.kind)
  }

  events
}
