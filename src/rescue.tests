import random
import ./samples { bowls, random_stage }

expect wobbling(bowls(0, [(1, 15), (2, 14), (3, 1)])) == [3, 2]
expect wobbling(bowls(0, [(1, 9), (2, 9), (3, 9), (4, 9), (5, 9), (6, 8)])) == [6, 1, 2, 3, 4]

expect find(bowls(0, [(1, 15)])) == some([])
expect find(bowls(0, [(11, 6)])) == some([11])
expect find(bowls(0, [(11, 5)])) is none

test "the most urgent plate isn't always the first to visit" {
  expect find(bowls(1, [(3, 6), (0, 6), (7, 8)])) == some([0, 3, 7])
  expect find(bowls(0, [(3, 5), (1, 6)])) == some([1, 3])
}

test "plates that can each be reached may not be savable together" {
  expect find(bowls(1, [(0, 5), (3, 5)])) is none
}

test "a doomed plate that wasn't announced doesn't spoil a rescue" {
  stage = bowls(0, [(0, 1), (1, 3), (2, 5), (3, 7), (7, 9), (8, 10)])
  expect find(stage) == some([0, 1, 2, 3, 7])
}

// A model that tries every step and every spin, one beat at a time. `deadlines` has the beats that
// each pole's plate has left, and a state is a column, a row and the poles still to be spun.
fn can_be_saved(start: Int, deadlines: Map<Int, Int>) -> Bool {
  var states = Set.of([(start % 4, start / 4, deadlines.keys())]), beat = 0
  while not states.is_empty() {
    beat += 1
    var next = Set<(Int, Int, List<Int>)>()
    for (x, y, waiting) in states {
      if waiting.is_empty() { return true }
      if waiting.any(pole => deadlines.get(pole) is some(last) and last < beat) { continue }
      next.add((x, y, waiting.filter(pole => pole != 4 * y + x)))
      for (to_x, to_y) in [(x - 1, y), (x + 1, y), (x, y - 1), (x, y + 1)] {
        if 0 <= to_x < 4 and 0 <= to_y < 3 { next.add((to_x, to_y, waiting)) }
      }
    }

    states = next
  }

  false
}

// On a crowded stage, some slow plate isn't announced.
type Crowding = sparse | crowded | full

fn crowding(stage: Stage) -> Crowding {
  if stage.plates.all(plate => plate is not none) { return :full }
  if poles_where(pole => 0 < stage.beats_left(pole) <= 14).size > 5 { :crowded } else { :sparse }
}

test "the search agrees with a beat-by-beat model" {
  var rng = random.new(1), tried = Map<(Crowding, Bool), Int>(), savable = 0
  for _ in 0..600 {
    stage = random_stage(edit rng)
    deadlines = Map.of(wobbling(stage), pole => (Int(pole), Int(stage.beats_left(pole))))
    is_savable = can_be_saved(stage.performer, deadlines)
    expect (find(stage) is not none) == is_savable
    if is_savable { savable += 1 }
    tried.increment((crowding(stage), is_savable))
  }

  // Both verdicts were well tried, on each sort of stage.
  expect 100 <= savable <= 500
  expect tried.size == 6 and tried.all((_, times) => times >= 10)
}
