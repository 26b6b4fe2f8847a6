import random
import ./models { can_be_saved }
import ./samples { bowls, random_stage }

expect wobbling(bowls(0, [(1, 15), (2, 14), (3, 1)])) == [3, 2]
expect wobbling(bowls(0, [(1, 9), (2, 9), (3, 9), (4, 9), (5, 9), (6, 8)])) == [6, 1, 2, 3, 4]

expect find(bowls(0, [(1, 15)])) == some([])
expect find(bowls(0, [(11, 6)])) == some([11])
expect find(bowls(0, [(11, 5)])) is none

test "the most urgent plate isn't always the first to visit" {
  expect find(bowls(1, [(3, 6), (0, 6), (7, 8)])) == some([0, 3, 7])
  expect find(bowls(0, [(3, 5), (1, 6)])) == some([1, 3])
}

test "plates that can each be reached may not be savable together" {
  expect find(bowls(1, [(0, 5), (3, 5)])) is none
}

test "a doomed plate that wasn't announced doesn't spoil a rescue" {
  stage = bowls(0, [(0, 1), (1, 3), (2, 5), (3, 7), (7, 9), (8, 10)])
  expect find(stage) == some([0, 1, 2, 3, 7])
}

// On a crowded stage, some slow plate isn't announced.
type Crowding = sparse | crowded | full

fn crowding(stage: Stage) -> Crowding {
  if stage.plates.all(plate => plate is not none) { return :full }
  if poles_where(pole => 0 < stage.beats_left(pole) <= 14).size > 5 { :crowded } else { :sparse }
}

test "the search agrees with a beat-by-beat model" {
  var rng = random.new(1), tried = Map<(Crowding, Bool), Int>(), savable = 0
  for _ in 0..600 {
    stage = random_stage(edit rng)
    deadlines = Map.of(wobbling(stage), pole => (Int(pole), Int(stage.beats_left(pole))))
    is_savable = can_be_saved(stage.performer, deadlines)
    expect (find(stage) is not none) == is_savable
    if is_savable { savable += 1 }
    tried.increment((crowding(stage), is_savable))
  }

  // Both verdicts were well tried, on each sort of stage.
  expect 100 <= savable <= 500
  expect tried.size == 6 and tried.all((_, times) => times >= 10)
}
