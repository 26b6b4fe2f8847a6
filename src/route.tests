import random
import ./models { walk_slowly }
import ./samples { bowls, empty_poles, random_stage }

test "a turn respins up to five plates and starts exactly one" {
  stage = bowls(0, [(0, 9), (1, 9), (2, 9), (3, 9), (4, 9), (5, 9)])
  expect mistake(stage, [6]) is none
  expect mistake(stage, [0, 1, 6, 2, 3, 4]) is none
  expect mistake(stage, [0, 1, 6, 2, 3, 4, 5]) == :too_many_respins
  expect mistake(stage, []) == :no_stops
  expect mistake(stage, [0, 1]) == :no_new_plate
  expect mistake(stage, [6, 7]) == :several_new_plates
  expect mistake(stage, [0, 6, 0]) == :repeated_pole
}

test "a full stage needs no new plate" {
  stage = Stage { plates: [some(Plate.fresh(:platter)); 12], performer: 0 }
  expect mistake(stage, [3]) is none
  expect mistake(stage, []) == :no_stops
}

test "a new plate slows for the rest of the route" {
  var stage = bowls(0, [(3, 5), (8, 4), (9, 3)])
  expect walk(edit stage, [1, 3], :saucer) == [
    Event { beat: 2, pole: 1, kind: :saucer, change: :started },
    Event { beat: 3, pole: 9, kind: :bowl, change: :fell },
    Event { beat: 4, pole: 8, kind: :bowl, change: :fell },
    Event { beat: 5, pole: 3, kind: :bowl, change: :respun(0) },
  ]
  expect stage.beats_left(1) == 13
}

test "walking agrees with a beat-by-beat model" (seed: u32, route: List<Pole>, kind: Crockery) {
  var rng = random.new(seed), stage = random_stage(edit rng)
  var model = copy stage
  expect walk(edit stage, route, kind) == walk_slowly(edit model, route, kind)
  expect stage == model
}

test "a rescue respins each wobbling plate once, and a player may walk it" {
  var rng = random.new(2)
  for _ in 0..300 {
    var stage = random_stage(edit rng)
    found = rescue.find(stage) else continue
    announced = rescue.wobbling(stage)
    empty = empty_poles(stage)
    expect mistake(stage, found + empty.first_items(1)) is none

    respins = walk_slowly(edit stage, found, :bowl).filter(event => event.change is :respun(_))
    expect respins.map(event => event.pole).sorted() == announced.sorted()
  }
}
