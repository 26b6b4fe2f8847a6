import random
import ./route { mistake }
import ./samples { bowls, empty_poles, random_stage }
import ./stage { Plate, poles_where }

test "the drawing marks the performer and the wobbling plates" {
  var stage = bowls(5, [(0, 3), (5, 24)])
  stage.plates[11] = Plate { kind: :platter, beats_left: 14 }
  expect drawing(stage) == """
    +------------------+------------------+------------------+------------------+
    | A  ~3~ bowl      | B                | C                | D                |
    +------------------+------------------+------------------+------------------+
    | E                | F@  24  bowl     | G                | H                |
    +------------------+------------------+------------------+------------------+
    | I                | J                | K                | L  ~14~ platter  |
    +------------------+------------------+------------------+------------------+
    """
}

expect announcement(bowls(0, [(1, 15)])) == "Nothing is wobbling."

expect announcement(bowls(0, [(1, 9), (2, 9), (3, 9), (4, 9), (5, 9), (6, 8)]))
  == "Wobbling: G in 8, B in 9, C in 9, D in 9, E in 9."

test "the holder of a full stage isn't sent to an empty pole" {
  stage = Stage { plates: [some(Plate.fresh(:platter)); 12], performer: 0 }
  expect prompt(stage) == "> Type `go` and a route of respins, since every pole is taken."
  expect help().contains("If every pole is taken, only respin.")
}

test "the prompt offers just the moves that the holder can make" {
  var rng = random.new(1), tried = Set<(Bool, Bool)>()
  for _ in 0..2000 {
    stage = random_stage(edit rng)
    empty = empty_poles(stage)
    wobbles = stage.plates.any(plate => plate is some(up) and up.beats_left <= 14)
    tried.add((empty.is_empty(), wobbles))

    advice = prompt(stage)
    expect advice.contains("`challenge`") == wobbles

    // A player does as they're told, and respins a plate too.
    var route = copy poles_where(pole => stage.plates[pole] is not none).first_items(1)
    if advice.contains("one empty pole") {
      expect not empty.is_empty()
      route.push(empty[0])
    }

    expect mistake(stage, route) is none
  }

  // Only a full stage on which nothing wobbles is too rare to be drawn.
  expect tried.has_all(Set.of([(false, false), (false, true), (true, true)]))
}

expect move_refusal(:bad_route(:too_many_respins)) == "You can respin at most 5 plates in a turn."

test "a rescue is shown beat by beat, and then charged for" {
  events: List<Event> = [
    Event { beat: 2, pole: 1, kind: :saucer, change: :respun(1) },
    Event { beat: 4, pole: 8, kind: :platter, change: :fell },
    Event { beat: 5, pole: 3, kind: :bowl, change: :respun(0) },
  ]
  charge = Charge { loser: "bob", plates: 3, dollars: 6 }
  expect move("bob", "ann", Report { outcome: :rescued(events), charge }) == """
    bob challenges ann: "Nobody could save those!"
    The stage manager strolls on.
      beat  2: respins the saucer on B, with 1 beat to spare
      beat  4: CRASH goes the platter on I
      beat  5: catches the bowl on D on its very last beat!
    Every wobbling plate was reached in time, so the challenge fails.
    bob is charged $6 for 3 pieces of crockery.
    """
}
