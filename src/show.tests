import ./samples { bowls, empty_poles, nine_dollar_show, random_stage }

// A show in mid-round, in which the player before the holder has handed on that stage. Only this
// module can set a show's fields.
pub fn show_in_progress(cast: [Player], turn: Size, stage: Stage) -> Show {
  names = cast.map(player => player.name)
  Show {
    ..Show.new(names, 1),
    cast,
    turn,
    stage,
    handed_on_by: names[(turn + names.size - 1) % names.size],
    latecomer_bill: cast.map(player => player.bill).max() else panic("a show has players"),
  }
}

// It's ann's turn, and cat handed on the stage.
fn show_on(stage: Stage) -> Show {
  show_in_progress(["ann", "bob", "cat"].map(name => Player { name }), 0, stage)
}

fn Show.bills(self) -> List<Int> { @cast.map(player => player.bill) }

test "an opening stage has three plates and can't be challenged" (seed: Int) {
  var show = Show.new(["ann", "bob"], seed)
  expect show.stage.plates.count(plate => plate is not none) == 3
  expect Crockery.all.all(kind => show.stage.plates.has(Plate.fresh(kind)))
  expect show.make_move("ann", :challenge) fails :nothing_wobbles
}

test "any kind of plate can follow any other, and open a round on any pole" {
  var sequels = Set<(Crockery, Crockery)>(), openings = Set<(Crockery, Pole)>()
  for seed in 0..200 {
    var show = Show.new(["ann", "bob"], seed)
    first = show.next_plate
    for pole in 0..12 {
      if show.stage.plates[pole] is some(plate) { openings.add((plate.kind, pole)) }
    }

    _ = show.make_move("ann", :take_over([empty_poles(show.stage)[0]]))
    sequels.add((first, show.next_plate))
  }

  expect sequels.size == 3 * 3 and openings.size == 3 * 12
}

test "a safe route hands the stage to the next player, for nothing" {
  var show = show_on(bowls(0, [(1, 2), (3, 9)]))
  expect show.make_move("ann", :take_over([1, 2])).outcome is :handed_on(_)
  expect show.stage.beats_left(3) == 5 and show.stage.performer == 2
  expect show.holder() == "bob" and show.bills() == [0, 0, 0]
}

test "a turn ends at the first fall, and costs the stage as it was inherited" {
  var show = show_on(bowls(0, [(1, 2), (3, 9)]))
  report = show.make_move("ann", :take_over([8, 1]))
  expect report.outcome == :dropped([Event { beat: 2, pole: 1, kind: :bowl, change: :fell }])
  expect report.charge == Charge { loser: "ann", plates: 2, dollars: 4 }
  expect show.bills() == [4, 0, 0]
}

test "one beat decides who pays for a challenge" {
  var savable = show_on(bowls(0, [(11, 6)])), doomed = show_on(bowls(0, [(11, 5)]))
  expect savable.make_move("ann", :challenge).outcome
    == :rescued([Event { beat: 6, pole: 11, kind: :bowl, change: :respun(0) }])
  expect savable.bills() == [2, 0, 0]
  expect doomed.make_move("ann", :challenge).outcome
    == :unsavable([Event { beat: 5, pole: 11, kind: :bowl, change: :fell }])
  expect doomed.bills() == [0, 0, 2]

  // The round is settled, so it can't be challenged a second time.
  expect doomed.make_move("bob", :challenge) fails :nothing_wobbles
}

test "a challenger pays even if an unannounced plate falls during the rescue" {
  var show = show_on(bowls(0, [(0, 1), (1, 3), (2, 5), (3, 7), (7, 9), (8, 9)]))
  :rescued(events) = show.make_move("ann", :challenge).outcome else panic("no rescue")
  expect events.has(Event { beat: 9, pole: 8, kind: :bowl, change: :fell })
  expect show.bills() == [12, 0, 0]
}

test "moves out of turn and bad routes are refused" {
  var show = show_on(bowls(0, [(1, 2)]))
  expect show.make_move(each("bob", "zed"), :challenge) fails :not_your_turn
  expect show.make_move("ann", :take_over([1])) fails :bad_route(:no_new_plate)
}

test "the show ends when a bill reaches $40, and the lowest bills share the win" {
  var show = show_on(bowls(0, [(1, 2), (2, 2)]))
  while not show.is_over() { _ = show.make_move(show.holder(), :freeze) }
  expect show.bills() == [40, 36, 36]
  expect show.leaders() == ["bob", "cat"]
}

test "nobody answers for a stage that a leaver handed on" {
  stage = bowls(0, [(11, 5)])
  (leaver, holder, is_called_off) =
    each(("ann", "bob", false), ("bob", "ann", false), ("cat", "ann", true), ("zed", "ann", false))
  var show = show_on(stage)
  expect show.withdraw(leaver) == is_called_off
  expect show.holder() == holder
  if is_called_off {
    expect show.make_move(holder, :challenge) fails :nothing_wobbles
  } else {
    expect show.make_move(holder, :challenge).charge?.loser == "cat"
  }
}

test "the holder keeps the turn when an earlier player leaves" {
  var show = Show { ..show_on(bowls(0, [(11, 5)])), turn: 2, handed_on_by: "bob" }
  expect not show.withdraw("ann")
  expect show.holder() == "cat" and show.handed_on_by == "bob"
  expect not show.withdraw("cat")
  expect show.is_over() and show.leaders() == ["bob"]
}

test "a latecomer comes last, owing the most that anyone has owed" {
  var show = show_on(bowls(0, [(1, 2)]))
  for _ in 0..2 { _ = show.make_move(show.holder(), :freeze) }
  expect show.bills() == [2, 6, 0]
  _ = show.withdraw("bob")
  expect show.add_latecomer("dee") == 6 and show.add_latecomer("bob") == 6
  expect show.cast.map(player => player.name) == ["ann", "cat", "dee", "bob"]
  expect show.bills() == [2, 0, 6, 6] and show.holder() == "cat"

  for _ in 0..2 { _ = show.make_move(show.holder(), :freeze) }
  expect show.add_latecomer("eve") fails :during_first_turn
  _ = show.make_move("bob", :freeze)
  expect show.add_latecomer("eve") == 12
}

test "a first turn outlasts a round that's called off, and being too late is said first" {
  (cy_bill, refusal): (Int, PlayRefusal) = each((13, :during_first_turn), (31, :too_late))
  var show = nine_dollar_show(cy_bill, 2, 14)
  _ = show.add_latecomer("dee")
  show.stage.plates[1] = none  // cy starts this bowl again, so the stage is still worth $9.
  show.next_plate = :bowl
  expect show.make_move("cy", :take_over([1])).outcome is :handed_on(_)
  expect show.withdraw("cy") and show.holder() == "dee"
  expect show.add_latecomer("eve") fails reason and reason == refusal
}

test "a latecomer doesn't end a show that's a dollar from its end, and can win it" {
  var show = show_on(bowls(0, [(1, 2)]))
  show.stage.plates[2] = Plate.fresh(:saucer)
  for _ in 0..19 { _ = show.make_move(show.holder(), :freeze) }
  expect show.add_latecomer("dee") == 39 and not show.is_over()
  for _ in 0..2 { _ = show.withdraw(show.holder()) }
  _ = show.withdraw("ann")
  expect show.is_over() and show.leaders() == ["dee"]
}

test "a latecomer who comes just before the holder doesn't answer for the stage" {
  var show = show_on(bowls(0, [(11, 5)]))
  _ = show.add_latecomer("dee")
  if each(false, true) { expect not show.withdraw("dee") }
  expect show.make_move("ann", :challenge).charge?.loser == "cat"
}

test "a round is called off if its stage's giver leaves, though a latecomer comes after them" {
  var show = show_on(bowls(0, [(11, 5)]))
  _ = show.add_latecomer("dee")
  expect show.withdraw("cat") and show.holder() == "ann"
  expect show.make_move("ann", :challenge) fails :nothing_wobbles
}

test "a wobbling stage never comes back to its giver, who could only challenge themselves" {
  (beats_left, is_called_off) = each((5, true), (14, true), (15, false))
  stage = bowls(0, [(11, beats_left)])
  var show = show_on(stage)
  _ = show.add_latecomer("dee")
  expect not show.withdraw("ann")
  expect show.withdraw("bob") == is_called_off
  expect show.holder() == "cat" and show.bills() == [0, 0]
  expect (show.stage == stage) == not is_called_off
  expect show.make_move("cat", :challenge) fails :nothing_wobbles
}

test "no round is called off for a giver who is the last player left" {
  var show = show_on(bowls(0, [(11, 5)]))
  expect not show.withdraw("bob") and not show.withdraw("ann")
  expect show.leaders() == ["cat"]
}

type Position = Int where 0 <= it < 8

test "whoever leaves a full cast, only the player who handed the stage on answers for it" (
  giver: Position,
  leavers: List<Position>,
) {
  names = List.filled_by(8, position => "p{position}")
  var show = Show {
    ..Show.new(names, 1),
    turn: giver,
    stage: bowls(0, [(11, 6)]),
    handed_on_by: names[(giver + 7) % 8],
  }

  expect show.make_move(names[giver], :take_over([0])).outcome is :handed_on(_)  // L is now doomed.

  // The model is the players in the order that their turns will come.
  var queue = names[giver + 1..] + names[..giver + 1]
  for position in leavers {
    if queue.size == 2 { break }
    expect show.withdraw(names[position]) == (position == giver and queue.has(names[position]))
    queue.retain(name => name != names[position])
    expect show.holder() == queue[0]
    expect show.cast.map(player => player.name) == queue.sorted()
  }

  if queue.has(names[giver]) {
    expect show.handed_on_by == names[giver]
    expect show.make_move(queue[0], :challenge).charge?.loser == names[giver]
    expect show.holder() == queue[1]
  } else {
    expect show.make_move(queue[0], :challenge) fails :nothing_wobbles
  }
}

test "what's shown for a challenge bears out its verdict" (seed: u32) {
  var rng = random.new(seed), show = show_on(random_stage(edit rng))
  announced = rescue.wobbling(show.stage)
  if announced.is_empty() { return }
  match show.make_move("ann", :challenge).outcome {
    :rescued(events) => {
      respins = events.filter(event => event.change is :respun(_))
      expect respins.map(event => event.pole).sorted() == announced.sorted()
    }
    :unsavable(attempt) => {
      expect attempt.any(event => event.change is :fell and announced.has(event.pole))
    }
    else => panic("a challenge has no other outcome")
  }
}

test "the later stage in README.md can be taken over, and survives a challenge" {
  var stage = bowls(3, [(8, 18)])
  stage.plates[1] = Plate { kind: :saucer, beats_left: 6 }
  stage.plates[2] = Plate { kind: :saucer, beats_left: 4 }
  stage.plates[3] = Plate.fresh(:platter)
  var taken = show_on(stage), challenged = show_on(stage)
  expect taken.make_move("ann", :take_over([2, 1, 0])).outcome is :handed_on(events)
    and events.map(event => event.beat) == [2, 4, 6]
  expect challenged.make_move("ann", :challenge).charge
    == Charge { loser: "ann", plates: 4, dollars: 7 }
}
