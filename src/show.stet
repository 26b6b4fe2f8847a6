// A show is one game: whose turn it is, who loses each round, and what they owe.
part proofs/show

import random
import ./rescue
import ./route {
  Event, Mistake, duration, happens, is_legal, is_punctual, is_safe, keeps_last_beat, last_beat,
  late_spin_is_no_help, leaves, mistake, reaches_on_time, respins_along, spin_in_time_lasts, spins,
  walk,
}
import ./stage { Crockery, Plate, Pole, Stage, pole_count, poles_where }

pub const final_bill = 40  // The show ends once somebody owes this many dollars.
pub const turn_time = 2m

pub data Player { name: Text, bill: Int = 0 }

pub type Show {
  pub readonly cast: List<Player>,
  pub readonly turn: Size,
  pub readonly stage: Stage,
  pub readonly next_plate: Crockery,
  pub readonly handed_on_by: Text? = none,  // Whoever walked last in this round.
  pub readonly latecomer_bill: Int = 0,     // What anyone who joined now would owe.

  // From this position on, the cast are latecomers who have yet to finish their first turn.
  pub readonly first_turns_from: Size,
  rng: random.Rng,
}
  claim @turn < @cast.size and @turn <= @first_turns_from <= @cast.size
  claim every a, one in @cast {
    every b, other in @cast { a == b or one.name != other.name }
  }
  claim every pole: Pole { not @stage.has_fallen(pole) }

  // Whoever handed on a wobbling stage is still here to answer for it, and to somebody else.
  claim if wobbles(@stage) {
    any player in @cast { @handed_on_by == player.name }
  }

  claim if wobbles(@stage) and @cast.size >= 2 { @handed_on_by != @cast[@turn].name }

  // So nobody has ever owed more in this show than `latecomer_bill`.
  claim every player in @cast { player.bill <= @latecomer_bill }
  claim every method { @latecomer_bill >= old @latecomer_bill }

  // Nobody gets away from a stage that they answer for, and back in for less than it would cost
  // them.
  claim every method {
    every leaver in old @cast {
      if answers_for_stage(old self, leaver.name)
          and not @cast.any(player => player.name == leaver.name) {
        @latecomer_bill >= leaver.bill + (old @stage).worth()
      }
    }
  }

  // A waiting player's turn comes round. All that's ever added ahead of them is a latecomer's first
  // turn, and never during another.
  claim every method {
    every was, before in old @cast {
      every position, after in @cast {
        if before.name == after.name and was != old @turn {
          ordinary_turns_ahead(self, position) <= ordinary_turns_ahead(old self, was)
            and (turns_ahead(self, position) <= turns_ahead(old self, was)
              or old @turn < old @first_turns_from)
        }
      }
    }
  }

// How many turns come before that position's next, counting the holder's.
spec fn turns_ahead(show: Show, position: Int) -> Int {
  if position >= show.turn { position - show.turn } else { show.cast.size - show.turn + position }
}

// How many of those aren't a latecomer's first.
spec fn ordinary_turns_ahead(show: Show, position: Int) -> Int {
  if position >= show.turn {
    min(position, show.first_turns_from) - show.turn
  } else {
    show.first_turns_from - show.turn + position
  }
}

spec fn wobbles(stage: Stage) -> Bool {
  any pole: Pole { 0 < stage.beats_left(pole) <= rescue.wobble_beats }
}

// Whether the stage is wobbling, and a challenge could cost that player the round.
spec fn answers_for_stage(show: Show, name: Str) -> Bool {
  wobbles(show.stage) and (show.cast[show.turn].name == name or show.handed_on_by == name)
}

// Whether a stage has one plate of each kind, at full speed.
spec fn is_opening(stage: Stage) -> Bool {
  (every pole: Pole {
    if stage.plates[pole] is some(plate) { plate == Plate.fresh(plate.kind) }
  })
    and every kind: Crockery {
      any only: Pole {
        every pole: Pole { (stage.plates[pole]?.kind == kind) == (pole == only) }
      }
    }
}

// A player whose time runs out makes the move `freeze`.
pub type Move = take_over(List<Pole>) | challenge | freeze

pub type MoveRefusal = not_your_turn | nothing_wobbles | bad_route(Mistake)

pub type PlayRefusal = too_late | during_first_turn

pub type Outcome =
  | handed_on(List<Event>)
  | dropped(List<Event>)
  | rescued(List<Event>)
  | unsavable(attempt: List<Event>)
  | froze

pub data Charge { loser: Text, plates: Size, dollars: Int }
pub data Report { outcome: Outcome, charge: Charge? = none }

pub fn Show.new(names: [Text], seed: Int) -> Show {
  require names.size >= 2
  require every at, name in names { not names[..at].has(name) }
  claim result.turn == 0 and is_opening(result.stage) and not wobbles(result.stage)
  claim result.cast == names.map(name => Player { name, bill: 0 }) and result.latecomer_bill == 0
  claim result.first_turns_from == names.size

  var rng = random.new(seed)
  stage = opening_stage(edit rng)
  next_plate = draw_plate(edit rng)
  cast = names.map(name => Player { name })
  Show { cast, turn: 0, stage, next_plate, first_turns_from: names.size, rng }
}

fn opening_stage(edit rng: random.Rng) -> Stage {
  claim is_opening(result)

  var stage = Stage.bare(rng.below(pole_count))
  for at, pole in rng.sample(poles_where(_ => true), Crockery.all.size) {
    stage.plates[pole] = Plate.fresh(Crockery.all[at])
  }

  stage
}

fn draw_plate(edit rng: random.Rng) -> Crockery { Crockery.all[rng.below(Crockery.all.size)] }

// The player whose turn it is.
pub fn Show.holder(self) -> Text { @cast[@turn].name }

fn Show.next_position(self) -> Size { (@turn + 1) % @cast.size }

// Whether this is a latecomer's first turn.
fn Show.is_first_turn(self) -> Bool { @turn >= @first_turns_from }

pub fn Show.is_over(self) -> Bool {
  claim result == (@cast.size == 1 or any player in @cast { player.bill >= 40 })

  @cast.size < 2 or @cast.any(player => player.bill >= final_bill)
}

pub fn Show.leaders(self) -> List<Text> {
  claim result.size > 0
  claim every name in result {
    any player in @cast { player.name == name }
  }

  claim every player in @cast {
    result.has(player.name) == not any other in @cast { other.bill < player.bill }
  }

  spec cheapest = @cast.min_by(player => player.bill)
  prove cheapest is some(player) and @cast.all(other => player.bill <= other.bill)
  @cast.filter(player => @cast.all(other => player.bill <= other.bill)).map(player => player.name)
}

// The loser's bill rose by the stage's worth, the report says so, and no other bill changed.
spec fn only_charges(before: Show, after: Show, report: Report, loser: Int) -> Bool {
  report.charge is some(charge)
    and before.cast.get(loser)?.name == charge.loser
    and charge.dollars == before.stage.worth()
    and charge.plates == before.stage.plates.count(plate => plate is not none)
    and after.cast.size == before.cast.size
    and every position, player in before.cast {
      after.cast[position].name == player.name
        and after.cast[position].bill
          == player.bill + if position == loser { before.stage.worth() } else { 0 }
    }
}

// Whether the spins that are shown make a route to just the wobbling plates, which gets to each in
// time and on the beat that a player would.
spec fn shows_rescue(events: [Event], stage: Stage, new_plate: Crockery) -> Bool {
  route = spins(events).map(spin => spin.pole)
  is_punctual(stage, route)
    and respins_along(events, stage, route)
    and (every event in events { happens(event, stage, route, new_plate) })
    and every pole: Pole { route.has(pole) == rescue.wobbling(stage).has(pole) }
}

spec fn shows_fall(events: [Event], poles: [Pole]) -> Bool {
  any event in events { event.change is :fell and poles.has(event.pole) }
}

pub fn Show.make_move(edit self, name: Str, move: Move) -> Report fails MoveRefusal {
  require not @is_over()
  spec is_holder = name == (old @cast)[old @turn].name
  spec wobbling = rescue.wobbling(old @stage)

  // Any move: only the holder's is played. It passes the turn on, and ends the first turn of the
  // latecomer who makes it, and nobody else's.
  claim if not is_holder { fails }
  claim if fails { identical(self, old self) }
  claim if succeeds { @turn == (old @turn + 1) % @cast.size }
  claim if succeeds {
    @first_turns_from
      == old @first_turns_from + if old @turn == old @first_turns_from { 1 } else { 0 }
  }

  // A panic would get a player out of a verdict. What's left unproved is that the stack has room
  // for a search of five levels.
  claim never panics except ["deep recursion"]

  // Taking over: the holder may take any legal route. A safe one is free, and makes them answer for
  // the stage that it leaves. They pay for any other.
  claim if move is :take_over(route) and is_holder { succeeds == is_legal(old @stage, route) }
  claim if succeeds and move is :take_over(route) {
    if is_safe(old @stage, route, old @next_plate) {
      result.outcome is :handed_on(events)
        and (every event in events { happens(event, old @stage, route, old @next_plate) })
        and result.charge is none
        and @cast == old @cast
        and leaves(old @stage, route, old @next_plate, @stage)
        and @handed_on_by == name
    } else {
      result.outcome is :dropped(events)
        and (every event in events { happens(event, old @stage, route, old @next_plate) })
        and (any event in events { event.change is :fell })
        and only_charges(old self, self, result, old @turn)
    }
  }

  // Challenging: the holder may challenge just a wobbling stage, and pays if any route would save
  // it. If none would, the player who handed it on pays, and that's never the challenger.
  claim if move is :challenge and is_holder and wobbling.size > 0 { succeeds }
  claim if move is :challenge and not wobbles(old @stage) { fails }
  claim if succeeds and move is :challenge {
    if any route: [Pole] { rescue.saves(old @stage, route, wobbling) } {
      only_charges(old self, self, result, old @turn) and result.outcome is :rescued(_)
    } else {
      result.outcome is :unsavable(_) and any position, giver in old @cast {
        old @handed_on_by == giver.name and only_charges(old self, self, result, position)
      }
    }
  }

  claim if succeeds and result.outcome is :unsavable(_) { result.charge?.loser != name }

  // Players never see a wobbling plate fall in a rescue, and always see one fall in a failed
  // attempt.
  claim if succeeds and result.outcome is :rescued(events) {
    shows_rescue(events, old @stage, old @next_plate) and not shows_fall(events, wobbling)
  }

  claim if succeeds and result.outcome is :unsavable(attempt) {
    shows_fall(attempt, wobbling)
      and every event in attempt { happens(event, old @stage, wobbling, old @next_plate) }
  }

  // Freezing: the holder always pays.
  claim if move is :freeze and is_holder { succeeds }
  claim if succeeds and move is :freeze {
    only_charges(old self, self, result, old @turn) and result.outcome is :froze
  }

  // Paying: no round is paid for twice. No bill goes down, and none goes up except by the charge
  // that's announced. A latecomer's only rises to one that somebody really owes.
  claim if succeeds and result.charge is not none { is_opening(@stage) and not wobbles(@stage) }
  claim every position, player in old @cast {
    @cast[position].bill == player.bill
      or (succeeds
        and result.charge is some(charge)
        and charge.loser == player.name
        and charge.dollars > 0
        and @cast[position].bill == player.bill + charge.dollars)
  }

  claim @latecomer_bill == old @latecomer_bill
    or any player in @cast { player.bill == @latecomer_bill }

  if name != @holder() { fail MoveRefusal.not_your_turn }
  match move {
    :take_over(route) => @take_over(route)
    :challenge => @challenge()
    :freeze => @lose_round(@turn, :froze)
  }
}

fn Show.take_over(edit self, route: [Pole]) -> Report fails MoveRefusal {
  if mistake(@stage, route) is some(reason) { fail MoveRefusal.bad_route(reason) }
  var stage = @stage
  events = walk(edit stage, route, @next_plate)
  if not poles_where(pole => stage.has_fallen(pole)).is_empty() {
    return @lose_round(@turn, :dropped(until_first_fall(events)))
  }

  @pass_turn(handed_on: stage)
  @next_plate = draw_plate(edit @rng)
  Report { outcome: :handed_on(events) }
}

fn until_first_fall(events: [Event]) -> List<Event> {
  claim every event in result { events.has(event) }
  claim any fall in result {
    fall.change is :fell and every event in events {
      if event.beat <= fall.beat { result.has(event) }
    }
  }

  fall = events.first_where(event => event.change is :fell) else panic("every fall is reported")
  events.filter(event => event.beat <= fall.beat)
}

fn Show.challenge(edit self) -> Report fails MoveRefusal {
  wobbling = rescue.wobbling(@stage)
  if wobbling.is_empty() { fail MoveRefusal.nothing_wobbles }
  var stage = copy @stage
  if rescue.find(@stage) is some(route) {
    events = walk(edit stage, route, @next_plate)
    proof rescue_is_shown(@stage, route, @next_plate, events)
    return @lose_round(@turn, :rescued(events))
  }

  // Every route fails, so show the players how the obvious one does.
  events = walk(edit stage, wobbling, @next_plate)
  proof wobbling_plate_falls_first(@stage, @next_plate, stage, events)
  giver = @cast.find_where(player => @handed_on_by == player.name)
    else panic("a round is called off if its stage's giver leaves")
  @lose_round(giver, :unsavable(until_first_fall(events)))
}

fn Show.lose_round(edit self, position: Size, take outcome: Outcome) -> Report {
  require position < @cast.size
  claim only_charges(old self, self, result, position)
    and @turn == (old @turn + 1) % @cast.size
    and is_opening(@stage)
    and not wobbles(@stage)
    and result.outcome == outcome
  claim @latecomer_bill == max(old @latecomer_bill, @cast[position].bill)
  claim @first_turns_from == max(old @first_turns_from, old @turn + 1)

  plates = @stage.plates.count(plate => plate is not none)
  charge = Charge { loser: @cast[position].name, plates, dollars: @stage.worth() }
  @raise_latecomer_bill(position)
  @cast[position].bill += charge.dollars
  @pass_turn(handed_on: none)
  Report { outcome, charge }
}

// Ends the holder's turn, which may be a latecomer's first. The next player gets the stage that was
// handed on, or a swept one if the round is over.
fn Show.pass_turn(edit self, handed_on: Stage?) {
  proved require if handed_on is some(stage) {
    every pole: Pole { not stage.has_fallen(pole) }
  }

  if handed_on is none { @sweep_stage() }
  giver = @holder()
  if @is_first_turn() { @first_turns_from += 1 }
  @turn = @next_position()
  if handed_on is some(stage) {
    @stage = stage
    @handed_on_by = giver
  }
}

fn Show.sweep_stage(edit self) {
  @stage = opening_stage(edit @rng)
  @handed_on_by = none
}

// From now on, latecomers owe at least what that player would after losing this round.
fn Show.raise_latecomer_bill(edit self, position: Size) {
  @latecomer_bill = max(@latecomer_bill, @cast[position].bill + @stage.worth())
}

// A latecomer's bill would end the show as they joined it.
pub fn Show.is_too_late_to_join(self) -> Bool { @latecomer_bill >= final_bill }

// Puts a latecomer last in the order of turns, and returns what they owe.
pub fn Show.add_latecomer(edit self, name: Str) -> Int fails PlayRefusal {
  require not @is_over() and @cast.all(player => player.name != name)
  claim if old @latecomer_bill >= 40 {
    fails :too_late
  } else if old @turn == old @first_turns_from {
    fails :during_first_turn
  } else {
    succeeds
  }

  claim if fails { identical(self, old self) }

  // Everyone else keeps their order and their bill, and the turn goes on as it was.
  claim if succeeds { @cast == old @cast + [Player { name, bill: result }] }
  claim identical(self, Show { ..old self, cast: @cast })

  // Arriving late is no way to get ahead of anyone, or to end the show.
  claim if succeeds {
    result == old @latecomer_bill and every player in @cast { player.bill <= result }
  }

  claim not @is_over()

  if @is_too_late_to_join() { fail PlayRefusal.too_late }
  if @is_first_turn() { fail PlayRefusal.during_first_turn }
  @cast.push(Player { name, bill: @latecomer_bill })
  @latecomer_bill
}

// Takes a player out of the cast, if they're in it. Leaving a wobbling stage may raise what
// latecomers owe, and may call the round off. Returns true if it's called off.
pub fn Show.withdraw(edit self, name: Str) -> Bool {
  require @cast.size >= 2
  spec holder = (old @cast)[old @turn].name
  spec successor = (old @cast)[(old @turn + 1) % (old @cast).size].name

  // Everyone else stays, in the same order and with the same bill.
  claim @cast == (old @cast).filter(player => player.name != name)
  claim every player in @cast { (old @cast).has(player) }

  // The turn only moves if it was the leaver's, and then to the next player.
  claim @cast[@turn].name == if name == holder { successor } else { holder }

  spec comes_back = name == holder and old @handed_on_by == successor and (old @cast).size > 2
  claim result == (wobbles(old @stage) and (old @handed_on_by == name or comes_back))
  claim if result {
    is_opening(@stage) and not wobbles(@stage)
  } else {
    @stage == old @stage and @handed_on_by == old @handed_on_by
  }

  claim @next_plate == old @next_plate

  // A latecomer who inherits a turn has still to finish their first.
  claim every was, before in old @cast {
    every position, after in @cast {
      if before.name == after.name {
        (position < @first_turns_from) == (was < old @first_turns_from)
      }
    }
  }

  // A latecomer's bill rises no further than the leaver's would have for losing this round.
  claim @latecomer_bill == old @latecomer_bill or any leaver in old @cast {
    leaver.name == name
      and answers_for_stage(old self, name)
      and @latecomer_bill == leaver.bill + (old @stage).worth()
  }

  position = @cast.find_where(player => player.name == name) else return false
  is_wobbling = not rescue.wobbling(@stage).is_empty()

  // Any latecomer may be this player under a new name, so they owe what the round could have cost.
  if is_wobbling and @could_lose_challenge(position) { @raise_latecomer_bill(position) }

  is_called_off = is_wobbling and @leaves_nobody_to_challenge(position)
  if is_called_off { @sweep_stage() }

  // Those who came after them in the order move up.
  _ = @cast.remove(position)
  if position < @first_turns_from { @first_turns_from -= 1 }
  @turn = if position < @turn { @turn - 1 } else { @turn % @cast.size }
  is_called_off
}

fn Show.is_giver(self, position: Size) -> Bool { @handed_on_by == @cast[position].name }

fn Show.could_lose_challenge(self, position: Size) -> Bool {
  position == @turn or @is_giver(position)
}

// Nobody else should answer for a stage that the leaver handed on. Nor should a stage come back to
// its giver, who would pay for a challenge whether it was right or wrong.
fn Show.leaves_nobody_to_challenge(self, leaver: Size) -> Bool {
  @is_giver(leaver) or (leaver == @turn and @cast.size > 2 and @is_giver(@next_position()))
}
