// Slow models of the stage and of a room, which call none of the game's own rules.
import random
import tasks
import ./command { Action }
import ./delivery { Flushed }
import ./key { Key }
import ./room { MemberId, Room, key_in, names_in, show_in, unsent_text }
import ./route { Change, Event }
import ./stage { Crockery, Plate, Pole, Stage, poles_where }

// A model that tries every step and every spin, one beat at a time. `deadlines` has the beats that
// each pole's plate has left, and a state is a column, a row and the poles still to be spun.
pub fn can_be_saved(start: Int, deadlines: Map<Int, Int>) -> Bool {
  var states = Set.of([(start % 4, start / 4, deadlines.keys())]), beat = 0
  while not states.is_empty() {
    beat += 1
    var next = Set<(Int, Int, List<Int>)>()
    for (x, y, waiting) in states {
      if waiting.is_empty() { return true }
      if waiting.any(pole => deadlines.get(pole) is some(last) and last < beat) { continue }
      next.add((x, y, waiting.filter(pole => pole != 4 * y + x)))
      for (to_x, to_y) in [(x - 1, y), (x + 1, y), (x, y - 1), (x, y + 1)] {
        if 0 <= to_x < 4 and 0 <= to_y < 3 { next.add((to_x, to_y, waiting)) }
      }
    }

    states = next
  }

  false
}

// A model that plays one beat at a time. Each beat is a step or a spin.
pub fn walk_slowly(edit stage: Stage, route: [Pole], new_plate: Crockery) -> List<Event> {
  var events = List<Event>(), beat = 0, done = 0
  while route.get(done) is some(goal) {
    beat += 1
    is_spinning = stage.performer == goal
    for pole in 0..12 {
      edit plate = stage.plates[pole] else continue
      if plate.beats_left == 0 or (is_spinning and pole == goal) { continue }
      plate.beats_left -= 1
      if plate.beats_left == 0 {
        events.push(Event { beat, pole, kind: plate.kind, change: :fell })
      }
    }

    if not is_spinning {
      across = (goal % 4 - stage.performer % 4).sign()
      stage.performer += if across != 0 { across } else { 4 * (goal - stage.performer).sign() }
      continue
    }

    done += 1
    plate = stage.plates[goal] else Plate.fresh(new_plate)
    if plate.beats_left == 0 { continue }
    change: Change = if stage.plates[goal] is none {
      :started
    } else {
      :respun(plate.beats_left - 1)
    }

    events.push(Event { beat, pole: goal, kind: plate.kind, change })
    stage.plates[goal] = Plate.fresh(plate.kind)
  }

  events
}

pub fn worth(stage: Stage) -> Int {
  stage.plates.sum(plate => match plate?.kind {
    none => 0
    some(:saucer) => 1
    some(:bowl) => 2
    some(:platter) => 3
  })
}

// A slow model of who keeps their place, which counts seconds and missed turns. It only asks the
// room what the show looks like, and whether one is on.
pub type RoomModel {
  flushed: Flushed,
  guests: Map<Text, Guest> = Map(),
  turn: (Text, Stage)? = none,
  turn_seconds: Int = 0,
  seen: Set<Text> = Set(),
}

// `id` is their latest connection, which has ended if they're away.
data Guest {
  id: MemberId,
  key: Text,
  is_playing: Bool = false,
  has_first_turn_due: Bool = false,  // Only for a latecomer.
  has_miss: Bool = false,
  is_warned: Bool = false,
  has_dead_link: Bool = false,
  silent_seconds: Int = 0,
  away_seconds: Int? = none,
}

const goodbyes: List<Text> = ["You missed two", "You fell too far", "You were silent"]
const notices: List<Text> = goodbyes + ["Miss your next", "Still there?"]
const absences: List<Text> = ["came back", "came back on their turn", "stayed away"]
const arrivals: List<Text> = ["joined late", "was put off", "was warned late"]
const things_to_see = notices.size + absences.size + arrivals.size

pub fn RoomModel.new(flushed: Flushed) -> RoomModel { RoomModel { flushed } }

pub fn RoomModel.has_seen_everything(self) -> Bool { @seen.size == things_to_see }

fn RoomModel.forget(edit self, name: Str) { @guests.retain((other, _) => other != name) }

// Expects each guest to have been sent just the notice that's due and nobody else's key, and lets
// go of those put out.
fn RoomModel.check(edit self, edit room: Room, due: Map<Text, Text>, can_keep: Bool = true) {
  for name in @guests.keys() {
    guest = copy @guests[name]
    notice = due.get(name) else ""
    if guest.away_seconds is some(seconds) {
      if seconds == 180 { @seen.add("stayed away") }
      if seconds == 180 or notice == "You missed two" or show_in(room) is none { @forget(name) }
      continue
    }

    outbox = room.take_output(guest.id, @flushed)
    for other in notices {
      expect outbox.text.count(other) == if other == notice { 1 } else { 0 }
    }

    expect @guests.all((other, owner) => other == name or not outbox.text.contains(owner.key))
    expect outbox.is_last == goodbyes.has(notice)
    if notice != "" { @seen.add(notice) }
    if notice == "Miss your next" and not guest.has_dead_link { @restore_link(edit room, name) }
    if outbox.is_last {
      is_kept = notice == "You fell too far" and can_keep and show_in(room) is not none
      if is_kept { @guests[name].away_seconds = 0 } else { @forget(name) }
      room.cut_off(guest.id, can_keep: true)
    }
  }

  expect names_in(room) == @guests.keys()
  expect room.away_count() == @guests.count((_, guest) => guest.away_seconds is not none)
  expect room.is_empty() == @guests.is_empty()
  for _, edit guest in @guests {
    if guest.is_playing and show_in(room) is none { guest = Guest { id: guest.id, key: guest.key } }
  }

  turn = show_in(room).map(show => (show.holder(), show.stage))
  if turn != @turn { @turn_seconds = 0 }
  @turn = turn
}

// All that the guest's connection has taken reaches their machine.
fn RoomModel.restore_link(edit self, edit room: Room, name: Str) {
  edit guest = @guests[name]
  room.confirm_warning(guest.id)
  if guest.has_dead_link and guest.has_miss and not guest.is_warned { @seen.add("was warned late") }
  guest.has_dead_link = false
  guest.is_warned = guest.has_miss
}

fn RoomModel.pass_ten_seconds(edit self, edit room: Room, can_keep: Bool) {
  before = show_in(room)
  _ = tasks.sleep(10s)
  if room.is_due(Clock.monotonic()) { room.catch_up(can_keep) }

  @turn_seconds += 10
  var due = Map<Text, Text>()
  for name, edit guest in @guests {
    guest.silent_seconds += 10
    guest.away_seconds = guest.away_seconds.map(seconds => seconds + 10)
    if not guest.is_playing {
      if guest.silent_seconds == 540 { due[name] = "Still there?" }
      if guest.silent_seconds == 600 { due[name] = "You were silent" }
    } else if before is some(show) and show.holder() == name and @turn_seconds == 120 {
      guest.has_first_turn_due = false
      had_miss = replace(edit guest.has_miss, true)
      if guest.is_warned {
        due[name] = "You missed two"
      } else if had_miss {
        due[name] = "You fell too far"
      } else if show.cast[show.turn].bill + worth(show.stage) < 40 {
        due[name] = "Miss your next"
      }
    }
  }

  // Unless the understudy moves, only a holder whose time has run out can be charged.
  if before is some(earlier) and earlier.holder() != "Wobbles" and show_in(room) is some(later) {
    for player in later.cast {
      is_late = player.name == earlier.holder() and @turn_seconds == 120
      expect earlier.cast.has(player) == not is_late
    }
  }

  @check(edit room, due, can_keep)
}

fn RoomModel.hang_up(edit self, edit room: Room, name: Str, can_keep: Bool) {
  room.cut_off(@guests[name].id, can_keep)
  if @guests[name].is_playing and can_keep { @guests[name].away_seconds = 0 } else { @forget(name) }
  @check(edit room, Map())
}

// The guest comes back, whether or not they were away, and then their old connection ends.
fn RoomModel.come_back(edit self, edit room: Room, name: Str) {
  edit guest = @guests[name]
  earlier = guest.id
  guest.id = room.come_back(name, Key.parse(guest.key) else panic("that isn't a key"))
  room.cut_off(earlier, can_keep: true)

  is_holder = show_in(room)?.holder() == name
  welcome = unsent_text(room, guest.id)
  expect welcome.ends_with("You have {120 - @turn_seconds} seconds left.\n") == is_holder
  if guest.away_seconds is not none {
    @seen.add(if is_holder { "came back on their turn" } else { "came back" })
  }

  guest.away_seconds = none
  guest.silent_seconds = 0
  var due = Map<Text, Text>()
  if guest.has_miss { due[name] = "Miss your next" }
  @check(edit room, due)
}

// The guest sends a line, which is a blank one if there's no action.
fn RoomModel.send(edit self, edit room: Room, name: Str, action: Action?) {
  is_first_turn = show_in(room) is some(on) and @guests.get(on.holder())?.has_first_turn_due == true
  edit guest = @guests[name]
  guest.silent_seconds = 0
  room.hear(guest.id)
  had_show = show_in(room) is not none
  if action is some(sent) { room.act(guest.id, sent) }
  reply = unsent_text(room, guest.id)
  if reply.contains("{name} takes over") or reply.contains("{name} challenges") {
    guest.has_miss = false
    guest.is_warned = false
    guest.has_first_turn_due = false
  }

  is_open = show_in(room) is some(show) and show.latecomer_bill < 40
  wants_in = action is some(:play) and is_open and not guest.is_playing
  is_latecomer = wants_in and not is_first_turn
  expect reply.contains("Type `play` again") == (wants_in and is_first_turn)
  if wants_in and is_first_turn { @seen.add("was put off") }
  expect reply.contains("{name} joins the show") == is_latecomer
  if is_latecomer {
    guest.is_playing = true
    guest.has_first_turn_due = true
    @seen.add("joined late")
  }

  if action is some(:start) and not had_show {
    for _, edit player in @guests { player.is_playing = true }
  }

  @check(edit room, Map())
}

// Time passes or somebody does something, in both the room and the model.
pub fn RoomModel.take_random_step(edit self, edit room: Room, edit rng: random.Rng) {
  anyone = ["ann", "bob", "cy", "dee"][rng.below(4)]
  name = if rng.chance(0.5) and show_in(room) is some(show) { show.holder() } else { Text(anyone) }
  if name == "Wobbles" or rng.chance(0.1) {
    for _ in 0..rng.below(if rng.chance(0.2) { 70 } else { 14 }) {
      @pass_ten_seconds(edit room, can_keep: rng.chance(0.9))
    }
  } else if not @guests.has(name) {
    id = room.join(name)
    @guests[name] = Guest { id, key: key_in(room, name).text() }
    @check(edit room, Map())
  } else if @guests[name].away_seconds is not none {
    if rng.chance(0.2) { @come_back(edit room, name) }
  } else if @guests[name].has_dead_link and rng.chance(0.1) {
    @restore_link(edit room, name)
  } else if rng.chance(0.05) {
    @guests[name].has_dead_link = true
  } else if rng.chance(0.02) {
    @come_back(edit room, name)
  } else if rng.chance(0.05) {
    @hang_up(edit room, name, can_keep: rng.chance(0.9))
  } else if rng.chance(0.02) {
    room.leave(@guests[name].id)
    @forget(name)
    @check(edit room, Map())
  } else if show_in(room) is not none and not @guests[name].is_playing and rng.chance(0.5) {
    @send(edit room, name, :play)
  } else {
    @send(edit room, name, match rng.below(22) {
      0 => :start
      1 | 2 => none
      3 | 4 => :look
      5..=7 => :challenge
      8 => :key
      9 => :play
      else => :go(rng.sample(poles_where(_ => true), rng.between(1, 2)))
    })
  }
}
