import fake_net
import net
import random
import tasks
import ./narration { miss_warning }
import ./samples { empty_poles, nine_dollar_show }
import ./stage { Stage, poles_where }

with fake_net

// A room only stores a socket, so any will do.
fn any_flush() -> Flushed { Flushed(net.listen("127.0.0.1", 0).id()) }

// Takes what a member has been sent.
fn Room.read(edit self, member: MemberId) -> Outbox { @take_output(member, any_flush()) }

test "a member who stops reading is cut off, and the others carry on" {
  var room = Room.new("main")
  ann = room.join("ann")
  bob = room.join("bob")
  for _ in 0..1000 {
    cat = room.join("cat")
    room.leave(cat)
    expect not room.read(bob).is_last
  }

  unread = room.read(ann)
  expect unread.is_last and unread.text.ends_with(".\nYou fell too far behind. Goodbye.\n")
  expect unread.text.size < 17_000
}

test "an alarm that came due just before a move doesn't cost the next player their turn" {
  var room = Room.new("main")
  ann = room.join("ann")
  bob = room.join("bob")
  room.act(ann, :start)
  _ = tasks.sleep(100s)
  room.catch_up(can_keep: true)
  _ = tasks.sleep(20s)
  expect room.is_due(Clock.monotonic())

  // The timekeeper has seen that the room is due, but ann's move gets in first.
  stage = room.show?.stage else panic("no show is on")
  room.act(ann, :go(empty_poles(stage).first_items(1)))
  expect room.read(bob).text.contains("Your plates now, bob!")
  room.catch_up(can_keep: true)
  expect not room.has_output(bob)
}

test "a name's earlier owner can't act or leave for its next" {
  var room = Room.new("main")
  _ = room.join("ann")
  earlier = room.join("bob")
  room.leave(earlier)
  later = room.join("bob")
  _ = room.read(later)
  room.act(earlier, :start)
  room.leave(earlier)
  room.act(later, :look)
  expect room.read(later).text.starts_with("In this room: ann, bob.\nType `start`")
}

fn Room.current_show(self) -> edit Show { @show else panic("no show is on") }

// Lets the holder's time run out.
fn Room.sit_out_turn(edit self) {
  for delay in [100s, 20s] {
    _ = tasks.sleep(delay)
    @catch_up(can_keep: true)
  }
}

// Charges $6 a turn behind the room's back, so that it counts none of them as missed.
fn Room.run_up_bills(edit self, turns: Int) {
  edit show = @current_show()
  for _ in 0..turns { _ = show.make_move(show.holder(), :freeze) }
}

fn Room.expect_warning(edit self, member: MemberId) {
  expect @read(member).text.ends_with("Miss your next turn too and you'll lose your place.\n")
  @confirm_warning(member)
}

test "a first miss that ends the show brings no warning, and isn't counted in the next" {
  var room = Room.new("main")
  ann = room.join("ann")
  _ = room.join("bob")
  room.act(ann, :start)
  room.run_up_bills(12)
  room.sit_out_turn()
  expect room.read(ann).text.ends_with("bob: you win!\nType `start` for another show.\n")

  room.act(ann, :start)
  room.sit_out_turn()
  outbox = room.read(ann)
  expect outbox.text.ends_with("you'll lose your place.\n") and not outbox.is_last
}

test "when a second miss ends the show, the winners are settled before the player leaves" {
  var room = Room.new("main")
  ann = room.join("ann")
  bob = room.join("bob")
  _ = room.join("cy")
  room.act(ann, :start)
  room.sit_out_turn()
  room.expect_warning(ann)
  room.run_up_bills(17)
  room.sit_out_turn()

  ending = """
    ann is charged $6 for 3 pieces of crockery.
    Bills:
      $42 ann
      $36 bob
      $36 cy

    The curtain falls.
    Take a bow, bob: you win!
    Take a bow, cy: you win!
    Type `start` for another show.
    """
  expect room.read(bob).text.ends_with("{ending}\nann leaves.\n")
  outbox = room.read(ann)
  expect outbox.is_last
  expect outbox.text.ends_with("{ending}\nYou missed two turns in a row. Goodbye.\n")
}

test "someone who is put out has no hold on their name while the goodbye is still unsent" {
  var room = Room.new("main")
  earlier = room.join("ann")
  room.act(earlier, :start)
  room.sit_out_turn()
  room.expect_warning(earlier)
  _ = tasks.sleep(understudy_pause)
  room.catch_up(can_keep: true)
  room.sit_out_turn()
  expect not room.is_empty()

  later = room.join("ann")
  key = room.place("ann").key.text()
  room.act(earlier, :start)
  expect room.read(earlier).text.ends_with("You missed two turns in a row. Goodbye.\n")
  room.leave(earlier)
  expect room.read(later).text.lines() == [
    "If you're cut off in a show, connect again within three minutes and type:",
    "back ann main {key}",
    "In this room: ann.",
    "Type `start` when everyone is here. If you're alone, you'll play Wobbles.",
  ]
  room.leave(later)
  expect room.is_empty()
}

test "the player after one who is put out has two whole minutes" {
  var room = Room.new("main")
  ann = room.join("ann")
  bob = room.join("bob")
  _ = room.join("cy")
  room.act(ann, :start)
  room.sit_out_turn()
  room.expect_warning(ann)
  room.run_up_bills(2)
  room.sit_out_turn()
  expect room.read(bob).text.ends_with("ann leaves.\n")

  _ = tasks.sleep(100s - 1ms)
  expect not room.is_due(Clock.monotonic())
  _ = tasks.sleep(1ms)
  room.catch_up(can_keep: true)
  expect not room.is_due(Clock.monotonic() + 20s - 1ms) and room.is_due(Clock.monotonic() + 20s)
}

test "a warning that comes late still leaves a whole minute" {
  var room = Room.new("main")
  ann = room.join("ann")
  _ = tasks.sleep(1h)
  room.catch_up(can_keep: true)
  _ = tasks.sleep(1m - 1ms)
  room.catch_up(can_keep: true)
  outbox = room.read(ann)
  expect outbox.text.ends_with("to keep your place.\n") and not outbox.is_last

  _ = tasks.sleep(1ms)
  room.catch_up(can_keep: true)
  expect room.read(ann).is_last
}

fn Room.return_of(edit self, name: Str) -> MemberId { @come_back(name, @place(name).key) }

test "a connection that's been replaced can't act or leave, and the room keeps nothing for it" {
  var room = Room.new("main")
  earlier = room.join("ann")
  var later = earlier
  for _ in 0..1000 { later = room.return_of("ann") }
  expect room.outboxes.keys() == [later]

  before = copy room
  _ = tasks.sleep(1s)
  room.hear(earlier)
  room.act(earlier, each(:start, :look, :key))
  expect room.has_output(earlier) and room.read(earlier) == replaced
  room.leave(earlier)
  expect room.places == before.places and room.outboxes == before.outboxes and room.show is none
}

test "the seconds that are left are rounded down, before and after the hurry" {
  var room = Room.new("main")
  room.act(room.join("ann"), :start)
  (elapsed, left) = each(
    (0s, "120 seconds"),
    (1ms, "119 seconds"),
    (100s, "20 seconds"),
    (118.5s, "1 second"),
    (119.5s, "0 seconds"),
    (120.2s, "0 seconds"),
  )
  _ = tasks.sleep(min(elapsed, 100s))
  room.catch_up(can_keep: true)
  _ = tasks.sleep(elapsed - min(elapsed, 100s))
  ann = room.return_of("ann")
  expect room.read(ann).text.ends_with(" in it.\nYou have {left} left.\n")
}

test "a miss isn't held against someone who comes back after the show" {
  var room = Room.new("main")
  ann = room.join("ann")
  bob = room.join("bob")
  room.act(ann, :start)
  room.sit_out_turn()
  during = room.return_of("ann")
  expect room.read(during).text.ends_with(".\n{miss_warning}\n")
  room.leave(bob)
  after = room.return_of("ann")
  expect room.read(after).text.ends_with("you'll play Wobbles.\n")
}

test "a warning that never left the outbox doesn't count, until it's sent on coming back" {
  var room = Room.new("main")
  ann = room.join("ann")
  bob = room.join("bob")
  room.act(ann, :start)
  if each(false, true) {  // She falls so far behind that there's no room for the warning.
    for _ in 0..100 { room.act(ann, :look) }
    expect room.read(ann).is_last
  }

  for _ in 0..2 {
    room.sit_out_turn()
    room.run_up_bills(1)
    expect not room.read(bob).text.contains("ann leaves.")
  }

  later = room.return_of("ann")
  expect room.read(later).text.contains(miss_warning)
  room.confirm_warning(later)
  room.sit_out_turn()
  expect room.read(later).text.ends_with("You missed two turns in a row. Goodbye.\n")
}

// ann misses a turn, and her connection takes the warning. Then it's her turn again.
fn send_ann_a_warning(edit room: Room, turns_between: Int) -> (MemberId, MemberId) {
  ann = room.join("ann")
  bob = room.join("bob")
  room.act(ann, :start)
  room.sit_out_turn()
  expect room.read(ann).text.ends_with("{miss_warning}\n")
  room.run_up_bills(turns_between)
  (ann, bob)
}

test "a connection that's cut off for a lost warning plays no more, and its end changes nothing" {
  var room = Room.new("main")
  (ann, _) = send_ann_a_warning(edit room, turns_between: 1)
  room.sit_out_turn()
  outbox = room.read(ann)
  expect outbox.is_last and outbox.text.ends_with("\nYou fell too far behind. Goodbye.\n")

  before = copy room
  _ = tasks.sleep(1s)
  room.confirm_warning(ann)
  room.act(ann, :look)
  room.cut_off(ann, can_keep: true)
  expect room.places == before.places and room.away_count() == 1
}

test "a player whose warning is lost leaves after the curtain, like anyone who is cut off" {
  var room = Room.new("main")
  (ann, bob) = send_ann_a_warning(edit room, turns_between: 11)
  room.sit_out_turn()
  expect room.read(bob).text.ends_with("Type `start` for another show.\nann leaves.\n")
  expect room.read(ann).text.ends_with("show.\nYou fell too far behind. Goodbye.\n")
}

test "a warning that arrives after its miss was made up for doesn't count for the next" {
  var room = Room.new("main")
  (ann, _) = send_ann_a_warning(edit room, turns_between: 1)
  room.act(ann, :go(empty_poles(room.current_show().stage).first_items(1)))
  for _ in 0..2 {
    room.run_up_bills(1)
    room.sit_out_turn()
    room.confirm_warning(ann)
  }

  expect room.away_count() == 1
}

test "an away player can win, and leaves just after the curtain" {
  var room = Room.new("main")
  ann = room.join("ann")
  bob = room.join("bob")
  cy = room.join("cy")
  room.act(ann, :start)
  room.run_up_bills(17)
  room.act(cy, :go(empty_poles(room.current_show().stage).first_items(1)))
  room.cut_off(cy, can_keep: true)
  room.sit_out_turn()
  expect room.read(bob).text.ends_with(
    "The curtain falls.\nTake a bow, cy: you win!\nType `start` for another show.\ncy leaves.\n"
  )
  expect room.places.keys() == ["ann", "bob"]
}

test "an away player whose miss ends the show leaves once, warned or not" {
  var room = Room.new("main")
  ann = room.join("ann")
  bob = room.join("bob")
  room.act(ann, :start)
  room.sit_out_turn()
  if each(false, true) { room.expect_warning(ann) }
  room.run_up_bills(11)
  room.cut_off(ann, can_keep: true)
  room.sit_out_turn()
  expect room.read(bob).text.ends_with("Type `start` for another show.\nann leaves.\n")
}

test "a place is gone after exactly three minutes, even before the clock's next tick" {
  var room = Room.new("main")
  ann = room.join("ann")
  room.act(ann, :start)
  room.cut_off(ann, can_keep: true)
  _ = tasks.sleep(3m - 1ms)
  room.cut_off(room.return_of("ann"), can_keep: true)
  _ = tasks.sleep(3m)
  expect room.return_of("ann") fails NoPlace {}
  room.catch_up(can_keep: true)
  expect room.is_empty()
}

test "of two players who are cut off within a tick, the later outlasts the other" {
  var room = Room.new("main")
  var players = [("ann", room.join("ann")), ("bob", room.join("bob"))]
  room.act(players[0].1, :start)
  eve = room.join("eve")
  if each(false, true) { players.reverse() }
  for (_, member) in players {
    room.cut_off(member, can_keep: true)
    _ = tasks.sleep(1ms)
  }

  _ = tasks.sleep(3m)
  room.catch_up(can_keep: true)
  expect room.read(eve).text.ends_with("""
    {players[0].0} leaves.

    The curtain falls.
    Take a bow, {players[1].0}: you win!
    Type `start` for another show.
    {players[1].0} leaves.

    """)
}

// A room whose members are playing that show.
fn room_playing(show: Show) -> Room {
  var room = Room.new("main")
  members = show.cast.map(player => room.join(player.name))
  room.act(members[0], :start)
  room.show = show
  room
}

fn Room.member(self, name: Str) -> MemberId {
  @connection_of(name) else panic("{name} isn't connected")
}

// Returns what each member is sent when one of them does that, in the order of joining.
fn Room.hear_all(edit self, name: Str, action: Action) -> List<Text> {
  members = @places.keys().map(other => @member(other))
  for member in members { _ = @read(member) }
  @act(@member(name), action)
  members.map(member => @read(member).text)
}

test "a latecomer starts at what a leaver would have owed for their wobbling stage" {
  (leaver, turn, beats_left, is_called_off, owed) = each(
    ("cy", 0, 5, true, 22),
    ("cy", 2, 5, false, 22),
    ("cy", 0, 14, true, 22),
    ("cy", 0, 15, false, 13),
    ("cy", 2, 15, false, 13),
    ("cy", 1, 5, false, 13),
    ("bob", 1, 5, false, 13),
    ("bob", 2, 5, true, 13),
    ("ann", 0, 5, false, 15),
  )
  before = nine_dollar_show(13, turn, beats_left)
  var room = room_playing(before)
  member = room.member(leaver)
  match each("quits", "has no place kept", "stays away") {
    "quits" => room.leave(member)
    "has no place kept" => room.cut_off(member, can_keep: false)
    else => {
      room.cut_off(member, can_keep: true)
      _ = tasks.sleep(3m)
      room.catch_up(can_keep: true)  // The turn clock runs late, so it only hurries the holder.
    }
  }

  expect (room.current_show().stage != before.stage) == is_called_off
  expect room.current_show().cast == before.cast.filter(player => player.name != leaver)
  name = each("zed", leaver)
  _ = room.join(name)
  expect room.hear_all(name, :play) == List.filled(3, "{name} joins the show, owing ${owed}.\n")
}

test "it's too late to join a show once a latecomer would owe $40, but not the next show" {
  cy_bill = each(30, 31, 39)
  var room = room_playing(nine_dollar_show(cy_bill, 0, 5))
  room.leave(room.member("cy"))
  welcome = room.read(room.join("zed")).text
  if cy_bill == 30 {
    expect welcome.contains("\nA show is on. Type `play` to join it.\nBills:")
    expect room.hear_all("zed", :play) == List.filled(3, "zed joins the show, owing $39.\n")
    return
  }

  before = copy room
  expect room.hear_all("zed", :play) == ["", "", "It's too late to join this show.\n"]
  expect room.view("zed") == before.view("zed")
    and room.alarm == before.alarm
    and room.places == before.places
  expect room.hear_all("ann", :play) == ["You're already in the show.\n", "", ""]
  for view in [welcome, room.hear_all("zed", :look)[2]] {
    expect view.contains("\nA show is on.\nBills:\n   $6 ann\n   $0 bob\n+")
  }

  route = empty_poles(room.current_show().stage).first_items(1)
  expect room.hear_all("ann", :go(route))[2].contains("Your plates now, bob!")
  room.leave(room.member("bob"))
  room.act(room.member("ann"), :start)
  _ = room.join("dee")
  expect room.hear_all("dee", :play) == List.filled(3, "dee joins the show, owing $0.\n")
}

// The holder makes a move without a thought for the plates, so some drop them.
fn Room.move_carelessly(edit self, edit rng: random.Rng) {
  show = copy @current_show()
  is_challenge =
    rng.chance(0.2) and show.stage.plates.any(plate => plate?.beats_left is some(..=14))
  pole = rng.choice(empty_poles(show.stage)) else 0
  @act(@member(show.holder()), if is_challenge { :challenge } else { :go([pole]) })
}

// The most that a fair order could put before ann's next turn is one for each other player, and
// one for each newcomer that the room can hold.
test "however the others join and leave, ann's turn comes round" (seed: u32) {
  var rng = random.new(seed), room = Room.new("main"), turns_left = 0
  ann = room.join("ann")
  flushed = any_flush()
  (eagerness, loyalty) = (rng.float(), rng.float())
  for step in 0..300 {
    while room.places.size < 2 or (room.places.size < max_members and rng.chance(eagerness)) {
      _ = room.join(
        ["a", "b", "c", "d", "e", "f", "g"].first_where(name => not room.places.has(name))
          else panic("a name is free")
      )
    }

    if room.show is none { room.act(ann, :start) }
    for name in room.places.keys() {
      if rng.chance(eagerness) { room.act(room.member(name), :play) }
    }

    holder = room.current_show().holder()
    others = room.places.keys().filter(name => name != "ann")
    if holder == "ann" { turns_left = room.current_show().cast.size + max_members - 1 }
    if rng.chance(0.1) {
      room.leave(room.member(others[rng.below(others.size)]))
    } else {
      if holder == "ann" or rng.chance(0.5) { room.move_carelessly(edit rng) }
      if holder != "ann" and not rng.chance(loyalty) { room.leave(room.member(holder)) }
    }

    if room.show is some(show) and show.holder() != holder { turns_left -= 1 }
    expect turns_left >= 0
    for name in room.places.keys() { _ = room.take_output(room.member(name), flushed) }
  }
}

// A slow model of who keeps their place, which counts seconds and missed turns. It only asks the
// room what the show looks like, and whether one is on.
type Model {
  flushed: Flushed,
  guests: Map<Text, Guest> = Map(),
  turn: (Text, Stage)? = none,
  turn_seconds: Int = 0,
  seen: Set<Text> = Set(),
}

// `id` is their latest connection, which has ended if they're away.
data Guest {
  id: MemberId,
  key: Text,
  is_playing: Bool = false,
  has_first_turn_due: Bool = false,  // Only for a latecomer.
  has_miss: Bool = false,
  is_warned: Bool = false,
  has_dead_link: Bool = false,
  silent_seconds: Int = 0,
  away_seconds: Int? = none,
}

const goodbyes: List<Text> = ["You missed two", "You fell too far", "You were silent"]
const all_notices: List<Text> = goodbyes + ["Miss your next", "Still there?"]
const absences: List<Text> = ["came back", "came back on their turn", "stayed away"]
const arrivals: List<Text> = ["joined late", "was put off", "was warned late"]
const things_to_see = all_notices.size + absences.size + arrivals.size

fn Model.forget(edit self, name: Str) { @guests.retain((other, _) => other != name) }

// Expects each guest to have been sent just the notice that's due and nobody else's key, and lets
// go of those put out.
fn Model.check(edit self, edit room: Room, due: Map<Text, Text>, can_keep: Bool = true) {
  for name in @guests.keys() {
    guest = copy @guests[name]
    notice = due.get(name) else ""
    if guest.away_seconds is some(seconds) {
      if seconds == 180 { @seen.add("stayed away") }
      if seconds == 180 or notice == "You missed two" or room.show is none { @forget(name) }
      continue
    }

    outbox = room.take_output(guest.id, @flushed)
    for other in all_notices {
      expect outbox.text.count(other) == if other == notice { 1 } else { 0 }
    }

    expect @guests.all((other, owner) => other == name or not outbox.text.contains(owner.key))
    expect outbox.is_last == goodbyes.has(notice)
    if notice != "" { @seen.add(notice) }
    if notice == "Miss your next" and not guest.has_dead_link { @restore_link(edit room, name) }
    if outbox.is_last {
      is_kept = notice == "You fell too far" and can_keep and room.show is not none
      if is_kept { @guests[name].away_seconds = 0 } else { @forget(name) }
      room.cut_off(guest.id, can_keep: true)
    }
  }

  expect room.places.keys() == @guests.keys()
  expect room.away_count() == @guests.count((_, guest) => guest.away_seconds is not none)
  expect room.is_empty() == @guests.is_empty()
  for _, edit guest in @guests {
    if guest.is_playing and room.show is none { guest = Guest { id: guest.id, key: guest.key } }
  }

  turn = room.show.map(show => (show.holder(), show.stage))
  if turn != @turn { @turn_seconds = 0 }
  @turn = turn
}

// All that the guest's connection has taken reaches their machine.
fn Model.restore_link(edit self, edit room: Room, name: Str) {
  edit guest = @guests[name]
  room.confirm_warning(guest.id)
  if guest.has_dead_link and guest.has_miss and not guest.is_warned { @seen.add("was warned late") }
  guest.has_dead_link = false
  guest.is_warned = guest.has_miss
}

fn Model.pass_ten_seconds(edit self, edit room: Room, can_keep: Bool) {
  before = copy room.show
  _ = tasks.sleep(10s)
  if room.is_due(Clock.monotonic()) { room.catch_up(can_keep) }

  @turn_seconds += 10
  var due = Map<Text, Text>()
  for name, edit guest in @guests {
    guest.silent_seconds += 10
    guest.away_seconds = guest.away_seconds.map(seconds => seconds + 10)
    if not guest.is_playing {
      if guest.silent_seconds == 540 { due[name] = "Still there?" }
      if guest.silent_seconds == 600 { due[name] = "You were silent" }
    } else if before is some(show) and show.holder() == name and @turn_seconds == 120 {
      guest.has_first_turn_due = false
      had_miss = replace(edit guest.has_miss, true)
      if guest.is_warned {
        due[name] = "You missed two"
      } else if had_miss {
        due[name] = "You fell too far"
      } else if show.cast[show.turn].bill + show.stage.worth() < 40 {
        due[name] = "Miss your next"
      }
    }
  }

  // Unless the understudy moves, only a holder whose time has run out can be charged.
  if before is some(earlier) and earlier.holder() != "Wobbles" and room.show is some(later) {
    for player in later.cast {
      is_late = player.name == earlier.holder() and @turn_seconds == 120
      expect earlier.cast.has(player) == not is_late
    }
  }

  @check(edit room, due, can_keep)
}

fn Model.hang_up(edit self, edit room: Room, name: Str, can_keep: Bool) {
  room.cut_off(@guests[name].id, can_keep)
  if @guests[name].is_playing and can_keep { @guests[name].away_seconds = 0 } else { @forget(name) }
  @check(edit room, Map())
}

// The guest comes back, whether or not they were away, and then their old connection ends.
fn Model.come_back(edit self, edit room: Room, name: Str) {
  edit guest = @guests[name]
  earlier = guest.id
  guest.id = room.come_back(name, Key.parse(guest.key) else panic("that isn't a key"))
  room.cut_off(earlier, can_keep: true)

  is_holder = room.show?.holder() == name
  welcome = room.outbox(guest.id).text
  expect welcome.ends_with("You have {120 - @turn_seconds} seconds left.\n") == is_holder
  if guest.away_seconds is not none {
    @seen.add(if is_holder { "came back on their turn" } else { "came back" })
  }

  guest.away_seconds = none
  guest.silent_seconds = 0
  var due = Map<Text, Text>()
  if guest.has_miss { due[name] = "Miss your next" }
  @check(edit room, due)
}

// The guest sends a line, which is a blank one if there's no action.
fn Model.send(edit self, edit room: Room, name: Str, action: Action?) {
  is_first_turn = room.show is some(on) and @guests.get(on.holder())?.has_first_turn_due == true
  edit guest = @guests[name]
  guest.silent_seconds = 0
  room.hear(guest.id)
  had_show = room.show is not none
  if action is some(sent) { room.act(guest.id, sent) }
  reply = room.outbox(guest.id).text
  if reply.contains("{name} takes over") or reply.contains("{name} challenges") {
    guest.has_miss = false
    guest.is_warned = false
    guest.has_first_turn_due = false
  }

  is_open = room.show is some(show) and show.latecomer_bill < 40
  wants_in = action is some(:play) and is_open and not guest.is_playing
  is_latecomer = wants_in and not is_first_turn
  expect reply.contains("Type `play` again") == (wants_in and is_first_turn)
  if wants_in and is_first_turn { @seen.add("was put off") }
  expect reply.contains("{name} joins the show") == is_latecomer
  if is_latecomer {
    guest.is_playing = true
    guest.has_first_turn_due = true
    @seen.add("joined late")
  }

  if action is some(:start) and not had_show {
    for _, edit player in @guests { player.is_playing = true }
  }

  @check(edit room, Map())
}

test "members are warned, kept and put out just when a slow model says" (seed: u32) {
  var rng = random.new(seed), room = Room.new("main"), model = Model { flushed: any_flush() }
  for step in 0..20_000 {
    if step >= 1500 and model.seen.size == things_to_see { break }
    anyone = ["ann", "bob", "cy", "dee"][rng.below(4)]
    name = if rng.chance(0.5) and room.show is some(show) { show.holder() } else { Text(anyone) }
    if name == "Wobbles" or rng.chance(0.1) {
      for _ in 0..rng.below(if rng.chance(0.2) { 70 } else { 14 }) {
        model.pass_ten_seconds(edit room, can_keep: rng.chance(0.9))
      }
    } else if not model.guests.has(name) {
      id = room.join(name)
      model.guests[name] = Guest { id, key: room.place(name).key.text() }
      model.check(edit room, Map())
    } else if model.guests[name].away_seconds is not none {
      if rng.chance(0.2) { model.come_back(edit room, name) }
    } else if model.guests[name].has_dead_link and rng.chance(0.1) {
      model.restore_link(edit room, name)
    } else if rng.chance(0.05) {
      model.guests[name].has_dead_link = true
    } else if rng.chance(0.02) {
      model.come_back(edit room, name)
    } else if rng.chance(0.05) {
      model.hang_up(edit room, name, can_keep: rng.chance(0.9))
    } else if rng.chance(0.02) {
      room.leave(model.guests[name].id)
      model.forget(name)
      model.check(edit room, Map())
    } else if room.show is not none and not model.guests[name].is_playing and rng.chance(0.5) {
      model.send(edit room, name, :play)
    } else {
      model.send(edit room, name, match rng.below(22) {
        0 => :start
        1 | 2 => none
        3 | 4 => :look
        5..=7 => :challenge
        8 => :key
        9 => :play
        else => :go(rng.sample(poles_where(_ => true), rng.between(1, 2)))
      })
    }
  }

  expect model.seen.size == things_to_see
}
