import fake_net
import net
import random
import tasks
import ./models { RoomModel }
import ./narration { miss_warning }
import ./samples { empty_poles, nine_dollar_show }

with fake_net

// A room only stores a socket, so any will do.
fn any_flush() -> Flushed { Flushed(net.listen("127.0.0.1", 0).id()) }

// Takes what a member has been sent.
fn Room.read(edit self, member: MemberId) -> Outbox { @take_output(member, any_flush()) }

test "a member who falls 16 KB behind is told goodbye, and the others carry on" {
  var room = Room.new("main")
  ann = room.join("ann")
  bob = room.join("bob")
  for _ in 0..1000 {
    cat = room.join("cat")
    room.leave(cat)
    expect not room.read(bob).is_last
  }

  unread = room.read(ann)
  expect unread.is_last and unread.text.ends_with(".\nYou fell too far behind. Goodbye.\n")
  expect unread.text.size < 17_000
}

test "an alarm that came due just before a move doesn't cost the next player their turn" {
  var room = Room.new("main")
  ann = room.join("ann")
  bob = room.join("bob")
  room.act(ann, :start)
  _ = tasks.sleep(100s)
  room.catch_up(can_keep: true)
  _ = tasks.sleep(20s)
  expect room.is_due(Clock.monotonic())

  // The timekeeper has seen that the room is due, but ann's move gets in first.
  stage = room.show?.stage else panic("no show is on")
  room.act(ann, :go(empty_poles(stage).first_items(1)))
  expect room.read(bob).text.contains("Your plates now, bob!")
  room.catch_up(can_keep: true)
  expect not room.has_output(bob)
}

test "a name's earlier owner can't act or leave for its next" {
  var room = Room.new("main")
  _ = room.join("ann")
  earlier = room.join("bob")
  room.leave(earlier)
  later = room.join("bob")
  _ = room.read(later)
  room.act(earlier, :start)
  room.leave(earlier)
  room.act(later, :look)
  expect room.read(later).text.starts_with("In this room: ann, bob.\nType `start`")
}

fn Room.current_show(self) -> edit Show { @show else panic("no show is on") }

// Lets the holder's time run out.
fn Room.sit_out_turn(edit self) {
  for delay in [100s, 20s] {
    _ = tasks.sleep(delay)
    @catch_up(can_keep: true)
  }
}

// Charges $6 a turn behind the room's back, so that it counts none of them as missed.
fn Room.run_up_bills(edit self, turns: Int) {
  edit show = @current_show()
  for _ in 0..turns { _ = show.make_move(show.holder(), :freeze) }
}

fn Room.expect_warning(edit self, member: MemberId) {
  expect @read(member).text.ends_with("Miss your next turn too and you'll lose your place.\n")
  @confirm_warning(member)
}

test "a first miss that ends the show brings no warning, and isn't counted in the next" {
  var room = Room.new("main")
  ann = room.join("ann")
  _ = room.join("bob")
  room.act(ann, :start)
  room.run_up_bills(12)
  room.sit_out_turn()
  expect room.read(ann).text.ends_with("bob: you win!\nType `start` for another show.\n")

  room.act(ann, :start)
  room.sit_out_turn()
  outbox = room.read(ann)
  expect outbox.text.ends_with("you'll lose your place.\n") and not outbox.is_last
}

test "when a second miss ends the show, the winners are settled before the player leaves" {
  var room = Room.new("main")
  ann = room.join("ann")
  bob = room.join("bob")
  _ = room.join("cy")
  room.act(ann, :start)
  room.sit_out_turn()
  room.expect_warning(ann)
  room.run_up_bills(17)
  room.sit_out_turn()

  ending = """
    ann is charged $6 for 3 pieces of crockery.
    Bills:
      $42 ann
      $36 bob
      $36 cy

    The curtain falls.
    Take a bow, bob: you win!
    Take a bow, cy: you win!
    Type `start` for another show.
    """
  expect room.read(bob).text.ends_with("{ending}\nann leaves.\n")
  outbox = room.read(ann)
  expect outbox.is_last
  expect outbox.text.ends_with("{ending}\nYou missed two turns in a row. Goodbye.\n")
}

test "someone who is put out has no hold on their name while the goodbye is still unsent" {
  var room = Room.new("main")
  earlier = room.join("ann")
  room.act(earlier, :start)
  room.sit_out_turn()
  room.expect_warning(earlier)
  _ = tasks.sleep(understudy_pause)
  room.catch_up(can_keep: true)
  room.sit_out_turn()
  expect not room.is_empty()

  later = room.join("ann")
  key = room.place("ann").key.text()
  room.act(earlier, :start)
  expect room.read(earlier).text.ends_with("You missed two turns in a row. Goodbye.\n")
  room.leave(earlier)
  expect room.read(later).text.lines() == [
    "If you're cut off in a show, connect again within three minutes and type:",
    "back ann main {key}",
    "In this room: ann.",
    "Type `start` when everyone is here. If you're alone, you'll play Wobbles.",
  ]
  room.leave(later)
  expect room.is_empty()
}

test "the player after one who is put out has two whole minutes" {
  var room = Room.new("main")
  ann = room.join("ann")
  bob = room.join("bob")
  _ = room.join("cy")
  room.act(ann, :start)
  room.sit_out_turn()
  room.expect_warning(ann)
  room.run_up_bills(2)
  room.sit_out_turn()
  expect room.read(bob).text.ends_with("ann leaves.\n")

  _ = tasks.sleep(100s - 1ms)
  expect not room.is_due(Clock.monotonic())
  _ = tasks.sleep(1ms)
  room.catch_up(can_keep: true)
  expect not room.is_due(Clock.monotonic() + 20s - 1ms) and room.is_due(Clock.monotonic() + 20s)
}

test "a warning that comes late still leaves a whole minute" {
  var room = Room.new("main")
  ann = room.join("ann")
  _ = tasks.sleep(1h)
  room.catch_up(can_keep: true)
  _ = tasks.sleep(1m - 1ms)
  room.catch_up(can_keep: true)
  outbox = room.read(ann)
  expect outbox.text.ends_with("to keep your place.\n") and not outbox.is_last

  _ = tasks.sleep(1ms)
  room.catch_up(can_keep: true)
  expect room.read(ann).is_last
}

fn Room.return_of(edit self, name: Str) -> MemberId { @come_back(name, @place(name).key) }

test "a connection that's been replaced can't act or leave, and the room keeps nothing for it" {
  var room = Room.new("main")
  earlier = room.join("ann")
  var later = earlier
  for _ in 0..1000 { later = room.return_of("ann") }
  expect room.outboxes.keys() == [later]

  before = copy room
  _ = tasks.sleep(1s)
  room.hear(earlier)
  room.act(earlier, each(:start, :look, :key))
  expect room.has_output(earlier) and room.read(earlier) == replaced
  room.leave(earlier)
  expect room.places == before.places and room.outboxes == before.outboxes and room.show is none
}

test "the seconds that are left are rounded down, before and after the hurry" {
  var room = Room.new("main")
  room.act(room.join("ann"), :start)
  (elapsed, left) = each(
    (0s, "120 seconds"),
    (1ms, "119 seconds"),
    (100s, "20 seconds"),
    (118.5s, "1 second"),
    (119.5s, "0 seconds"),
    (120.2s, "0 seconds"),
  )
  _ = tasks.sleep(min(elapsed, 100s))
  room.catch_up(can_keep: true)
  _ = tasks.sleep(elapsed - min(elapsed, 100s))
  ann = room.return_of("ann")
  expect room.read(ann).text.ends_with(" in it.\nYou have {left} left.\n")
}

test "a miss isn't held against someone who comes back after the show" {
  var room = Room.new("main")
  ann = room.join("ann")
  bob = room.join("bob")
  room.act(ann, :start)
  room.sit_out_turn()
  during = room.return_of("ann")
  expect room.read(during).text.ends_with(".\n{miss_warning}\n")
  room.leave(bob)
  after = room.return_of("ann")
  expect room.read(after).text.ends_with("you'll play Wobbles.\n")
}

test "a warning that never left the outbox doesn't count, until it arrives on coming back" {
  var room = Room.new("main")
  ann = room.join("ann")
  bob = room.join("bob")
  room.act(ann, :start)
  if each(false, true) {  // She falls so far behind that there's no room for the warning.
    for _ in 0..100 { room.act(ann, :look) }
    expect room.read(ann).is_last
  }

  for _ in 0..2 {
    room.sit_out_turn()
    room.run_up_bills(1)
    expect not room.read(bob).text.contains("ann leaves.")
  }

  later = room.return_of("ann")
  expect room.read(later).text.contains(miss_warning)
  room.confirm_warning(later)
  room.sit_out_turn()
  expect room.read(later).text.ends_with("You missed two turns in a row. Goodbye.\n")
}

// ann misses a turn, and her connection takes the warning. Then it's her turn again.
fn send_ann_a_warning(edit room: Room, turns_between: Int) -> (MemberId, MemberId) {
  ann = room.join("ann")
  bob = room.join("bob")
  room.act(ann, :start)
  room.sit_out_turn()
  expect room.read(ann).text.ends_with("{miss_warning}\n")
  room.run_up_bills(turns_between)
  (ann, bob)
}

test "a connection that's cut off for a lost warning plays no more, and its end changes nothing" {
  var room = Room.new("main")
  (ann, _) = send_ann_a_warning(edit room, turns_between: 1)
  room.sit_out_turn()
  outbox = room.read(ann)
  expect outbox.is_last and outbox.text.ends_with("\nYou fell too far behind. Goodbye.\n")

  before = copy room
  _ = tasks.sleep(1s)
  room.confirm_warning(ann)
  room.act(ann, :look)
  room.cut_off(ann, can_keep: true)
  expect room.places == before.places and room.away_count() == 1
}

test "a player whose warning is lost leaves after the curtain, like anyone who is cut off" {
  var room = Room.new("main")
  (ann, bob) = send_ann_a_warning(edit room, turns_between: 11)
  room.sit_out_turn()
  expect room.read(bob).text.ends_with("Type `start` for another show.\nann leaves.\n")
  expect room.read(ann).text.ends_with("show.\nYou fell too far behind. Goodbye.\n")
}

test "a warning that arrives after its miss was made up for doesn't count for the next" {
  var room = Room.new("main")
  (ann, _) = send_ann_a_warning(edit room, turns_between: 1)
  room.act(ann, :go(empty_poles(room.current_show().stage).first_items(1)))
  for _ in 0..2 {
    room.run_up_bills(1)
    room.sit_out_turn()
    room.confirm_warning(ann)
  }

  expect room.away_count() == 1
}

test "an away player can win, and leaves just after the curtain" {
  var room = Room.new("main")
  ann = room.join("ann")
  bob = room.join("bob")
  cy = room.join("cy")
  room.act(ann, :start)
  room.run_up_bills(17)
  room.act(cy, :go(empty_poles(room.current_show().stage).first_items(1)))
  room.cut_off(cy, can_keep: true)
  room.sit_out_turn()
  expect room.read(bob).text.ends_with(
    "The curtain falls.\nTake a bow, cy: you win!\nType `start` for another show.\ncy leaves.\n"
  )
  expect room.places.keys() == ["ann", "bob"]
}

test "an away player whose miss ends the show leaves once, warned or not" {
  var room = Room.new("main")
  ann = room.join("ann")
  bob = room.join("bob")
  room.act(ann, :start)
  room.sit_out_turn()
  if each(false, true) { room.expect_warning(ann) }
  room.run_up_bills(11)
  room.cut_off(ann, can_keep: true)
  room.sit_out_turn()
  expect room.read(bob).text.ends_with("Type `start` for another show.\nann leaves.\n")
}

test "a place is gone after exactly three minutes, even before the clock's next tick" {
  var room = Room.new("main")
  ann = room.join("ann")
  room.act(ann, :start)
  room.cut_off(ann, can_keep: true)
  _ = tasks.sleep(3m - 1ms)
  room.cut_off(room.return_of("ann"), can_keep: true)
  _ = tasks.sleep(3m)
  expect room.return_of("ann") fails NoPlace {}
  room.catch_up(can_keep: true)
  expect room.is_empty()
}

test "of two players who are cut off within a tick, the later outlasts the other" {
  var room = Room.new("main")
  var players = [("ann", room.join("ann")), ("bob", room.join("bob"))]
  room.act(players[0].1, :start)
  eve = room.join("eve")
  if each(false, true) { players.reverse() }
  for (_, member) in players {
    room.cut_off(member, can_keep: true)
    _ = tasks.sleep(1ms)
  }

  _ = tasks.sleep(3m)
  room.catch_up(can_keep: true)
  expect room.read(eve).text.ends_with("""
    {players[0].0} leaves.

    The curtain falls.
    Take a bow, {players[1].0}: you win!
    Type `start` for another show.
    {players[1].0} leaves.

    """)
}

// A room whose members are playing that show.
fn room_playing(show: Show) -> Room {
  var room = Room.new("main")
  members = show.cast.map(player => room.join(player.name))
  room.act(members[0], :start)
  room.show = show
  room
}

fn Room.member(self, name: Str) -> MemberId {
  @connection_of(name) else panic("{name} isn't connected")
}

// Returns what each member is sent when one of them does that, in the order of joining.
fn Room.hear_all(edit self, name: Str, action: Action) -> List<Text> {
  members = @places.keys().map(other => @member(other))
  for member in members { _ = @read(member) }
  @act(@member(name), action)
  members.map(member => @read(member).text)
}

test "a latecomer starts at what a leaver would have owed for their wobbling stage" {
  (leaver, turn, beats_left, is_called_off, owed) = each(
    ("cy", 0, 5, true, 22),
    ("cy", 2, 5, false, 22),
    ("cy", 0, 14, true, 22),
    ("cy", 0, 15, false, 13),
    ("cy", 2, 15, false, 13),
    ("cy", 1, 5, false, 13),
    ("bob", 1, 5, false, 13),
    ("bob", 2, 5, true, 13),
    ("ann", 0, 5, false, 15),
  )
  before = nine_dollar_show(13, turn, beats_left)
  var room = room_playing(before)
  member = room.member(leaver)
  match each("quits", "has no place kept", "stays away") {
    "quits" => room.leave(member)
    "has no place kept" => room.cut_off(member, can_keep: false)
    else => {
      room.cut_off(member, can_keep: true)
      _ = tasks.sleep(3m)
      room.catch_up(can_keep: true)  // The turn clock runs late, so it only hurries the holder.
    }
  }

  expect (room.current_show().stage != before.stage) == is_called_off
  expect room.current_show().cast == before.cast.filter(player => player.name != leaver)
  name = each("zed", leaver)
  _ = room.join(name)
  expect room.hear_all(name, :play) == List.filled(3, "{name} joins the show, owing ${owed}.\n")
}

test "it's too late to join a show once a latecomer would owe $40, but not the next show" {
  cy_bill = each(30, 31, 39)
  var room = room_playing(nine_dollar_show(cy_bill, 0, 5))
  room.leave(room.member("cy"))
  welcome = room.read(room.join("zed")).text
  if cy_bill == 30 {
    expect welcome.contains("\nA show is on. Type `play` to join it.\nBills:")
    expect room.hear_all("zed", :play) == List.filled(3, "zed joins the show, owing $39.\n")
    return
  }

  before = copy room
  expect room.hear_all("zed", :play) == ["", "", "It's too late to join this show.\n"]
  expect room.view("zed") == before.view("zed")
    and room.alarm == before.alarm
    and room.places == before.places
  expect room.hear_all("ann", :play) == ["You're already in the show.\n", "", ""]
  for view in [welcome, room.hear_all("zed", :look)[2]] {
    expect view.contains("\nA show is on.\nBills:\n   $6 ann\n   $0 bob\n+")
  }

  route = empty_poles(room.current_show().stage).first_items(1)
  expect room.hear_all("ann", :go(route))[2].contains("Your plates now, bob!")
  room.leave(room.member("bob"))
  room.act(room.member("ann"), :start)
  _ = room.join("dee")
  expect room.hear_all("dee", :play) == List.filled(3, "dee joins the show, owing $0.\n")
}

// The holder makes a move without a thought for the plates, so some drop them.
fn Room.move_carelessly(edit self, edit rng: random.Rng) {
  show = copy @current_show()
  is_challenge =
    rng.chance(0.2) and show.stage.plates.any(plate => plate?.beats_left is some(..=14))
  pole = rng.choice(empty_poles(show.stage)) else 0
  @act(@member(show.holder()), if is_challenge { :challenge } else { :go([pole]) })
}

// The most that a fair order could put before ann's next turn is one for each other player, and
// one for each newcomer that the room can hold.
test "however the others join and leave, ann's turn comes round" (seed: u32) {
  var rng = random.new(seed), room = Room.new("main"), turns_left = 0
  ann = room.join("ann")
  flushed = any_flush()
  (eagerness, loyalty) = (rng.float(), rng.float())
  for step in 0..300 {
    while room.places.size < 2 or (room.places.size < max_members and rng.chance(eagerness)) {
      _ = room.join(
        ["a", "b", "c", "d", "e", "f", "g"].first_where(name => not room.places.has(name))
          else panic("a name is free")
      )
    }

    if room.show is none { room.act(ann, :start) }
    for name in room.places.keys() {
      if rng.chance(eagerness) { room.act(room.member(name), :play) }
    }

    holder = room.current_show().holder()
    others = room.places.keys().filter(name => name != "ann")
    if holder == "ann" { turns_left = room.current_show().cast.size + max_members - 1 }
    if rng.chance(0.1) {
      room.leave(room.member(others[rng.below(others.size)]))
    } else {
      if holder == "ann" or rng.chance(0.5) { room.move_carelessly(edit rng) }
      if holder != "ann" and not rng.chance(loyalty) { room.leave(room.member(holder)) }
    }

    if room.show is some(show) and show.holder() != holder { turns_left -= 1 }
    expect turns_left >= 0
    for name in room.places.keys() { _ = room.take_output(room.member(name), flushed) }
  }
}

// What the slow model may see of a room, whose fields are private.
pub fn show_in(room: Room) -> Show? { room.show }

pub fn names_in(room: Room) -> List<Text> { room.places.keys() }

pub fn key_in(room: Room, name: Str) -> Key { room.place(name).key }

pub fn unsent_text(room: Room, member: MemberId) -> Text { room.outbox(member).text }

test "members are warned, kept and put out just when a slow model says" (seed: u32) {
  var rng = random.new(seed), room = Room.new("main"), model = RoomModel(any_flush())
  for step in 0..20_000 {
    if step >= 1500 and model.has_seen_everything() { break }
    model.take_random_step(edit room, edit rng)
  }

  expect model.has_seen_everything()
}
