import fake_net
import tasks
import ../samples { empty_poles, nine_dollar_show }

with fake_net

// A room whose members are playing that show.
fn room_playing(show: Show) -> Room {
  var room = Room.new("main")
  members = show.cast.map(player => room.join(player.name))
  room.act(members[0], :start)
  room.show = show
  room
}

fn Room.member(self, name: Str) -> MemberId {
  @connection_of(name) else panic("{name} isn't connected")
}

// Returns what each member is sent when one of them does that, in the order of joining.
fn Room.hear_all(edit self, name: Str, action: Action) -> List<Text> {
  members = @places.keys().map(other => @member(other))
  for member in members { _ = @read(member) }
  @act(@member(name), action)
  members.map(member => @read(member).text)
}

test "a latecomer starts at what a leaver would have owed for their wobbling stage" {
  (leaver, turn, beats_left, is_called_off, owed) = each(
    ("cy", 0, 5, true, 22),
    ("cy", 2, 5, false, 22),
    ("cy", 0, 14, true, 22),
    ("cy", 0, 15, false, 13),
    ("cy", 2, 15, false, 13),
    ("cy", 1, 5, false, 13),
    ("bob", 1, 5, false, 13),
    ("bob", 2, 5, true, 13),
    ("ann", 0, 5, false, 15),
  )
  before = nine_dollar_show(13, turn, beats_left)
  var room = room_playing(before)
  member = room.member(leaver)
  match each("quits", "has no place kept", "stays away") {
    "quits" => room.leave(member)
    "has no place kept" => room.cut_off(member, can_keep: false)
    else => {
      room.cut_off(member, can_keep: true)
      _ = tasks.sleep(3m)
      room.catch_up(can_keep: true)  // The turn clock runs late, so it only hurries the holder.
    }
  }

  expect (room.current_show().stage != before.stage) == is_called_off
  expect room.current_show().cast == before.cast.filter(player => player.name != leaver)
  name = each("zed", leaver)
  _ = room.join(name)
  expect room.hear_all(name, :play) == List.filled(3, "{name} joins the show, owing ${owed}.\n")
}

test "it's too late to join a show once a latecomer would owe $40, but not the next show" {
  cy_bill = each(30, 31, 39)
  var room = room_playing(nine_dollar_show(cy_bill, 0, 5))
  room.leave(room.member("cy"))
  welcome = room.read(room.join("zed")).text
  if cy_bill == 30 {
    expect welcome.contains("\nA show is on. Type `play` to join it.\nBills:")
    expect room.hear_all("zed", :play) == List.filled(3, "zed joins the show, owing $39.\n")
    return
  }

  before = copy room
  expect room.hear_all("zed", :play) == ["", "", "It's too late to join this show.\n"]
  expect room.view("zed") == before.view("zed")
    and room.alarm == before.alarm
    and room.places == before.places
  expect room.hear_all("ann", :play) == ["You're already in the show.\n", "", ""]
  for view in [welcome, room.hear_all("zed", :look)[2]] {
    expect view.contains("\nA show is on.\nBills:\n   $6 ann\n   $0 bob\n+")
  }

  route = empty_poles(room.current_show().stage).first_items(1)
  expect room.hear_all("ann", :go(route))[2].contains("Your plates now, bob!")
  room.leave(room.member("bob"))
  room.act(room.member("ann"), :start)
  _ = room.join("dee")
  expect room.hear_all("dee", :play) == List.filled(3, "dee joins the show, owing $0.\n")
}

// The holder makes a move without a thought for the plates, so some drop them.
fn Room.move_carelessly(edit self, edit rng: random.Rng) {
  show = copy @current_show()
  is_challenge =
    rng.chance(0.2) and show.stage.plates.any(plate => plate?.beats_left is some(..=14))
  pole = rng.choice(empty_poles(show.stage)) else 0
  @act(@member(show.holder()), if is_challenge { :challenge } else { :go([pole]) })
}

// The most that a fair order could put before ann's next turn is one for each other player, and
// one for each newcomer that the room can hold.
test "however the others join and leave, ann's turn comes round" (seed: u32) {
  var rng = random.new(seed), room = Room.new("main"), turns_left = 0
  ann = room.join("ann")
  flushed = any_flush()
  (eagerness, loyalty) = (rng.float(), rng.float())
  for step in 0..300 {
    while room.places.size < 2 or (room.places.size < max_members and rng.chance(eagerness)) {
      _ = room.join(
        ["a", "b", "c", "d", "e", "f", "g"].first_where(name => not room.places.has(name))
          else panic("a name is free")
      )
    }

    if room.show is none { room.act(ann, :start) }
    for name in room.places.keys() {
      if rng.chance(eagerness) { room.act(room.member(name), :play) }
    }

    holder = room.current_show().holder()
    others = room.places.keys().filter(name => name != "ann")
    if holder == "ann" { turns_left = room.current_show().cast.size + max_members - 1 }
    if rng.chance(0.1) {
      room.leave(room.member(others[rng.below(others.size)]))
    } else {
      if holder == "ann" or rng.chance(0.5) { room.move_carelessly(edit rng) }
      if holder != "ann" and not rng.chance(loyalty) { room.leave(room.member(holder)) }
    }

    if room.show is some(show) and show.holder() != holder { turns_left -= 1 }
    expect turns_left >= 0
    for name in room.places.keys() { _ = room.take_output(room.member(name), flushed) }
  }
}
