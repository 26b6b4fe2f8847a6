import fake_net
import tasks
import ../samples { empty_poles }

with fake_net

test "a name's earlier owner can't act or leave for its next" {
  var room = Room.new("main")
  _ = room.join("ann")
  earlier = room.join("bob")
  room.leave(earlier)
  later = room.join("bob")
  _ = room.read(later)
  room.act(earlier, :start)
  room.leave(earlier)
  room.act(later, :look)
  expect room.read(later).text.starts_with("In this room: ann, bob.\nType `start`")
}

test "someone who is put out has no hold on their name while the goodbye is still unsent" {
  var room = Room.new("main")
  earlier = room.join("ann")
  room.act(earlier, :start)
  room.sit_out_turn()
  room.expect_warning(earlier)
  _ = tasks.sleep(understudy_pause)
  room.catch_up(can_keep: true)
  room.sit_out_turn()
  expect not room.is_empty()

  later = room.join("ann")
  key = room.place("ann").key.text()
  room.act(earlier, :start)
  expect room.read(earlier).text.ends_with("You missed two turns in a row. Goodbye.\n")
  room.leave(earlier)
  expect room.read(later).text.lines() == [
    "If you're cut off in a show, connect again within three minutes and type:",
    "back ann main {key}",
    "In this room: ann.",
    "Type `start` when everyone is here. If you're alone, you'll play Wobbles.",
  ]
  room.leave(later)
  expect room.is_empty()
}

test "a warning of silence that comes late still leaves a whole minute" {
  var room = Room.new("main")
  ann = room.join("ann")
  _ = tasks.sleep(1h)
  room.catch_up(can_keep: true)
  _ = tasks.sleep(1m - 1ms)
  room.catch_up(can_keep: true)
  outbox = room.read(ann)
  expect outbox.text.ends_with("to keep your place.\n") and not outbox.is_last

  _ = tasks.sleep(1ms)
  room.catch_up(can_keep: true)
  expect room.read(ann).is_last
}

test "a connection that's been replaced can't act or leave, and the room keeps nothing for it" {
  var room = Room.new("main")
  earlier = room.join("ann")
  var later = earlier
  for _ in 0..1000 { later = room.return_of("ann") }
  expect room.outboxes.keys() == [later]

  before = copy room
  _ = tasks.sleep(1s)
  room.hear(earlier)
  room.act(earlier, each(:start, :look, :key))
  expect room.has_output(earlier) and room.read(earlier) == replaced
  room.leave(earlier)
  expect room.places == before.places and room.outboxes == before.outboxes and room.show is none
}

test "an away player can win, and leaves just after the curtain" {
  var room = Room.new("main")
  ann = room.join("ann")
  bob = room.join("bob")
  cy = room.join("cy")
  room.act(ann, :start)
  room.run_up_bills(17)
  room.act(cy, :go(empty_poles(room.current_show().stage).first_items(1)))
  room.cut_off(cy, can_keep: true)
  room.sit_out_turn()
  expect room.read(bob).text.ends_with(
    "The curtain falls.\nTake a bow, cy: you win!\nType `start` for another show.\ncy leaves.\n"
  )
  expect room.places.keys() == ["ann", "bob"]
}

test "a place is gone after exactly three minutes, even before the clock's next tick" {
  var room = Room.new("main")
  ann = room.join("ann")
  room.act(ann, :start)
  room.cut_off(ann, can_keep: true)
  _ = tasks.sleep(3m - 1ms)
  room.cut_off(room.return_of("ann"), can_keep: true)
  _ = tasks.sleep(3m)
  expect room.return_of("ann") fails NoPlace {}
  room.catch_up(can_keep: true)
  expect room.is_empty()
}

test "of two players who are cut off within a tick, the later outlasts the other" {
  var room = Room.new("main")
  var players = [("ann", room.join("ann")), ("bob", room.join("bob"))]
  room.act(players[0].1, :start)
  eve = room.join("eve")
  if each(false, true) { players.reverse() }
  for (_, member) in players {
    room.cut_off(member, can_keep: true)
    _ = tasks.sleep(1ms)
  }

  _ = tasks.sleep(3m)
  room.catch_up(can_keep: true)
  expect room.read(eve).text.ends_with("""
    {players[0].0} leaves.

    The curtain falls.
    Take a bow, {players[1].0}: you win!
    Type `start` for another show.
    {players[1].0} leaves.

    """)
}
