import tasks
import ./stage { poles_where }

test "a member who stops reading is cut off, and the others carry on" {
  var room = Room {}
  ann = room.join("ann")
  bob = room.join("bob")
  for _ in 0..1000 {
    cat = room.join("cat")
    room.leave(cat)
    expect not room.take_output(bob).is_last
  }

  unread = room.take_output(ann)
  expect unread.is_last and unread.text.ends_with(".\nYou fell too far behind. Goodbye.\n")
  expect unread.text.size < 17_000
}

test "an alarm that came due just before a move doesn't cost the next player their turn" {
  var room = Room {}
  ann = room.join("ann")
  bob = room.join("bob")
  room.act(ann, :start)
  _ = tasks.sleep(100s)
  room.ring_alarm()
  _ = tasks.sleep(20s)
  expect room.is_due(Clock.monotonic())

  // The timekeeper has seen that the room is due, but ann's move gets in first.
  stage = room.show?.stage else panic("no show is on")
  room.act(ann, :go(poles_where(pole => stage.plates[pole] is none).first_items(1)))
  expect room.take_output(bob).text.contains("Your plates now, bob!")
  room.ring_alarm()
  expect not room.has_output(bob)
}

test "a name's earlier owner can't act or leave for its next" {
  var room = Room {}
  _ = room.join("ann")
  earlier = room.join("bob")
  room.leave(earlier)
  later = room.join("bob")
  _ = room.take_output(later)
  room.act(earlier, :start)
  room.leave(earlier)
  room.act(later, :look)
  expect room.take_output(later).text.starts_with("In this room: ann, bob.\nType `start`")
}
