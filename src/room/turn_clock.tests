import fake_net
import tasks
import ../samples { empty_poles }

with fake_net

test "an alarm that came due just before a move doesn't cost the next player their turn" {
  var room = Room.new("main")
  ann = room.join("ann")
  bob = room.join("bob")
  room.act(ann, :start)
  _ = tasks.sleep(100s)
  room.catch_up(can_keep: true)
  _ = tasks.sleep(20s)
  expect room.is_due(Clock.monotonic())

  // The timekeeper has seen that the room is due, but ann's move gets in first.
  stage = room.show?.stage else panic("no show is on")
  room.act(ann, :go(empty_poles(stage).first_items(1)))
  expect room.read(bob).text.contains("Your plates now, bob!")
  room.catch_up(can_keep: true)
  expect not room.has_output(bob)
}

test "the player after one who is put out has two whole minutes" {
  var room = Room.new("main")
  ann = room.join("ann")
  bob = room.join("bob")
  _ = room.join("cy")
  room.act(ann, :start)
  room.sit_out_turn()
  room.expect_warning(ann)
  room.run_up_bills(2)
  room.sit_out_turn()
  expect room.read(bob).text.ends_with("ann leaves.\n")

  _ = tasks.sleep(100s - 1ms)
  expect not room.is_due(Clock.monotonic())
  _ = tasks.sleep(1ms)
  room.catch_up(can_keep: true)
  expect not room.is_due(Clock.monotonic() + 20s - 1ms) and room.is_due(Clock.monotonic() + 20s)
}

test "the seconds that are left are rounded down, before and after the hurry" {
  var room = Room.new("main")
  room.act(room.join("ann"), :start)
  (elapsed, left) = each(
    (0s, "120 seconds"),
    (1ms, "119 seconds"),
    (100s, "20 seconds"),
    (118.5s, "1 second"),
    (119.5s, "0 seconds"),
    (120.2s, "0 seconds"),
  )
  _ = tasks.sleep(min(elapsed, 100s))
  room.catch_up(can_keep: true)
  _ = tasks.sleep(elapsed - min(elapsed, 100s))
  ann = room.return_of("ann")
  expect room.read(ann).text.ends_with(" in it.\nYou have {left} left.\n")
}
