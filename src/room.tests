import tasks
import ./stage { poles_where }

test "a member who stops reading is cut off, and the others carry on" {
  var room = Room {}
  ann = room.join("ann")
  bob = room.join("bob")
  for _ in 0..1000 {
    cat = room.join("cat")
    room.leave(cat)
    expect not room.take_output(bob).is_last
  }

  unread = room.take_output(ann)
  expect unread.is_last and unread.text.ends_with(".\nYou fell too far behind. Goodbye.\n")
  expect unread.text.size < 17_000
}

test "an alarm that came due just before a move doesn't cost the next player their turn" {
  var room = Room {}
  ann = room.join("ann")
  bob = room.join("bob")
  room.act(ann, :start)
  _ = tasks.sleep(100s)
  room.catch_up()
  _ = tasks.sleep(20s)
  expect room.is_due(Clock.monotonic())

  // The timekeeper has seen that the room is due, but ann's move gets in first.
  stage = room.show?.stage else panic("no show is on")
  room.act(ann, :go(poles_where(pole => stage.plates[pole] is none).first_items(1)))
  expect room.take_output(bob).text.contains("Your plates now, bob!")
  room.catch_up()
  expect not room.has_output(bob)
}

test "a name's earlier owner can't act or leave for its next" {
  var room = Room {}
  _ = room.join("ann")
  earlier = room.join("bob")
  room.leave(earlier)
  later = room.join("bob")
  _ = room.take_output(later)
  room.act(earlier, :start)
  room.leave(earlier)
  room.act(later, :look)
  expect room.take_output(later).text.starts_with("In this room: ann, bob.\nType `start`")
}

fn Room.current_show(self) -> edit Show { @show else panic("no show is on") }

// Lets the holder's time run out.
fn Room.sit_out_turn(edit self) {
  for delay in [100s, 20s] {
    _ = tasks.sleep(delay)
    @catch_up()
  }
}

// Charges $6 a turn behind the room's back, so that it counts none of them as missed.
fn Room.run_up_bills(edit self, turns: Int) {
  edit show = @current_show()
  for _ in 0..turns { _ = show.play(show.holder(), :freeze) }
}

test "a first miss that ends the show brings no warning, and isn't counted in the next" {
  var room = Room {}
  ann = room.join("ann")
  _ = room.join("bob")
  room.act(ann, :start)
  room.run_up_bills(12)
  room.sit_out_turn()
  expect room.take_output(ann).text.ends_with("bob: you win!\nType `start` for another show.\n")

  room.act(ann, :start)
  room.sit_out_turn()
  outbox = room.take_output(ann)
  expect outbox.text.ends_with("you'll lose your place.\n") and not outbox.is_last
}

test "when a second miss ends the show, the winners are settled before the player leaves" {
  var room = Room {}
  ann = room.join("ann")
  bob = room.join("bob")
  _ = room.join("cy")
  room.act(ann, :start)
  room.sit_out_turn()
  room.run_up_bills(17)
  room.sit_out_turn()

  ending = """
    ann is charged $6 for 3 pieces of crockery.
    Bills:
      $42 ann
      $36 bob
      $36 cy

    The curtain falls.
    Take a bow, bob: you win!
    Take a bow, cy: you win!
    Type `start` for another show.
    """
  expect room.take_output(bob).text.ends_with("{ending}\nann leaves.\n")
  outbox = room.take_output(ann)
  expect outbox.is_last
  expect outbox.text.ends_with("{ending}\nYou missed two turns in a row. Goodbye.\n")
}

test "someone who is put out has no hold on their name while the goodbye is still unsent" {
  var room = Room {}
  earlier = room.join("ann")
  room.act(earlier, :start)
  room.sit_out_turn()
  _ = tasks.sleep(understudy_pause)
  room.catch_up()
  room.sit_out_turn()
  expect not room.is_empty()

  later = room.join("ann")
  room.act(earlier, :start)
  expect room.take_output(earlier).text.ends_with("You missed two turns in a row. Goodbye.\n")
  room.leave(earlier)
  expect room.take_output(later).text
    == "In this room: ann.\nType `start` when everyone is here. If you're alone, you'll play Wobbles.\n"
  room.leave(later)
  expect room.is_empty()
}

test "the player after one who is put out has two whole minutes" {
  var room = Room {}
  ann = room.join("ann")
  bob = room.join("bob")
  _ = room.join("cy")
  room.act(ann, :start)
  room.sit_out_turn()
  room.run_up_bills(2)
  room.sit_out_turn()
  expect room.take_output(bob).text.ends_with("ann leaves.\n")

  _ = tasks.sleep(100s - 1ms)
  expect not room.is_due(Clock.monotonic())
  _ = tasks.sleep(1ms)
  room.catch_up()
  expect not room.is_due(Clock.monotonic() + 20s - 1ms) and room.is_due(Clock.monotonic() + 20s)
}

test "a warning that comes late still leaves a whole minute" {
  var room = Room {}
  ann = room.join("ann")
  _ = tasks.sleep(1h)
  room.catch_up()
  _ = tasks.sleep(1m - 1ms)
  room.catch_up()
  outbox = room.take_output(ann)
  expect outbox.text.ends_with("to keep your place.\n") and not outbox.is_last

  _ = tasks.sleep(1ms)
  room.catch_up()
  expect room.take_output(ann).is_last
}
