import fake_net
import tasks
import ../narration { miss_warning }
import ../samples { empty_poles }

with fake_net

test "a first miss that ends the show brings no warning, and isn't counted in the next" {
  var room = Room.new("main")
  ann = room.join("ann")
  _ = room.join("bob")
  room.act(ann, :start)
  room.run_up_bills(12)
  room.sit_out_turn()
  expect room.read(ann).text.ends_with("bob: you win!\nType `start` for another show.\n")

  room.act(ann, :start)
  room.sit_out_turn()
  outbox = room.read(ann)
  expect outbox.text.ends_with("you'll lose your place.\n") and not outbox.is_last
}

test "when a second miss ends the show, the winners are settled before the player leaves" {
  var room = Room.new("main")
  ann = room.join("ann")
  bob = room.join("bob")
  _ = room.join("cy")
  room.act(ann, :start)
  room.sit_out_turn()
  room.expect_warning(ann)
  room.run_up_bills(17)
  room.sit_out_turn()

  ending = """
    ann is charged $6 for 3 pieces of crockery.
    Bills:
      $42 ann
      $36 bob
      $36 cy

    The curtain falls.
    Take a bow, bob: you win!
    Take a bow, cy: you win!
    Type `start` for another show.
    """
  expect room.read(bob).text.ends_with("{ending}\nann leaves.\n")
  outbox = room.read(ann)
  expect outbox.is_last
  expect outbox.text.ends_with("{ending}\nYou missed two turns in a row. Goodbye.\n")
}

test "a miss isn't held against someone who comes back after the show" {
  var room = Room.new("main")
  ann = room.join("ann")
  bob = room.join("bob")
  room.act(ann, :start)
  room.sit_out_turn()
  during = room.return_of("ann")
  expect room.read(during).text.ends_with(".\n{miss_warning}\n")
  room.leave(bob)
  after = room.return_of("ann")
  expect room.read(after).text.ends_with("you'll play Wobbles.\n")
}

test "an away player whose miss ends the show leaves once, warned or not" {
  var room = Room.new("main")
  ann = room.join("ann")
  bob = room.join("bob")
  room.act(ann, :start)
  room.sit_out_turn()
  if each(false, true) { room.expect_warning(ann) }
  room.run_up_bills(11)
  room.cut_off(ann, can_keep: true)
  room.sit_out_turn()
  expect room.read(bob).text.ends_with("Type `start` for another show.\nann leaves.\n")
}

test "a warning that never left the outbox doesn't count, until it arrives on coming back" {
  var room = Room.new("main")
  ann = room.join("ann")
  bob = room.join("bob")
  room.act(ann, :start)
  if each(false, true) {  // She falls so far behind that there's no room for the warning.
    for _ in 0..100 { room.act(ann, :look) }
    expect room.read(ann).is_last
  }

  for _ in 0..2 {
    room.sit_out_turn()
    room.run_up_bills(1)
    expect not room.read(bob).text.contains("ann leaves.")
  }

  later = room.return_of("ann")
  expect room.read(later).text.contains(miss_warning)
  room.confirm_warning(later)
  room.sit_out_turn()
  expect room.read(later).text.ends_with("You missed two turns in a row. Goodbye.\n")
}

// ann misses a turn, and her connection takes the warning. Then it's her turn again.
fn send_ann_a_warning(edit room: Room, turns_between: Int) -> (MemberId, MemberId) {
  ann = room.join("ann")
  bob = room.join("bob")
  room.act(ann, :start)
  room.sit_out_turn()
  expect room.read(ann).text.ends_with("{miss_warning}\n")
  room.run_up_bills(turns_between)
  (ann, bob)
}

test "a connection that's cut off for a lost warning plays no more, and its end changes nothing" {
  var room = Room.new("main")
  (ann, _) = send_ann_a_warning(edit room, turns_between: 1)
  room.sit_out_turn()
  outbox = room.read(ann)
  expect outbox.is_last and outbox.text.ends_with("\nYou fell too far behind. Goodbye.\n")

  before = copy room
  _ = tasks.sleep(1s)
  room.confirm_warning(ann)
  room.act(ann, :look)
  room.cut_off(ann, can_keep: true)
  expect room.places == before.places and room.away_count() == 1
}

test "a player whose warning is lost leaves after the curtain, like anyone who is cut off" {
  var room = Room.new("main")
  (ann, bob) = send_ann_a_warning(edit room, turns_between: 11)
  room.sit_out_turn()
  expect room.read(bob).text.ends_with("Type `start` for another show.\nann leaves.\n")
  expect room.read(ann).text.ends_with("show.\nYou fell too far behind. Goodbye.\n")
}

test "a warning that arrives after its miss was made up for doesn't count for the next" {
  var room = Room.new("main")
  (ann, _) = send_ann_a_warning(edit room, turns_between: 1)
  room.act(ann, :go(empty_poles(room.current_show().stage).first_items(1)))
  for _ in 0..2 {
    room.run_up_bills(1)
    room.sit_out_turn()
    room.confirm_warning(ann)
  }

  expect room.away_count() == 1
}
