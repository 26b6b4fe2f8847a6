// What a second missed turn costs a player who has been warned. In lost_warnings.tests they
// haven't.
import server/scenarios { checkpoint, close, wait, write_bytes_until }
import ../main { with_server }
import ../referee { read_scene }
import ./client { dial, fill_socket, race, read_to_goodbye, receive, send, wait_until }
import ./players { back_line, empty_pole, hand_on, no_place, start_show }

pub const miss_warning = "Miss your next turn too and you'll lose your place.\n"
pub const miss_goodbye = "You missed two turns in a row. Goodbye.\n"

// bob lets his turn run out, and is charged and warned.
fn miss_first_turn() {
  wait(121s)
  screen = receive("bob")
  expect screen.contains("\nbob is charged ") and screen.ends_with(miss_warning)
}

test "a player who misses two turns in a row is warned, then put out, and may join again"
    with scenarios {
  with_server(() => {
    _ = start_show(["ann", "bob"])
    hand_on("ann")
    miss_first_turn()
    first = receive("ann")
    expect first.contains("\nbob is charged ") and not first.contains(miss_warning)

    hand_on("ann")
    wait(121s)
    last = read_to_goodbye("bob", miss_goodbye)
    expect last.contains("\nbob is charged ") and not last.contains(miss_warning)
    (before, after) = receive("ann").cut_text("bob leaves.\n")
    expect before.contains("\nbob is charged ") and not before.contains(miss_goodbye)
    expect after
      == "\nThe curtain falls.\nTake a bow, ann: you win!\nType `start` for another show.\n"
    expect send("newcomer", "join bob\n").contains("In this room: ann, bob.\n")
  })
}

test "a show goes on without a player who is put out, at no cost to the others" with scenarios {
  with_server(() => {
    _ = start_show(["ann", "bob", "cy"])
    hand_on("ann")
    miss_first_turn()
    hand_on("cy")
    hand_on("ann")
    _ = write_bytes_until("ann", "", 121s, reply => reply.contains("bob leaves.\n"))
    start = checkpoint().at
    _ = read_to_goodbye("bob", miss_goodbye)
    expect receive("cy")
      .ends_with("> Type `go` and a route with one empty pole in it.\nbob leaves.\n")

    view = send("ann", "look\n")
    expect view.starts_with("In this room: ann, cy.\n")
    expect view.contains("Bills:\n   $0 ann\n   $0 cy\n+")
    plates = read_scene(view, "cy").stage.plates.filter_map(plate => plate)
    expect plates.map(plate => plate.beats_left).sorted() == [16, 24, 32]

    wait_until(start, 118.5s)
    expect receive("ann") == ""
    expect receive("ann").contains("cy freezes")
  })
}

test "a player who plays between two missed turns is warned both times, and stays" with scenarios {
  with_server(() => {
    _ = start_show(["ann", "bob"])
    for _ in 0..2 {
      hand_on("ann")
      miss_first_turn()
      hand_on("ann")
      hand_on("bob")
    }
  })
}

test "only a move that's played makes up for a missed turn" with scenarios {
  with_server(() => {
    _ = start_show(["ann", "bob"])
    hand_on("ann")
    miss_first_turn()
    hand_on("ann")
    expect send("bob", "look\n\nhelp\ngo a a\n")
      .ends_with("A route can visit each pole only once.\n")
    wait(121s)
    _ = read_to_goodbye("bob", miss_goodbye)
  })
}

test "a player who walks out on the understudy is put out, and the room goes too" with scenarios {
  with_server(() => {
    _ = start_show(["ann"])
    wait(245s)
    expect read_to_goodbye("ann", miss_goodbye).count(miss_warning) == 1
    expect send("ann", "join ann\n").contains("In this room: ann.\nType `start`")
  })
}

test "a move that races a second miss is either played or too late, and never both" with scenarios {
  with_server(() => {
    _ = start_show(["ann", "bob"])
    hand_on("ann")
    miss_first_turn()
    hand_on("ann")
    pole = empty_pole(receive("bob"))
    _ = write_bytes_until("bob", "", 2m, reply => reply.bytes().contains("20 seconds"))
    wait(19.9s + 1ms * each(-100, -1, 0, 1, 100))  // That read ended 100 ms after the warning.
    replies = race(("bob", "go {pole}\n"), ("newcomer", "join bob\n"))

    screen = receive("ann")
    is_played = screen.contains("bob takes over.")
    expect screen.contains("bob freezes") == not is_played
    expect screen.count("bob leaves.\n") == if is_played { 0 } else { 1 }
    expect replies[0].contains(miss_goodbye) == not is_played

    // The old connection's end mustn't take the name from whoever has it now.
    close(if is_played { "newcomer" } else { "bob" })
    has_joined = replies[1].contains("In this room")
    expect not (is_played and has_joined)
    members = if is_played or has_joined { "ann, bob" } else { "ann" }
    expect receive("ann") == ""
    expect send("ann", "look\n").starts_with("In this room: {members}.\n")
  })
}

test "a warned player who stops reading is put out on time, and their name is free" with scenarios {
  with_server(() => {
    _ = start_show(["ann", "bob"])
    hand_on("ann")
    miss_first_turn()
    hand_on("ann")
    wait(100s)
    fill_socket("bob", then: "start\n")
    wait(21s)
    expect receive("ann").contains("bob leaves.\n")
    expect send("newcomer", "join bob\n").contains("In this room: ann, bob.\n")

    rest = write_bytes_until("bob", "", 5s, reply => reply.is_closed())
    expect rest.is_closed() and rest.bytes().ends_with(miss_goodbye)
    close("bob")
    expect receive("ann") == "bob arrives.\n"
    expect receive("newcomer") == ""
  })
}

test "a player who was warned is put out for their next miss, even while away" with scenarios {
  with_server(() => {
    _ = start_show(["ann", "bob"])
    line = back_line("bob")
    hand_on("ann")
    miss_first_turn()
    hand_on("ann")
    close("bob")
    wait(121s)
    (before, after) = receive("ann").cut_text("bob leaves.\n")
    expect before.contains("\nbob is charged ") and after?.contains("Take a bow, ann") == true
    expect dial("bob", line) == no_place
  })
}
