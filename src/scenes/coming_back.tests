// Keys, `back`, and the places that are kept for players who are cut off.
import tasks
import server/scenarios { checkpoint, close, wait, write_bytes, write_bytes_until }
import ../main { with_server }
import ../referee { read_scene }
import ./client { dial, expect_at, fill_socket, race, read_to_goodbye, receive, send, wait_until }
import ./missed_turns { miss_warning }
import ./players {
  after_key, back_line, cut_notice, empty_pole, gather, hand_on, key_advice, key_of, no_place, quit,
  reach_doomed_stage, start_show,
}

test "a member alone is told their key, first on joining and then whenever they ask"
    with scenarios {
  with_server(() => {
    _ = send("ann", "join ann tent\n")
    expect send("bob", "key\n").ends_with("for a room of your own.\n")
    welcome = send("bob", "join Bob Tent\n")
    key = key_of("bob")
    expect key.size == 12 and key != key_of("ann")
    expect welcome.starts_with("{key_advice}back bob tent {key}\nIn this room: ann, bob.\n")
    expect send("bob", "KEY\n") == "{key_advice}back bob tent {key}\n"
    expect receive("ann") == ""

    _ = send("bob", "quit\n")
    expect not send("later", "join bob tent\n").contains(key)
    expect receive("ann") == "bob leaves.\nbob arrives.\n"
  })
}

test "a `back` that's wrong changes nothing, and can be typed again" with scenarios {
  with_server(() => {
    gather(["ann", "bob"])
    key = key_of("ann")
    for words in [
      "ann main {key_of("bob")}",
      "bob main {key}",
      "zed main {key}",
      "ann other {key}",
      "ann main {key[1..]}",
      "ann main 0{key}",
      "ann! {"m".repeat(17)} zoë",
    ] {
      expect send("second", "back {words}\n").ends_with(no_place)
    }

    for words in ["", "ann", "ann {key}", "ann main {key} please"] {
      expect send("second", "back {words}\n") == "Type `back NAME ROOM KEY`.\n"
      expect send("bob", "back {words}\n") == "You've already joined.\n"
    }

    expect send("bob", "back ann main {key}\n") == "You've already joined.\n"
    expect receive("ann") == ""
    expect send("second", "back ann main {key}\n").starts_with("Welcome back, ann.\n")
    expect key_of("second") == key
  })
}

const replaced_goodbye = "You've come back on another connection. Goodbye.\n"

test "a second connection takes over a place from one that's still open" with scenarios {
  with_server(() => {
    pole = empty_pole(start_show(["ann", "bob"]))
    view = send("bob", "look\n")
    welcome = dial("second", back_line("ann").upper_ascii())
    expect welcome.starts_with("Welcome back, ann.\n{view}> Type `go`")
    expect welcome.ends_with(" seconds left.\n")

    last = write_bytes("ann", "go {pole}\n", 1s)
    expect last.is_closed() and last.bytes() == replaced_goodbye.bytes
    close("ann")
    expect receive("bob") == "ann is back.\n"
    expect send("second", "go {pole}\n").starts_with("\nann takes over.")
  })
}

test "of those who come back to a place at once, one ends up with it" with scenarios {
  with_server(() => {
    pole = empty_pole(start_show(["ann", "bob"]))
    line = back_line("ann")
    rivals = ["second", "third"]
    replies = simulate(only: [], () => tasks.map(rivals, name => write_bytes(name, line, 1s)))
    expect replies.count(reply => reply.is_closed()) == 1
    expect replies.all(reply => reply.is_closed() == reply.contains(replaced_goodbye))
    _ = read_to_goodbye("ann", replaced_goodbye)
    expect receive("bob") == "ann is back.\nann is back.\n"

    winner = if replies[0].is_closed() { "third" } else { "second" }
    expect send(winner, "go {pole}\n").starts_with("\nann takes over.")
  })
}

test "a stalled connection is replaced at once, and can't touch a later room of that name"
    with scenarios {
  with_server(() => {
    gather(["ann"])
    line = back_line("ann")
    fill_socket("ann", then: "start\nquit\n")
    wait(1s)
    expect dial("second", line).starts_with("Welcome back, ann.\nIn this room: ann.\nType `start`")
    _ = send("second", "quit\n")
    has_reopened = each(false, true)
    if has_reopened { _ = send("newcomer", "join ann\n") }

    rest = write_bytes_until("ann", "", 5s, reply => reply.is_closed())
    expect rest.is_closed() and rest.bytes().ends_with(replaced_goodbye)
    close("ann")
    if not has_reopened { _ = send("newcomer", "join ann\n") }
    expect send("newcomer", "look\n").starts_with("In this room: ann.\nType `start`")
  })
}

test "a move that races a `back` is played at most once, and never after it" with scenarios {
  with_server(() => {
    pole = empty_pole(start_show(["ann", "bob"]))
    _ = receive("second")
    _ = race(("ann", "go {pole}\nquit\n"), ("second", back_line("ann")))

    (before, after) = receive("bob").cut_text("ann is back.\n")
    if after is some(rest) {
      expect rest == "" and not before.contains("ann leaves.")
      expect send("second", "look\n").contains("Your plates now, ann!") == (before == "")
    } else {
      expect before.count("ann takes over.") == 1 and before.contains("ann leaves.\n")
    }
  })
}

test "a player who is cut off still answers for their stage, and comes back to the bill"
    with scenarios {
  with_server(() => {
    (scene, queue) = reach_doomed_stage()
    [holder, heir, _, giver] = queue else panic("there are four players")
    line = back_line(giver)
    close(giver)
    cut = checkpoint().at
    expect receive(holder) == "{giver} {cut_notice}"
    members = "In this room: ann, bob, cat, dan, eve.\n".replace(giver, "{giver} (away)")
    expect send(holder, "look\n").starts_with(members)

    expect receive("eve") == "{giver} {cut_notice}"
    _ = send(holder, "challenge\n")
    screen = receive("eve")
    expect scene.judge_challenge(screen, holder, giver) and screen.contains("\n{giver} is charged ")
    bills =
      screen[(screen.find_bytes("Bills:") else panic("no bills are shown"))..].cut_text("\n\n").0
    _ = receive(heir)

    wait_until(cut, 1m)
    welcome = dial(giver, line)
    expect welcome.contains(bills) and not bills.contains(" $0 {giver}")
    expect read_scene(welcome, heir) == read_scene(screen, heir)
    expect welcome == "Welcome back, {giver}.\n{send(giver, "look\n")}"
    for name in [holder, heir, "eve"] { expect receive(name) == "{giver} is back.\n" }
  })
}

test "a player who comes back on their turn has the same stage, and the same deadline"
    with scenarios {
  with_server(() => {
    _ = start_show(["ann", "bob"])
    line = back_line("bob")
    hand_on("ann")
    start = checkpoint().at - 100  // That read ended 100 ms after the move.
    view = send("ann", "look\n")
    prompt = receive("bob").lines().last() else panic("bob wasn't prompted")
    wait_until(start, 30s)
    close("bob")
    wait_until(start, 75.5s)
    expect dial("bob", line) == "Welcome back, bob.\n{view}{prompt}\nYou have 44 seconds left.\n"
    expect_at(start, 100s, "bob", "The audience is restless.")
    expect_at(start, 120s, "bob", "bob is charged")
  })
}

test "an away player keeps their name and their place in a full room" with scenarios {
  with_server(() => {
    _ = start_show(["ann", "bob", "c", "d", "e", "f", "g", "h"])
    key = key_of("ann")
    close("ann")
    expect dial("second", "join ann\n").starts_with("That name is taken")
    expect send("second", "join zed\n").starts_with("That room is full")
    expect send("second", "back ann main {key_of("bob")}\n") == no_place
    expect send("second", "back ann other {key}\n") == no_place
    expect send("second", "back ann main {key}\n").starts_with("Welcome back, ann.\n")

    quit("second")
    expect send("newcomer", "join ann\n").contains("In this room")
    expect dial("third", "back ann main {key}\n") == no_place
  })
}

test "a show goes on with nobody there, and a place is kept for three minutes" with scenarios {
  with_server(() => {
    _ = start_show(["ann"])
    line = back_line("ann")
    close("ann")
    absence = each(179s, 181s)
    wait(absence)
    reply = dial("ann", line)
    if absence < 3m {
      expect reply.contains("Bills:\n   $6 ann\n   $0 Wobbles\n")
      (view, rest) = reply.cut_text(miss_warning)
      expect read_scene(view, "ann").stage.plates.count(plate => plate is not none) == 4
      expect rest?.starts_with("> Type `go`") == true
    } else {
      expect reply == no_place
      expect after_key(send("ann", "join ann\n")).starts_with("In this room: ann.\nType `start`")
    }
  })
}

test "each cut has its own three minutes, whatever ends the connection" with scenarios {
  with_server(() => {
    _ = start_show(["ann", "bob", "cy", "dee"])
    line = back_line("dee")
    close("dee")
    wait(100s)
    _ = dial("dee", line)
    cut = checkpoint().at
    _ = send("dee", "a".repeat(300))
    expect receive("cy").ends_with("dee {cut_notice}dee is back.\ndee {cut_notice}")
    expect_at(cut, 3m, "cy", "dee leaves.\n")
  })
}

test "coming back as the three minutes run out either keeps the place or is refused"
    with scenarios {
  with_server(() => {
    _ = start_show(["ann", "bob", "cy"])
    line = back_line("cy")
    _ = receive("second")
    close("cy")
    wait(3m + 1ms * each(-300, -1, 0, 1, 300))
    replies = race(("second", line), ("newcomer", "join cy\n"))

    wait(1s)
    screen = receive("bob")
    is_back = replies[0].starts_with("Welcome back, cy.\n")
    expect is_back or replies[0] == no_place
    expect screen.contains("cy is back.\n") == is_back
    expect screen.contains("cy leaves.\n") == not is_back
    expect not (is_back and replies[1].contains("In this room"))
  })
}
