// How long a connection may go without sending a line.
import server/scenarios { checkpoint, wait }
import ../main { with_server }
import ../referee { read_scene }
import ./client { dial, expect_at, read_to_goodbye, receive, send, wait_until }
import ./players { after_key, back_line, gather, hand_on, no_place, quit, start_show }

const silence_warning = "Still there? Press Enter within a minute to keep your place.\n"
const silence_goodbye = "You were silent for too long. Goodbye.\n"

test "five minutes of silence closes a stranger's connection, but not a member's" with scenarios {
  with_server(() => {
    gather(["ann"])
    _ = receive("stranger")
    wait(290s)
    expect receive("stranger") == ""
    wait(20s)
    expect receive("stranger") == "You were silent for too long. Goodbye.\n"
    expect send("ann", "look\n").starts_with("In this room: ann.\n")
  })
}

test "silent members are warned and then put out, which makes room for a newcomer" with scenarios {
  with_server(() => {
    names = ["a", "b", "c", "d", "e", "f", "g", "h"]
    start = checkpoint().at
    gather(names)
    wait_until(start, 8m + 50s)
    for name in names { expect receive(name) == "" }
    wait_until(start, 9m + 2s)
    for name in names { expect receive(name) == silence_warning }

    wait_until(start, 9m + 30s)
    expect send("h", "\n") == ""
    wait_until(start, 9m + 58s)
    expect send("i", "join i\n").contains("That room is full")
    wait_until(start, 10m + 2s)
    for name in names[..7] { _ = read_to_goodbye(name, silence_goodbye) }
    expect receive("h") == names[..7].map(name => "{name} leaves.\n").join("")
    expect after_key(send("i", "join i\n")).starts_with("In this room: h, i.\n")

    expect_at(start, 18m + 30s, "h", silence_warning)
    expect_at(start, 19m + 30s, "h", silence_goodbye)
  })
}

test "any whole line restarts the ten minutes, and nothing else does" with scenarios {
  with_server(() => {
    start = checkpoint().at
    gather(["ann"])
    wait_until(start, 5m)
    text = each("\n", "dance\n", "go z\n", "go a\n", "help\n", "look\n", "join bob\n", "loo")
    _ = send("ann", text)
    _ = send("bob", "join bob\nlook\nquit\n")
    silence_began = if text.ends_with("\n") { 5m } else { 0s }
    expect_at(start, silence_began + 9m, "ann", silence_warning)
    expect_at(start, silence_began + 10m, "ann", silence_goodbye)
  })
}

test "coming back restarts the ten minutes of silence" with scenarios {
  with_server(() => {
    gather(["ann"])
    line = back_line("ann")
    wait(9m + 30s)
    start = checkpoint().at
    expect dial("second", line).ends_with("you'll play Wobbles.\n")
    expect_at(start, 9m, "second", silence_warning)
    expect_at(start, 10m, "second", silence_goodbye)
    expect dial("third", line) == no_place
  })
}

test "a silent watcher is put out, and the show and its clock carry on" with scenarios {
  with_server(() => {
    _ = start_show(["ann", "bob"])
    start = checkpoint().at
    _ = send("dee", "join dee\n")
    for turn in 1..=5 {
      wait_until(start, 105s * turn)
      hand_on(if turn % 2 == 1 { "ann" } else { "bob" })
    }

    turn_start = checkpoint().at
    scene = read_scene(send("ann", "look\n"), "bob")
    expect_at(start, 9m, "dee", silence_warning)
    expect_at(start, 10m, "dee", silence_goodbye)
    expect receive("ann") == "dee leaves.\n"
    expect read_scene(send("ann", "look\n"), "bob") == scene
    expect_at(turn_start, 2m, "ann", "bob freezes")
  })
}

test "a player isn't put out for silence, however long they wait for their turn" with scenarios {
  with_server(() => {
    names = ["ann", "b", "c", "d", "e", "f", "g", "hal"]
    _ = start_show(names)
    for name in names[..7] {
      wait(if name == "ann" { 100s } else { 110s })  // ann's turn began while the others read.
      hand_on(name)
    }

    screen = receive("hal")
    expect screen.contains("Your plates now, hal!") and not screen.contains("Still there?")
    hand_on("hal")
  })
}

test "the end of a show restarts its players' ten minutes, but not a watcher's" with scenarios {
  with_server(() => {
    _ = start_show(["ann", "bob", "cy"])
    start = checkpoint().at
    _ = send("dee", "join dee\n")
    for (name, pause) in [("ann", 90s), ("bob", 110s), ("cy", 100s)] {
      hand_on(name)
      wait(pause)
    }

    // ann's last line is five minutes old.
    quit("bob")
    quit("cy")
    end = checkpoint().at
    expect_at(start, 9m, "dee", silence_warning)
    expect_at(end, 9m, "ann", silence_warning)
    expect_at(end, 10m, "ann", silence_goodbye)
  })
}

test "a member who is cast after their warning stays, and is warned afresh after the show"
    with scenarios {
  with_server(() => {
    gather(["ann", "bob"])
    wait(9m + 30s)
    expect receive("bob") == silence_warning
    _ = send("ann", "start\n")
    wait(90s)
    quit("ann")
    end = checkpoint().at
    expect receive("bob").contains("Take a bow, bob")
    expect_at(end, 9m, "bob", silence_warning)
    expect_at(end, 10m, "bob", silence_goodbye)
  })
}
