// These tests run the real main on a simulated network and clock.
import tasks
import server/scenarios { checkpoint, close, send_sigterm, write_bytes }

fn with_server(scenario: fn()) {
  scenarios.run(main, settings: ["--listen", "127.0.0.1:8090"], scenario)
}

// Sends text on the named connection, which stays open, and returns what arrives within a second.
fn send(connection: Str, text: Str) -> Text {
  write_bytes(connection, text, 1s).bytes().utf8_lossy()
}

fn receive(connection: Str) -> Text { send(connection, "") }

// Each of them joins the main room on a connection of that name, and reads all that they're sent.
fn gather(names: [Str]) {
  for name in names { expect send(name, "join {name}\n").contains("In this room") }
  for name in names { _ = receive(name) }
}

test "players hear who comes and goes in their own room alone" with scenarios {
  with_server(() => {
    expect receive("ann").starts_with("YOUR PLATES NOW\n")
    gather(["ann"])
    expect send("bob", "join Bob\r\n").contains("In this room: ann, bob.\n")
    expect send("cat", "join cat tent\n").contains("In this room: cat.\n")
    expect write_bytes("bob", "quit\n", 1s).is_closed()
    expect receive("ann") == "bob arrives.\nbob leaves.\n"
    expect receive("cat") == ""
  })
}

test "a name is held until its connection drops" with scenarios {
  with_server(() => {
    gather(["ann"])
    expect send("other", "join ANN\n").contains("That name is taken")
    close("ann")
    expect receive("other") == ""
    expect send("other", "join ann\n").contains("In this room: ann.\n")
  })
}

test "of those who ask for a name at once, one gets it" with scenarios {
  with_server(() => {
    replies = simulate(only: [], () => tasks.map_index(3, i => send("client-{i}", "join ann\n")))
    expect replies.count(reply => reply.contains("In this room: ann.\n")) == 1
    expect replies.count(reply => reply.contains("That name is taken")) == 2
  })
}

test "a room holds eight" with scenarios {
  with_server(() => {
    gather(["a", "b", "c", "d", "e", "f", "g", "h"])
    expect send("i", "join i\n").contains("That room is full")
  })
}

test "a member's typo is forgiven, but a stranger's or an overlong line isn't" with scenarios {
  with_server(() => {
    gather(["ann"])
    expect send("ann", "dance\n") == "That isn't a command. Type `help` for the list.\n"
    expect send("ann", "join bob\n") == "You've already joined.\n"
    expect write_bytes("stranger", "EHLO\njoin bob\n", 1s).is_closed()
    expect send("ann", "a".repeat(300)) == "That line is too long. Goodbye.\n"
  })
}

test "a shutdown doesn't wait for an idle player" with scenarios {
  with_server(() => {
    gather(["ann"])
    since = checkpoint()
    send_sigterm()
    expect since.exit_codes() == [0]
    elapsed_ms = checkpoint().at - since.at
    expect elapsed_ms < 1000
  })
}
