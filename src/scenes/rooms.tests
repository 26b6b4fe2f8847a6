// Joining and leaving a room, and keeping up with what's said in it.
import tasks
import server/scenarios { close, write_bytes, write_bytes_until }
import ../main { with_server }
import ./client { fill_socket, receive, send }
import ./players { empty_pole, gather, make_move, start_watched_show }

test "players hear who comes and goes in their own room alone" with scenarios {
  with_server(() => {
    expect receive("ann").starts_with("YOUR PLATES NOW\n")
    gather(["ann"])
    expect send("bob", "join Bob\r\n").contains("In this room: ann, bob.\n")
    expect send("cat", "join cat tent\n").contains("In this room: cat.\n")
    expect write_bytes("bob", "quit\n", 1s).is_closed()
    expect receive("ann") == "bob arrives.\nbob leaves.\n"
    expect receive("cat") == ""
  })
}

test "with no show on, a name is free as soon as its connection drops" with scenarios {
  with_server(() => {
    gather(["ann"])
    expect send("other", "join ANN\n").contains("That name is taken")
    close("ann")
    expect receive("other") == ""
    expect send("other", "join ann\n").contains("In this room: ann.\n")
  })
}

test "of those who ask for a name at once, one gets it" with scenarios {
  with_server(() => {
    replies = simulate(only: [], () => tasks.map_index(3, i => send("client-{i}", "join ann\n")))
    expect replies.count(reply => reply.contains("In this room: ann.\n")) == 1
    expect replies.count(reply => reply.contains("That name is taken")) == 2
  })
}

test "a room holds eight" with scenarios {
  with_server(() => {
    gather(["a", "b", "c", "d", "e", "f", "g", "h"])
    expect send("i", "join i\n").contains("That room is full")
  })
}

test "a watcher who stops reading is disconnected, and holds nobody up" with scenarios {
  with_server(() => {
    var queue: List<Text> = ["ann", "bob", "cat", "dan"]
    var screen = start_watched_show(queue)
    _ = send("zed", "join zed\n")
    for name in queue + ["eve"] { _ = receive(name) }

    fill_socket("zed")  // So the show piles up in zed's outbox.
    for _ in 0..30 {
      screen = make_move(queue, "go {empty_pole(screen)}")
      queue.push(queue.remove(0))
    }

    rest = write_bytes_until("zed", "", 5s, reply => reply.is_closed())
    expect rest.is_closed() and rest.contains("You fell too far behind. Goodbye.\n")
    expect receive("eve") == "zed leaves.\n"
  })
}
