// How the server reads lines, from strangers who haven't joined and from members.
import net
import server/scenarios { wait, write_bytes }
import ../main { with_server }
import ./client { receive, send }
import ./players { cut_notice, gather }

test "the rules can be read before joining, in 80 columns" with scenarios {
  with_server(() => {
    rules = send("ann", "help\n")
    expect rules.contains("a saucer spins for 16 beats and costs $1")
    expect rules.contains("miss two turns in a row") and rules.contains("silent for\n10 minutes")
    expect ["  back NAME ROOM KEY ", "  key ", "  play ", "three minutes"].all(
      text => rules.contains(text)
    )
    expect rules.lines().all(line => line.size < 80)
  })
}

const how_to_join = "Type `join NAME`, or `join NAME ROOM` for a room of your own.\n"
const name_hint = "Type `join NAME` or `join NAME ROOM`, each of up to 16 letters or digits.\n"
const farewell = "Mind the crockery on your way out.\n"

// The line gets just that reply, and then the connection is closed.
fn expect_last_reply(connection: Str, line: Str, goodbye: Str) {
  reply = write_bytes(connection, line, 1s)
  expect reply.is_closed() and reply.bytes().utf8_lossy() == goodbye
}

test "a stranger is told how to join, and may quit" with scenarios {
  with_server(() => {
    _ = receive("stranger")
    for (line, reply) in [
      ("", ""),
      ("look", how_to_join),
      ("go a", how_to_join),
      ("go z", "The poles are A to L, as in `go A F G`.\n"),
      ("join", name_hint),
      ("join a b c", name_hint),
    ] {
      expect send("stranger", "{line}\n") == reply
    }

    expect_last_reply("stranger", "quit\n", farewell)
  })
}

test "a member's unknown command is forgiven, but a stranger's or an overlong line isn't"
    with scenarios {
  with_server(() => {
    gather(["ann"])
    expect send("ann", "dance\n") == "That isn't a command. Type `help` for the list.\n"
    expect send("ann", "join bob\n") == "You've already joined.\n"
    expect write_bytes("stranger", "EHLO\njoin bob\n", 1s).is_closed()
    expect send("ann", "a".repeat(300)) == "That line is too long. Goodbye.\n"
  })
}

test "a command with a word too many closes a stranger's connection, but not a member's"
    with scenarios {
  with_server(() => {
    gather(["ann", "bob"])
    _ = receive("stranger")
    advice = "That isn't a command. Connect again, and begin with `join NAME`.\n"
    expect_last_reply("stranger", "help me\n", advice)

    for line in ["look now", "start now", "quit now"] {
      expect send("ann", "{line}\n") == "That isn't a command. Type `help` for the list.\n"
    }

    expect send("ann", "join a!\n") == name_hint
    expect send("ann", "join cy\n") == "You've already joined.\n"
    expect send("ann", "look\n").starts_with("In this room: ann, bob.\nType `start`")
    expect receive("bob") == ""
  })
}

test "a line may have 256 bytes, whichever way it ends" with scenarios {
  with_server(() => {
    gather(["ann", "bob"])
    end = each("\n", "\r\n")
    expect send("ann", "look".pad_end(256) + end).starts_with("In this room: ann, bob.\n")
    expect_last_reply("ann", "look".pad_end(257) + end, "That line is too long. Goodbye.\n")
    expect receive("bob") == "ann leaves.\n"
  })
}

test "half a line outlasts a notice, and no line after `quit` is played" with scenarios {
  with_server(() => {
    gather(["ann", "bob"])
    expect send("ann", "lo") == ""
    gather(["cy"])
    expect receive("ann") == "cy arrives.\n"
    expect send("ann", "ok\n").starts_with("In this room: ann, bob, cy.\nType `start`")

    _ = receive("bob")
    expect_last_reply("ann", "quit\nstart\n", farewell)
    for name in ["bob", "cy"] { expect receive(name) == "ann leaves.\n" }
    expect send("bob", "look\n").starts_with("In this room: bob, cy.\nType `start`")
  })
}

test "a `quit` with no line end isn't a line, so closing the sending side keeps the place"
    with scenarios {
  with_server(() => {
    ann = net.connect("127.0.0.1", 8090)  // A named connection can't close just one side.
    ann.add("join ann\n")
    wait(1s)
    gather(["bob"])
    expect send("bob", "start\n").starts_with("The curtain rises on ann, bob.\n")
    ann.add("quit")
    Net.shutdown(ann)
    expect receive("bob") == "ann {cut_notice}"
    expect receive("bob") == ""
  })
}
