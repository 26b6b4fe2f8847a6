// The two minutes of a turn.
import server/scenarios { checkpoint, wait }
import ../main { with_server }
import ../models { worth }
import ../referee { read_scene }
import ./client { receive, send, wait_until }
import ./players { empty_pole, quit, start_show, start_watched_show }

test "a player who stalls is hurried, and loses the round after two minutes" with scenarios {
  with_server(() => {
    _ = start_show(["ann", "bob"])
    wait(105s)
    expect receive("ann") == "The audience is restless. You have 20 seconds.\n"
    expect send("ann", "go\n").starts_with("Name the poles")  // A refused move buys no time.
    expect receive("bob") == ""
    wait(15s)
    expect receive("bob").contains("ann is charged $6 for 3 pieces of crockery.")
    expect send("ann", "go a\n").ends_with("It isn't your turn.\n")
  })
}

test "a missed turn is told with its charge and the bills, and then the new stage" with scenarios {
  with_server(() => {
    _ = start_show(["ann", "bob"])
    wait(2m)
    (story, rest) = receive("bob").cut('+')
    expect story == """

      ann freezes in the spotlight, and everything comes down. CRASH!
      ann is charged $6 for 3 pieces of crockery.
      Bills:
         $6 ann
         $0 bob

      The stage is swept for a new round.


      """
    expect worth(read_scene("+{rest else ""}".cut('>').0, "bob").stage) == 6
  })
}

test "each turn has a clock of its own, which stops with the show" with scenarios {
  with_server(() => {
    pole = empty_pole(start_show(["ann", "bob"]))
    wait(110s)
    expect send("ann", "go {pole}\n").contains("Your plates now, bob!")
    wait(110s)
    expect receive("ann") == ""
    quit("bob")
    expect receive("ann").contains("Take a bow, ann")
    wait(3m)
    expect receive("ann") == ""
  })
}

test "nothing that's said, and nobody who only looks on, moves the holder's deadline"
    with scenarios {
  with_server(() => {
    _ = start_watched_show(["ann", "bob", "cat"])
    start = checkpoint().at
    wait(each(50s, 105s))  // Before the warning, and after it.
    (name, line) = each(
      ("ann", "look"),
      ("ann", "help"),
      ("ann", "start"),
      ("ann", "challenge"),
      ("bob", "go a"),
      ("bob", "quit"),
      ("eve", "quit"),
      ("eve", "play"),
      ("ann", "play"),
      ("ann", "key"),
      ("zed", "join zed"),
    )
    _ = send(name, "{line}\n")

    // The show began a few seconds before `start`, while everyone read the opening.
    wait_until(start, 110s)
    expect not receive("cat").contains("freezes")
    wait(8s)
    expect receive("cat").contains("ann freezes")
  })
}
