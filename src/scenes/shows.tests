// Starting a show, taking turns and challenging, and what becomes of a round when a player leaves.
import server/scenarios { close, wait }
import ../main { with_server }
import ../referee { letter, read_scene }
import ../samples { empty_poles }
import ../stage { poles_where }
import ./client { race, receive, send, send_at_once }
import ./players {
  after_key, empty_pole, gather, hand_on, quit, reach_doomed_stage, start_show, start_watched_show,
}

test "the session in README.md runs as shown, apart from what's random" with scenarios {
  with_server(() => {
    expect receive("ann") == """
      YOUR PLATES NOW
      Type `join NAME`, or `join NAME ROOM` for a room of your own.
      Type `help` for the rules.

      """
    expect after_key(send("ann", "join ann\n")) == """
      In this room: ann.
      Type `start` when everyone is here. If you're alone, you'll play Wobbles.

      """
    (opening, prompt) = send("ann", "start\n").cut('>')
    expect opening.starts_with("The curtain rises on ann, Wobbles.\n\n+")
    expect prompt == " Type `go` and a route with one empty pole in it.\n"

    scene = read_scene(opening, "ann")
    pole = empty_poles(scene.stage)[each(0..9)]
    turn = send("ann", "go {letter(pole)}\n")
    expect scene.judge_take_over(turn, "ann", [pole]) == read_scene(turn, "Wobbles").stage
  })
}

test "players who start at once get one show" with scenarios {
  with_server(() => {
    names = ["ann", "bob", "cat"]
    gather(names)
    replies = send_at_once(names, "start\n")
    expect replies.all(reply => reply.count("The curtain rises") == 1)
  })
}

test "a player who starts alone plays the understudy" with scenarios {
  with_server(() => {
    pole = empty_pole(start_show(["ann"]))
    expect send("other", "join Wobbles\n").contains("In this room: ann, wobbles.")
    expect send("ann", "go {pole}\n").contains("Your plates now, Wobbles!")
    expect send("other", "challenge\n").ends_with("It isn't your turn.\n")
    wait(3s)
    reply = receive("ann")
    expect reply.starts_with("\nWobbles ") and reply.contains("Your plates now, ann!")
  })
}

test "a turn is shown to everyone, and only the holder may take it" with scenarios {
  with_server(() => {
    pole = empty_pole(start_show(["ann", "bob"]))
    expect send("cat", "join cat\n").contains("Your plates now, ann!")
    expect send("cat", "go {pole}\n") == "It isn't your turn.\n"
    expect send("bob", "go {pole}\n") == "cat arrives.\nIt isn't your turn.\n"
    expect send("bob", "start\n") == "A show is already on.\n"
    expect send("ann", "challenge\n").ends_with("there's nothing to challenge.\n")

    turn = send("ann", "go {pole}\n")
    expect turn.contains("ann takes over.") and turn.contains("Your plates now, bob!")
    expect receive("cat") == turn
    expect receive("bob").starts_with("{turn}> Type `go`")
  })
}

test "neither thinking nor a refused route changes the stage" with scenarios {
  with_server(() => {
    view = start_watched_show(["ann", "bob"])
    stage = read_scene(view, "ann").stage
    empty = empty_poles(stage).map(letter)
    taken = poles_where(pole => stage.plates[pole] is not none).map(letter)
    expect send("ann", "go {taken[0]}\n").starts_with("Put one empty pole in your route")
    expect send("ann", "go {empty[0]} {empty[1]}\n").starts_with("You have one plate to start")
    expect send("ann", "go {taken[0]} {empty[0]} {taken[0]}\n")
      .starts_with("A route can visit each")
    expect send("ann", "go m\n").starts_with("The poles are A to L")
    wait(80s)
    later = send("eve", "look\n")
    expect later.starts_with("In this room") and view.ends_with(later)
  })
}

test "a watcher plays in the next show, which starts with no bills" with scenarios {
  with_server(() => {
    var screen = start_watched_show(["ann", "bob"]), turn = 0
    var bills = Map.of(["ann", "bob"], name => (Text(name), 0))
    while bills["ann"] < 40 {
      name = if turn % 2 == 0 { "ann" } else { "bob" }
      if turn % 4 == 0 {  // ann misses every other turn of hers.
        scene = read_scene(screen, name)
        wait(121s)
        screen = send("eve", "\n")
        scene.judge_charge(screen, name, edit bills)
      } else {
        hand_on(name)
        screen = receive("eve")
      }

      turn += 1
    }

    expect screen.contains("   $0 bob\n\nThe curtain falls.\nTake a bow, bob:")
    expect send("eve", "start\n").starts_with("The curtain rises on ann, bob, eve.\n")
    expect send("eve", "look\n").contains("Bills:\n   $0 ann\n   $0 bob\n   $0 eve\n")
  })
}

test "when everyone challenges twice at once, the round is settled once" with scenarios {
  with_server(() => {
    (scene, queue) = reach_doomed_stage()
    _ = send_at_once(queue.map(name => name[..]), "challenge\nchallenge\n")
    screen = receive("eve")
    expect scene.judge_challenge(screen, queue[0], queue[3])
    expect screen.count(" is charged ") == 1 and screen.contains("\n{queue[3]} is charged ")
    expect read_scene(screen, queue[1]).wobbling.is_empty()
  })
}

test "a player who quits forfeits, and a watcher who hangs up leaves at once" with scenarios {
  with_server(() => {
    _ = start_show(["ann", "bob", "cat"])
    quit("ann")
    expect receive("bob").contains("Your plates now, bob!")
    expect send("ann", "join ann\n").contains("Bills:\n   $0 bob\n   $0 cat\n+")
    close("ann")
    expect receive("bob") == "ann arrives.\nann leaves.\n"
    quit("cat")
    expect receive("bob").contains("Take a bow, bob")
    expect send("bob", "challenge\n").starts_with("No show is on.")
  })
}

test "a stage outlasts other leavers, and the player who handed it on pays" with scenarios {
  with_server(() => {
    (scene, queue) = reach_doomed_stage()
    [holder, bystander, heir, giver] = queue else panic("there are four players")
    quit(bystander)
    expect receive("eve") == "{bystander} leaves.\n"
    quit(holder)
    expect read_scene(receive("eve"), heir) == scene
    expect receive(heir).ends_with(", or `challenge`.\n")

    expect read_scene(send("eve", "look\n"), heir) == scene
    screen = send(heir, "challenge\n")
    expect scene.judge_challenge(screen, heir, giver)
    expect screen.contains("\n{giver} is charged ")
  })
}

test "a round is called off if its stage's giver leaves, even to join again at once"
    with scenarios {
  with_server(() => {
    (_, queue) = reach_doomed_stage()
    holder = queue[0]
    giver = queue[3]
    wait(100s)
    quit(giver)
    screen = receive("eve")
    expect screen.starts_with("{giver} leaves.\nThe round is called off.\n\n+")
    expect read_scene(screen, holder).wobbling.is_empty()
    expect send(giver, "join {giver}\n").contains("A show is on.")
    expect send(holder, "challenge\n").ends_with("there's nothing to challenge.\n")

    wait(100s)  // The new round has a new clock.
    expect receive("eve") == "{giver} arrives.\n"
  })
}

test "a route that arrives just after its stage's giver quits is judged on the new stage"
    with scenarios {
  with_server(() => {
    (_, queue) = reach_doomed_stage()
    _ = send(queue[3], "quit\n")
    scene = read_scene(receive("eve"), queue[0])
    route = empty_poles(scene.stage).first_items(1)
    _ = send(queue[0], "go {letter(route[0])}\n")
    screen = receive("eve")
    expect scene.judge_take_over(screen, queue[0], route) == read_scene(screen, queue[1]).stage
  })
}

test "a challenge that races its target's exit never charges anybody else" with scenarios {
  with_server(() => {
    (scene, queue) = reach_doomed_stage()
    holder = queue[0]
    giver = queue[3]
    _ = race((holder, "challenge\n"), (giver, "quit\n"))
    screen = receive("eve")
    if screen.starts_with("{giver} leaves.\n") {
      expect screen.contains("The round is called off.") and not screen.contains(" is charged ")
    } else {
      expect scene.judge_challenge(screen, holder, giver)
      expect screen.count(" is charged ") == 1 and screen.contains("\n{giver} is charged ")
      expect screen.ends_with(".\n{giver} leaves.\n")
    }
  })
}
