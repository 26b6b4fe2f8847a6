// Joining a show that's on, with `play`.
import server/scenarios { checkpoint, close, wait }
import ../main { with_server }
import ../models { worth }
import ../referee { read_scene }
import ./client { dial, expect_at, race, receive, send, send_at_once, wait_until }
import ./players {
  back_line, cut_notice, empty_pole, gather, hand_on, quit, reach_doomed_stage, start_show,
  start_watched_show,
}

pub const invitation = "\nA show is on. Type `play` to join it.\nBills:\n"
pub const too_late = "It's too late to join this show.\n"
const already_playing = "You're already in the show.\n"
pub const first_turn_refusal = "Type `play` again when this turn is over.\n"

// The watcher types `play`. They and the others in the room have to be told that, and nothing more.
pub fn expect_play(name: Str, bill: Int, others: [Str]) {
  for other in others { _ = receive(other) }
  notice = "{name} joins the show, owing ${bill}.\n"
  expect send(name, "play\n") == notice
  for other in others { expect receive(other) == notice }
}

// The watcher's `play` gets that refusal and changes nothing, and the others are told nothing.
pub fn expect_play_refused(name: Str, refusal: Str, others: [Str]) {
  for other in others { _ = receive(other) }
  _ = receive(name)
  view = send(name, "look\n")
  expect send(name, "play\n") == refusal
  for other in others { expect receive(other) == "" }
  expect send(name, "look\n") == view and view.contains(invitation) == (refusal != too_late)
}

test "a latecomer joins the show, and comes last in the order" with scenarios {
  with_server(() => {
    _ = start_show(["ann", "bob"])
    hand_on("ann")
    before = send("cy", "join cy\n")
    expect before.contains(invitation) and send("cy", "look\n").contains(invitation)
    expect_play("cy", 0, ["ann", "bob"])
    after = send("cy", "look\n")
    expect after.contains("\nA show is on.\nBills:\n   $0 ann\n   $0 bob\n   $0 cy\n+")
    expect read_scene(after, "bob") == read_scene(before, "bob")
    for name in ["bob", "cy", "ann"] { hand_on(name) }
  })
}

test "`play` is refused outside a room, with no show on, and from a player" with scenarios {
  with_server(() => {
    expect dial("ann", "play\n")
      == "Type `join NAME`, or `join NAME ROOM` for a room of your own.\n"
    gather(["ann"])
    expect send("ann", "PLAY\n") == "No show is on. Type `start` to begin one.\n"
    _ = send("ann", "start\n")
    expect send("ann", "play\n") == already_playing

    gather(["bob"])
    expect_play("bob", 0, ["ann"])
    view = send("ann", "look\n")
    expect send("bob", "play\n") == already_playing
    expect send("ann", "look\n") == view
  })
}

test "latecomers leave the clock alone, and only this show has them in their order" with scenarios {
  with_server(() => {
    _ = start_show(["ann", "bob"])
    hand_on("ann")
    start = checkpoint().at
    gather(["cy", "dee"])
    wait_until(start, 50s)
    expect_play("dee", 0, ["ann", "bob", "cy"])
    expect_play("cy", 0, ["ann", "bob", "dee"])
    expect_at(start, 100s, "bob", "The audience is restless.")
    expect_at(start, 120s, "bob", "bob is charged")

    // Each in turn challenges whatever wobbles, and otherwise starts a plate.
    names = ["dee", "cy", "ann", "bob"]
    for turn in 0..100 {
      name = names[turn % 4]
      _ = receive(name)
      view = send(name, "look\n")
      is_calm = read_scene(view, name).wobbling.is_empty()
      screen = send(name, if is_calm { "go {empty_pole(view)}\n" } else { "challenge\n" })
      if screen.contains("The curtain falls.") { break }
    }

    expect send("dee", "start\n").contains("The curtain rises on ann, bob, cy, dee.\n")
    for name in ["ann", "bob", "cy", "dee"] { hand_on(name) }
  })
}

test "seven can join a show against the understudy, who stays in it" with scenarios {
  with_server(() => {
    _ = start_show(["ann"])
    gather(["bob", "c", "d", "e", "f", "g", "h"])
    hand_on("ann")
    latecomers = ["h", "c", "bob", "g", "d", "f", "e"]
    for name in latecomers { _ = send(name, "play\n") }
    screen = send("ann", "look\n")
    bills = latecomers.map(name => "   $0 {name}\n").join("")
    expect screen.contains("Bills:\n   $0 ann\n   $0 Wobbles\n{bills}+")
    _ = read_scene(screen, "Wobbles")

    for name in ["ann", "c", "d", "e", "f", "g", "h"] { quit(name) }
    wait(3s)
    rest = send("bob", "look\n")
    expect rest.contains("Bills:\n   $0 Wobbles\n   $0 bob\n+") and not rest.contains("curtain")
    hand_on("bob")
    wait(3s)
    expect receive("bob").starts_with("\nWobbles ")
  })
}

test "a latecomer's place is kept if they're cut off, and a watcher's isn't" with scenarios {
  with_server(() => {
    _ = start_show(["ann", "bob"])
    line = send("cy", "join cy\n").lines().first_where(text => text.starts_with("back "))
      else panic("no key was sent")
    gather(["dee"])
    expect dial("second", back_line("dee")).contains(invitation)
    hand_on("ann")
    _ = receive("cy")
    expect_play("cy", 0, ["ann", "bob", "second"])
    close("cy")
    expect receive("ann") == "cy {cut_notice}"
    close("second")
    expect receive("ann") == "dee leaves.\n"
    expect receive("bob") == "cy {cut_notice}dee leaves.\n"

    expect dial("cy", "{line}\n")
      .contains("\nA show is on.\nBills:\n   $0 ann\n   $0 bob\n   $0 cy\n+")
    for name in ["bob", "cy"] { hand_on(name) }
  })
}

test "watchers who type `play` twice at once each join once, in the order that's announced"
    with scenarios {
  with_server(() => {
    _ = start_show(["ann", "bob"])
    names = ["cy", "dee", "eve"]
    gather(names)
    _ = receive("ann")
    replies = send_at_once(names, "play\nplay\n")
    expect replies.all(reply => reply.count(already_playing) == 1)
    order = receive("ann").lines().map(line => Text(line.trim_suffix(" joins the show, owing $0.")))
    expect order.sorted() == ["cy", "dee", "eve"]
    bills = order.map(name => "   $0 {name}\n").join("")
    expect send("ann", "look\n").contains("Bills:\n   $0 ann\n   $0 bob\n{bills}+")
  })
}

test "a `play` that races the curtain either keeps the show going or is refused" with scenarios {
  with_server(() => {
    _ = start_watched_show(["ann", "bob"])
    _ = race(("eve", "play\n"), ("bob", "quit\n"))

    screen = receive("ann")
    view = send("ann", "look\n")
    if screen.starts_with("eve joins") {
      expect screen == "eve joins the show, owing $0.\nbob leaves.\n"
      expect view.contains("Bills:\n   $0 ann\n   $0 eve\n+")
    } else {
      expect screen.ends_with("ann: you win!\nType `start` for another show.\n")
      expect not view.contains("A show is on.")
    }
  })
}

test "a latecomer owes the largest bill of this show, even one whose owner left" with scenarios {
  with_server(() => {
    _ = start_show(["ann", "bob", "cy"])
    for name in ["ann", "bob"] { hand_on(name) }
    bill = read_scene(send("bob", "look\n"), "cy").stage.worth()
    wait(245s)
    view = send("bob", "look\n")
    expect bill > 6 and view.contains("   $6 ann\n   $0 bob\n  {"${bill}".pad_start(3)} cy\n+")
    quit("cy")
    _ = send("cy", "join cy\n")
    expect_play("cy", bill, ["ann", "bob"])

    for name in ["ann", "bob"] { quit(name) }
    expect receive("cy").contains("Take a bow, cy: you win!")
    _ = send("cy", "start\n")
    _ = send("dee", "join dee\n")
    expect_play("dee", 0, ["cy"])
  })
}

fn read_bills(view: Str) -> Map<Text, Int> {
  Map.of(view.lines().filter(line => line.trim().starts_with("$")), line => {
    [bill, name] = line.words().list() else panic("{line} isn't a bill")
    (Text(name), bill[1..].to_int() else panic("{line} isn't a bill"))
  })
}

test "a `play` that races a challenge isn't charged, and owes any bill that came first"
    with scenarios {
  with_server(() => {
    (scene, queue) = reach_doomed_stage()
    bills = read_bills(send("eve", "look\n"))
    _ = race((queue[0], "challenge\n"), ("eve", "play\n"))

    screen = receive(queue[2])
    expect screen.count(" is charged ") == 1 and screen.contains("\n{queue[3]} is charged ")
    largest = bills.values().max() else panic("there are four bills")
    if not screen.starts_with("eve joins the show, owing ${largest}.\n") {
      owed = max(largest, bills[queue[3]] + scene.stage.worth())
      expect screen.ends_with(".\neve joins the show, owing ${owed}.\n")
    }
  })
}

test "quitting a doomed stage for a second connection's `play` saves nothing" with scenarios {
  with_server(() => {
    (scene, queue) = reach_doomed_stage()
    leaver = queue[each(0, 3)]
    bills = read_bills(send("eve", "look\n"))
    largest = bills.values().max() else panic("there are four bills")
    _ = race((leaver, "quit\n"), ("eve", "play\n"))

    // Whoever joins before the leaver has gone counts as another person.
    screen = receive(queue[2])
    if not screen.starts_with("eve joins the show, owing ${largest}.\n{leaver} leaves.\n") {
      owed = max(largest, bills[leaver] + worth(scene.stage))
      expect screen.ends_with("\neve joins the show, owing ${owed}.\n")
    }
  })
}

// What a latecomer will owe once that holder has left, in a show where nobody owes anything yet.
fn bill_after_leaving(holder: Str) -> Int {
  scene = read_scene(send("ann", "look\n"), holder)
  if scene.wobbling.is_empty() { 0 } else { worth(scene.stage) }
}

test "nobody joins on a latecomer's first turn, whose clock runs on" with scenarios {
  with_server(() => {
    _ = start_show(["ann", "bob"])
    hand_on("ann")
    gather(["x0", "x1"])
    expect_play("x0", 0, ["ann", "bob", "x1"])
    hand_on("bob")
    start = checkpoint().at
    wait_until(start, 50s)
    expect_play_refused("x1", first_turn_refusal, ["ann", "bob", "x0"])
    expect_at(start, 100s, "x0", "The audience is restless.")

    owed = bill_after_leaving("x0")
    quit("x0")
    expect receive("x1").contains("Your plates now, ann!")
    expect_play("x1", owed, ["ann", "bob"])
  })
}

test "an inherited turn can be a latecomer's first, and their second is like anyone's"
    with scenarios {
  with_server(() => {
    _ = start_show(["ann", "bob"])
    hand_on("ann")
    gather(["cy", "dee", "eve"])
    expect_play("cy", 0, ["ann", "bob", "dee", "eve"])
    expect_play("dee", 0, ["ann", "bob", "cy", "eve"])
    hand_on("bob")
    expect send("dee", "play\n").ends_with(".\n{already_playing}")
    expect_play_refused("eve", first_turn_refusal, ["ann", "bob", "cy", "dee"])

    owed = bill_after_leaving("cy")
    quit("cy")
    expect_play_refused("eve", first_turn_refusal, ["ann", "bob", "dee"])
    for name in ["dee", "ann", "bob"] { hand_on(name) }
    _ = receive("eve")
    expect_play("eve", owed, ["ann", "bob", "dee"])
    hand_on("dee")
    expect receive("eve").contains("Your plates now, eve!")
  })
}

test "a `play` that races the start of a latecomer's first turn gets in only before it"
    with scenarios {
  with_server(() => {
    _ = start_show(["ann", "bob"])
    hand_on("ann")
    gather(["x0", "x1"])
    expect_play("x0", 0, ["ann", "bob", "x1"])
    replies = race(("bob", "go {empty_pole(send("bob", "look\n"))}\n"), ("x1", "play\n"))

    (before, after) = receive("ann").cut_text("Your plates now, x0!")
    expect after is some(rest) and not rest.contains("x1")
    has_joined = before.starts_with("x1 joins the show, owing $0.\n")
    expect replies.any(reply => reply.contains(first_turn_refusal)) == not has_joined
  })
}
