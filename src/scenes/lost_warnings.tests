// Missed turns whose warning is slow to reach the player, or never does.
import random
import server/scenarios { checkpoint, close, wait, write_bytes, write_bytes_until }
import ../main { with_server }
import ./client {
  dial, expect_at, fill_socket, pile_up_replies, read_to_goodbye, receive, receive_at, send,
  wait_until,
}
import ./missed_turns { miss_goodbye, miss_warning }
import ./players { back_line, cut_notice, hand_on, no_place, start_show }

// ann and bob play, and bob has ten seconds left of his first turn. Returns his `back` line, and
// the time.
fn let_bob_dawdle() -> (Text, Int) {
  _ = start_show(["ann", "bob"])
  line = back_line("bob")
  hand_on("ann")
  wait(110s)
  _ = receive("bob")
  (line, checkpoint().at)
}

test "a player who misses turns while away stays until they've been warned" with scenarios {
  with_server(() => {
    (line, cut) = let_bob_dawdle()
    close("bob")
    expect_at(cut, 10s, "ann", "bob is charged")
    wait_until(cut, 15s)
    hand_on("ann")
    second_turn = checkpoint().at
    expect_at(second_turn, 2m, "ann", "bob is charged")
    wait_until(cut, 140s)
    hand_on("ann")
    third_turn = checkpoint().at

    wait_until(cut, 150s)
    expect dial("bob", line).contains(".\n{miss_warning}> Type `go`")
    expect_at(third_turn, 2m, "ann", "bob is charged")
    _ = read_to_goodbye("bob", miss_goodbye)
    expect dial("bob", line) == no_place
  })
}

test "a player who is dropped for not reading is away, and hasn't been warned" with scenarios {
  with_server(() => {
    (line, _) = let_bob_dawdle()
    fill_socket("bob")
    wait(65s)
    screen = receive("ann")
    expect screen.contains("\nbob is charged ") and screen.ends_with("bob {cut_notice}")

    hand_on("ann")
    wait(121s)
    expect receive("ann").contains("\nbob is charged ")
    expect dial("second", line).ends_with(miss_warning)
  })
}

// A scene can't lose packets, so these replies fill the player's machine instead. The server sees
// the same thing: its writes succeed, and nothing more arrives. slow/dead_link.py loses real ones.
fn block_link(name: Str) { pile_up_replies(name, 25) }

// ann's move is made that long after `start`. She listens for a second first.
fn hand_on_at(start: Int, elapsed: Duration) {
  wait_until(start, elapsed - 1s)
  hand_on("ann")
}

// bob is charged ten seconds after `start`, and ann hands on five seconds later.
fn see_first_miss(start: Int) {
  expect_at(start, 10s, "ann", "bob is charged")
  hand_on_at(start, 15s)
}

// Returns what ann sees as bob's turn runs out, that long after `start`, and for two seconds more.
fn see_miss_at(start: Int, elapsed: Duration) -> Text {
  var screen = receive_at(start, elapsed, "ann", "bob is charged")
  wait_until(start, elapsed + 2s)
  screen += receive("ann")
  expect screen.count("\nbob is charged ") == 1
  screen
}

test "a player whose warning never arrives is cut off, and can come back to it" with scenarios {
  with_server(() => {
    (line, cut) = let_bob_dawdle()
    block_link("bob")
    see_first_miss(cut)
    expect see_miss_at(cut, 135s).ends_with("\nbob {cut_notice}")
    hand_on_at(cut, 140s)

    wait_until(cut, 150s)
    welcome = dial("second", line)
    expect welcome.starts_with("Welcome back, bob.\n") and welcome.contains(miss_warning)
    expect see_miss_at(cut, 260s).contains("\nbob leaves.\n")
    _ = read_to_goodbye("second", miss_goodbye)
  })
}

test "a player who is cut off for a lost warning has three minutes, and no more" with scenarios {
  with_server(() => {
    (_, cut) = let_bob_dawdle()
    block_link("bob")
    see_first_miss(cut)
    _ = see_miss_at(cut, 135s)
    hand_on_at(cut, 140s)
    screen = see_miss_at(cut, 260s)
    expect not screen.contains("bob leaves.") and not screen.contains(cut_notice)
    expect_at(cut, 315s, "ann", "bob leaves.\n\nThe curtain falls.\nTake a bow, ann: you win!\n")
  })
}

test "a warning that arrives late counts, even if the link then dies" with scenarios {
  with_server(() => {
    (line, cut) = let_bob_dawdle()
    block_link("bob")
    see_first_miss(cut)
    wait_until(cut, each(30s, 132s))
    expect receive("bob").contains(miss_warning)
    if each(false, true) { block_link("bob") }
    expect see_miss_at(cut, 135s).contains("\nbob leaves.\n")
    expect dial("second", line) == no_place
  })
}

test "a warning that's stuck behind replies doesn't count, however many they are" with scenarios {
  with_server(() => {
    (line, cut) = let_bob_dawdle()
    pile_up_replies("bob", each(20, 30, 34, 35, 36, 37, 38, 40, 100, 200))
    see_first_miss(cut)
    wait_until(cut, 140s)
    expect receive("ann").count("bob {cut_notice}") == 1
    wait_until(cut, 150s)
    welcome = dial("second", line)
    expect welcome.starts_with("Welcome back, bob.\n") and welcome.ends_with(miss_warning)
  })
}

const machine_buffer = 32 << 10  // How much a simulated machine takes in that hasn't been read.

// What a player does between two missed turns.
type Sequel = waits | hangs_up | reads | reads_and_hangs_up | reads_and_stalls | returns_and_stalls

test "a second miss costs a place just if the warning has reached the player's machine" (seed: u32)
    with scenarios {
  with_server(() => {
    var rng = random.new(seed)
    help = dial("stranger", "help\n")
    (line, start) = let_bob_dawdle()

    // Often the backlog leaves just enough room for the warning, or not quite.
    helps = if rng.chance(0.5) { rng.below(45) } else { machine_buffer / help.size - 1 }
    typos = rng.below(50)
    backlog = helps * help.size + typos * send("bob", "dance\n").size
    pile_up_replies("bob", helps, then: "dance\n".repeat(typos))
    story = write_bytes_until("ann", "", 12s, so_far => so_far.contains("> Type `go`"))
      .bytes()
      .cut_bytes("> Type `go`").0.size
    var has_arrived = backlog + story + miss_warning.size <= machine_buffer

    if rng.chance(0.5) { wait_until(start, 50s) }
    sequel = Sequel.all[rng.below(Sequel.all.size)]
    if sequel is :reads | :reads_and_hangs_up | :reads_and_stalls {
      expect receive("bob").contains(miss_warning)
      has_arrived = true
    }

    match sequel {
      :waits | :reads => {}
      :hangs_up | :reads_and_hangs_up => close("bob")
      :reads_and_stalls => pile_up_replies("bob", rng.below(80))
      :returns_and_stalls => {
        _ = write_bytes("second", line + "help\n".repeat(rng.below(80)), 0s)
        has_arrived = true
      }
    }

    hand_on("ann")
    wait(121s)
    screen = receive("ann")
    expect screen.count("\nbob is charged ") == 1
    expect screen.contains("\nbob leaves.\n") == has_arrived
    if has_arrived {
      expect dial("third", line) == no_place
    } else {
      expect send("ann", "look\n").starts_with("In this room: ann, bob (away).\n")
      expect dial("third", line).ends_with(miss_warning)
    }
  })
}
