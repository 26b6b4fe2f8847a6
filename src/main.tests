// These tests run the real main on a simulated network and clock.
import random
import server/scenarios { checkpoint, close, send_sigterm }
import ./models { worth }
import ./referee { letter, read_scene }
import ./scenes/client { dial, read_to_goodbye, receive, send }
import ./scenes/latecomers {
  expect_play, expect_play_refused, first_turn_refusal, invitation, too_late,
}
import ./scenes/players {
  back_line, careless_route, cut_notice, gather, key_advice, make_move, no_place, quit,
  start_watched_show,
}

pub fn with_server(scenario: fn()) {
  scenarios.run(main, settings: ["--listen", "127.0.0.1:8090"], scenario)
}

test "a shutdown doesn't wait for an idle player" with scenarios {
  with_server(() => {
    gather(["ann"])
    since = checkpoint()
    send_sigterm()
    expect since.exit_codes() == [0]
    elapsed_ms = checkpoint().at - since.at
    expect elapsed_ms < 1000
  })
}

test "a shutdown says goodbye to everyone, and no place outlasts it" with scenarios {
  with_server(() => {
    _ = start_watched_show(["ann", "bob"])
    line = back_line("ann")
    _ = receive("stranger")
    send_sigterm()
    for name in ["ann", "bob", "eve", "stranger"] {
      _ = read_to_goodbye(name, "The theater is closing. Goodbye.\n")
    }

    scenarios.start([])
    expect dial("ann", line) == no_place
  })
}

test "a second server on the same port says so and exits, and the first carries on" with scenarios {
  with_server(() => {
    second = scenarios.run_command("--listen 127.0.0.1:8090")
    expect second.exit_code == 1 and second.stdout == ""
    expect second.stderr.contains("already in use")
    expect receive("ann").starts_with("YOUR PLATES NOW\n")
  })
}

type Ending = handed_on | dropped | rescued | unsavable

// Plays a show to its end under the referee's eye, and notes how each move ended. Before each move,
// `churn` is the chance that one more player comes or goes.
fn play_refereed_show(edit rng: random.Rng, edit endings: Set<Ending>, churn: F64) {
  names: List<Text> = ["ann", "bob", "cat", "dan"]
  var queue = copy names[..rng.between(2, 4)]
  var bills = Map.of(queue, name => (Text(name), 0)), latecomer_bill = 0
  var scene = read_scene(start_watched_show(queue), "ann"), giver = ""
  var first_turns_due = Set<Text>()
  loop {
    while rng.chance(churn) {
      name = names[rng.below(4)]
      if not queue.has(name) {
        expect send(name, "join {name}\n").contains(invitation) == (latecomer_bill < 40)
        if latecomer_bill >= 40 or first_turns_due.has(queue[0]) {
          refusal = if latecomer_bill >= 40 { too_late } else { first_turn_refusal }
          expect_play_refused(name, refusal, (queue + ["eve"]).map(other => other[..]))
          quit(name)
          for other in queue + ["eve"] { expect receive(other) == "{name} leaves.\n" }
          continue
        }

        expect_play(name, latecomer_bill, (queue + ["eve"]).map(other => other[..]))
        last_position = queue.find(bills.keys().last() else panic("a show has players"))
          else panic("every player has a turn")
        queue.insert(last_position + 1, name)
        bills[name] = latecomer_bill
        first_turns_due.add(name)
      } else if queue.size > 2 {
        if not scene.wobbling.is_empty() and (name == queue[0] or name == giver) {
          latecomer_bill = max(latecomer_bill, bills[name] + worth(scene.stage))
        }

        quit(name)
        queue.retain(other => other != name)
        bills.retain((other, _) => other != name)
        is_called_off = not scene.wobbling.is_empty() and (giver == name or giver == queue[0])
        expect receive("eve").contains("The round is called off.") == is_called_off
        later = read_scene(send("eve", "look\n"), queue[0])
        expect if is_called_off { later.wobbling.is_empty() } else { later == scene }
        scene = later
        for other in queue { _ = receive(other) }
      }
    }

    player = copy queue[0]
    first_turns_due.swap_remove(player)
    is_challenge = not scene.wobbling.is_empty() and rng.chance(0.4)
    route = careless_route(scene, edit rng)
    screen =
      make_move(queue, if is_challenge { "challenge" } else { "go {route.map(letter).join(" ")}" })
    queue.push(queue.remove(0))
    if is_challenge {
      wins = scene.judge_challenge(screen, player, giver)
      scene.judge_charge(screen, if wins { giver } else { player }, edit bills)
      endings.add(if wins { :unsavable } else { :rescued })
    } else if scene.judge_take_over(screen, player, route) is some(stage_after) {
      expect read_scene(screen, queue[0]).stage == stage_after and not screen.contains("charged")
      giver = player
      endings.add(:handed_on)
    } else {
      scene.judge_charge(screen, player, edit bills)
      endings.add(:dropped)
    }

    for _, bill in bills { latecomer_bill = max(latecomer_bill, bill) }
    if bills.any((_, bill) => bill >= 40) {
      for name, bill in bills {
        expect screen.contains("Take a bow, {name}:") == bills.all((_, other) => bill <= other)
      }

      break
    }

    scene = read_scene(screen, queue[0])
  }

  for name in queue + ["eve"] { close(name) }
}

fn referee_every_ending(seed: u32, churn: F64) {
  var rng = random.new(seed), endings = Set<Ending>()
  for _ in 0..20 {
    if endings.size < 4 { play_refereed_show(edit rng, edit endings, churn) }
  }

  expect endings.size == 4
}

test "every verdict, name and charge in a show follows from the stage that was drawn" (seed: u32)
    with scenarios {
  with_server(() => referee_every_ending(seed, churn: 0.0))
}

test "the referee agrees with a show that players leave and join between its moves" (seed: u32)
    with scenarios {
  with_server(() => referee_every_ending(seed, churn: 0.5))
}
