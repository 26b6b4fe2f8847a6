// A scene runs the real main on a simulated network and clock. These start and stop the server, and
// the rest are in scenes/, by subject.
import server/scenarios { checkpoint, send_sigterm }
import ./scenes/client { dial, read_to_goodbye, receive }
import ./scenes/players { back_line, gather, no_place, start_watched_show }

pub fn with_server(scenario: fn()) {
  scenarios.run(main, settings: ["--listen", "127.0.0.1:8090"], scenario)
}

test "a shutdown doesn't wait for an idle player" with scenarios {
  with_server(() => {
    gather(["ann"])
    since = checkpoint()
    send_sigterm()
    expect since.exit_codes() == [0]
    elapsed_ms = checkpoint().at - since.at
    expect elapsed_ms < 1000
  })
}

test "a shutdown says goodbye to everyone, and no place outlasts it" with scenarios {
  with_server(() => {
    _ = start_watched_show(["ann", "bob"])
    line = back_line("ann")
    _ = receive("stranger")
    send_sigterm()
    for name in ["ann", "bob", "eve", "stranger"] {
      _ = read_to_goodbye(name, "The theater is closing. Goodbye.\n")
    }

    scenarios.start([])
    expect dial("ann", line) == no_place
  })
}

test "a second server on the same port says so and exits, and the first carries on" with scenarios {
  with_server(() => {
    second = scenarios.run_command("--listen 127.0.0.1:8090")
    expect second.exit_code == 1 and second.stdout == ""
    expect second.stderr.contains("already in use")
    expect receive("ann").starts_with("YOUR PLATES NOW\n")
  })
}
