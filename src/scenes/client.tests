// What a scene does with a connection: sending, reading, racing, stalling and timing.
import tasks
import server/scenarios { checkpoint, close, wait, write_bytes, write_bytes_until }

// Sends text on the named connection, which stays open, and returns what arrives within a second.
pub fn send(connection: Str, text: Str) -> Text {
  write_bytes(connection, text, 1s).bytes().utf8_lossy()
}

pub fn receive(connection: Str) -> Text { send(connection, "") }

// Sends a new connection's first line, and returns what follows the greeting.
pub fn dial(connection: Str, line: Str) -> Text {
  send(connection, line).cut_text("for the rules.\n").1 else panic("there was no greeting")
}

// Reads the rest of what a connection was sent, which has to end with that goodbye.
pub fn read_to_goodbye(connection: Str, goodbye: Str) -> Text {
  reply = write_bytes(connection, "", 1s)
  screen = reply.bytes().utf8_lossy()
  expect reply.is_closed() and screen.ends_with(goodbye)
  close(connection)
  screen
}

// Each of those connections sends the same text at the same moment. Returns their replies.
pub fn send_at_once(connections: [Str], text: Str) -> List<Text> {
  simulate(only: [], () => tasks.map(connections, connection => send(connection, text)))
}

// Two connections each send some text at the same moment, and the test is run with each of them
// starting first. Returns their replies, in the order of the arguments.
pub fn race(one: (Str, Str), other: (Str, Str)) -> List<Text> {
  is_swapped = each(false, true)
  entrants = if is_swapped { [other, one] } else { [one, other] }
  replies = simulate(only: [], () => tasks.map(entrants, ((name, text)) => send(name, text)))
  if is_swapped { replies.reversed() } else { replies }
}

// Asks for `help` that many times, sends `then`, and reads none of the replies.
pub fn pile_up_replies(connection: Str, helps: Int, then: Str = "") {
  _ = write_bytes(connection, "help\n".repeat(helps) + then, 0s)
}

// There are so many replies that the server's write waits, and it doesn't get to `then`.
pub fn fill_socket(connection: Str, then: Str = "") { pile_up_replies(connection, 60, then) }

// Waits until that long after `start`, which is a checkpoint's time.
pub fn wait_until(start: Int, elapsed: Duration) {
  left_ms = start + elapsed.ms() - checkpoint().at
  expect left_ms >= 0
  wait(Duration.from_ms(left_ms))
}

// The text has to reach the connection within a second of that long after `start`. Returns what
// comes with it.
pub fn receive_at(start: Int, elapsed: Duration, connection: Str, text: Str) -> Text {
  wait_until(start, elapsed - 2s)
  expect not receive(connection).contains(text)
  arrived = write_bytes_until(connection, "", 3s, so_far => so_far.bytes().contains(text))
  expect arrived.contains(text)
  expect (checkpoint().at - start - elapsed.ms()).abs() <= 1000
  arrived.bytes().utf8_lossy()
}

pub fn expect_at(start: Int, elapsed: Duration, connection: Str, text: Str) {
  _ = receive_at(start, elapsed, connection, text)
}
