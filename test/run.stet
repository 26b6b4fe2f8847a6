// Tries the built server on real sockets. PROGRAM is its path, and PORT is a free port.
import exec
import net
import settings
import tasks
import unix

fn main() {
  with_server("1G", port => { _ = tasks.map_index(25, room => play_full_room(port, room)) })
  with_server("16M", port => play_beside_flood(port))
}

// Runs a scenario against a server that has that much memory, and sees that it then stops cleanly.
fn with_server<E>(memory: Setting, scenario: fn(net.Port) fails E) {
  program = Env.get("PROGRAM") else panic("PROGRAM isn't set")
  port = settings.port("PORT") else panic("PORT isn't set")
  command = exec.any_program(program, ["--listen", "127.0.0.1:{port}"])
  limit = exec.EnvVar { name: "STET_MEMORY", value: memory }
  :started(server) = exec.start(command, exec.Start {
    output: :pipe,
    error: :inherit,
    settings: [limit],
  }) else panic("the server didn't start")

  if Exec.stream(server, :output)?.next() is none { panic("the server didn't start") }

  scenario(port)

  // On Windows, :term is a kill.
  stopped = exec.stop(server, :term, 10s)
  if stopped is not :exited(0) and Process.system() is not :windows {
    panic("the server didn't stop cleanly")
  }
}

fn play_full_room(port: net.Port, room: Int) {
  players = List.filled_by(8, seat => join(port, "longestpossible{seat}", "room{room}"))
  players[0].add("start\n".bytes)
  play_to_the_end(players)
}

// Two players finish a show, while every other connection asks for help and reads none of it.
fn play_beside_flood(port: net.Port) {
  players = [join(port, "ann", "main"), join(port, "bob", "main")]
  var crowd = List<net.Conn>()
  while enter(port, "look") is some(stranger) { crowd.push(stranger) }
  for stranger in crowd {
    stranger.add("help\n".repeat(8000).bytes)
    for player in players {
      player.add("look\n".bytes)
      _ = read_until(player, ["you'll play Wobbles.\n"])
    }
  }

  players[0].add("start\n".bytes)
  play_to_the_end(players)
}

// Connects and sends a first line, unless the server is full.
fn enter(port: net.Port, line: Str) -> net.Conn? {
  client = net.connect("127.0.0.1", port)
  if read_until(client, ["for the rules.\n", "is full"]).contains("is full") { return none }
  client.add("{line}\n".bytes)
  _ = read_until(client, ["In this room", "Type `join"])
  client
}

fn join(port: net.Port, name: Str, room: Str) -> net.Conn {
  enter(port, "join {name} {room}") else panic("the server is full")
}

// The players challenge whatever wobbles, and otherwise start a plate, until their show ends.
fn play_to_the_end(players: [net.Conn]) {
  var turn = 0
  loop {
    screens = players.map(player => read_until(player, ["Your plates now", "you win!"]))
    if screens.all(screen => screen.contains("you win!")) { return }
    players[turn].add("{choose_move(screens[turn])}\n".bytes)
    turn = (turn + 1) % players.size
  }
}

fn choose_move(screen: Str) -> Text {
  if screen.contains("Wobbling:") { return "challenge" }
  empty = screen.split('|').first_where(cell => cell.trim().size == 1) else panic("no empty pole")
  "go {empty.trim()}"
}

fn read_until(player: net.Conn, markers: [Str]) -> Text {
  var text = ""
  while not markers.any(marker => text.contains(marker)) {
    bytes = tasks.limit_waits(30s, () => player.next()) else panic("the server stopped answering")
    text.add(bytes.utf8_lossy())
  }

  text
}
