// Tries the built server on real sockets. PROGRAM is its path, and PORT is a free port.
import exec
import net
import settings
import tasks
import unix

const least_memory: Setting = "16M"  // About 150 connections fill a server that has this much.

fn main() {
  with_server("1G", port => { _ = tasks.map_index(25, room => play_full_room(port, room)) })
  with_server(least_memory, port => play_cast_of_nine(port))

  // Neither strangers, members nor watchers can make the server hold more than it has allowed for.
  for line in ["help", "look", "join"] {
    with_server(least_memory, port => play_beside_flood(port, _ => "look", line))
  }

  for line in ["help", "look", "dance"] {
    with_server(least_memory, port => play_beside_flood(port, i => "join p{i} r{i}", line))
    with_server(least_memory, port => play_beside_flood(port, i => "join p{i} r{i / 8}", line))
  }

  with_server(least_memory, port => play_to_deaf_audiences(port))

  // Kept places take no connection, so they have to fit beside the worst that connections can do.
  with_server(least_memory, port => {
    abandon_shows(port, 5000)
    play_to_deaf_audiences(port)
  })
}

// Runs a scenario against a server that has that much memory. Whatever its clients do, the server
// mustn't stop a task for a panic or a lack of memory, and it has to shut down cleanly.
fn with_server<E>(memory: Setting, scenario: fn(net.Port) fails E) {
  program = Env.get("PROGRAM") else panic("PROGRAM isn't set")
  port = settings.port("PORT") else panic("PORT isn't set")
  command = exec.any_program(program, ["--listen", "127.0.0.1:{port}"])
  limit = exec.EnvVar { name: "STET_MEMORY", value: memory }
  :started(server) = exec.start(command, exec.Start {
    output: :pipe,
    error: :pipe,
    settings: [limit],
  }) else panic("the server didn't start")

  if Exec.stream(server, :output)?.next() is none { panic("the server didn't start") }

  scenario(port)

  // On Windows, :term is a kill.
  stopped = exec.stop(server, :term, 10s)
  if stopped is not :exited(0) and Process.system() is not :windows {
    panic("the server didn't stop cleanly")
  }

  var log = ""
  while Exec.stream(server, :error)?.next() is some(bytes) { log.add(bytes.utf8_lossy()) }
  if log.contains("task stopped") {
    Console.print(log)
    panic("the server stopped a task")
  }
}

fn play_full_room(port: net.Port, room: Int) {
  players = List.filled_by(8, number => join(port, "longestpossible{number}", "room{room}"))
  players[0].add("start\n".bytes)
  play_to_the_end(players)
}

// Seven latecomers join a show against the understudy, which is then played to its end.
fn play_cast_of_nine(port: net.Port) {
  var players: List<net.Conn> = [join(port, "longestpossible0", "main")]
  players[0].add("start\n".bytes)
  _ = read_until(players[0], ["> Type `go`"])
  for number in 1..8 {
    players.push(join(port, "longestpossible{number}", "main"))
    players[number].add("play\n".bytes)
    for player in players {
      _ = read_until(player, ["{number} joins the show, owing $0.\n"])
    }
  }

  for player in players { player.add("look\n".bytes) }
  var turn = 0
  loop {
    prompt = "Your plates now, longestpossible{turn}!"
    screens = players.map(player => read_until(player, [prompt, "you win!"]))
    if screens.all(screen => screen.contains("you win!")) { return }
    latest = screens[turn].split_text("Wobbles!").last() else panic("a split has a part")
    players[turn].add("{choose_move(latest)}\n".bytes)
    turn = (turn + 1) % players.size
  }
}

// Two players finish a show, while a crowd takes every other connection. Each of the crowd sends a
// greeting, and then keeps sending a line without reading the replies.
fn play_beside_flood(port: net.Port, greeting: fn(Int) -> Text, line: Str) {
  players = [join(port, "ann", "main"), join(port, "bob", "main")]
  var crowd = List<net.Conn>()
  while enter(port, greeting(crowd.size)) is some(client) { crowd.push(client) }
  for client in crowd {
    flood(client, line)
    for player in players {
      player.add("look\n".bytes)
      _ = read_until(player, ["you'll play Wobbles.\n"])
    }
  }

  players[0].add("start\n".bytes)
  play_to_the_end(players)
}

// Fills the server with shows, each with six watchers whose sockets and then outboxes fill up.
fn play_to_deaf_audiences(port: net.Port) {
  var casts = List<List<net.Conn>>(), audience = List<net.Conn>()
  loop {
    room = "r{casts.size}"
    ann = enter(port, "join ann {room}") else break
    bob = enter(port, "join bob {room}") else break
    players: List<net.Conn> = [ann, bob]
    players[0].add("start\n".bytes)
    for player in players { _ = read_until(player, ["Your plates now"]) }
    casts.push(players)
    for number in 0..6 {
      watcher = enter(port, "join watcher{number} {room}") else break
      flood(watcher, "look")
      audience.push(watcher)
    }
  }

  for players in casts {
    for player in players { player.add("look\n".bytes) }
    play_to_the_end(players)
  }
}

// Starts that many shows, each in a room of its own, and hangs up on them. Just 1,000 are kept.
fn abandon_shows(port: net.Port, count: Int) {
  back_lines = List.filled_by(count, i => {
    player = join(port, "longestpossible0", "abandoned{i.zero_pad(7)}")
    player.add("key\nstart\n".bytes)
    screen = read_until(player, ["> Type `go`"])
    line =
      screen.lines().first_where(text => text.starts_with("back ")) else panic("no key was sent")
    Text(line)
  })

  for (i, answer) in [(1000, "No place"), (count - 1, "No place"), (999, "Welcome back")] {
    client = net.connect("127.0.0.1", port)
    client.add("{back_lines[i]}\n".bytes)
    if not read_until(client, ["No place", "Welcome back"]).contains(answer) {
      panic("player {i} should have been told: {answer}")
    }
  }
}

fn flood(client: net.Conn, line: Str) { client.add("{line}\n".repeat(8000).bytes) }

// Connects and sends a first line, unless the server is full.
fn enter(port: net.Port, line: Str) -> net.Conn? {
  client = net.connect("127.0.0.1", port)
  if read_until(client, ["for the rules.\n", "is full"]).contains("is full") { return none }
  client.add("{line}\n".bytes)
  _ = read_until(client, ["In this room", "Type `join"])
  client
}

fn join(port: net.Port, name: Str, room: Str) -> net.Conn {
  enter(port, "join {name} {room}") else panic("the server is full")
}

// The players challenge whatever wobbles, and otherwise start a plate, until their show ends.
fn play_to_the_end(players: [net.Conn]) {
  var turn = 0
  loop {
    screens = players.map(player => read_until(player, ["Your plates now", "you win!"]))
    if screens.all(screen => screen.contains("you win!")) { return }
    players[turn].add("{choose_move(screens[turn])}\n".bytes)
    turn = (turn + 1) % players.size
  }
}

fn choose_move(screen: Str) -> Text {
  if screen.contains("Wobbling:") { return "challenge" }
  empty = screen.split('|').first_where(cell => cell.trim().size == 1) else panic("no empty pole")
  "go {empty.trim()}"
}

fn read_until(player: net.Conn, markers: [Str]) -> Text {
  var text = ""
  while not markers.any(marker => text.contains(marker)) {
    bytes = tasks.limit_waits(30s, () => player.next()) else panic("the server stopped answering")
    text.add(bytes.utf8_lossy())
  }

  text
}
