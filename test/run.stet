// Tries the built server on real sockets. PROGRAM is its path, and PORT is a free port.
import exec
import net
import settings
import tasks
import unix

fn main() {
  program = Env.get("PROGRAM") else panic("PROGRAM isn't set")
  port = settings.port("PORT") else panic("PORT isn't set")
  command = exec.any_program(program, ["--listen", "127.0.0.1:{port}"])
  :started(server) = exec.start(command, exec.Start { output: :pipe, error: :inherit })
    else panic("the server didn't start")
  if Exec.stream(server, :output)?.next() is none { panic("the server didn't start") }

  _ = tasks.map_index(25, room => play_full_room(port, room))

  // On Windows, :term is a kill.
  stopped = exec.stop(server, :term, 10s)
  if stopped is not :exited(0) and Process.system() is not :windows {
    panic("the server didn't stop cleanly")
  }
}

// Eight players challenge whatever wobbles, and otherwise start a plate, until their show ends.
fn play_full_room(port: net.Port, room: Int) {
  var players = List<net.Conn>()
  for seat in 0..8 {
    player = net.connect("127.0.0.1", port)
    player.add("join longestpossible{seat} room{room}\n".bytes)
    _ = read_until(player, ["In this room"])
    players.push(player)
  }

  players[0].add("start\n".bytes)
  var turn = 0
  loop {
    screens = players.map(player => read_until(player, ["Your plates now", "you win!"]))
    if screens.all(screen => screen.contains("you win!")) { return }
    players[turn].add("{choose_move(screens[turn])}\n".bytes)
    turn = (turn + 1) % players.size
  }
}

fn choose_move(screen: Str) -> Text {
  if screen.contains("Wobbling:") { return "challenge" }
  empty = screen.split('|').first_where(cell => cell.trim().size == 1) else panic("no empty pole")
  "go {empty.trim()}"
}

fn read_until(player: net.Conn, markers: [Str]) -> Text {
  var text = ""
  while not markers.any(marker => text.contains(marker)) {
    bytes = tasks.limit_waits(30s, () => player.next()) else panic("the server stopped answering")
    text.add(bytes.utf8_lossy())
  }

  text
}
