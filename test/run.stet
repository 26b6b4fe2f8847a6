// Tries the built server on real sockets. PROGRAM is its path, and PORT is a free port.
import exec
import net
import settings
import unix

fn main() {
  program = Env.get("PROGRAM") else panic("PROGRAM isn't set")
  port = settings.port("PORT") else panic("PORT isn't set")
  command = exec.any_program(program, ["--listen", "127.0.0.1:{port}"])
  :started(server) = exec.start(command, exec.Start { output: :pipe, error: :inherit })
    else panic("the server didn't start")
  if Exec.stream(server, :output)?.next() is none { panic("the server didn't start") }

  var clients = List<net.Conn>()
  for _ in 0..100 { clients.push(net.connect("127.0.0.1", port)) }
  for at, client in clients { client.add("join p{at % 8} room{at / 8}\n".bytes) }
  for client in clients { _ = read_until(client, "In this room") }

  // On Windows, :term is a kill.
  stopped = exec.stop(server, :term, 10s)
  if stopped is not :exited(0) and Process.system() is not :windows {
    panic("the server didn't stop cleanly")
  }
}

fn read_until(client: net.Conn, marker: Str) -> Text {
  var text = ""
  while not text.contains(marker) {
    text.add((client.next() else panic("the server hung up")).utf8_lossy())
  }

  text
}
