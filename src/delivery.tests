import fake_net
import tasks

with fake_net

// The server's end of a simulated connection, and the player's, whose machine takes in 32 KB.
fn connect() -> (net.Conn, net.Conn) {
  listener = net.listen("127.0.0.1", 8090)
  player = net.connect("127.0.0.1", 8090)
  :ok(server) = Net.accept(listener) else panic("nobody connected")
  (server, player)
}

fn write(socket: net.Conn, size: Size) { socket.add("x".repeat(size)) }

test "text has arrived once its last byte has, whatever is stuck behind it" {
  (server, _player) = connect()
  (backlog, has_arrived) = each((0, true), (32_758, true), (32_759, false))
  write(server, backlog)
  delivery = Delivery(Flushed(server.id()), 10)
  expect not delivery.has_arrived()
  write(server, 10 + each(0, 20_000))
  expect delivery.after(Flushed(server.id())).has_arrived() == has_arrived
}

test "neither a write that's blocked nor closing the socket makes text arrive" {
  (server, _player) = connect()
  write(server, 40_000)
  unwritten = Delivery(Flushed(server.id()), 10)
  write(server, 10)
  delivery = unwritten.after(Flushed(server.id()))
  _ = tasks.all(
    () => tasks.within(2s, () => write(server, 200_000) catch _ {}),
    () => {
      _ = tasks.sleep(1s)
      expect not delivery.has_arrived()
    },
  )

  Net.close(server)
  expect not delivery.has_arrived()
}

test "text that was stuck when the player hung up hasn't arrived" {
  (server, player) = connect()
  write(server, 32_982)
  unwritten = Delivery(Flushed(server.id()), 52)
  write(server, 52)
  delivery = unwritten.after(Flushed(server.id()))
  Net.close(player)
  _ = tasks.sleep(each(0s, 1s))
  expect not delivery.has_arrived()
}
