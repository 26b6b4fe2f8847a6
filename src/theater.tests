import fake_net
import net

with fake_net

// Takes what a member has been sent, and writes it nowhere.
fn Member.read(self) -> Outbox { @take_output(Flushed(net.listen("127.0.0.1", 0).id())) }

fn room_count() -> Int { shared_state.read(Theater, state => state.rooms.size()) }

fn visit(room_name: Str, rooms_while_there: Int) {
  member = join(room_name, "bob")
  member.act(:start)
  expect room_count() == rooms_while_there
  member.quit()
}

test "a room goes when its last member quits, even in the middle of a show" with Theater = new() {
  _host = join("main", "ann")
  visit("tent", 2)
  visit("main", 1)
  expect room_count() == 1
}

test "a room that opens again gives out none of its old ids" with Theater = new() {
  ids = List.filled_by(3, _ => join("main", "ann").id)
  expect room_count() == 0 and Set.of(ids).size == 3
}

fn away_count() -> Int { shared_state.read(Theater, state => state.away_count) }

// ann starts a show in that room and hangs up. Returns her key.
fn start_and_hang_up(room_name: Str) -> Text {
  member = join(room_name, "ann")
  member.act(:start)
  member.read().text.lines()[1].last_bytes(12)
}

fn is_kept(room_name: Str) -> Bool {
  _ = start_and_hang_up(room_name)
  shared_state.read(Theater, state => state.rooms.has(room_name))
}

test "1,000 places are kept, and one more for each player who comes back" with Theater = new() {
  key = start_and_hang_up("first")
  for i in 1..1000 { expect is_kept("r{i}") }
  expect not is_kept("late")

  _ann = come_back("first", "ann", key)
  expect is_kept("late") and not is_kept("later")
  expect room_count() == 1001 and away_count() == 1000
}

test "a kept place is free again, however its player goes" with Theater = new() {
  bob = join("duet", "bob")
  _ = start_and_hang_up("duet")
  for i in 1..1000 { expect is_kept("r{i}") }
  expect not is_kept("late")

  bob.quit()  // That ends the show.
  expect is_kept("late") and not is_kept("later")

  _ = tasks.within(181s, keep_time)
  expect away_count() == 0 and room_count() == 0
  expect is_kept("later")
}

test "a player who is cut off for a lost warning needs one of the 1,000 places"
    with Theater = new() {
  ann = join("main", "ann")
  ann.act(:start)
  _ = tasks.within(4m, keep_time)  // She misses a turn, and her connection takes nothing.
  others = each(999, 1000)
  for i in 0..others { expect is_kept("r{i}") }

  _ = tasks.within(5s, keep_time)
  expect ann.read().is_last and away_count() == 1000
  expect shared_state.read(Theater, state => state.rooms.at("main").away_count()) == 1000 - others
}

test "a warning that arrives just before its connection is replaced still counts"
    with Theater = new() {
  listener = net.listen("127.0.0.1", 8090)
  _player = net.connect("127.0.0.1", 8090)
  :ok(socket) = Net.accept(listener) else panic("nobody connected")
  first = join("main", "ann")
  first.act(:start)
  _ = tasks.within(121s, keep_time)
  outbox = first.take_output(Flushed(socket.id()))
  socket.add(outbox.text)
  flushed = Flushed(socket.id())
  change_room_quietly("main", room => room.note_flush(first.id, flushed))
  expect warning_on_its_way("main", first.id) is not none

  second = come_back("main", "ann", outbox.text.lines()[1].last_bytes(12))
  _ = tasks.within(125s, keep_time)
  expect second.read().text.ends_with("You missed two turns in a row. Goodbye.\n")
  expect shared_state.read(Theater, state => state.agenda(Clock.monotonic()).0.is_empty())
}
