fn room_count() -> Int { shared_state.read(Theater, state => state.rooms.size()) }

fn visit(room: Str, rooms_while_there: Int) {
  member = join(room, "bob")
  member.act(:start)
  expect room_count() == rooms_while_there
  member.quit()
}

test "a room goes when its last member does, even in the middle of a show" with Theater = new() {
  _host = join("main", "ann")
  visit("tent", 2)
  visit("main", 1)
  expect room_count() == 1
}

test "a room that opens again gives out none of its old ids" with Theater = new() {
  ids = List.filled_by(3, _ => join("main", "ann").id)
  expect room_count() == 0 and Set.of(ids).size == 3
}
