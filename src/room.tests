// Helpers that the tests in room/ share, and the tests of a room as a whole.
import fake_net
import net
import random
import tasks
import ./models { RoomModel }

with fake_net

// A room only stores a socket, so any will do.
fn any_flush() -> Flushed { Flushed(net.listen("127.0.0.1", 0).id()) }

// Takes what a member has been sent.
fn Room.read(edit self, member: MemberId) -> Outbox { @take_output(member, any_flush()) }

fn Room.current_show(self) -> edit Show { @show else panic("no show is on") }

// Lets the holder's time run out.
fn Room.sit_out_turn(edit self) {
  for delay in [100s, 20s] {
    _ = tasks.sleep(delay)
    @catch_up(can_keep: true)
  }
}

// Charges $6 a turn behind the room's back, so that it counts none of them as missed.
fn Room.run_up_bills(edit self, turns: Int) {
  edit show = @current_show()
  for _ in 0..turns { _ = show.make_move(show.holder(), :freeze) }
}

fn Room.expect_warning(edit self, member: MemberId) {
  expect @read(member).text.ends_with("Miss your next turn too and you'll lose your place.\n")
  @confirm_warning(member)
}

fn Room.return_of(edit self, name: Str) -> MemberId { @come_back(name, @place(name).key) }

test "a member who falls 16 KB behind is told goodbye, and the others carry on" {
  var room = Room.new("main")
  ann = room.join("ann")
  bob = room.join("bob")
  for _ in 0..1000 {
    cat = room.join("cat")
    room.leave(cat)
    expect not room.read(bob).is_last
  }

  unread = room.read(ann)
  expect unread.is_last and unread.text.ends_with(".\nYou fell too far behind. Goodbye.\n")
  expect unread.text.size < 17_000
}

// What the slow model may see of a room, whose fields are private.
pub fn show_in(room: Room) -> Show? { room.show }

pub fn names_in(room: Room) -> List<Text> { room.places.keys() }

pub fn key_in(room: Room, name: Str) -> Key { room.place(name).key }

pub fn unsent_text(room: Room, member: MemberId) -> Text { room.outbox(member).text }

test "members are warned, kept and put out just when a slow model says" (seed: u32) {
  var rng = random.new(seed), room = Room.new("main"), model = RoomModel(any_flush())
  for step in 0..20_000 {
    if step >= 1500 and model.has_seen_everything() { break }
    model.take_random_step(edit room, edit rng)
  }

  expect model.has_seen_everything()
}
