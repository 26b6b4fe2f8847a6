// The rooms that all connections share. A room exists while somebody is in it, so the listener's
// limit on connections, together with `max_away`, also limits this state.
import shared_state { SharedState, Table, Tx, Visitor }
import tasks
import server/listener
import ./command { Action }
import ./delivery { Delivery, Flushed }
import ./key { Key }
import ./narration
import ./outbox { Outbox, replaced }
import ./room { JoinError, MemberId, NoPlace, Room }

const clock_tick = 250ms
const max_away = 1000
const output_added = tasks.Notify.new()

pub shared port Theater = SharedState<State>

pub type State {
  rooms: Table<Text, Room> = Table(),
  away_count: Size = 0,  // In all the rooms.
  last_id: Int = 0,      // The highest that a room had given out when it closed.
}

fn State.visit_tables(edit self, edit visitor: Visitor) { @rooms.visit(edit visitor) }

fn State.can_keep_place(self) -> Bool { @away_count < max_away }

pub fn new() -> SharedState<State> { shared_state.new(State {}, State.visit_tables) }

// A connection's hold on a place, which is the only way to act under that name. It's given up
// however the connection ends. Once the place has been taken over, its room may close before then.
pub unique type Member { room_name: Text, id: MemberId } cleanup cut_off(room_name, id)

pub fn join(room_name: Str, name: Str) -> Member fails JoinError {
  Member { room_name, id: change_room(room_name, room => room.join(name)) }
}

pub fn come_back(room_name: Str, name: Str, typed_key: Str) -> Member fails NoPlace {
  key = Key.parse(typed_key) else fail NoPlace {}
  earlier = shared_state.read(Theater, state => state.rooms.get(room_name)?.connection_of(name))
  if earlier is some(id) { check_warning(room_name, id) }
  Member { room_name, id: change_room(room_name, room => room.come_back(name, key)) }
}

fn cut_off(room_name: Str, id: MemberId) {
  check_warning(room_name, id)
  shared_state.change(Theater, (state, tx) => {
    can_keep = state.can_keep_place()
    state.change_room(edit tx, room_name, room => room.cut_off(id, can_keep))
  })
}

pub fn Member.quit(self) { change_room(@room_name, room => room.leave(@id)) }

fn change_room<R: Owned, E>(room_name: Str, change: fn(edit Room) -> R fails E) -> R fails E {
  shared_state.change(Theater, (state, tx) => state.change_room(edit tx, room_name, change))
}

// Changes a room, and wakes its members to send what they were told. A room that isn't there is
// taken to be empty.
fn State.change_room<R: Owned, E>(
  edit self,
  edit tx: Tx,
  room_name: Str,
  change: fn(edit Room) -> R fails E,
) -> R fails E {
  if not @rooms.has(room_name) { @rooms.put(room_name, Room.new(room_name, @last_id)) }
  edit room = @rooms.at_to_edit(room_name)
  away_elsewhere = @away_count - room.away_count()
  answer = change(edit room)
  @away_count = away_elsewhere + room.away_count()
  if room.is_empty() {
    @last_id = max(@last_id, room.last_id)
    @rooms.remove(room_name)
  }

  tx.wake_all(output_added.derive_from_text(room_name))
  answer
}

// For a change that tells nobody anything, so that nobody has to be woken.
fn change_room_quietly(room_name: Str, change: fn(edit Room)) {
  shared_state.change(Theater, (state, _) => {
    if edit state.rooms.get_to_edit(room_name) is some(room) { change(edit room) }
  })
}

pub fn Member.note_line(self) { change_room_quietly(@room_name, room => room.hear(@id)) }

pub fn Member.act(self, action: Action) { change_room(@room_name, room => room.act(@id, action)) }

pub fn Member.output_notify(self) -> tasks.Notify { output_added.derive_from_text(@room_name) }

pub fn Member.has_output(self) -> Bool {
  shared_state.read(Theater, state => state.rooms.get(@room_name)?.has_output(@id) else true)
}

// Writes any reply that the connection is holding back, and then all that the room has for the
// member. Returns false if that was the last of it.
pub fn Member.send_output(self, edit connection: listener.Connection) -> Bool {
  outbox = @take_output(@flush(edit connection))
  connection.send(outbox.text)
  _ = @flush(edit connection)
  not outbox.is_last
}

fn Member.take_output(self, flushed: Flushed) -> Outbox {
  shared_state.change(Theater, (state, _) => {
    edit room = state.rooms.get_to_edit(@room_name) else return replaced
    room.take_output(@id, flushed)
  })
}

// If a warning is on its way, the room is told how much has now been written behind it.
fn Member.flush(self, edit connection: listener.Connection) -> Flushed {
  connection.flush()
  flushed = Flushed(connection.socket)
  if warning_on_its_way(@room_name, @id) is not none {
    change_room_quietly(@room_name, room => room.note_flush(@id, flushed))
    check_warning(@room_name, @id)
  }

  flushed
}

fn warning_on_its_way(room_name: Str, id: MemberId) -> Delivery? {
  shared_state.read(Theater, state => state.rooms.get(room_name)?.warning_on_its_way(id))
}

// Nothing says when a warning arrives, so this asks: after each write, before each tick of the turn
// clock, and as the connection ends or is replaced.
fn check_warning(room_name: Str, id: MemberId) {
  claim before Room.confirm_warning(_, _) { last Delivery.has_arrived returned true }

  delivery = warning_on_its_way(room_name, id) else return
  if delivery.has_arrived() {
    change_room_quietly(room_name, room => room.confirm_warning(id))
  }
}

// Runs each room's turn clock and limits on silence, until the server stops.
pub fn keep_time() {
  while tasks.sleep(clock_tick) is :woke {
    now = Clock.monotonic()
    (warnings, due) = shared_state.read(Theater, state => state.agenda(now))
    for (room_name, id) in warnings { check_warning(room_name, id) }
    for room_name in due {
      tasks.isolated(() => catch_up(room_name)) catch why {
        Log.line("a show was stopped: {why}")
        change_room(room_name, room => room.end_show(narration.breakdown))
      }
    }
  }
}

// The connections that have a warning on its way and the rooms that are due, in one pass.
fn State.agenda(self, now: MonotonicTime) -> (List<(Text, MemberId)>, List<Text>) {
  var warnings = List<(Text, MemberId)>(), due = List<Text>()
  @rooms.each((room_name, room) => {
    for (id, _) in room.warnings_on_their_way() { warnings.push((room_name, id)) }
    if room.is_due(now) { due.push(room_name) }
  })

  (warnings, due)
}

fn catch_up(room_name: Str) {
  shared_state.change(Theater, (state, tx) => {
    can_keep = state.can_keep_place()
    state.change_room(edit tx, room_name, room => room.catch_up(can_keep))
  })
}
