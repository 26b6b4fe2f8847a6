// How a member gets a place, keeps it while they're away, comes back to it and loses it.
part of room

const max_members = 8
const away_time = 3m  // Players read this in words, with their key and in the help.

pub type JoinError = name_taken | room_full
pub data NoPlace {}

pub fn Room.join(edit self, name: Str) -> MemberId fails JoinError {
  if @seats.has(name) { fail JoinError.name_taken }
  if @seats.size >= max_members { fail JoinError.room_full }
  @announce(notices.arrives(name))
  member = @connect()
  @seats[name] = Seat { presence: :connected(member), key: Key.new(), silence: new_silence() }
  @tell_key(name)
  @tell(name, @view(name))
  member
}

fn Room.connect(edit self) -> MemberId {
  @last_id += 1
  member = MemberId(@last_id)
  @outboxes[member] = Outbox()
  member
}

fn Room.tell_key(edit self, name: Str) {
  @tell(name, notices.key_advice)
  @tell(name, notices.back_line(name, @name, @seat(name).key))
}

// The show, its bills and its clock are as they were, and so is everyone's key and miss.
spec fn gains_nothing(before: Room, after: Room) -> Bool {
  identical(after.show, before.show)
    and after.alarm == before.alarm
    and every name, seat in before.seats {
      after.seats.get(name) is some(kept) and kept.key == seat.key and kept.miss == seat.miss
    }
}

// Called when a connection ends.
pub fn Room.cut_off(edit self, member: MemberId, can_keep: Bool) {
  // A player whose place is kept gains nothing by it.
  claim if can_keep
      and old @show is some(show)
      and (every name, seat in old @seats {
        if seat.presence == :connected(member) { is_in_cast(show, name) }
      }) {
    gains_nothing(old self, self)
  }

  // The end of a connection that has been replaced affects nobody.
  claim if not has_place(old self, member) {
    identical(self, Room { ..old self, outboxes: @outboxes })
  }

  @outboxes.swap_remove(member)
  if @name_of(member) is some(name) { @disconnect(name, can_keep) }
}

// Only a player's place is kept, and only if the server has room.
fn Room.disconnect(edit self, name: Str, can_keep: Bool) {
  if not (can_keep and @is_playing(name)) { return @unseat(name) }
  @seat(name).presence = :away(Clock.monotonic() + away_time)
  @announce(notices.is_cut_off(name))
}

pub fn Room.away_count(self) -> Size { @seats.count((_, seat) => seat.presence is :away(_)) }

pub fn Room.come_back(edit self, name: Str, key: Key) -> MemberId fails NoPlace {
  // Nobody takes a place without its key, and an open connection doesn't stand in the key's way.
  claim if succeeds { (old @seats).get(name)?.key == key }
  claim if (old @seats).get(name) is some(own)
      and own.key == key
      and own.presence is :connected(_) {
    succeeds
  }

  claim if fails { identical(self, old self) }
  claim gains_nothing(old self, self)

  // The new connection gets that place alone, and has it to itself.
  claim if succeeds {
    every other, before in old @seats {
      @seats.get(other)?.presence
        == if other == name { :connected(result) } else { before.presence }
    }
  }

  seat = @seats.get(name) else fail NoPlace {}
  if seat.key != key or seat.is_overdue(Clock.monotonic()) { fail NoPlace {} }
  if seat.presence is :connected(earlier) { @outboxes.swap_remove(earlier) }
  member = @connect()
  @seat(name).presence = :connected(member)
  @seat(name).silence = new_silence()
  for other in @seats.keys() {
    @tell(other, if other == name { notices.welcome_back(name) } else { notices.is_back(name) })
  }

  @tell(name, @view(name))
  if @seat(name).miss is not :clear { @warn(name) }
  if @show is some(show) and show.holder() == name {
    @tell(name, narration.prompt(show.stage))
    @tell(name, narration.time_left(@turn_time_left()))
  }

  member
}

fn Seat.is_overdue(self, now: MonotonicTime) -> Bool { @presence is :away(until) and until <= now }

// Players who were cut off within one tick still leave in that order, which can decide who wins.
fn Room.first_overdue(self, now: MonotonicTime) -> Text? {
  claim if result is some(name) {
    @seats.get(name)?.presence is some(:away(until)) and until <= now
  }

  claim if result is none {
    every _, seat in @seats { not seat.is_overdue(now) }
  }

  deadlines = @seats.filter_map((name, seat) => if seat.presence is :away(until) {
    (name, until)
  } else {
    none
  })

  (name, until) = try deadlines.min_by(deadline => deadline.1)
  if until <= now { name } else { none }
}

fn Room.dismiss_absent(edit self) {
  claim every name, seat in @seats {
    (old @seats).get(name) == seat and seat.presence is :connected(_)
  }

  claim every name, seat in old @seats { seat.presence is :away(_) or @seats.get(name) == seat }

  absent = @seats.keys().filter(name => @seat(name).presence is :away(_))
  @seats.retain((_, seat) => seat.presence is :connected(_))
  for name in absent { @announce(notices.leaves(name)) }
}

fn new_silence() -> Silence { Silence { since: Clock.monotonic() } }

// Called for every line that a member sends, whatever it says.
pub fn Room.hear(edit self, member: MemberId) {
  if @name_of(member) is some(name) { @seat(name).silence = new_silence() }
}

fn Room.check_silence(edit self, name: Str, now: MonotonicTime) {
  // Silence never touches a player, the show or its clock.
  claim if old @show is some(show) and is_in_cast(show, name) { identical(self, old self) }

  claim identical(@show, old @show) and @alarm == old @alarm

  // Only this member can lose their place, and only a minute or more after their warning.
  claim every other, seat in old @seats {
    @seats.has(other)
      or (other == name and seat.silence.warned_at is some(warned_at) and now - warned_at >= 1m)
  }

  if @is_playing(name) { return }
  step = @seat(name).silence.due(now) else return
  match step {
    :warn => {
      @tell(name, notices.silence_warning)
      @seat(name).silence.warned_at = now
    }
    :put_out => @put_out(name, notices.silent_too_long)
  }
}

// Gives up the connection's place, if it still has one.
pub fn Room.leave(edit self, member: MemberId) {
  @outboxes.swap_remove(member)
  if @name_of(member) is some(name) { @unseat(name) }
}

// That member has gone, everyone else stays, and no bill has changed.
spec fn leaves_alone(before: Room, after: Room, name: Str) -> Bool {
  not after.seats.has(name)
    and (every other, seat in before.seats { other == name or stays(other, seat, after) })
    and if after.show is some(later) {
      before.show is some(earlier) and every player in later.cast { earlier.cast.has(player) }
    }
}

// The place and the name are free at once, however long the goodbye takes to send.
fn Room.put_out(edit self, name: Str, goodbye: Str) {
  claim leaves_alone(old self, self, name)

  @say_goodbye(name, goodbye)
  @unseat(name)
}

fn Room.unseat(edit self, name: Str) {
  claim leaves_alone(old self, self, name)

  @seats.retain((seated, _) => seated != name)
  @announce(notices.leaves(name))
  if @is_playing(name) { @withdraw(name) }
}
