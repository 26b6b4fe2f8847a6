// How a member gets a place, keeps it while they're away, comes back to it and loses it.
part of room

const max_members = 8
const away_time = 3m  // Players read this in words, with their key and in the help.

pub type JoinError = name_taken | room_full
pub data NoPlace {}

pub fn Room.join(edit self, name: Str) -> MemberId fails JoinError {
  if @places.has(name) { fail JoinError.name_taken }
  if @places.size >= max_members { fail JoinError.room_full }
  @announce(notices.arrives(name))
  member = @connect()
  @places[name] = Place { presence: :connected(member), key: Key.new(), silence: new_silence() }
  @tell_key(name)
  @tell(name, @view(name))
  member
}

fn Room.connect(edit self) -> MemberId {
  @last_id += 1
  member = MemberId(@last_id)
  @outboxes[member] = Outbox()
  member
}

fn Room.tell_key(edit self, name: Str) {
  @tell(name, notices.key_advice)
  @tell(name, notices.back_line(name, @name, @place(name).key))
}

// The show, its bills and its clock are as they were, and so is everyone's key and miss.
spec fn gains_nothing(before: Room, after: Room) -> Bool {
  identical(after.show, before.show)
    and after.alarm == before.alarm
    and every name, place in before.places {
      after.places.get(name) is some(kept) and kept.key == place.key and kept.miss == place.miss
    }
}

// Called when a connection ends.
pub fn Room.cut_off(edit self, member: MemberId, can_keep: Bool) {
  // A player whose place is kept gains nothing by it.
  claim if can_keep
      and old @show is some(show)
      and (every name, place in old @places {
        if place.presence == :connected(member) { is_in_cast(show, name) }
      }) {
    gains_nothing(old self, self)
  }

  // The end of a connection that has been replaced affects nobody.
  claim if not has_place(old self, member) {
    identical(self, Room { ..old self, outboxes: @outboxes })
  }

  @outboxes.swap_remove(member)
  if @name_of(member) is some(name) { @disconnect(name, can_keep) }
}

// Only a player's place is kept, and only if the server has room.
fn Room.disconnect(edit self, name: Str, can_keep: Bool) {
  if not (can_keep and @is_playing(name)) { return @free_place(name) }
  @place(name).presence = :away(Clock.monotonic() + away_time)
  @announce(notices.is_cut_off(name))
}

pub fn Room.away_count(self) -> Size { @places.count((_, place) => place.presence is :away(_)) }

pub fn Room.come_back(edit self, name: Str, key: Key) -> MemberId fails NoPlace {
  // Nobody takes a place without its key, and an open connection doesn't stand in the key's way.
  claim if succeeds { (old @places).get(name)?.key == key }
  claim if (old @places).get(name) is some(own)
      and own.key == key
      and own.presence is :connected(_) {
    succeeds
  }

  claim if fails { identical(self, old self) }
  claim gains_nothing(old self, self)

  // The new connection gets that place alone, and has it to itself.
  claim if succeeds {
    every other, before in old @places {
      @places.get(other)?.presence
        == if other == name { :connected(result) } else { before.presence }
    }
  }

  place = @places.get(name) else fail NoPlace {}
  if place.key != key or place.is_overdue(Clock.monotonic()) { fail NoPlace {} }
  if place.presence is :connected(earlier) { @outboxes.swap_remove(earlier) }
  member = @connect()
  @place(name).presence = :connected(member)
  @place(name).silence = new_silence()
  for other in @places.keys() {
    @tell(other, if other == name { notices.welcome_back(name) } else { notices.is_back(name) })
  }

  @tell(name, @view(name))
  if @place(name).miss is not :clear { @warn(name) }
  if @show is some(show) and show.holder() == name {
    @tell(name, narration.prompt(show.stage))
    @tell(name, narration.time_left(@turn_time_left()))
  }

  member
}

fn Place.is_overdue(self, now: MonotonicTime) -> Bool { @presence is :away(until) and until <= now }

// Players who were cut off within one tick still leave in that order, which can decide who wins.
fn Room.first_overdue(self, now: MonotonicTime) -> Text? {
  claim if result is some(name) {
    @places.get(name)?.presence is some(:away(until)) and until <= now
  }

  claim if result is none {
    every _, place in @places { not place.is_overdue(now) }
  }

  deadlines = @places.filter_map((name, place) => if place.presence is :away(until) {
    (name, until)
  } else {
    none
  })

  (name, until) = try deadlines.min_by(deadline => deadline.1)
  if until <= now { name } else { none }
}

fn Room.dismiss_absent(edit self) {
  claim every name, place in @places {
    (old @places).get(name) == place and place.presence is :connected(_)
  }

  claim every name, place in old @places {
    place.presence is :away(_) or @places.get(name) == place
  }

  absent = @places.keys().filter(name => @place(name).presence is :away(_))
  @places.retain((_, place) => place.presence is :connected(_))
  for name in absent { @announce(notices.leaves(name)) }
}

fn new_silence() -> Silence { Silence { since: Clock.monotonic() } }

// Called for every line that a member sends, whatever it says.
pub fn Room.hear(edit self, member: MemberId) {
  if @name_of(member) is some(name) { @place(name).silence = new_silence() }
}

fn Room.check_silence(edit self, name: Str, now: MonotonicTime) {
  // Silence never touches a player, the show or its clock.
  claim if old @show is some(show) and is_in_cast(show, name) { identical(self, old self) }

  claim identical(@show, old @show) and @alarm == old @alarm

  // Only this member can lose their place, and only a minute or more after their warning.
  claim every other, place in old @places {
    @places.has(other)
      or (other == name and place.silence.warned_at is some(warned_at) and now - warned_at >= 1m)
  }

  if @is_playing(name) { return }
  step = @place(name).silence.due(now) else return
  match step {
    :warn => {
      @tell(name, notices.silence_warning)
      @place(name).silence.warned_at = now
    }
    :put_out => @put_out(name, notices.silent_too_long)
  }
}

// Gives up the connection's place, if it still has one.
pub fn Room.leave(edit self, member: MemberId) {
  @outboxes.swap_remove(member)
  if @name_of(member) is some(name) { @free_place(name) }
}

// That member has gone, everyone else stays, and no bill has changed.
spec fn leaves_alone(before: Room, after: Room, name: Str) -> Bool {
  not after.places.has(name)
    and (every other, place in before.places { other == name or stays(other, place, after) })
    and if after.show is some(later) {
      before.show is some(earlier) and every player in later.cast { earlier.cast.has(player) }
    }
}

// The place and the name are free at once, however long the goodbye takes to send.
fn Room.put_out(edit self, name: Str, goodbye: Str) {
  claim leaves_alone(old self, self, name)

  @say_goodbye(name, goodbye)
  @free_place(name)
}

fn Room.free_place(edit self, name: Str) {
  claim leaves_alone(old self, self, name)

  @places.retain((other, _) => other != name)
  @announce(notices.leaves(name))
  if @is_playing(name) { @withdraw(name) }
}
