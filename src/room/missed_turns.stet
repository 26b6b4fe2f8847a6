// A missed turn, and its warning's way to the player. A second miss only costs them their place
// once that has arrived. In order:
//
// 1. `miss_turn` charges the player, and `warn` adds the warning to their outbox, as `come_back`
//    does again for each new connection.
// 2. `take_output` gives it to their connection, and starts a `Delivery` that knows where it ends.
// 3. `note_flush` keeps that up to date as the connection writes.
// 4. The theater asks each `Delivery` whether it has arrived, since a room can't look at a socket,
//    and then calls `confirm_warning`.
//
// At any point, `take_turn` or `end_show` may clear the miss, and its warning is then forgotten.
part of room

// Whether a player missed their last turn, and if so how far the warning has got.
type Miss = clear | unsent | sent(on: MemberId, delivery: Delivery) | warned

// Whether a player who has missed a turn already is connected, but hasn't had the warning.
spec fn is_out_of_reach(place: Place) -> Bool {
  place.presence is :connected(_) and place.miss is :unsent | :sent(_, _)
}

fn Room.miss_turn(edit self, name: Str, can_keep: Bool) {
  proved require @show?.holder() == name

  // Only this player can be put out, and they are just if they've been warned. If the warning
  // hasn't reached them, they're cut off, and their place is kept whenever anyone's would be.
  claim every other, place in old @places {
    if other == name and place.miss is :warned {
      not @places.has(other)
    } else if other == name and is_out_of_reach(place) {
      if can_keep and @show is not none { @places.get(other)?.presence is some(:away(_)) }
    } else {
      stays(other, place, self)
    }
  }

  claim charges_nobody_else(old self, self, name)

  earlier_miss = @place(name).miss  // If this charge ends the show, the curtain clears it.
  _ = @make_move(name, :freeze)
  if not @places.has(name) { return }  // They were away, and left with the curtain.
  match earlier_miss {
    :clear => if @show is not none {
      @place(name).miss = :unsent
      @warn(name)
    }
    :unsent | :sent(_, _) => if @place(name).presence is :connected(_) {
      @say_goodbye(name, notices.too_far_behind)
      @disconnect(name, can_keep)
    }
    :warned => @put_out(name, notices.missed_two_turns)
  }
}

fn Room.warn(edit self, name: Str) {
  if @place(name).presence is :connected(member) { @outbox(member).add_warning() }
}

// Whether that connection has taken the player's warning, and is still theirs.
spec fn is_on_its_way(place: Place, member: MemberId) -> Bool {
  place.miss is :sent(on, _) and on == member and place.presence == :connected(member)
}

// Empties the outbox. Its text has to be the next that's written after that flush.
pub fn Room.take_output(edit self, member: MemberId, flushed: Flushed) -> Outbox {
  // Nobody counts as warned yet, and a warning is only on its way on the player's own connection.
  claim every name, before in old @places {
    @places.get(name)?.miss == before.miss
      or (before.miss is :unsent | :sent(_, _)
        and @places.get(name) is some(after)
        and is_on_its_way(after, member)
        and before.presence == :connected(member)
        and result.text.contains(narration.miss_warning))
  }

  edit outbox = @outboxes.get(member) else return replaced
  if outbox.warning_end is some(end) {
    for _, edit place in @places {
      if place.presence == :connected(member) and place.miss is :unsent | :sent(_, _) {
        place.miss = :sent(member, Delivery(flushed, end))
      }
    }
  }

  replace(edit outbox, Outbox())
}

// A warning that was sent on an earlier connection of theirs no longer counts.
fn Place.warning_on_its_way(self) -> (MemberId, Delivery)? {
  if @miss is :sent(on, delivery) and @presence == :connected(on) { (on, delivery) } else { none }
}

pub fn Room.warnings_on_their_way(self) -> List<(MemberId, Delivery)> {
  @places.filter_map((_, place) => place.warning_on_its_way())
}

pub fn Room.warning_on_its_way(self, member: MemberId) -> Delivery? {
  @warnings_on_their_way().first_where(((on, _)) => on == member)?.1
}

pub fn Room.note_flush(edit self, member: MemberId, flushed: Flushed) {
  for _, edit place in @places {
    if place.warning_on_its_way() is some((on, delivery)) and on == member {
      place.miss = :sent(on, delivery.after(flushed))
    }
  }
}

// Called when the last warning that this connection took has reached the player's machine.
pub fn Room.confirm_warning(edit self, member: MemberId) {
  claim every name, before in old @places {
    @places.get(name)?.miss == if is_on_its_way(before, member) { :warned } else { before.miss }
  }

  for _, edit place in @places {
    if place.warning_on_its_way()?.0 == member { place.miss = :warned }
  }
}

// Only a move of their own that's played makes up for a player's missed turn.
fn Room.take_turn(edit self, name: Str, move: Move) {
  if @make_move(name, move) { @place(name).miss = :clear }
}
