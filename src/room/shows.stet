// Runs a room's shows, from `start` to the curtain. show.stet has the rules of the game itself.
part of room

fn Room.is_playing(self, name: Str) -> Bool {
  @show is some(show) and show.cast.any(player => player.name == name)
}

fn Room.start(edit self, name: Str) {
  if @show is not none { return @tell(name, narration.already_on) }
  var cast = @places.keys()
  if cast.size == 1 { cast.push(understudy.name) }
  @show = Show.new(cast, fresh_seed())
  @announce(narration.opening(cast))
  @next_scene()
}

fn fresh_seed() -> Int { Random.below(Int.max_value()) }

// That player has been added last in the order, at a latecomer's bill, and the turn goes on.
spec fn joins_late(before: Show, after: Show, name: Str) -> Bool {
  after.cast.last() is some(latecomer)
    and latecomer.name == name
    and latecomer.bill == before.latecomer_bill
    and after.cast == before.cast + [latecomer]
    and after.turn == before.turn
    and after.stage == before.stage
    and after.next_plate == before.next_plate
    and after.handed_on_by == before.handed_on_by
}

fn Room.play(edit self, name: Str) {
  // The turn clock and everyone's place are left alone, and so is a show that refuses them.
  claim identical(self, Room { ..old self, show: @show, outboxes: @outboxes })
  claim if old @show is some(before)
      and not is_in_cast(before, name)
      and before.latecomer_bill < 40
      and before.turn < before.first_turns_from {
    @show is some(after) and joins_late(before, after, name)
  } else {
    identical(@show, old @show)
  }

  if @is_playing(name) { return @tell(name, narration.already_playing) }
  edit show = @show else return @tell(name, narration.no_show)

  // allow(slow-guard): checking that they can join looks at eight players at most.
  bill = show.add_latecomer(name) catch reason {
    return @tell(name, narration.play_refusal(reason))
  }

  @announce(narration.latecomer(name, bill))
}

// If the show goes on, nobody but that player has a different bill.
spec fn charges_nobody_else(before: Room, after: Room, name: Str) -> Bool {
  if after.show is some(later) {
    before.show is some(earlier)
      and every player in later.cast { player.name == name or earlier.cast.has(player) }
  }
}

// Returns false if the move is refused.
fn Room.make_move(edit self, name: Str, move: Move) -> Bool {
  claim everyone_stays(old self, self)
  claim if old @show is some(before) and @show is some(after) {
    after.cast.map(player => player.name) == before.cast.map(player => player.name)
  }

  claim if move is :freeze { charges_nobody_else(old self, self, name) }

  edit show = @show else {
    @tell(name, narration.no_show)
    return false
  }

  giver = show.handed_on_by

  // allow(slow-guard): checking that the show isn't over looks at nine bills at most.
  report = show.make_move(name, move) catch reason {
    @tell(name, narration.move_refusal(reason))
    return false
  }

  @announce(narration.story(name, giver, report, show))
  @next_scene()
  true
}

fn Room.withdraw(edit self, name: Str) {
  edit show = @show else panic("a player has a show")
  had_turn = show.holder() == name
  is_called_off = show.withdraw(name)
  has_scene_changed = had_turn or is_called_off or show.is_over()
  if is_called_off { @announce(narration.called_off) }
  if has_scene_changed { @next_scene() }
}

// Begins the next turn, or ends the show.
fn Room.next_scene(edit self) {
  claim @show is none or (identical(@show, old @show) and identical(@places, old @places))
  claim every name, place in @places {
    (old @places).has(name) and (@show is not none or place.miss is :clear)
  }

  claim everyone_stays(old self, self)

  show = @show else panic("only a show has scenes")
  if show.is_over() { return @end_show(narration.curtain(show)) }
  @announce("\n{narration.scene(show)}")
  holder = show.holder()
  if holder != understudy.name { @tell(holder, narration.prompt(show.stage)) }
  @start_clock(holder)
}

pub fn Room.end_show(edit self, message: Str) {
  // Everyone stays but those who are away, and no miss outlasts the show.
  claim @show is none and every name, _ in @places { (old @places).has(name) }
  claim every name, before in old @places {
    if before.presence is :away(_) {
      not @places.has(name)
    } else {
      @places.get(name) is some(after)
        and after.presence == before.presence
        and after.miss is :clear
    }
  }

  @announce("\n{message}")
  for name in @places.keys() {
    if @is_playing(name) { @place(name).silence = new_silence() }
  }

  for _, edit place in @places { place.miss = :clear }
  @show = none
  @alarm = none
  @dismiss_absent()
}
