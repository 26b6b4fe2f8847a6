// The turn clock, which hurries a player, ends their turn, and gives the understudy its cue.
part of room

const hurry_time = 20s       // What's left of a turn when its player is hurried.
const understudy_pause = 2s  // Time to read one turn before the next scrolls in.

// What happens next in a show if nobody moves.
data Alarm { at: MonotonicTime, cue: Cue }
type Cue = hurry | freeze | understudy_moves

fn Room.start_clock(edit self, holder: Str) {
  if holder == understudy.name {
    @set_alarm(understudy_pause, :understudy_moves)
  } else {
    @set_alarm(turn_time - hurry_time, :hurry)
  }
}

fn Room.set_alarm(edit self, delay: Duration, cue: Cue) {
  @alarm = Alarm { at: Clock.monotonic() + delay, cue }
}

// A turn that has run out goes on until the clock's next tick, with no time left.
fn Room.turn_time_left(self) -> Duration {
  alarm = @alarm else panic("every turn has an alarm")
  end = if alarm.cue is :hurry { alarm.at + hurry_time } else { alarm.at }
  max(end - Clock.monotonic(), 0s)
}

fn Room.is_alarm_due(self, now: MonotonicTime) -> Bool { @alarm is some(alarm) and alarm.at <= now }

fn Room.ring_alarm(edit self, can_keep: Bool) {
  // The turn clock only puts out a holder whose time is up, and who has been warned. One whom it
  // cuts off only leaves if there's no show left, or no room to keep their place.
  claim every name, place in old @places {
    stays(name, place, self)
      or (old @show?.holder() == name
        and old @alarm?.cue == :freeze
        and (place.miss is :warned or (is_out_of_reach(place) and (@show is none or not can_keep))))
  }

  alarm = @alarm else panic("only an alarm that's set can ring")
  show = @show else panic("an alarm ends with its show")
  match alarm.cue {
    :hurry => {
      @tell(show.holder(), narration.hurry(hurry_time))
      @set_alarm(hurry_time, :freeze)
    }
    :freeze => @miss_turn(show.holder(), can_keep)
    :understudy_moves => {
      var rng = random.new(fresh_seed())
      _ = @make_move(understudy.name, understudy.choose_move(show.stage, show.next_plate, edit rng))
    }
  }
}
