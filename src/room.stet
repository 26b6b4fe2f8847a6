// A room: who is in it, the show that they're playing, and what each of them has yet to be sent.
import random
import ./command { Action }
import ./narration
import ./show { Move, Show, turn_time }
import ./understudy

const warning_time = 20s
const understudy_pause = 2s  // Time to read one turn before the next scrolls in.
const max_members = 8
pub const max_outbox_size = 16 << 10  // A member who falls further behind is disconnected.

// If `is_last` is set, the connection ends once the text is sent.
pub data Outbox { text: Text = "", is_last: Bool = false }

// Stands for one connection's stay in a room. Unlike a name, it's never given to a later one.
pub type MemberId = distinct Int

pub type Room {
  seats: Map<Text, Seat> = Map(),
  outboxes: Map<MemberId, Outbox> = Map(),  // Someone who is put out keeps theirs, for the goodbye.
  arrivals: Int = 0,
  show: Show? = none,
  alarm: Alarm? = none,
}

data Seat { member: MemberId, has_missed_turn: Bool = false }

// What happens next in a show if nobody moves.
data Alarm { at: MonotonicTime, cue: Cue }
type Cue = hurry | freeze | understudy_moves

pub type JoinError = name_taken | room_full

pub fn Room.new() -> Room { Room {} }

pub fn Room.is_empty(self) -> Bool { @outboxes.is_empty() }

pub fn Room.join(edit self, name: Str) -> MemberId fails JoinError {
  if @seats.has(name) { fail JoinError.name_taken }
  if @seats.size >= max_members { fail JoinError.room_full }
  @announce("{name} arrives.")
  @arrivals += 1
  member = MemberId(@arrivals)
  @seats[name] = Seat { member }
  @outboxes[member] = Outbox {}
  @tell(name, @view())
  member
}

fn Room.name_of(self, member: MemberId) -> Text? {
  for name, seat in @seats {
    if seat.member == member { return name }
  }

  none
}

// Called when a member's connection ends.
pub fn Room.leave(edit self, member: MemberId) {
  @outboxes.swap_remove(member)
  if @name_of(member) is some(name) { @unseat(name) }
}

// The place and the name are free at once, however long the goodbye takes to send.
fn Room.put_out(edit self, name: Str, goodbye: Str) {
  @tell(name, goodbye)
  @outbox(@seat(name).member).is_last = true
  @unseat(name)
}

fn Room.unseat(edit self, name: Str) {
  @seats.retain((seated, _) => seated != name)
  @announce("{name} leaves.")
  edit show = @show else return
  if not show.cast.any(player => player.name == name) { return }
  had_turn = show.holder() == name
  is_called_off = show.withdraw(name)
  has_scene_changed = had_turn or is_called_off or show.is_over()
  if is_called_off { @announce("The round is called off.") }
  if has_scene_changed { @next_scene() }
}

pub fn Room.act(edit self, member: MemberId, action: Action) {
  name = @name_of(member) else return  // They were put out while this line was on its way.
  match action {
    :look => @tell(name, @view())
    :start => @start(name)
    :go(route) => @play(name, :take_over(route))
    :challenge => @play(name, :challenge)
  }
}

fn Room.view(self) -> Text {
  members = "In this room: {@seats.keys().join(", ")}."
  show = @show
    else return "{members}\nType `start` when everyone is here. If you're alone, you'll play {understudy.name}."
  "{members}\nA show is on. Latecomers watch until the next.\n{narration.bills(show)}\n{narration.scene(show)}"
}

fn Room.start(edit self, name: Str) {
  if @show is not none { return @tell(name, "A show is already on.") }
  var cast = @seats.keys()
  if cast.size == 1 { cast.push(understudy.name) }
  @show = Show.new(cast, fresh_seed())
  for _, edit seat in @seats { seat.has_missed_turn = false }
  @announce("The curtain rises on {cast.join(", ")}.")
  @next_scene()
}

fn fresh_seed() -> Int { Random.below(Int.max_value()) }

fn Room.play(edit self, name: Str, move: Move) {
  edit show = @show else return @tell(name, "No show is on. Type `start` to begin one.")
  previous = show.previous()

  // allow(slow-guard): checking that the show isn't over looks at eight bills at most.
  report = show.play(name, move) catch reason { return @tell(name, narration.refusal(reason)) }
  var story = "\n" + narration.move(name, previous, report)
  if report.charge is not none {
    story.add("\n{narration.bills(show)}")
    if not show.is_over() { story.add("\n\nThe stage is swept for a new round.") }
  }

  if name != understudy.name { @seat(name).has_missed_turn = move is :freeze }
  @announce(story)
  @next_scene()
}

fn Room.miss_turn(edit self, name: Str) {
  is_second_in_a_row = @seat(name).has_missed_turn
  @play(name, :freeze)
  if is_second_in_a_row {
    return @put_out(name, "You missed two turns in a row. Goodbye.")
  }

  if @show is not none {
    @tell(name, "Miss your next turn too and you'll lose your place.")
  }
}

// Begins the next turn, or ends the show.
fn Room.next_scene(edit self) {
  show = @show else panic("only a show has scenes")
  if show.is_over() { return @end_show(narration.curtain(show)) }
  @announce("\n{narration.scene(show)}")
  if show.holder() == understudy.name { return @set_alarm(understudy_pause, :understudy_moves) }
  @tell(show.holder(), narration.prompt(show.stage))
  @set_alarm(turn_time - warning_time, :hurry)
}

pub fn Room.end_show(edit self, message: Str) {
  @announce("\n{message}")
  @show = none
  @alarm = none
}

fn Room.set_alarm(edit self, delay: Duration, cue: Cue) {
  @alarm = Alarm { at: Clock.monotonic() + delay, cue }
}

pub fn Room.is_due(self, now: MonotonicTime) -> Bool { @alarm is some(alarm) and alarm.at <= now }

// Does nothing if a player has moved since the alarm came due.
pub fn Room.ring_alarm(edit self) {
  if not @is_due(Clock.monotonic()) { return }
  alarm = @alarm else panic("a room that's due has an alarm")
  show = @show else panic("an alarm ends with its show")
  match alarm.cue {
    :hurry => {
      @tell(show.holder(), "The audience is restless. You have {warning_time.seconds()} seconds.")
      @set_alarm(warning_time, :freeze)
    }
    :freeze => @miss_turn(show.holder())
    :understudy_moves => {
      var rng = random.new(fresh_seed())
      @play(understudy.name, understudy.choose_move(show.stage, show.next_plate, edit rng))
    }
  }
}

fn Room.seat(self, name: Str) -> edit Seat {
  @seats.get(name) else panic("that name is in the room")
}

fn Room.outbox(self, member: MemberId) -> edit Outbox {
  @outboxes.get(member) else panic("an outbox stays until its connection ends")
}

fn Room.tell(edit self, name: Str, message: Str) { @outbox(@seat(name).member).add(message) }

fn Room.announce(edit self, message: Str) {
  for name in @seats.keys() { @tell(name, message) }
}

fn Outbox.add(edit self, message: Str) {
  if @is_last { return }
  @is_last = @text.size + message.size >= max_outbox_size
  @text.add(if @is_last { "You fell too far behind. Goodbye.\n" } else { "{message}\n" })
}

pub fn Room.has_output(self, member: MemberId) -> Bool { not @outbox(member).text.is_empty() }

pub fn Room.take_output(edit self, member: MemberId) -> Outbox {
  replace(edit @outbox(member), Outbox {})
}
