// A room: who is in it, the show that they're playing, and what each of them has yet to be sent.
// Commands and ticks of the clock come in here, and each part has the rules for one subject.
part room/places, room/shows, room/turn_clock, room/missed_turns

import random
import ./command { Action }
import ./delivery { Delivery, Flushed }
import ./key { Key }
import ./narration
import ./notices
import ./outbox { Outbox, replaced }
import ./show { Move, Show, turn_time }
import ./silence { Silence }
import ./understudy

// Stands for one connection's stay in a room. Unlike a name, it's never given to a later one, even
// if the room has closed and opened again.
pub type MemberId = distinct Int

pub type Room {
  name: Text,
  places: Map<Text, Place> = Map(),
  outboxes: Map<MemberId, Outbox> = Map(),  // Someone who is put out keeps theirs, for the goodbye.
  pub readonly last_id: Int,
  show: Show? = none,
  alarm: Alarm? = none,
}
  // Nobody counts as warned of a miss until the room is told that their warning has arrived.
  claim every method except [confirm_warning, place, outbox] {
    every name, place in @places {
      if place.miss is :warned { (old @places).get(name)?.miss == :warned }
    }
  }

data Place { presence: Presence, key: Key, silence: Silence, miss: Miss = :clear }

// Only someone who is playing can be away. They have no outbox, so what they're told is dropped.
type Presence = connected(MemberId) | away(until: MonotonicTime)

spec fn has_place(room: Room, member: MemberId) -> Bool {
  any _, place in room.places { place.presence == :connected(member) }
}

spec fn is_in_cast(show: Show, name: Str) -> Bool { show.cast.map(player => player.name).has(name) }

// Whether the member who had that place still has one, unless they were away and their show is
// over.
spec fn stays(name: Str, place: Place, after: Room) -> Bool {
  after.places.has(name) or (place.presence is :away(_) and after.show is none)
}

// Everyone stays, connected or away as they were.
spec fn everyone_stays(before: Room, after: Room) -> Bool {
  every name, place in before.places {
    stays(name, place, after)
      and if after.places.get(name) is some(kept) { kept.presence == place.presence }
  }
}

// The room's members get ids above `last_id`.
pub fn Room.new(name: Str, last_id: Int = 0) -> Room { Room { name, last_id } }

pub fn Room.is_empty(self) -> Bool { @places.is_empty() and @outboxes.is_empty() }

fn Room.name_of(self, member: MemberId) -> Text? {
  for name, place in @places {
    if place.presence == :connected(member) { return name }
  }

  none
}

pub fn Room.connection_of(self, name: Str) -> MemberId? {
  if @places.get(name)?.presence is some(:connected(member)) { member } else { none }
}

pub fn Room.act(edit self, member: MemberId, action: Action) {
  // Nothing that anyone types puts a member out, or counts as a missed turn.
  claim every name, before in old @places {
    stays(name, before, self)
      and if @places.get(name) is some(after) { after.miss == before.miss or after.miss is :clear }
  }

  // Only a place's current connection can act for it.
  claim if not has_place(old self, member) { identical(self, old self) }

  name = @name_of(member) else return  // They lost their place while this line was on its way.
  match action {
    :look => @tell(name, @view(name))
    :key => @tell_key(name)
    :start => @start(name)
    :play => @play(name)
    :go(route) => @take_turn(name, :take_over(route))
    :challenge => @take_turn(name, :challenge)
  }
}

fn Room.view(self, viewer: Str) -> Text {
  members = notices.members(@places.map((name, place) => {
    if place.presence is :away(_) { notices.marked_away(name) } else { name }
  }))

  show = @show else return "{members}\n{narration.how_to_start}"
  "{members}\n{narration.overview(show, is_watcher: not @is_playing(viewer))}"
}

pub fn Room.is_due(self, now: MonotonicTime) -> Bool {
  @is_alarm_due(now) or @places.any((name, place) => {
    place.is_overdue(now) or (place.silence.due(now) is not none and not @is_playing(name))
  })
}

// Checks each deadline again, since a member may have acted after the room came due.
pub fn Room.catch_up(edit self, can_keep: Bool) {
  now = Clock.monotonic()
  if @is_alarm_due(now) { @ring_alarm(can_keep) }
  while @first_overdue(now) is some(name) { @free_place(name) }
  for name in @places.keys() { @check_silence(name, now) }
}

fn Room.place(self, name: Str) -> edit Place {
  @places.get(name) else panic("that name is in the room")
}

fn Room.outbox(self, member: MemberId) -> edit Outbox {
  @outboxes.get(member) else panic("a member's connection has an outbox")
}

fn Room.tell(edit self, name: Str, message: Str) {
  if @place(name).presence is :connected(member) { @outbox(member).add(message) }
}

fn Room.announce(edit self, message: Str) {
  for name in @places.keys() { @tell(name, message) }
}

// Their connection ends once it has sent this.
fn Room.say_goodbye(edit self, name: Str, goodbye: Str) {
  if @place(name).presence is :connected(member) { @outbox(member).end_with(goodbye) }
}

pub fn Room.has_output(self, member: MemberId) -> Bool {
  outbox = @outboxes.get(member) else return true
  not outbox.text.is_empty()
}
