// A room: who is in it, and what each of them has yet to be sent.
import ./command { Action }

const max_members = 8
pub const max_outbox_size = 16 << 10  // A member who falls further behind is disconnected.

// If `is_last` is set, the connection ends once the text is sent.
pub data Outbox { text: Text = "", is_last: Bool = false }

pub type Room { outboxes: Map<Text, Outbox> = Map() }

pub type JoinError = name_taken | room_full

pub fn Room.new() -> Room { Room {} }

pub fn Room.is_empty(self) -> Bool { @outboxes.is_empty() }

pub fn Room.join(edit self, name: Str) fails JoinError {
  if @outboxes.has(name) { fail JoinError.name_taken }
  if @outboxes.size >= max_members { fail JoinError.room_full }
  @announce("{name} arrives.")
  @outboxes[name] = Outbox {}
  @tell(name, @view())
}

pub fn Room.leave(edit self, name: Str) {
  @outboxes.retain((member, _) => member != name)
  @announce("{name} leaves.")
}

pub fn Room.act(edit self, name: Str, action: Action) {
  match action {
    :look => @tell(name, @view())
  }
}

fn Room.view(self) -> Text { "In this room: {@outboxes.keys().join(", ")}." }

fn Room.outbox(self, name: Str) -> edit Outbox {
  @outboxes.get(name) else panic("a member stays until their connection ends")
}

fn Room.tell(edit self, name: Str, message: Str) { @outbox(name).add(message) }

fn Room.announce(edit self, message: Str) {
  for name in @outboxes.keys() { @tell(name, message) }
}

fn Outbox.add(edit self, message: Str) {
  if @is_last { return }
  @is_last = @text.size + message.size >= max_outbox_size
  @text.add(if @is_last { "You fell too far behind. Goodbye.\n" } else { "{message}\n" })
}

pub fn Room.has_output(self, name: Str) -> Bool { not @outbox(name).text.is_empty() }

pub fn Room.take_output(edit self, name: Str) -> Outbox { replace(edit @outbox(name), Outbox {}) }
