// What one connection has yet to be sent.
import ./narration { miss_warning }
import ./notices

pub const max_outbox_size = 16 << 10  // A member who falls further behind is disconnected.

pub type Outbox {
  pub readonly text: Text = "",
  pub readonly is_last: Bool = false,  // The connection ends once the text is sent.

  // How much of the text has to arrive for the player to have been warned of a missed turn.
  pub readonly warning_end: Size? = none,
}
  claim if @warning_end is not none { @text.contains(miss_warning) }

// What's left for a connection whose place has been taken over. The room keeps nothing for it,
// since one member could otherwise pile up any number of stalled ones, which each change would
// copy.
pub const replaced = Outbox { text: "{notices.replaced}\n", is_last: true }

pub fn Outbox.new() -> Outbox { Outbox {} }

// A message that doesn't fit is dropped, and ends the connection.
pub fn Outbox.add(edit self, message: Str) {
  if @is_last { return }
  @is_last = @text.size + message.size >= max_outbox_size
  @text.add("{if @is_last { notices.too_far_behind } else { message }}\n")
}

// If it has a warning already, that's the one to follow, since it will arrive first.
pub fn Outbox.add_warning(edit self) {
  @add(miss_warning)
  if not @is_last and @warning_end is none { @warning_end = @text.size }
}

pub fn Outbox.end_with(edit self, goodbye: Str) {
  @add(goodbye)
  @is_last = true
}
