// What members read about a room and their place in it. What they read about a show is in
// narration.stet.
import ./key { Key }

pub const key_advice = "If you're cut off in a show, connect again within three minutes and type:"
pub const silence_warning = "Still there? Press Enter within a minute to keep your place."

// Each of these is the last line on its connection.
pub const silent_too_long = "You were silent for too long. Goodbye."
pub const missed_two_turns = "You missed two turns in a row. Goodbye."
pub const too_far_behind = "You fell too far behind. Goodbye."
pub const replaced = "You've come back on another connection. Goodbye."

pub fn back_line(name: Str, room_name: Str, key: Key) -> Text {
  "back {name} {room_name} {key.text()}"
}

pub fn members(names: [Text]) -> Text { "In this room: {names.join(", ")}." }

pub fn marked_away(name: Str) -> Text { "{name} (away)" }

pub fn arrives(name: Str) -> Text { "{name} arrives." }

pub fn leaves(name: Str) -> Text { "{name} leaves." }

pub fn is_cut_off(name: Str) -> Text { "{name} is cut off. Their place is kept." }

pub fn is_back(name: Str) -> Text { "{name} is back." }

pub fn welcome_back(name: Str) -> Text { "Welcome back, {name}." }
