// The lines that players type. Case doesn't matter.

pub const max_name_size = 16
const default_room = "main"

pub type Command = join(name: Text, room: Text) | act(Action) | quit | blank

// What a member can do in a room.
pub type Action = | look

pub type Typo = unknown_command | bad_name

pub fn parse(line: [u8]) -> Command fails Typo {
  text = line.utf8_lossy().lower_ascii()
  match text.words().list() {
    [] => :blank
    ["join", name] => :join(parse_name(name), default_room)
    ["join", name, room] => :join(parse_name(name), parse_name(room))
    ["join", ..] => fail Typo.bad_name
    ["look"] => :act(:look)
    ["quit"] => :quit
    else => fail Typo.unknown_command
  }
}

// Names are the only typed text that other players see, so they can't hold control characters.
fn parse_name(word: Str) -> Text fails Typo {
  is_plain = word.bytes.all(byte => byte.is_letter() or byte.is_digit())
  if not is_plain or word.size > max_name_size { fail Typo.bad_name }
  word
}

pub fn Typo.hint(self) -> Text {
  match self {
    :unknown_command => "That isn't a command. Type `help` for the list."
    :bad_name =>
      "Type `join NAME` or `join NAME ROOM`, each of up to {max_name_size} letters or digits."
  }
}
